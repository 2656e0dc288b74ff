// Runs programs that fill the default memory, one with a million instructions, and 4 GB of code.
import scopemachine { InvalidCode, Limits, Machine, Status }
import ../tests/shorthand { assemble_shorthand }

const man_or_boy: Str = embed "../demo/man_or_boy.asm"
const limits = Limits {}

fn run_until(expected: Status, source: Str, arguments: [Int] = []) -> Machine {
  var machine = Machine.new(assemble_shorthand(source), arguments)
  status = machine.run(1_000_000_000)
  if status != expected { panic("expected {expected}, but got {status}") }
  machine
}

fn check(what: Str, actual: Int, expected: Int) {
  if actual != expected { panic("{what}: expected {expected}, but got {actual}") }
}

fn endless_recursion_traps() {
  machine = run_until(:trapped(:out_of_frames), "begin 0 0 0 | call p | p: begin 1 0 0 | call p")
  check("frames", machine.call_chain().size, limits.frames)
  check("outlines", machine.call_outline().size, limits.frames)
  check("visible outlines", machine.scope_outline().size, 2)
}

fn the_largest_frames_fill_memory() {
  machine = run_until(:trapped(:out_of_words), "begin 0 0 0 | call p | p: begin 1 0 65535 | call p")
  check("calls", machine.cycles().mark_writes, limits.words / 65535)
}

fn one_jump_leaves_the_deepest_stack() {
  source = """
    begin 0 1 0 | load 0 0 | call dive | out: halt
    dive: begin 1 1 0
      load 1 0 | jump_if_zero bottom | load 1 0 | push 1 | subtract | call dive
      bottom: label 0 out | go_to
    """

  machine = run_until(:halted, source, [limits.frames - 2])
  check("frames", machine.call_chain().size, 1)
  check("marks read", machine.cycles().mark_reads, 1)
}

// Each round passes the most arguments, and gives up the largest frame and an array.
fn tail_calls_reuse_the_largest_frame() {
  source = """
    begin 0 1 0 | push 100 | {"push 7 | ".repeat(254)} load 0 0 | call p | add | output | halt
    p: begin 1 255 65535
      push 1 | push 1000 | array 1 | load 1 254 | jump_if_zero done
      {"load 1 0 | ".repeat(254)} load 1 254 | push 1 | subtract | tail_call p
      done: load 1 253 | leave
    """

  check("answer", run_until(:halted, source, [20_000]).results()[0], 107)
}

fn a_tail_call_needs_no_frame_on_the_deepest_stack() {
  source = """
    begin 0 1 0 | load 0 0 | call dive | output | halt
    dive: begin 1 1 0
      load 1 0 | jump_if_zero bottom | load 1 0 | push 1 | subtract | call dive | leave
      bottom: tail_call last
    last: begin 1 0 0 | push 7 | leave
    """

  check("answer", run_until(:halted, source, [limits.frames - 2]).results()[0], 7)
}

fn the_largest_array_fills_memory() {
  source = "begin 0 1 0 | push 1 | load 0 0 | array 1 | halt"
  size = Int(limits.words) - 4
  check(
    "elements",
    run_until(:halted, source, [size]).call_chain()[0].arrays[0].elements.size,
    size,
  )
  _ = run_until(:trapped(:out_of_words), source, [size + 1])
}

fn the_largest_copy_keeps_its_last_element() {
  source = """
    begin 0 1 1 | push 1 | load 0 0 | array 1 | store 0 1
      push 7 | load 0 1 | load 0 0 | element 1 | write
      load 0 1 | copy | load 0 0 | element 1 | read | output | halt
    """

  check("last element", run_until(:halted, source, [limits.words / 2 - 4]).results()[0], 7)
}

fn empty_arrays_fill_memory() {
  source = "begin 0 0 0 | again: push 1 | push 0 | array 1 | drop | jump again"
  machine = run_until(:trapped(:out_of_words), source)
  check("arrays", machine.call_chain()[0].arrays.size, limits.words / 2 - 1)
}

// Each round makes or copies the largest array that it can, so the instructions would last hours.
fn an_allowance_of_cycles_keeps_a_run_short() {
  for (size, rest) in [(Int(limits.words) - 3, ""), (Int(limits.words) / 2 - 3, "copy")] {
    source = "begin 0 0 0 | call p | p: begin 1 0 0 | push 1 | push {size} | array 1 | {rest} | tail_call p"
    var machine = Machine.new(assemble_shorthand(source))
    if machine.run(1_000_000, max_cycles: 100_000_000) is not :ready { panic("the run ended") }
    if not 0 <= machine.cycles().memory() - 100_000_000 < limits.words {
      panic("the run didn't stop within one instruction of its allowance")
    }
  }
}

fn a_long_program_runs() {
  var source = "begin 0 0 0 | push 0"
  for index in 0..333_333 { source += "| jump at{index} | at{index}: push 1 | add" }
  check("sum", run_until(:halted, "{source} | output | halt").results()[0], 333_333)
}

// The zeros are never read, so the host needn't give them any memory.
fn code_past_the_last_address_is_refused() {
  _ = Machine.new(List.filled(1 << 32, u8(0))) catch InvalidCode { defect: :too_long, .. } {
    return
  }

  panic("4 GB of code was accepted")
}

fn main() {
  endless_recursion_traps()
  the_largest_frames_fill_memory()
  one_jump_leaves_the_deepest_stack()
  tail_calls_reuse_the_largest_frame()
  a_tail_call_needs_no_frame_on_the_deepest_stack()
  the_largest_array_fills_memory()
  the_largest_copy_keeps_its_last_element()
  empty_arrays_fill_memory()
  an_allowance_of_cycles_keeps_a_run_short()
  a_long_program_runs()
  code_past_the_last_address_is_refused()
  check("man or boy", run_until(:halted, man_or_boy, [20]).results()[0], -175_416)
}
