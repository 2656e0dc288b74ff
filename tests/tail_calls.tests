import scopemachine { Cycles, InvalidCode, Limits, Status, Trap }
import ./helpers { ended_with, halted, loaded, pair, results_of, serials, trap_of }

const sum = """
  begin 0 1 0 | load 0 0 | push 0 | call sum | output | halt
  sum: begin 1 2 0
    load 1 0 | jump_if_zero done
    load 1 0 | push 1 | subtract | load 1 1 | load 1 0 | add | tail_call sum
    done: load 1 1 | leave
  """

test "five million tail calls need no more frames or words than two" {
  (rounds, total) = each((2, 3), (5_000_000, 12_500_002_500_000))
  var machine = loaded(sum, [rounds], Limits { frames: 2, words: 6 })
  expect machine.run(100_000_000) == :halted and machine.results() == [total]
}

test "a tail call costs a mark read, and then what a call costs" {
  machine = halted(sum, [3])
  expect machine.results() == [6]
  expect machine.cycles() == Cycles {
    instructions: 36,
    register_loads: 4,
    variable_reads: 15,
    variable_writes: 8,
    mark_reads: 4,
    mark_writes: 4,
  }
}

test "frames of different sizes take turns by tail calls, while the caller's operand waits" {
  source = """
    begin 0 1 0 | push 100 | load 0 0 | call even | add | output | halt
    even: begin 1 1 0
      load 1 0 | jump_if_zero yes | push 55 | load 1 0 | push 1 | tail_call odd
      yes: push 1 | leave
    odd: begin 1 2 3
      load 1 0 | load 1 1 | subtract | duplicate | jump_if_zero no
      push 1 | subtract | tail_call even
      no: leave
    """

  expect results_of(source, [1000], Limits { frames: 2 }) == [101]
  expect results_of(source, [1001], Limits { frames: 2 }) == [100]
}

test "an inner procedure's tail calls keep its enclosing frame, and can go to an outer one" {
  source = """
    begin 0 0 0 | call p | output | halt
    p: begin 1 0 1 | push 0 | store 1 0 | push 4 | call step | load 1 0 | output | leave
    step: begin 2 1 0
      load 2 0 | jump_if_zero last
      load 1 0 | load 2 0 | add | store 1 0 | load 2 0 | push 1 | subtract | tail_call step
      last: load 1 0 | tail_call double
    double: begin 1 1 0 | load 1 0 | duplicate | add | leave
    """

  expect results_of(source, [], Limits { frames: 3 }) == [10, 20]
}

test "a routine's tail call gives an answer that's written and read" {
  source = """
    begin 0 0 2 | routine r | call p | halt
    r: begin 1 0 0 | push 1 | tail_call pick
    pick: begin 1 1 0 | reference 0 0 | load 1 0 | index | leave
    p: begin 1 1 0 | push 42 | store 1 0 | load 1 0 | output | push 0 | leave
    """

  machine = halted(source, [], Limits { frames: 3 })
  expect machine.results() == [42]
  expect machine.call_chain()[0].variables == [:unset, :integer(42)]
}

test "a tail call gives up the running frame's arrays" {
  source = """
    begin 0 0 0 | push 1000 | call p | output | halt
    p: begin 1 1 0
      push 1 | push 100 | array 1 | drop
      load 1 0 | jump_if_zero done | load 1 0 | push 1 | subtract | tail_call p
      done: push 7 | leave
    """

  expect results_of(source, [], Limits { words: 105 }) == [7]
}

const to_a_larger_frame = """
  begin 0 0 0 | call p | halt
  p: begin 1 0 3 | push 8 | store 1 1 | push 9 | tail_call q
  q: begin 1 1 4 | load 1 1 | leave
  """

test "a tail call leaves nothing over in the variables, and only the new ones have to fit" {
  machine = ended_with(:trapped(:unset_variable), to_a_larger_frame, [], Limits { words: 5 })
  expect machine.address() == 48
  expect machine.call_chain()[1].variables == [:integer(9), :unset, :unset, :unset, :unset]
}

test "a tail call whose variables don't fit leaves the running frame as it was" {
  machine = ended_with(:trapped(:out_of_words), to_a_larger_frame, [], Limits { words: 4 })
  expect machine.address() == 38
  expect machine.call_chain()[1].variables == [:unset, :integer(8), :unset]
}

const calls_q = "begin 0 0 0 | push 5 | call p | halt | p: begin 1 0 0 | tail_call q"

test trap_of {
  "begin 0 0 0 | tail_call p | p: begin 1 0 0 | push 0 | leave" => :no_caller
  "{calls_q} | q: begin 1 1 0 | push 0 | leave"                 => :missing_operand
  "{calls_q} | q: begin 3 1 0 | push 0 | leave"                 => :no_such_level
}

test "a tail call's address is checked as a call's is" {
  source = "begin 0 0 0 | push 5 | call p | halt | p: begin 1 0 0 | {each("call", "tail_call")} 0"
  expect loaded(source) fails InvalidCode { address: 25, defect: :not_a_procedure }
}

test "a tail call to a procedure that's nested in the running one traps" {
  machine = ended_with(:trapped(:frame_ended), "{calls_q} | q: begin 2 0 0 | push 0 | leave")
  expect machine.address() == 25
  expect serials(machine.scope_chain()) == [0, 1]
}

test "the message of frame_ended is true of a tail call to a nested procedure" {
  machine = ended_with(:trapped(:frame_ended), """
    begin 0 0 0 | call p | output | halt
    p: begin 1 0 0 | tail_call q
    q: begin 2 0 0 | push 7 | leave
    """)

  expect machine.address() == 17 and machine.call_chain().size == 2
  expect Trap.frame_ended.message
    == "the frame that this needs has ended, or a tail call would end it"
}

// Each line has the faults of all those below it.
test "a tail call's traps come in order, cost no cycles, and leave the frames as they were" {
  (first, header, trap) = each(
    ("jump inside", "3 3 9", Trap.no_caller),
    ("call p", "3 3 9", Trap.no_such_level),
    ("call p", "2 3 9", Trap.missing_operand),
    ("call p", "2 2 9", Trap.out_of_words),
    ("call p", "2 2 0", Trap.frame_ended),
  )

  source = """
    begin 0 0 0 | {first}
    p: begin 1 0 1 | inside: {pair} | push 3 | tail_call q
    q: begin {header} | halt
    """

  var machine = loaded(source, [], Limits { words: 10 })
  expect machine.run(5) == :ready
  before = copy machine
  expect machine.run(1) == :trapped(trap) and machine.address() == before.address()
  expect machine.cycles() == Cycles { ..before.cycles(), instructions: 6 }
  expect machine.call_chain() == before.call_chain()
  expect machine.scope_chain() == before.scope_chain()
}

// Each pushes a word that belongs to the frame at `level`, and then uses it as a parameter.
fn each_passed_word(level: Int) -> (Text, Text) {
  each(
    ("reference {level} 0", "push 1 | store 1 0"),
    ("routine inner{level}", "load 1 0"),
    ("procedure inner{level}", "load 1 0 | apply 0"),
    ("label {level} out", "load 1 0 | go_to"),
    ("load {level} 0", "load 1 0 | bounds 1"),
    ("load {level} 0 | push 1 | element 1", "push 1 | store 1 0"),
  )
}

test "a tail call's argument traps when it's used, exactly if it belongs to the frame that ended" {
  level = each(0, 1)
  (argument, use) = each_passed_word(level)
  source = """
    begin 0 0 1 | {pair} | store 0 0 | call p | out: halt
    p: begin 1 0 1 | {pair} | store 1 0 | {argument} | tail_call q
    q: begin 1 1 0 | {pair} | push 7 | output | {use} | halt
    inner0: begin 1 0 0 | halt
    inner1: begin 2 0 0 | halt
    """

  status: Status = if level == 0 { :halted } else { :trapped(:frame_ended) }
  expect ended_with(status, source).results() == [7]
}

test "a tail call keeps the callers' arrays, which still take their words" {
  source = """
    begin 0 0 0 | push 1 | push 3 | array 1 | call p
    p: begin 1 0 0 | {pair} | tail_call q
    q: begin 1 0 9 | halt
    """

  expect trap_of(source, Limits { words: 14 }) == :out_of_words
  machine = halted(source, [], Limits { words: 15 })
  expect machine.call_chain().map(frame => frame.arrays.size) == [1, 0]
}

test "a tail call's arguments keep their order, even if they overlap the place that they move to" {
  source = """
    begin 0 0 0 | call p
    p: begin 1 0 {each(0..=4)} | push 1 | push 2 | push 3 | tail_call q
    q: begin 1 3 1 | halt
    """

  expect halted(source).call_chain()[1].variables == [:integer(1), :integer(2), :integer(3), :unset]
}

test "a passed procedure's tail call stays in its own chain, and doesn't load the caller's" {
  machine = halted("""
    begin 0 0 0 | push 7 | call outer
    outer: begin 1 1 0 | procedure passed | call other
    passed: begin 2 0 0 | tail_call sibling
    sibling: begin 2 0 0 | load 1 0 | output | halt
    other: begin 1 1 0 | load 1 0 | apply 0
    """)

  expect machine.results() == [7]
  expect serials(machine.call_chain()) == [0, 1, 2, 4]
  expect serials(machine.scope_chain()) == [0, 1, 4]
  expect machine.cycles().register_loads == 1 + 1 + 2 + 1
}

test "after a routine's tail call, a trap on its answer is reported at the write that called it" {
  machine = ended_with(:trapped(:not_a_variable), """
    begin 0 0 0 | push 1 | routine r | write
    r: begin 1 0 0 | tail_call three
    three: begin 1 0 0 | push 3 | leave
    """)

  expect machine.address() == 19
}
