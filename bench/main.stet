// Times the machine on loops, calls, tail calls, routines, deep stacks and arrays.
import scopemachine { Limits, Machine }
import scopemachine/assembler { assemble }
import ../tests/shorthand { assemble_shorthand }

const jensen: Str = embed "../demo/jensen.asm"
const man_or_boy: Str = embed "../demo/man_or_boy.asm"
const matrix: Str = embed "../demo/matrix.asm"

const fibonacci = """
  begin 0 1 0 | load 0 0 | call fibonacci | output | halt
  fibonacci: begin 1 1 0
    load 1 0 | push 2 | less | jump_if_zero recurse | load 1 0 | leave
    recurse: load 1 0 | push 1 | subtract | call fibonacci
    load 1 0 | push 2 | subtract | call fibonacci | add | leave
  """

const tail_sum = """
  begin 0 1 0 | load 0 0 | push 0 | call sum | output | halt
  sum: begin 1 2 0
    load 1 0 | jump_if_zero done
    load 1 0 | push 1 | subtract | load 1 1 | load 1 0 | add | tail_call sum
    done: load 1 1 | leave
  """

// Sums the numbers up to its argument in the main program's variables, from `depth` levels in.
fn nested_loop(depth: Int) -> Text {
  var source = "begin 0 1 1 | push 0 | store 0 1"
  for level in 1..=depth { source += "| call p{level} | p{level}: begin {level} 0 0" }
  source + """

    again: load 0 1 | load 0 0 | add | store 0 1
    load 0 0 | push 1 | subtract | duplicate | store 0 0 | jump_if_zero done | jump again
    done: load 0 1 | output | halt
    """
}

fn main() {
  time("a loop at level 1", assemble_shorthand(nested_loop(1)), 30_000_000)
  time("the same at level 31", assemble_shorthand(nested_loop(31)), 30_000_000)
  time("Fibonacci", assemble_shorthand(fibonacci), 35)
  time("a sum by tail calls", assemble_shorthand(tail_sum), 30_000_000)
  time("Jensen's device", assemble(jensen), 3_000_000)
  time("man or boy", assemble(man_or_boy), 22)
  time("a matrix product", assemble(matrix), 150)
}

fn time(title: Str, code: [u8], argument: Int) {
  var machine = Machine.new(code, [argument], Limits { words: 1 << 26, frames: 1 << 24 })
  start = Clock.monotonic()
  status = machine.run(10_000_000_000)
  elapsed = Clock.monotonic() - start
  rate = F64(machine.cycles().instructions) / elapsed.float_seconds() / 1e6
  Console.print(
    "{title.pad_end(22)}{rate.to_fixed(0).pad_start(5)} million instructions a second, "
      + "{elapsed.ms()} ms, {status} with {summary(machine.results())}"
  )
}

// The matrix product has thousands of results, which would bury the timings.
fn summary(results: [Int]) -> Text {
  if results is [_, .., last] { "{results.size} results, ending in {last}" } else { "{results}" }
}

test summary {
  []        => "[]"
  [7]       => "[7]"
  [7, 8, 9] => "3 results, ending in 9"
}
