import scopemachine { Limits, Status }
import ./helpers { loaded }

const outputs_twice = "begin 0 1 0 | load 0 0 | output | load 0 0 | output | halt"

test "an allowance of cycles stops a program that keeps filling the memory" {
  var machine = loaded("""
    begin 0 0 0 | call p
    p: begin 1 0 0 | push 1 | push 16000000 | array 1 | tail_call p
    """)

  expect machine.run(1_000_000, max_cycles: 20_000_000) == :ready and machine.address() == 35
  expect machine.cycles().instructions == 8 and machine.cycles().memory() == 32_000_007
  expect machine.run(1_000_000, max_cycles: 1) == :ready and machine.address() == 15
  expect machine.cycles().instructions == 9 and machine.cycles().memory() == 32_000_009
}

test "each run's cycles are counted from its own start" {
  var machine = loaded(outputs_twice, [5])
  runs: List<(Size, Status, Int, List<Int>, Int)> = [
    (0, :ready, 5, [], 0),
    (1, :ready, 9, [], 1),
    (1, :ready, 14, [5], 3),
    (1, :halted, 15, [5, 5], 5),
    (0, :halted, 15, [5, 5], 5),
  ]

  for (max_cycles, status, address, results, instructions) in runs {
    expect machine.run(100, max_cycles) == status and machine.address() == address
    expect machine.results() == results and machine.cycles().instructions == instructions
  }
}

test "the instructions can run out first, and the largest allowance of cycles can be given" {
  var machine = loaded(outputs_twice, [5])
  expect machine.run(2, max_cycles: 100) == :ready
  expect machine.address() == 10 and machine.results() == [5]
  expect machine.run(100, max_cycles: Size.largest()) == :halted and machine.results() == [5, 5]
}

test "results take no words and no cycles, so only the instructions limit them" {
  source = "begin 0 0 0 | again: push 7 | output | jump again"
  var machine = loaded(source, [], Limits { words: 1, frames: 1 })
  expect machine.run(3000, max_cycles: 1) == :ready and machine.address() == 5
  expect machine.results() == List.filled(1000, 7) and machine.cycles().memory() == 0
}

test "an instruction that uses the last cycle and traps is reported as a trap" {
  var machine = loaded("begin 0 0 1 | load 0 0 | halt")
  expect machine.run(100, max_cycles: 1) == :trapped(:unset_variable)
  expect machine.address() == 5 and machine.cycles().memory() == 1
}
