// What several files of tests share. Each source here is in the form that shorthand.stet reads.
import scopemachine { Frame, Limits, Machine, Status, Trap }
import ./shorthand { assemble_shorthand }

pub const smallest = Int.min_value()
pub const largest = Int.max_value()

// Pushes a new array, with the bounds 1:2.
pub const pair = "push 1 | push 2 | array 1"

const max_instructions = 1_000_000

pub fn loaded(source: Str, arguments: [Int] = [], limits: Limits = Limits {}) -> Machine {
  Machine.new(assemble_shorthand(source), arguments, limits)
}

// Runs a program, which has to end with this status.
pub fn ended_with(
  status: Status,
  source: Str,
  arguments: [Int] = [],
  limits: Limits = Limits {},
) -> Machine {
  var machine = loaded(source, arguments, limits)
  expect machine.run(max_instructions) == status
  machine
}

pub fn halted(source: Str, arguments: [Int] = [], limits: Limits = Limits {}) -> Machine {
  ended_with(:halted, source, arguments, limits)
}

pub fn results_of(source: Str, arguments: [Int] = [], limits: Limits = Limits {}) -> List<Int> {
  copy halted(source, arguments, limits).results()
}

pub fn trap_of(source: Str, limits: Limits = Limits {}) -> Trap? {
  var machine = loaded(source, [], limits)
  if machine.run(max_instructions) is :trapped(trap) { trap } else { none }
}

pub fn serials(chain: [Frame]) -> List<Int> { chain.map(frame => frame.serial) }
