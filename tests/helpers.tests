import scopemachine { Frame, Limits, Machine, Trap }
import ./shorthand { assemble_shorthand }

pub fn loaded(source: Str, arguments: [Int] = [], limits: Limits = Limits {}) -> Machine {
  Machine.new(assemble_shorthand(source), arguments, limits)
}

pub fn finished(source: Str, arguments: [Int] = [], limits: Limits = Limits {}) -> Machine {
  var machine = loaded(source, arguments, limits)
  expect machine.run(1_000_000) is not :ready
  machine
}

pub fn results_of(source: Str, arguments: [Int] = []) -> List<Int> {
  var machine = loaded(source, arguments)
  expect machine.run(1_000_000) == :halted
  copy machine.results()
}

pub fn trap_of(source: Str, limits: Limits = Limits {}) -> Trap? {
  var machine = loaded(source, [], limits)
  if machine.run(1_000_000) is :trapped(trap) { trap } else { none }
}

pub fn serials(chain: [Frame]) -> List<Int> { chain.map(frame => frame.serial) }
