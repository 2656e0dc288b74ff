import scopemachine { Frame, Limits, Machine, Trap }
import ../assembler { assemble }

// So that a short program fits on one line, a | stands for a line break.
pub fn loaded(source: Str, arguments: [Int] = [], limits: Limits = Limits {}) -> Machine {
  Machine.new(assemble(source.replace("|", "\n")), arguments, limits)
}

pub fn finished(source: Str, arguments: [Int] = [], limits: Limits = Limits {}) -> Machine {
  var machine = loaded(source, arguments, limits)
  expect machine.run(1_000_000) is not :ready
  machine
}

pub fn results_of(source: Str, arguments: [Int] = []) -> List<Int> {
  var machine = loaded(source, arguments)
  expect machine.run(1_000_000) == :halted
  copy machine.results()
}

pub fn trap_of(source: Str, limits: Limits = Limits {}) -> Trap? {
  var machine = loaded(source, [], limits)
  if machine.run(1_000_000) is :trapped(trap) { trap } else { none }
}

pub fn serials(chain: [Frame]) -> List<Int> { chain.map(frame => frame.serial) }
