// Runs four classic programs, and prints what the machine reports about each.
import scopemachine { Machine, Outline }
import scopemachine/assembler { assemble }

const jensen: Str = embed "jensen.asm"
const man_or_boy: Str = embed "man_or_boy.asm"
const matrix: Str = embed "matrix.asm"
const dangling: Str = embed "dangling.asm"

fn main() {
  show_run("Jensen's device, summing the squares up to 100", Machine.new(assemble(jensen), [100]))
  show_run("Man or boy, for k = 10", Machine.new(assemble(man_or_boy), [10]))
  show_run("The product of a 2 by 3 and a 3 by 2 matrix", Machine.new(assemble(matrix), [2]))
  show_run("A procedure that outlives its frame", Machine.new(assemble(dangling)))
  show_chains("The frames of man or boy, for k = 2", Machine.new(assemble(man_or_boy), [2]))
}

fn show_run(title: Str, take machine: Machine) {
  outcome = match machine.run(1_000_000) {
    :halted => "halted with {machine.results()}"
    :trapped(trap) => "trapped at address {machine.address()}: {trap.message}"
    :ready => "is still running"
  }

  cycles = machine.cycles()
  Console.print("{title}\n  {outcome}")
  Console.print(
    "  {cycles.instructions} instructions, {cycles.memory()} memory cycles, "
      + "{cycles.register_loads} scope register loads\n"
  )
}

// Steps through a program, and prints a line whenever a frame starts or ends.
fn show_chains(title: Str, take machine: Machine) {
  Console.print("{title}\n  {"scope registers".pad_end(18)}call chain")
  var previous = ""
  while machine.run(1) is :ready {
    line = "  {serials(machine.scope_outline()).pad_end(18)}{serials(machine.call_outline())}"
    if line != previous { Console.print(line) }
    previous = line
  }
}

fn serials(chain: [Outline]) -> Text { chain.map(frame => "{frame.serial}").join(" ") }
