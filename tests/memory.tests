import tasks
import ../assembler { InvalidLine, assemble }

// Fails with a StopReport if the assembler takes memory out of all proportion to the text.
fn assemble_within_memory(source: Str) -> List<u8> {
  tasks.isolated(
    limits: tasks.Limits { memory: (1 << 20) + 100 * source.size },
    () => assemble(source),
  )
}

test "a line that repeats a name for many numbers is refused without writing them all out" {
  source = "many = {"1 ".repeat(4000)}\npush {"many ".repeat(4000)}"
  expect assemble_within_memory(source) fails InvalidLine {
    line: 2,
    mistake: :wrong_operand_count(1),
  }
}
