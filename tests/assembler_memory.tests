import tasks
import ../assembler { InvalidLine, assemble }

// Fails with a StopReport if the assembler takes memory out of all proportion to the text.
fn assemble_within_memory(source: Str) -> List<u8> {
  tasks.isolated(
    limits: tasks.Limits { memory: (1 << 20) + 100 * source.size },
    () => assemble(source),
  )
}

test "a line that repeats a name for many numbers is refused without writing them all out" {
  source = "many = {"1 ".repeat(4000)}\npush {"many ".repeat(4000)}"
  expect assemble_within_memory(source) fails InvalidLine {
    line: 2,
    mistake: :wrong_operand_count(1),
  }
}

// Each way to start a line, followed by many of each thing that can come next.
fn each_long_passage() -> Text {
  start = each("a =", "a:", "push", "; ")
  start + each(" 1", " a", "a", "\n", "\r", "\nhalt", "\npush a").repeat(1000)
}

test "whatever a text repeats, the assembler's memory is in proportion to its size" {
  source = "{each_long_passage()}\n{each_long_passage()}"
  _ = assemble_within_memory(source) catch InvalidLine(_) {}
}
