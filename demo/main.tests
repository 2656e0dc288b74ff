import system { FakeLog, FakeStdout }
import tasks
import ../tests/helpers { results_of }

test "man or boy gives the published answers" {
  for k, answer in [1, 0, -2, 0, 1, 0, 1, -1, -10, -30, -67, -138, -291] {
    expect results_of(man_or_boy, [k]) == [answer]
  }
}

test "Jensen's device sums the squares" (count: u8) {
  n = Int(count)
  expect results_of(jensen, [n]) == [n * (n + 1) * (2 * n + 1) / 6]
}

test "the matrix product is right at each size" {
  n = each(0..8)
  var expected = List<Int>()
  for row in 0..n {
    for column in 0..n {
      terms = List.filled_by(n + 1, k => (row * (n + 1) + k + 1) * (k * n + column + 1))
      expected.push(terms.sum())
    }
  }

  expect results_of(matrix, [n]) == expected
}

test "the demo shows each outcome" {
  var stdout = FakeStdout.new()
  code = with Console = edit stdout, Log = FakeLog.new() { main() }
  printed = stdout.out.utf8_lossy()
  expect code == 0 and printed.contains("halted with [338350]")
  expect printed.contains("halted with [-67]")
  expect printed.contains("halted with [22, 28, 49, 64]")
  expect printed.contains(
    "trapped at address 55: the frame that this needs has ended, or a tail call would end it"
  )
}

fn trace_of(source: Str, argument: Int) -> Text {
  var stdout = FakeStdout.new()
  with Console = edit stdout {
    show_chains("Title", Machine.new(assemble(source), [argument]))
  }

  stdout.out.utf8_lossy()
}

test "a trace has a line for each change of frame" {
  expect trace_of(man_or_boy, 2) == """
    Title
      scope registers   call chain
      0                 0
      0 1               0 1
      0 1 2             0 1 2
      0 3               0 1 2 3
      0 3 4             0 1 2 3 4
      0 5               0 1 2 3 4 5
      0 3 4             0 1 2 3 4
      0 3               0 1 2 3
      0 1 2             0 1 2
      0 1               0 1
      0                 0

    """
}

test "a large array doesn't slow a trace" {
  size = each(1, 100_000)
  source = "begin 0 1 0\npush 1\nload 0 0\narray 1\n{"push 1\n".repeat(10_000)}halt"
  expect tasks.isolated(
    limits: tasks.Limits { cpu: :total(200ms) },
    () => trace_of(source, size),
  ) succeeds
}
