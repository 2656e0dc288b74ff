import system { FakeLog, FakeStdout }

fn results_of(source: Str, argument: Int) -> List<Int> {
  var machine = Machine.new(assemble(source), [argument])
  expect machine.run(1_000_000) == :halted
  copy machine.results()
}

test "man or boy gives the published answers" {
  for k, answer in [1, 0, -2, 0, 1, 0, 1, -1, -10, -30, -67, -138, -291] {
    expect results_of(man_or_boy, k) == [answer]
  }
}

test "Jensen's device sums the squares" (count: u8) {
  n = Int(count)
  expect results_of(jensen, n) == [n * (n + 1) * (2 * n + 1) / 6]
}

test "the demo shows each outcome" {
  var stdout = FakeStdout.new()
  code = with Console = edit stdout, Log = FakeLog.new() { main() }
  printed = stdout.out.utf8_lossy()
  expect code == 0 and printed.contains("halted with [338350]")
  expect printed.contains("halted with [-67]")
  expect printed.contains("trapped at address 55: the frame that this word belongs to has ended")
}
