import system { FakeLog, FakeStdout }

test "the README's example of ids that are arrays prints what it shows" {
  var stdout = FakeStdout.new()
  code = with Console = edit stdout, Log = FakeLog.new() { main() }
  expect code == 0
  expect stdout.out.utf8_lossy() == """
    stored: 3
    worked out: 3

    """
}
