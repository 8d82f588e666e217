import system { FakeLog, FakeStdout }

test "the demo counts the same nodes through stored ids and through packed ones" {
  var stdout = FakeStdout.new()
  code = with Console = edit stdout, Log = FakeLog.new() { main() }
  expect code == 0
  expect stdout.out.utf8_lossy() == """
    stored: 3
    worked out: 3

    """
}
