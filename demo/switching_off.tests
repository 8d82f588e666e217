import system { FakeLog, FakeStdout }

test "the demo runs with two lists of checks off, and refuses two others" {
  var stdout = FakeStdout.new()
  code = with Console = edit stdout, Log = FakeLog.new() { main() }
  expect code == 0
  expect stdout.out.utf8_lossy() == """
    words = 4, too_long = 1
    todos = 1
    can't switch off typos, which isn't among the checks
    can't switch off words, which too_long needs

    """
}
