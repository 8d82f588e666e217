import system { FakeLog, FakeStdout }

test "the README's example prints what it shows" {
  var stdout = FakeStdout.new()
  code = with Console = edit stdout, Log = FakeLog.new() { main() }
  expect code == 0
  expect stdout.out.utf8_lossy() == """
    pass 1: titles
    pass 2: broken_links
      broken_links waits for titles to finish the whole tree
    broken: Index, in Manual

    """
}
