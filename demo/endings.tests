import system { FakeLog, FakeStdout }

test "the README's example of early endings prints what it shows" {
  var stdout = FakeStdout.new()
  code = with Console = edit stdout, Log = FakeLog.new() { main() }
  expect code == 0
  expect stdout.out.utf8_lossy() == """
    count = 4, finished
    find_tea = 1, finished
    prices = 0, failed: jam has a bad price
    total = 3, cut short because prices failed

    """
}
