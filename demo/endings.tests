import system { FakeLog, FakeStdout }

test "the demo prints one outcome of each sort" {
  var stdout = FakeStdout.new()
  code = with Console = edit stdout, Log = FakeLog.new() { main() }
  expect code == 0
  expect stdout.out.utf8_lossy() == """
    count = 4, finished
    find_tea = 1, finished
    prices = 0, failed: jam has a bad price
    total = 3, cut short because prices failed

    """
}
