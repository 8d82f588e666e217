import system { FakeLog, FakeStdout }

test "the demo explains its second pass, and finds one problem of each sort" {
  var stdout = FakeStdout.new()
  code = with Console = edit stdout, Log = FakeLog.new() { main() }
  expect code == 0
  expect stdout.out.utf8_lossy() == """
    pass 1: titles, words, todos, thin_sections
    pass 2: broken_links
      broken_links waits for titles to finish the whole tree

    todos: TODO: write this
    thin_sections: Support has only 3 words
    broken_links: Manual > Install links to Upgrading, which doesn't exist

    """
}
