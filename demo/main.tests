import system { FakeLog, FakeStdout }

test "the demo's heap shrinks with its counts" {
  var stdout = FakeStdout.new()
  code = with Console = edit stdout, Log = FakeLog.new() { main() }
  expect code == 0
  expect stdout.out.utf8_lossy().trim_end() == """
    At the peak: 1 free page
      500 alarms in 4 pages (at most 5)
      40 traces in 10 pages (at most 10)
    30 ticks later: 10 free pages
      80 alarms in 2 pages (at most 2)
      10 traces in 3 pages (at most 3)
    Still open: valve 393 is stuck
    """
}
