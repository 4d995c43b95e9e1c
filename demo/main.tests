import system { FakeLog, FakeStdout }

test "the demo finds what's unhandled, draws the plan and lists what the doorway changes" {
  var stdout = FakeStdout.new()
  code = with Console = edit stdout, Log = FakeLog.new() { main() }
  expect code == 0
  expect stdout.out.utf8_lossy() == """
    16 neighborhoods have no rule, such as .#. ### .#.
    With a rule for crossings, 0 have none.
    ┌─────┬─────────┐
    │     │         │
    │     │  ▪   ▪  │
    │     │         │
    ├─────┼───╴  ╶──┤
    │     ╵         │
    │               │
    └───────╴  ╶────┘
    A doorway at (6, 3) changes these cells:
    (6, 2) '│' to '╵'
    (6, 3) '│' to ' '
    (6, 4) '┼' to '┬'
    ┌─────┬─────────┐
    │     │         │
    │     ╵  ▪   ▪  │
    │               │
    ├─────┬───╴  ╶──┤
    │     ╵         │
    │               │
    └───────╴  ╶────┘

    """
}
