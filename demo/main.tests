import system { FakeLog, FakeStdout }

test "the players that stay end with the same scores" {
  var stdout = FakeStdout.new()
  code = with Console = edit stdout, Log = FakeLog.new() { main() }
  expect code == 0
  expect stdout.out.utf8_lossy().lines() == [
    `tick 20: the delay is now 5`,
    `tick 42: 4 joins`,
    `tick 80: 2 leaves`,
    `1 gives up on [3] after 2s`,
    `tick 100: 3 is dropped`,
    `1 sees Map { 1: 8, 2: 16, 3: 24, 4: 12 }`,
    `4 sees Map { 1: 8, 2: 16, 3: 24, 4: 12 }`,
  ]
}
