import system { FakeLog, FakeStdout }

test "Cy gets on the air although Bo crashed there" {
  var stdout = FakeStdout.new()
  code = with Console = edit stdout, Log = FakeLog.new() { main() }
  expect code == 0
  expect stdout.out.utf8_lossy().lines() == [
    "The cleaner is in the studio: [2, 1, 1]",
    "Ann sleeps, holding nothing",
    "Bo sleeps, holding nothing",
    "Cy sleeps, holding nothing",
    "The cleaner leaves",
    "Ann is on the air: [1, 0, 1]",
    "Bo is on the air: [1, 0, 1]",
    "Bo crashes",
    "Cy is on the air: [1, 0, 1]",
    "Everything is back: [2, 1, 0]",
  ]
}
