import system { FakeLog, FakeStdout }

test "Paris is as near to both hubs, so its route is from the lower-numbered one" {
  var stdout = FakeStdout.new()
  code = with Console = edit stdout, Log = FakeLog.new() { main() }
  expect code == 0
  expect stdout.out.utf8_lossy().lines() == [
    "0: Oslo",
    "0: Lisbon",
    "1: Oslo > Paris",
    "2: Oslo > Paris > Cairo",
    "3: Oslo > Paris > Cairo > Nairobi",
    "1: Lisbon > Recife",
    "no route to Hobart",
    "airports at each distance: [2, 2, 1, 1]",
  ]
}
