import system { FakeLog, FakeStdout }

test "the demo's choice misses only the breakdown that came while the sensor was offline" {
  var stdout = FakeStdout.new()
  code = with Console = edit stdout, Log = FakeLog.new() { main() }
  expect code == 0

  lines = stdout.out.utf8_lossy().lines().map(line => Text(line))
  expect lines[0] == "The best tradeoffs over 28 observed days:"
  expect lines[2].words().list() == ["0.3", "10m", "0m", "7", "of", "8", "29m", "0.00", "0"]
  expect lines.filter(line => line.contains("missed")) == ["  breakdown 4: missed, no data"]
}

test "the demo's trial plays three rounds" {
  var stdout = FakeStdout.new()
  _ = with Console = edit stdout, Log = FakeLog.new() { main() }

  lines = stdout.out.utf8_lossy().lines().map(line => Text(line))
  expect lines.count(line => line.ends_with("threshold 0.3, hold 10m, snooze 0m")) == 3
  expect lines.count(line => line.ends_with("within budget")) == 3
  expect lines.has("On later data: caught 5 of 6, 0.00 needless a day")
}
