import system { FakeLog, FakeStdout }

test "the demo's choice misses only the breakdown that came while the sensor was offline" {
  var stdout = FakeStdout.new()
  code = with Console = edit stdout, Log = FakeLog.new() { main() }
  expect code == 0

  lines = stdout.out.utf8_lossy().lines().map(line => Text(line))
  expect lines[0] == "The best tradeoffs over 28 observed days:"
  expect lines[2].words().list() == ["0.3", "10m", "0m", "7", "of", "8", "29m", "0.00", "0"]
  expect lines.filter(line => line.contains("missed")) == ["  breakdown 4: missed, no data"]
}
