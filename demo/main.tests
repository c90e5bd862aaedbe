import system { FakeLog, FakeStdout }

test "the green's trips merge into a network, which is drawn" {
  set_time_limit(120s)
  var stdout = FakeStdout.new()
  code = with Console = edit stdout, Log = FakeLog.new() { main() }
  svg = stdout.out.utf8_lossy()
  expect code == 0 and svg.starts_with("<svg")
  expect svg.count("#b5442e") == 9
  expect svg.count("#8a7443") > 0
  expect 9 <= svg.count("<polyline") < village_green().trips.size
}
