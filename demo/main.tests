import system { FakeLog, FakeStdout }

test "the demo falls back on offloading, from the lowest priority up" {
  var stdout = FakeStdout.new()
  code = with Console = edit stdout, Log = FakeLog.new() { main() }
  expect code == 0
  expect stdout.out.utf8_lossy().lines() == [
    "59900 kg at 19552 mm, out by 0 kg and 125 mm",
    "  To the ramp: swap flowers with textiles",
    "  Refused: the loader has left the forward door",
    "59900 kg at 19552 mm, out by 0 kg and 125 mm",
    "  To the ramp: offload mail",
    "  To the ramp: offload textiles",
    "58750 kg at 19382 mm, within limits",
  ]
}
