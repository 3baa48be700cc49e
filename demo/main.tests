import system { FakeLog, FakeStdout }

test "the demo keeps its center speaker, and plays a late frame" {
  var stdout = FakeStdout.new()
  _ = with Console = edit stdout, Log = FakeLog.new() { main() }
  expect stdout.out.utf8_lossy().lines() == [
    "Chose int16 for [front_left, front_right, back_left, back_right, front_center, low_frequency]",
    "Loss: float32 samples are rounded to int16; any beyond full scale are clipped",
    "2 frames, and 10 bytes wait:",
    "  [16384, -16384, 0, 0, 4096, 0]",
    "  [8192, -8192, 0, 0, 0, 0]",
    "1 frame, and 0 bytes wait:",
    "  [32767, -32768, 0, 0, 33, 0]",
  ]
}
