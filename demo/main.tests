import system { FakeStdout }

test "the demo writes, reads back, sweeps and is refused" {
  var stdout = FakeStdout.new()
  code = with Console = edit stdout { main() }
  expect code == 0
  expect stdout.out.utf8_lossy().lines() == [
    "sent 02 20 b1 80",
    "sent 02 21 df a0",
    "read back mode 5, gain 17, enable true",
    "swept 02 20 a0 80",
    "swept 02 20 a1 80",
    "swept 02 20 bf 80",
    "refused Control: mode = 9 is outside 0..=7",
    "refused Control: gain = 40 is outside 0..=31",
    "refused Trim: rate = 0 is outside 1..=1000",
  ]
}
