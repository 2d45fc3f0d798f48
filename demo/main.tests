import system { FakeStdout }

test "the ridge splits the plain in two" {
  var stdout = FakeStdout.new()
  _ = with Console = edit stdout, Log = system.FakeLog.new() { main() }
  expect stdout.out.utf8_lossy().lines() == [
    "zone   from km    to km    dB/km       dB",
    "coast    0.000    4.000    4.036   16.144",
    "plain    4.000    6.882    2.603    7.501",
    "ridge    6.882    9.118    5.936   13.274",
    "plain    9.118   17.000    2.603   20.515",
    "57.4 dB over 17 km, or 3.38 dB/km on average",
  ]
}
