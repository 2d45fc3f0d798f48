import system { FakeStdout }

test "the ridge splits the plain in two, and the fades, outages and whole metres follow" {
  var stdout = FakeStdout.new()
  _ = with Console = edit stdout, Log = system.FakeLog.new() { main() }
  expect stdout.out.utf8_lossy().lines() == [
    "zone   from km    to km    dB/km       dB",
    "coast    0.000    4.000    4.036   16.144",
    "plain    4.000    6.882    2.603    7.501",
    "ridge    6.882    9.118    5.936   13.274",
    "plain    9.118   17.000    2.603   20.515",
    "57.4 dB over 17 km, or 3.38 dB/km on average",
    "reference fade: 30.2 dB, from 17 km with a factor of 0.5255",
    "fade for 0.001% of the year: 58.4 dB",
    "fade for 0.01% of the year: 30.1 dB",
    "fade for 0.1% of the year: 11.4 dB",
    "fade for 1% of the year: 3.2 dB",
    "outage with a 60 dB margin: under 0.001%",
    "outage with a 35 dB margin: 0.006451%, or 33.93 minutes a year",
    "outage with a 2 dB margin: over 1%",
    "zone    metres",
    "coast     4000",
    "plain     2882",
    "ridge     2236",
    "plain     7882",
    "total    17000",
  ]
}
