// Asks all three questions of a 60 km hop with 100,000 segments, each with a rain rate of its own.
import rainzones { Point, Zone }

// The rates are scrambled, so that the segments have to be sorted.
fn scrambled(point: Point) -> Zone {
  // The boundaries lie between two millimetres, so that rounding can't move one.
  cell = ((point.east + 0.0000005) / 0.0006).floor()
  rain_rate = ((cell * 38_197).floor_mod(100_000) + 1) / 1000
  Zone { name: "cell {cell}", rain_rate, k: 0.07078, alpha: 1.0818 }
}

fn main() -> u8 {
  points = [Point { east: 0, north: 0 }, Point { east: 60, north: 0 }]
  hop = rainzones.analyze(points, 0.0006, scrambled)

  start = Clock.monotonic()
  reference = hop.reference_fade(18)
  outage = hop.outage(18, hop.fade_exceeded(18, 0.1))
  elapsed = Clock.monotonic() - start
  Console.print("{hop.segments.size} segments, {reference}, {outage}, in {elapsed}")

  // The expected fade and length were worked out separately, with 30 digits.
  is_right = Set.of(hop.segments.map(segment => segment.specific_attenuation.bits())).size
      == 100_000
    and reference.attenuation.is_near(81.4980515418, 1e-9)
    and reference.length == 35.3586
    and outage is :about(downtime)
    and downtime.percent.is_near(0.1, 1e-10)
  if is_right and elapsed < 1s { 0 } else { 1 }
}
