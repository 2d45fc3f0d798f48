// Splits a path that's far longer and more finely surveyed than any real hop: 1,000 km with a point
// every metre, a tolerance of 10 cm and a new zone every 10 m.
import rainzones { Point, Zone }

fn stripes(point: Point) -> Zone {
  // The boundaries lie between two millimetres, so that rounding can't move one.
  is_wet = (point.east + 0.0000005).floor_mod(0.02) < 0.01
  Zone {
    name: if is_wet { "wet" } else { "dry" },
    rain_rate: if is_wet { 40 } else { 0 },
    k: 0.1,
    alpha: 1,
  }
}

fn main() -> u8 {
  points = List.filled_by(1_000_001, metres => Point { east: F64(metres) / 1000, north: 0 })
  hop = rainzones.analyze(points, 0.0001, stripes)
  Console.print("{hop.segments.size} segments, {hop.length} km, {hop.total_attenuation} dB")

  is_right = hop.length == 1000
    and hop.segments.size == 100_000
    and hop.segments.all(segment => segment.length() == 0.01)
    and hop.total_attenuation.is_near(2000, 1e-6)
  if is_right { 0 } else { 1 }
}
