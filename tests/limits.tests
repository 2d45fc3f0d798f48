// Checks the figures in README.md's warnings, and that following its advice works.
import rainzones { Point, Tolerance, Zone }
import ../helpers { at, zone_at_18_ghz }

// The total in dB from the origin to a point, and then the total coming back.
fn both_ways(end: Point, tolerance: Tolerance, lookup: readonly fn(Point) -> Zone) -> List<F64> {
  [[at(0, 0), end], [end, at(0, 0)]].map(
    points => rainzones.analyze(points, tolerance, lookup).total_attenuation
  )
}

fn shown(totals: [F64]) -> Text { totals.map(total => total.to_fixed(1)).join(" and ") }

fn half_wet(point: Point) -> Zone {
  zone_at_18_ghz(if 0.25 <= point.east.floor_mod(1) < 0.75 { 95.0 } else { 0.0 })
}

test "a tolerance of 1 km misses rain in half of each kilometre, and 10 m finds it" {
  expect both_ways(at(10, 0), 1, half_wet) == [0.0, 0.0]
  expect shown(both_ways(at(10, 0), 0.01, half_wet)) == "48.8 and 48.8"
}

fn rising(point: Point) -> Zone { zone_at_18_ghz(10 + 9 * point.east) }

test "a smooth rain rate's total depends on the direction at 1 km, and hardly does at 10 m" {
  expect shown(both_ways(at(10, 0), 1, rising)) == "49.9 and 59.3"
  expect both_ways(at(10, 0), 0.01, rising).all(total => total.is_near(54.6, 0.1))
}

fn wet_to_the_south(point: Point) -> Zone {
  zone_at_18_ghz(if point.north < point.east / 3 { 95.0 } else { 10.0 })
}

test "a path along a slanting boundary depends on its direction, until the boundary is moved" {
  tolerance: Tolerance = each(0.001, 0.01, 1)
  along = both_ways(at(9, 3), tolerance, wet_to_the_south)
  expect (along[0] - along[1]).abs() > 5

  moved = both_ways(at(9, 3), tolerance, point => wet_to_the_south(point - at(0, 0.001)))
  expect shown(moved) == "92.6 and 92.6"
}

fn interpolated(point: Point) -> F64 {
  t = point.east / 13
  42 * (1 - t) + 42 * t
}

test "even rain that's interpolated has many rows, and one if it's rounded" {
  points = [at(0, 0), at(13, 0)]
  raw = rainzones.analyze(points, 0.01, point => zone_at_18_ghz(interpolated(point)))
  expect raw.in_whole_metres().rows.size == 79

  rounded = rainzones.analyze(
    points,
    0.01,
    point => zone_at_18_ghz((interpolated(point) * 10).round() / 10),
  )
  expect rounded.in_whole_metres().rows.map(row => row.metres) == [13000]
  expect [raw, rounded].all(hop => hop.total_attenuation.to_fixed(4) == "52.4669")
}

fn grid_cell(point: Point) -> Zone {
  zone_at_18_ghz(42, "{(point.east * 10).floor()}, {(point.north * 10).floor()}")
}

test "the whole column of metres adds up to the foot, but a part of it doesn't give a position" {
  hop = rainzones.analyze([at(0, 0), at(40, 4)], 0.01, grid_cell)
  listing = hop.in_whole_metres()
  expect listing.rows.size == 400
  expect listing.rows.sum(row => row.metres) == 40200 and listing.metres == 40200
  expect listing.rows[..264].sum(row => row.metres) == 26600
  expect F64(hop.segments[263].end).to_fixed(4) == "26.5317"
}

fn fade_in_drizzle(wet_until: F64) -> Text {
  hop = rainzones.analyze([at(0, 0), at(60, 0)], 0.01, point => {
    rain_rate = if point.east < wet_until { 2.0 } else { 0.0 }
    Zone { name: "drizzle", rain_rate, k: 0.01772, alpha: 1.214 }
  })

  hop.reference_fade(11).attenuation.to_fixed(4)
}

test "on a long hop in light rain, less rain can give a larger fade" {
  expect fade_in_drizzle(60) == "2.4095"
  expect fade_in_drizzle(40) == "3.2324"
}
