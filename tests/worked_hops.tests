// Follows a few hops from their surveyed points to their figures, as a user would.
import rainzones { Hop, Point, Zone }
import ../helpers { at, zone_at_18_ghz }

test "a hop at 10.7 GHz has its reference fade, its fades and its outage" {
  zone = Zone { name: "rain", rain_rate: 42, k: 0.016, alpha: 1.23 }
  hop = rainzones.analyze([at(0, 0), at(13, 0)], 0.01, _ => zone)
  reference = hop.reference_fade(10.7)
  expect reference.attenuation.to_fixed(3) == "12.185"
  expect reference.factor.to_fixed(4) == "0.5904"
  expect hop.fade_exceeded(10.7, 0.001).to_fixed(3) == "24.626"
  expect hop.fade_exceeded(10.7, 0.1).to_fixed(3) == "4.623"
  expect "{hop.outage(10.7, 15)}" == "0.005476%, or 28.80 minutes a year"
}

// Goes 8 km east from the start, 3 km north and back west, and so crosses one storm twice.
fn hop_across_a_storm_and_back(start: Point) -> Hop {
  points = [at(0, 0), at(8, 0), at(8, 3), at(0, 3)].map(point => start + point)
  rainzones.analyze(points, 0.01, point => {
    if start.east + 2 <= point.east < start.east + 3 {
      zone_at_18_ghz(95, "storm")
    } else {
      zone_at_18_ghz(10, "plain")
    }
  })
}

test "both crossings of a storm count, at the origin or far from it on a national grid" {
  hop = hop_across_a_storm_and_back(each(at(0, 0), at(512, 4180), at(-512, -4180)))
  listing = hop.in_whole_metres()
  expect listing.rows.map(row => "{row.name} {row.metres}")
    == ["plain 2000", "storm 1000", "plain 13000", "storm 1000", "plain 2000"]
  expect listing.metres == 19000
  expect hop.total_attenuation.to_fixed(3) == "34.045"

  reference = hop.reference_fade(18)
  expect reference.attenuation.to_fixed(3) == "19.200"
  expect reference.length == 2
  expect reference.factor.to_fixed(4) == "0.9837"
}

fn bent_hop_at_7_ghz(end: Point) -> Hop {
  zone = Zone { name: "rain", rain_rate: 42, k: 0.001915, alpha: 1.481 }
  rainzones.analyze([at(0, 0), at(24, 18), end], 0.01, _ => zone)
}

test "a bent hop of just 60 km has a reference fade" {
  hop = bent_hop_at_7_ghz(at(24, 48))
  expect hop.length == 60
  expect hop.reference_fade(7).attenuation.to_fixed(3) == "7.196"
}

test "a bent hop just over 60 km has a table but no fades, though its ends are nearer than that" {
  hop = bent_hop_at_7_ghz(at(24, 48.000001))
  expect hop.reference_fade(7) fails :hop_too_long
  expect hop.fade_exceeded(7, 0.01) fails :hop_too_long
  expect hop.outage(7, 10) fails :hop_too_long
  expect hop.in_whole_metres().rows.map(row => row.metres) == [60000]
}

test "a length that ends in half a millimetre is rounded to the even one" {
  hops = [0.0000005, 0.0000015, 0.0000025, 0.0000035].map(
    east => rainzones.analyze([at(0, 0), at(east, 0)], 0.01, _ => zone_at_18_ghz(42))
  )

  expect hops.map(hop => hop.length.units) == [0, 2, 2, 4]
  expect hops[0].segments.is_empty()
}
