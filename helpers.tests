// Points, zones, hops and a check that several files of tests use.

import ./path { Km, Point }
import ./rainzones { Hop }
import ./zone { Zone }

pub fn at(east: F64, north: F64) -> Point { Point { east, north } }

// Its specific attenuation is just a quarter of its rain rate, so that totals come out exact.
pub fn linear_zone(name: Str, rain_rate: F64) -> Zone {
  Zone { name, rain_rate, k: 0.25, alpha: 1 }
}

// It has real coefficients, for figures that a planner would recognize.
pub fn zone_at_18_ghz(rain_rate: F64, name: Str = "rain") -> Zone {
  Zone { name, rain_rate, k: 0.07078, alpha: 1.0818 }
}

// It has just this specific attenuation in dB/km, however large or small, and a rain rate of 1.
pub fn zone_losing(attenuation: F64) -> Zone {
  Zone { name: "loss", rain_rate: 1, k: attenuation, alpha: 1 }
}

// The coast is at 4 km east, and belongs to the land.
pub fn coast(point: Point) -> Zone {
  if point.east < 4 { linear_zone("sea", 8) } else { linear_zone("land", 20) }
}

// Analyzes a path that runs due east from the origin, through each zone for the length beside it.
pub fn due_east(stretches: [(Km, Zone)]) -> Hop {
  length = stretches.sum(stretch => stretch.0)
  rainzones.analyze([at(0, 0), at(F64(length), 0)], 0.01, point => {
    var left = Km.from_float(point.east, :half_even) else panic("it's on the path")
    for (width, found) in stretches {
      if left < width { return found }
      left -= width
    }

    panic("the lookup isn't asked about the far end")
  })
}

pub fn mixed_hop() -> Hop { due_east([(5, zone_at_18_ghz(42)), (8, zone_at_18_ghz(28))]) }

pub fn hop_at_7_ghz(length: Km) -> Hop {
  due_east([(length, Zone { name: "rain", rain_rate: 42, k: 0.001915, alpha: 1.481 })])
}

// The same 13 km of rain, as one zone and as two that differ only in name.
pub fn uniform_hops() -> List<Hop> {
  [
    due_east([(13, zone_at_18_ghz(42))]),
    due_east([(4, zone_at_18_ghz(42, "coast")), (9, zone_at_18_ghz(42))]),
  ]
}

// A hop with no length, one with no rain, and one whose k is 0.
pub fn hops_without_loss() -> List<Hop> {
  [
    rainzones.analyze([at(0, 0)], 0.01, _ => zone_at_18_ghz(42)),
    due_east([(10, zone_at_18_ghz(0))]),
    due_east([(10, Zone { ..zone_at_18_ghz(42), k: 0 })]),
  ]
}

// Expects the outage for the fade at a percentage to be that percentage again, to one part in a
// billion, and not to have left the range.
pub fn expect_round_trip(hop: Hop, frequency: F64, percent: F64) {
  expect hop.outage(frequency, hop.fade_exceeded(frequency, percent)) is :about(downtime)
    and (downtime.percent - percent).abs() < percent * 1e-9
    and 0.001 <= downtime.percent <= 1
    and downtime.minutes.is_near(percent * 5259.6, percent * 5259.6e-9)
}
