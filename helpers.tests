// Points and rain climates that several files of tests use.

import ./path { Km, Point }
import ./rainzones { Hop }
import ./zone { Zone }

pub fn at(east: F64, north: F64) -> Point { Point { east, north } }

// A zone whose specific attenuation is a quarter of its rain rate.
pub fn zone(name: Str, rain_rate: F64) -> Zone { Zone { name, rain_rate, k: 0.25, alpha: 1 } }

// The coast is at 4 km east, and belongs to the land.
pub fn coast(point: Point) -> Zone {
  if point.east < 4 { zone("sea", 8) } else { zone("land", 20) }
}

// A zone with the coefficients for 18 GHz.
pub fn rain(rain_rate: F64) -> Zone { Zone { name: "rain", rain_rate, k: 0.07078, alpha: 1.0818 } }

// A zone with this specific attenuation, and a rain rate of 1.
pub fn losing(attenuation: F64) -> Zone {
  Zone { name: "loss", rain_rate: 1, k: attenuation, alpha: 1 }
}

// Analyzes a path that runs due east from the origin, through each zone for the length beside it.
pub fn due_east(stretches: [(Km, Zone)]) -> Hop {
  length = stretches.sum(stretch => stretch.0)
  rainzones.analyze([at(0, 0), at(F64(length), 0)], 0.01, point => {
    var left = Km.from_float(point.east, :half_even) else panic("it's on the path")
    for (width, found) in stretches {
      if left < width { return found }
      left -= width
    }

    panic("the lookup isn't asked about the far end")
  })
}

pub fn uniform_hop() -> Hop {
  due_east(each([(13, rain(42))], [(4, Zone { ..rain(42), name: "coast" }), (9, rain(42))]))
}

pub fn hop_at_7_ghz(length: Km) -> Hop {
  due_east([(length, Zone { ..rain(42), k: 0.001915, alpha: 1.481 })])
}

pub fn hop_without_loss() -> Hop {
  each(
    rainzones.analyze([at(0, 0)], 0.01, _ => rain(42)),
    due_east([(10, rain(0))]),
    due_east([(10, Zone { ..rain(42), k: 0 })]),
  )
}

pub fn mixed_hop() -> Hop { due_east([(5, rain(42)), (8, rain(28))]) }
