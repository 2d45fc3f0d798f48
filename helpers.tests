// Points and rain climates that several files of tests use.

import ./path { Point }
import ./zone { Zone }

pub fn at(east: F64, north: F64) -> Point { Point { east, north } }

// A zone whose specific attenuation is a quarter of its rain rate.
pub fn zone(name: Str, rain_rate: F64) -> Zone { Zone { name, rain_rate, k: 0.25, alpha: 1 } }

// The coast is at 4 km east, and belongs to the land.
pub fn coast(point: Point) -> Zone {
  if point.east < 4 { zone("sea", 8) } else { zone("land", 20) }
}
