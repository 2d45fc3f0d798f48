// The ways in which a hop can be refused.

import ./path { Point }
import ./zone { Zone }

pub type Problem =
  | point_not_finite(Int)  // The point's index in the path.
  | too_long
  | bad_zone(Zone, Point)  // What the lookup answered, and where.
  | attenuation_overflow

pub Problem is Shown {
  fn text(self) -> Text {
    match self {
      :point_not_finite(index) => "the point at index {index} isn't finite"
      :too_long => "the path is too long to measure in millimetres"
      :bad_zone(zone, point) => "zone {zone.name}, at {point.east} km east and {point.north} km "
        + "north, has a figure that's negative, not a number or too large"
      :attenuation_overflow => "the attenuation is too large for a float"
    }
  }
}
