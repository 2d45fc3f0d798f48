// The ways in which a hop, or a question about it, can be refused.

import ./path { Point }
import ./zone { Zone }

pub type Problem =
  | point_not_finite(Int)  // The point's index in the path.
  | too_long
  | bad_zone(Zone, Point)  // What the lookup answered, and where.
  | attenuation_overflow

pub Problem is Shown {
  fn text(self) -> Text {
    match self {
      :point_not_finite(index) => "the point at index {index} isn't finite"
      :too_long => "the path is too long to measure in millimetres"
      :bad_zone(zone, point) => "zone {zone.name}, at {point.east} km east and {point.north} km "
        + "north, has a figure that's negative, not a number or too large"
      :attenuation_overflow => "the attenuation is too large for a float"
    }
  }
}

// Why a hop's fade or outage can't be given.
pub type FadeProblem =
  | bad_frequency(F64)
  | hop_too_long
  | bad_percent(F64)
  | bad_margin(F64)
  | fade_overflow

pub FadeProblem is Shown {
  fn text(self) -> Text {
    match self {
      :bad_frequency(frequency) => "the frequency must be from 1 to 100 GHz, but is {frequency}"
      :hop_too_long => "the hop is over 60 km, which is too long to give a fade for"
      :bad_percent(percent) => "the percentage must be from 0.001 to 1, but is {percent}"
      :bad_margin(margin) => "the margin must be finite and at least 0 dB, but is {margin}"
      :fade_overflow => "the fade is too large for a float"
    }
  }
}
