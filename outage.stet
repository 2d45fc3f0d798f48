// Relates a fade to the share of the year for which it's exceeded, as ITU-R P.530 does.

import ./fade
import ./problem { FadeProblem }
import ./segments { Segment }

// The percentages of the year that P.530's formula covers.
const rarest = 0.001
const commonest = 1.0

// Returns the fade in dB that's exceeded for this percentage of the year.
pub fn fade_exceeded(segments: [Segment], frequency: F64, percent: F64) -> F64 fails FadeProblem {
  if not (rarest <= percent <= commonest) { fail :bad_percent(percent) }
  attenuation = scale(fade.reference(segments, frequency).attenuation, frequency, percent)
  if not attenuation.is_finite() { fail :fade_overflow }
  attenuation
}

// Scales a reference fade to a percentage of the year. It's infinite if it overflows.
fn scale(reference: F64, frequency: F64, percent: F64) -> F64 {
  c0 = if frequency < 10 { 0.12 } else { 0.12 + 0.4 * (frequency / 10).log10().pow(0.8) }
  c1 = 0.07.pow(c0) * 0.12.pow(1 - c0)
  c2 = 0.855 * c0 + 0.546 * (1 - c0)
  c3 = 0.139 * c0 + 0.043 * (1 - c0)
  reference * (c1 * percent.pow(-(c2 + c3 * percent.log10())))
}
