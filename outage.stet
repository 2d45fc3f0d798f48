// Relates a fade to the share of the year for which it's exceeded, as ITU-R P.530 does.

import ./fade
import ./problem { FadeProblem }
import ./segments { Segment }

// The percentages of the year that P.530's formula covers.
const rarest = 0.001
const commonest = 1.0

const minutes_in_year = 365.25 * 24 * 60

// How much of the year the fade exceeds a margin. The formula has no figure beyond its range.
pub type Outage =
  | under  // Less than 0.001%.
  | about(Downtime)
  | over  // More than 1%.

// A share of the year, as a percentage and in minutes.
pub data Downtime { percent: F64, minutes: F64 }

pub Outage is Shown {
  fn text(self) -> Text {
    match self {
      :under => "under 0.001%"
      :about(downtime) =>
        "{downtime.percent.to_fixed(6)}%, or {downtime.minutes.to_fixed(2)} minutes a year"
      :over => "over 1%"
    }
  }
}

// Returns the fade in dB that's exceeded for this percentage of the year.
pub fn fade_exceeded(segments: [Segment], frequency: F64, percent: F64) -> F64 fails FadeProblem {
  if not (rarest <= percent <= commonest) { fail :bad_percent(percent) }
  reference_db = fade.reference_fade(segments, frequency).attenuation
  attenuation = clamped_formula(reference_db, frequency, percent)
  if not attenuation.is_finite() { fail :fade_overflow }
  attenuation
}

// Returns how much of the year the fade exceeds a margin in dB.
pub fn for_margin(segments: [Segment], frequency: F64, margin: F64) -> Outage fails FadeProblem {
  if not (margin.is_finite() and margin >= 0) { fail :bad_margin(margin) }
  reference_db = fade.reference_fade(segments, frequency).attenuation

  // The limits have to be the very fades that `fade_exceeded` gives at the two ends. The clamp
  // changes nothing there, but the prover can't see that, as it doesn't know that the formula
  // falls.
  //
  // If the rarest fade overflows, it's still above every margin, so that's no reason to fail.
  if reference_db == 0 or margin > clamped_formula(reference_db, frequency, rarest) {
    return :under
  }

  if margin < clamped_formula(reference_db, frequency, commonest) { return :over }
  percent = find_percent(reference_db, frequency, margin)
  :about(Downtime { percent, minutes: percent / 100 * minutes_in_year })
}

// Bisects for the percentage whose fade is the margin. Solving the formula instead could round to
// a percentage outside the range, or give NaN where a fade has rounded to zero.
fn find_percent(reference_db: F64, frequency: F64, margin: F64) -> F64 {
  claim rarest <= result <= commonest

  var low = rarest, high = commonest

  // This many halvings leave no float between the two.
  for _ in 0..64 {
    invariant rarest <= low <= commonest and rarest <= high <= commonest

    // The answer stays in the range whatever the fades are, so a clamp would only triple the work.
    middle = (low + high) / 2
    if bare_formula(reference_db, frequency, middle) >= margin {
      low = middle
    } else {
      high = middle
    }
  }

  low
}

// Returns the formula's fade, held between its fades at the two ends of the range. The formula
// falls all the way through the range, but rounding can carry it a float or two past an end's fade,
// where a margin has no outage figure.
fn clamped_formula(reference_db: F64, frequency: F64, percent: F64) -> F64 {
  shallowest = bare_formula(reference_db, frequency, commonest)
  deepest = bare_formula(reference_db, frequency, rarest)
  bare_formula(reference_db, frequency, percent).clamp(shallowest, deepest)
}

// Scales a reference fade to a percentage of the year, by P.530's formula alone. It's infinite if
// it overflows.
fn bare_formula(reference_db: F64, frequency: F64, percent: F64) -> F64 {
  c0 = if frequency < 10 { 0.12 } else { 0.12 + 0.4 * (frequency / 10).log10().pow(0.8) }
  c1 = 0.07.pow(c0) * 0.12.pow(1 - c0)
  c2 = 0.855 * c0 + 0.546 * (1 - c0)
  c3 = 0.139 * c0 + 0.043 * (1 - c0)
  reference_db * (c1 * percent.pow(-(c2 + c3 * percent.log10())))
}
