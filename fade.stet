// Works out the fade that rain causes on a hop, by the method of ITU-R P.530.
//
// P.530 has one rain rate for the whole hop. Grouping the segments is this package's own extension.

import ./path { Km, in_kilometres }
import ./problem { FadeProblem }
import ./segments { Segment }

const longest_hop: Km = 60

// The largest fade of any group of segments, in dB, with that group's length and its factor r.
pub data ReferenceFade { attenuation: F64, length: Km, factor: F64 }

// For each specific attenuation above zero, the segments that have at least that much are a group.
// Returns the largest fade of any group, and the longer group in a tie.
pub fn reference_fade(segments: [Segment], frequency: F64) -> ReferenceFade fails FadeProblem {
  spec millimetres = segments.sum(segment => segment.length().units)
  spec is_allowed = 1 <= frequency <= 100 and millimetres <= 60_000_000

  claim (fails FadeProblem.bad_frequency(_)) == not (1 <= frequency <= 100)
  claim (fails FadeProblem.hop_too_long) == (1 <= frequency <= 100 and millimetres > 60_000_000)
  claim if is_allowed { succeeds or fails FadeProblem.fade_overflow }
  claim if succeeds { result.attenuation >= 0 and result.attenuation.is_finite() }
  claim if succeeds {
    0 <= result.length.units <= millimetres and 0 <= result.factor <= 2.5
  }

  claim if is_allowed and are_dry(segments) {
    succeeds and result == ReferenceFade { attenuation: 0, length: 0, factor: 1 }
  }

  if not (1 <= frequency <= 100) { fail :bad_frequency(frequency) }

  // In this order, each group is the one before it and some more segments.
  wettest_first = segments.sorted_by(segment => -segment.specific_attenuation)
  var largest = ReferenceFade { attenuation: 0, length: 0, factor: 1 }
  var group = Group { peak: wettest_first.first()?.specific_attenuation else return largest }
  for index, segment in wettest_first {
    invariant group.length.units == wettest_first[..index].sum(each => each.length().units)
    invariant 0 <= largest.length <= group.length
    invariant if are_dry(segments) {
      largest == ReferenceFade { attenuation: 0, length: 0, factor: 1 }
    }

    group.add(segment)

    // A group is complete once the rest have less attenuation, so dry segments never complete one.
    next = wettest_first.get(index + 1)?.specific_attenuation else 0
    if segment.specific_attenuation > next {
      candidate = group.fade(frequency)
      if candidate.attenuation >= largest.attenuation { largest = candidate }
    }
  }

  if not largest.attenuation.is_finite() { fail :fade_overflow }
  largest
}

pub spec fn are_dry(segments: [Segment]) -> Bool {
  every segment in segments { segment.specific_attenuation == 0 }
}

// Running totals over some segments. Attenuations are divided by the peak, because in dB the sums
// could overflow or round to zero where the fade itself doesn't.
type Group {
  peak: F64,  // The hop's largest specific attenuation.
  length: Km = 0,
  weight: F64 = 0,         // A / peak
  weighted_rain: F64 = 0,  // W × A / peak
} where 0 <= length <= longest_hop

// Every segment is added in the end, so this is where a hop turns out to be too long. Testing here,
// and not the hop's own length, keeps the sum plainly in range. See the comment on `must not panic`
// in rainzones.stet.
fn Group.add(edit self, segment: Segment) fails FadeProblem {
  length = segment.length()
  if length > longest_hop - @length { fail :hop_too_long }
  weight = segment.specific_attenuation / @peak * in_kilometres(length)
  @length += length
  @weight += weight
  @weighted_rain += weight * segment.zone.rain_rate.pow(0.073 * segment.zone.alpha)
}

fn Group.fade(self, frequency: F64) -> ReferenceFade {
  claim result.length == @length
  claim result.attenuation.is_nan() or 0 <= result.factor <= 2.5

  factor = distance_factor(in_kilometres(@length), @weighted_rain / @weight, frequency)
  ReferenceFade { attenuation: @peak * (@weight * factor), length: @length, factor }
}

// Returns P.530's factor r, for a length in km and the mean of rain_rate ^ (0.073 × alpha).
fn distance_factor(length: F64, mean_rain: F64, frequency: F64) -> F64 {
  claim result.is_nan() or 0 <= result <= 2.5

  divisor = 0.477 * length.pow(0.633) * mean_rain * frequency.pow(0.123)
    - 10.579 * (1 - (-0.024 * length).exp())
  1 / max(divisor, 0.4)
}
