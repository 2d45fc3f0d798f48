// Adds up the attenuation of a path's segments.

import ./segments { Segment }

// Returns the attenuation over all the segments, in dB. It's infinite if it overflows.
pub fn attenuation_of(segments: [Segment]) -> F64 {
  claim result >= 0
  claim identical(result, weighted_sum(segments))

  var total = 0.0
  for index, segment in segments {
    invariant total >= 0 and identical(total, weighted_sum(segments[..index]))

    total += segment.attenuation()
  }

  total
}

// Each segment's specific attenuation times its length, added up in order.
pub spec fn weighted_sum(segments: [Segment]) -> F64 {
  last = segments.last() else return 0.0
  weighted_sum(segments[..segments.size - 1])
    + last.specific_attenuation * (F64(last.end.units - last.start.units) / 1e6)
}
