// Describes a segment, and what it takes for a list of them to be a whole path.

import ./path { Km, in_kilometres }
import ./zone { Zone, is_sound, power_law }

// A stretch of the path in one zone. It includes its start but not its end, which are distances
// along the path. Its specific attenuation is in dB/km.
pub data Segment { start: Km, end: Km, zone: Zone, specific_attenuation: F64 }
  where 0 <= start < end and specific_attenuation >= 0 and specific_attenuation.is_finite()

pub fn Segment.length(self) -> Km {
  claim result.units == @end.units - @start.units

  @end - @start
}

// Returns the attenuation over the whole segment, in dB.
pub fn Segment.attenuation(self) -> F64 {
  claim result >= 0
  claim result == @specific_attenuation * (F64(@end.units - @start.units) / 1e6)

  @specific_attenuation * in_kilometres(@length())
}

pub fn Segment.has(self, distance: Km) -> Bool { @start <= distance < @end }

// The segments run from 0 to the length, each starting where the one before it ends.
pub spec fn covers(segments: [Segment], length: Km) -> Bool {
  (segments.last()?.end else 0) == length and every index, segment in segments {
    segment.start == if index == 0 { 0 } else { segments[index - 1].end }
  }
}

// Each segment has a sound zone, and that zone's specific attenuation.
pub spec fn follow_power_law(segments: [Segment]) -> Bool {
  every segment in segments {
    is_sound(segment.zone) and segment.specific_attenuation == power_law(segment.zone)
  }
}

// Returns the attenuation over all the segments, in dB. It's infinite if it overflows.
pub fn total_attenuation(segments: [Segment]) -> F64 {
  claim result >= 0
  claim identical(result, weighted_sum(segments))

  var total = 0.0
  for index, segment in segments {
    invariant total >= 0 and identical(total, weighted_sum(segments[..index]))

    total += segment.attenuation()
  }

  total
}

// Each segment's specific attenuation times its length, added up in order.
pub spec fn weighted_sum(segments: [Segment]) -> F64 {
  last = segments.last() else return 0.0
  weighted_sum(segments[..segments.size - 1])
    + last.specific_attenuation * (F64(last.end.units - last.start.units) / 1e6)
}

// Segments that cover a path add up to its length.
pub proof fn lengths_add_up(segments: [Segment], length: Km) {
  require covers(segments, length)
  claim segments.sum(segment => segment.length().units) == length.units

  if segments.last() is some(last) { lengths_add_up(segments[..segments.size - 1], last.start) }
}

// Segments that cover a path are in order, and each of its points is in exactly one of them.
pub proof fn has_one_owner(segments: [Segment], length: Km, distance: Km) {
  require covers(segments, length)
  claim every segment in segments { segment.end <= length }
  claim every later in 0..segments.size {
    every earlier in 0..later { segments[earlier].end <= segments[later].start }
  }

  claim segments.count(segment => segment.start <= distance < segment.end)
    == if 0 <= distance < length { 1 } else { 0 }

  if segments.last() is some(last) {
    has_one_owner(segments[..segments.size - 1], last.start, distance)
  }
}
