// Describes a segment, and what it takes for a list of them to be a whole path.

import ./path { Km, in_kilometres }
import ./zone { Zone, is_sound, power_law }

part proofs/segments

// A stretch of the path in one zone. It includes its start but not its end, which are distances
// along the path. Its specific attenuation is in dB/km.
pub data Segment { start: Km, end: Km, zone: Zone, specific_attenuation: F64 }
  where 0 <= start < end and specific_attenuation >= 0 and specific_attenuation.is_finite()

pub fn Segment.length(self) -> Km {
  claim result.units == @end.units - @start.units

  @end - @start
}

// Returns the attenuation over the whole segment, in dB.
pub fn Segment.attenuation(self) -> F64 {
  claim result >= 0
  claim result == @specific_attenuation * (F64(@end.units - @start.units) / 1e6)

  @specific_attenuation * in_kilometres(@length())
}

pub fn Segment.has(self, distance: Km) -> Bool { @start <= distance < @end }

// The segments run from 0 to the length, each starting where the one before it ends.
pub spec fn covers(segments: [Segment], length: Km) -> Bool {
  (segments.last()?.end else 0) == length and every index, segment in segments {
    segment.start == if index == 0 { 0 } else { segments[index - 1].end }
  }
}

// Each segment has a sound zone, and that zone's specific attenuation.
pub spec fn follow_power_law(segments: [Segment]) -> Bool {
  every segment in segments {
    is_sound(segment.zone) and segment.specific_attenuation == power_law(segment.zone)
  }
}
