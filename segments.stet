// Splits a path into segments where it crosses from one rain zone to another.

import ./path { Km, Leg, Point, millimetre }
import ./problem { Problem }
import ./zone { Zone }

// The longest step that's taken between two calls of the lookup.
pub type Tolerance = Km where it > 0

// A stretch of the path in one zone. It includes its start but not its end, which are distances
// along the path. Its specific attenuation is in dB/km.
pub data Segment { start: Km, end: Km, zone: Zone, specific_attenuation: F64 }
  where 0 <= start < end

pub fn Segment.length(self) -> Km { @end - @start }

// Returns the attenuation over the whole segment, in dB.
pub fn Segment.attenuation(self) -> F64 { @specific_attenuation * F64(@length()) }

pub fn Segment.has(self, distance: Km) -> Bool { @start <= distance < @end }

// Returns the segments of a path, in order.
pub fn split<E>(
  legs: [Leg],
  tolerance: Tolerance,
  lookup: readonly fn(Point) -> Zone fails E,
) -> List<Segment> fails Problem | E {
  var segments = List<Segment>()
  for leg in legs { walk(leg, tolerance, lookup, edit segments) }
  segments
}

// Extends the segments over one more leg, asking the lookup about the last millimetre of each step.
// It has to take every step, since a leg can leave a zone and come back to it.
//
// A step is split at most once. Otherwise a lookup whose rain rate varies smoothly would get a
// segment for every millimetre.
fn walk<E>(
  leg: Leg,
  tolerance: Tolerance,
  lookup: readonly fn(Point) -> Zone fails E,
  edit segments: List<Segment>,
) fails Problem | E {
  var start = leg.start
  while start < leg.end {
    // The first step covers only the surveyed point, so that the lookup is asked about it too.
    step = if start == leg.start { millimetre } else { min(tolerance, leg.end - start) }
    end = start + step
    point = leg.point_at(end - millimetre)
    zone = lookup(point)

    if edit segments.last() is some(last) and last.zone == zone {
      last.end = end
    } else {
      specific_attenuation = zone.specific_attenuation() else fail :bad_zone(zone, point)
      boundary = find_entry(start, end, distance => lookup(leg.point_at(distance)) == zone)
      if edit segments.last() is some(last) { last.end = boundary }
      segments.push(Segment { start: boundary, end, zone, specific_attenuation })
    }

    start = end
  }
}

// Bisects a step whose last millimetre is inside a zone, for a distance at which it enters the
// zone.
fn find_entry<E>(start: Km, end: Km, is_inside: readonly fn(Km) -> Bool fails E) -> Km fails E {
  require 0 <= start < end

  var low = start, high = end - millimetre
  while low < high {
    middle = low + (high - low).div(2, :down)
    if is_inside(middle) { high = middle } else { low = middle + millimetre }
  }

  high
}
