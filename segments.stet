// Splits a path into segments where it crosses from one rain zone to another.
//
// A user's release checks the generic functions here again for each of their lookups. So no guard
// may rest on a long claim, and a claim states its own conditions in place of a `proved require`.

import ./path { Km, Leg, Point, are_joined, in_kilometres, lie_on, lies_on, millimetre, place_at }
import ./problem { Problem }
import ./zone { Zone, is_sound, power_law }

// The length of the shortest zone that has to be found.
pub type Tolerance = Km where it > 0

// A stretch of the path in one zone. It includes its start but not its end, which are distances
// along the path. Its specific attenuation is in dB/km.
pub data Segment { start: Km, end: Km, zone: Zone, specific_attenuation: F64 }
  where 0 <= start < end and specific_attenuation >= 0 and specific_attenuation.is_finite()

pub fn Segment.length(self) -> Km {
  claim result.units == @end.units - @start.units

  @end - @start
}

// Returns the attenuation over the whole segment, in dB.
pub fn Segment.attenuation(self) -> F64 {
  claim result >= 0
  claim result == @specific_attenuation * (F64(@end.units - @start.units) / 1e6)

  @specific_attenuation * in_kilometres(@length())
}

pub fn Segment.has(self, distance: Km) -> Bool { @start <= distance < @end }

// The segments run from 0 to the length, each starting where the one before it ends.
pub spec fn covers(segments: [Segment], length: Km) -> Bool {
  (segments.last()?.end else 0) == length and every index, segment in segments {
    segment.start == if index == 0 { 0 } else { segments[index - 1].end }
  }
}

// Each segment has a sound zone, and that zone's specific attenuation.
pub spec fn follow_power_law(segments: [Segment]) -> Bool {
  every segment in segments {
    is_sound(segment.zone) and segment.specific_attenuation == power_law(segment.zone)
  }
}

// The lookup hasn't failed, and each of its answers equals a sound zone. That's as good as being
// sound, but the prover can't see that `pow` treats 0 and -0 alike.
pub spec fn answers_were_sound() -> Bool {
  ask never failed and every ask(_) returned answer {
    any zone: Zone { zone == answer and is_sound(zone) }
  }
}

// The lookup has failed, or has given a zone that isn't sound.
pub spec fn an_answer_was_bad() -> Bool {
  ask failed _ or any ask(_) returned answer { not is_sound(answer) }
}

// The lookup gives this zone for the point that's so many millimetres along the path.
pub spec fn is_in<E>(
  zone: Zone,
  distance: Int,
  points: [Point],
  lookup: readonly fn(Point) -> Zone fails E,
) -> Bool {
  lookup(place_at(points, distance)) returns answer and answer == zone
}

// The fewest whole millimetres that rounding can leave of a stretch as long as the tolerance.
pub spec fn reach_of(tolerance: Tolerance) -> Int { max(1, tolerance.units - 1) }

// The segment starts just where the path enters its zone, and nowhere in it has the path been out
// of that zone for as long as the tolerance's reach.
pub spec fn is_faithful<E>(
  segment: Segment,
  points: [Point],
  tolerance: Tolerance,
  lookup: readonly fn(Point) -> Zone fails E,
) -> Bool {
  (start, end) = (segment.start.units, segment.end.units)
  is_in(segment.zone, start, points, lookup)
    and (start == 0 or not is_in(segment.zone, start - 1, points, lookup))
    and every distance in start..end { is_recent(segment, distance, points, tolerance, lookup) }
}

// The path was in the segment's zone at this distance, or less than the tolerance's reach before
// it.
pub spec fn is_recent<E>(
  segment: Segment,
  distance: Int,
  points: [Point],
  tolerance: Tolerance,
  lookup: readonly fn(Point) -> Zone fails E,
) -> Bool {
  any seen in max(segment.start.units, distance - reach_of(tolerance) + 1)..distance + 1 {
    is_in(segment.zone, seen, points, lookup)
  }
}

// Every segment is faithful, and the last millimetre of them all has the right zone.
pub spec fn are_faithful<E>(
  segments: [Segment],
  points: [Point],
  tolerance: Tolerance,
  lookup: readonly fn(Point) -> Zone fails E,
) -> Bool {
  every segment in segments { is_faithful(segment, points, tolerance, lookup) }
    and if segments.last() is some(last) { is_in(last.zone, last.end.units - 1, points, lookup) }
}

// Returns the segments of a path, in order.
pub fn split<E>(
  legs: [Leg],
  tolerance: Tolerance,
  lookup: readonly fn(Point) -> Zone fails E,
) -> List<Segment> fails Problem | E {
  claim if succeeds and are_joined(legs) { covers(result, legs.last()?.end else 0) }
  claim if succeeds { follow_power_law(result) }
  claim if succeeds { answers_were_sound() } else { an_answer_was_bad() }
  claim every points: List<Point> {
    if succeeds and are_joined(legs) and lie_on(legs, points) {
      are_faithful(result, points, tolerance, lookup)
    }
  }

  var segments = List<Segment>()
  for leg in legs { walk(leg, tolerance, lookup, edit segments) }
  segments
}

// Extends the segments over one more leg. It has to take every step, since a leg can leave a zone
// and come back to it.
fn walk<E>(
  leg: Leg,
  tolerance: Tolerance,
  lookup: readonly fn(Point) -> Zone fails E,
  edit segments: List<Segment>,
) fails Problem | E {
  claim if succeeds and covers(old segments, leg.start) { covers(segments, leg.end) }
  claim if succeeds and follow_power_law(old segments) {
    follow_power_law(segments) and answers_were_sound()
  }

  claim if fails { an_answer_was_bad() }
  claim every points: List<Point> {
    if succeeds
        and covers(old segments, leg.start)
        and lies_on(leg, points)
        and are_faithful(old segments, points, tolerance, lookup) {
      are_faithful(segments, points, tolerance, lookup)
    }
  }

  // Rounding can stretch a step by up to a millimetre, and it mustn't then jump over a zone.
  longest_step = max(tolerance - millimetre, millimetre)
  corner = end_of(segments)
  var start = corner
  while start < leg.end {
    // Each step leaves the path covered up to where the next one starts.
    invariant start == end_of(segments)
    decreases (leg.end - start).units

    // The first step covers only the surveyed point, so that the lookup is asked about it too. If a
    // zone starts there, the second is as short, since the path may only touch that zone.
    may_be_touch = start - corner == millimetre and segments.last()?.start == corner
    step = if start == corner or may_be_touch {
      millimetre
    } else {
      min(longest_step, leg.end - start)
    }

    take_step(leg, start, start + step, lookup, edit segments)
    start += step
  }
}

// Extends the segments over one step of a leg, asking the lookup about its last millimetre.
//
// A step is split at most once. Otherwise a lookup whose rain rate varies smoothly would get a
// segment for every millimetre.
fn take_step<E>(
  leg: Leg,
  start: Km,
  end: Km,
  lookup: readonly fn(Point) -> Zone fails E,
  edit segments: List<Segment>,
) fails Problem | E {
  require end_of(segments) == start < end <= leg.end
  require start > 0 or end == millimetre
  claim if succeeds { end_of(segments) == end }
  claim if succeeds and covers(old segments, start) { covers(segments, end) }
  claim if succeeds and follow_power_law(old segments) {
    follow_power_law(segments) and answers_were_sound()
  }

  claim if fails { an_answer_was_bad() }
  claim every points: List<Point>, tolerance: Tolerance {
    if succeeds
        and leg.start <= start
        and (end - start).units <= reach_of(tolerance)
        and lies_on(leg, points)
        and are_faithful(old segments, points, tolerance, lookup) {
      are_faithful(segments, points, tolerance, lookup)
    }
  }

  point = leg.point_at(end - millimetre)
  zone = ask(point, lookup)
  if edit segments.last() is some(last) and last.zone == zone {
    last.end = end
  } else {
    specific_attenuation = zone.specific_attenuation() else fail :bad_zone(zone, point)
    boundary = find_entry(leg, start, end, zone, lookup)
    if edit segments.last() is some(last) { last.end = boundary }
    segments.push(Segment { start: boundary, end, zone, specific_attenuation })
  }
}

// Returns the distance up to which the segments have covered the path.
fn end_of(segments: [Segment]) -> Km { segments.last()?.end else 0 }

// Bisects a step whose last millimetre is inside a zone, for a distance at which it enters the
// zone.
fn find_entry<E>(
  leg: Leg,
  start: Km,
  end: Km,
  zone: Zone,
  lookup: readonly fn(Point) -> Zone fails E,
) -> Km fails Problem | E {
  require 0 <= start < end <= leg.end
  claim if succeeds { start <= result < end }
  claim if succeeds and is_sound(zone) { answers_were_sound() }
  claim if fails { an_answer_was_bad() }
  claim every points: List<Point> {
    if succeeds and leg.start <= start and lies_on(leg, points) {
      (result == end - millimetre or is_in(zone, result.units, points, lookup))
        and (result == start or not is_in(zone, result.units - 1, points, lookup))
    }
  }

  var low = start, high = end - millimetre
  while low < high {
    // The path is inside the zone at `high`, and outside it just before `low`.
    invariant every points: List<Point> {
      if leg.start <= start and lies_on(leg, points) {
        (high == end - millimetre or is_in(zone, high.units, points, lookup))
          and (low == start or not is_in(zone, low.units - 1, points, lookup))
      }
    }

    decreases (high - low).units

    middle = low + (high - low).div(2, :down)
    point = leg.point_at(middle)
    answer = ask(point, lookup)
    if answer == zone {
      high = middle
    } else {
      // This answer gets no segment, but if it's bad then part of the path has no known rain.
      if answer.specific_attenuation() is none { fail :bad_zone(answer, point) }
      low = middle + millimetre
    }
  }

  high
}

// Every call of the lookup has to go through here, since a claim can't name a parameter's calls.
fn ask<E>(point: Point, lookup: readonly fn(Point) -> Zone fails E) -> Zone fails E {
  lookup(point)
}

// Returns the attenuation over all the segments, in dB. It's infinite if it overflows.
pub fn total_attenuation(segments: [Segment]) -> F64 {
  claim result >= 0
  claim identical(result, weighted_sum(segments))

  var total = 0.0
  for index, segment in segments {
    invariant total >= 0 and identical(total, weighted_sum(segments[..index]))

    total += segment.attenuation()
  }

  total
}

// Each segment's specific attenuation times its length, added up in order.
pub spec fn weighted_sum(segments: [Segment]) -> F64 {
  last = segments.last() else return 0.0
  weighted_sum(segments[..segments.size - 1])
    + last.specific_attenuation * (F64(last.end.units - last.start.units) / 1e6)
}

// Segments that cover a path add up to its length.
pub proof fn lengths_add_up(segments: [Segment], length: Km) {
  require covers(segments, length)
  claim segments.sum(segment => segment.length().units) == length.units

  if segments.last() is some(last) { lengths_add_up(segments[..segments.size - 1], last.start) }
}

// Segments that cover a path are in order, and each of its points is in exactly one of them.
pub proof fn has_one_owner(segments: [Segment], length: Km, distance: Km) {
  require covers(segments, length)
  claim every segment in segments { segment.end <= length }
  claim every later in 0..segments.size {
    every earlier in 0..later { segments[earlier].end <= segments[later].start }
  }

  claim segments.count(segment => segment.start <= distance < segment.end)
    == if 0 <= distance < length { 1 } else { 0 }

  if segments.last() is some(last) {
    has_one_owner(segments[..segments.size - 1], last.start, distance)
  }
}
