// Splits a path into segments where it crosses from one rain zone to another.
//
// The claims here state their own conditions in place of a `proved require`. See the comment on
// `must not panic` in rainzones.stet.

import ./path { Km, Leg, Point, are_joined, lie_on, lies_on, millimetre, place_at }
import ./problem { Problem }
import ./segments { Segment, covers, follow_power_law }
import ./zone { Zone, is_sound }

part walk_specs

// The length of the shortest zone that has to be found.
pub type Tolerance = Km where it > 0

// Returns the segments of a path, in order.
pub fn split<E>(
  legs: [Leg],
  tolerance: Tolerance,
  lookup: readonly fn(Point) -> Zone fails E,
) -> List<Segment> fails Problem | E {
  claim if succeeds and are_joined(legs) { covers(result, legs.last()?.end else 0) }
  claim if succeeds { follow_power_law(result) }
  claim if succeeds { answers_were_sound() } else { an_answer_was_bad() }
  claim every points: List<Point> {
    if succeeds and are_joined(legs) and lie_on(legs, points) {
      are_faithful(result, points, tolerance, lookup)
    }
  }

  var segments = List<Segment>()
  for leg in legs { walk_leg(leg, tolerance, lookup, edit segments) }
  segments
}

// Extends the segments over one more leg. It has to take every step, since a leg can leave a zone
// and come back to it.
fn walk_leg<E>(
  leg: Leg,
  tolerance: Tolerance,
  lookup: readonly fn(Point) -> Zone fails E,
  edit segments: List<Segment>,
) fails Problem | E {
  claim if succeeds and covers(old segments, leg.start) { covers(segments, leg.end) }
  claim if succeeds and follow_power_law(old segments) {
    follow_power_law(segments) and answers_were_sound()
  }

  claim if fails { an_answer_was_bad() }
  claim every points: List<Point> {
    if succeeds
        and covers(old segments, leg.start)
        and lies_on(leg, points)
        and are_faithful(old segments, points, tolerance, lookup) {
      are_faithful(segments, points, tolerance, lookup)
    }
  }

  // Rounding can stretch a step by up to a millimetre, and it mustn't then jump over a zone.
  longest_step = max(tolerance - millimetre, millimetre)
  corner = end_of(segments)
  var start = corner
  while start < leg.end {
    // Each step leaves the path covered up to where the next one starts.
    invariant start == end_of(segments)
    decreases (leg.end - start).units

    // The first step covers only the surveyed point, so that the lookup is asked about it too. If a
    // zone starts there, the second is as short, since the path may only touch that zone.
    may_be_touch = start - corner == millimetre and segments.last()?.start == corner
    step = if start == corner or may_be_touch {
      millimetre
    } else {
      min(longest_step, leg.end - start)
    }

    take_step(leg, start, start + step, lookup, edit segments)
    start += step
  }
}

// Extends the segments over one step of a leg, asking the lookup about its last millimetre.
//
// A step is split at most once. Otherwise a lookup whose rain rate varies smoothly would get a
// segment for every millimetre.
fn take_step<E>(
  leg: Leg,
  start: Km,
  end: Km,
  lookup: readonly fn(Point) -> Zone fails E,
  edit segments: List<Segment>,
) fails Problem | E {
  require end_of(segments) == start < end <= leg.end
  require start > 0 or end == millimetre
  claim if succeeds { end_of(segments) == end }
  claim if succeeds and covers(old segments, start) { covers(segments, end) }
  claim if succeeds and follow_power_law(old segments) {
    follow_power_law(segments) and answers_were_sound()
  }

  claim if fails { an_answer_was_bad() }
  claim every points: List<Point>, tolerance: Tolerance {
    if succeeds
        and leg.start <= start
        and (end - start).units <= reach_of(tolerance)
        and lies_on(leg, points)
        and are_faithful(old segments, points, tolerance, lookup) {
      are_faithful(segments, points, tolerance, lookup)
    }
  }

  point = leg.point_at(end - millimetre)
  zone = ask(point, lookup)
  if edit segments.last() is some(last) and last.zone == zone {
    last.end = end
  } else {
    specific_attenuation = zone.specific_attenuation() else fail :bad_zone(zone, point)
    boundary = find_entry(leg, start, end, zone, lookup)
    if edit segments.last() is some(last) { last.end = boundary }
    segments.push(Segment { start: boundary, end, zone, specific_attenuation })
  }
}

// Returns the distance up to which the segments have covered the path.
fn end_of(segments: [Segment]) -> Km { segments.last()?.end else 0 }

// Bisects a step whose last millimetre is inside a zone, for a distance at which it enters the
// zone.
fn find_entry<E>(
  leg: Leg,
  start: Km,
  end: Km,
  zone: Zone,
  lookup: readonly fn(Point) -> Zone fails E,
) -> Km fails Problem | E {
  require 0 <= start < end <= leg.end
  claim if succeeds { start <= result < end }
  claim if succeeds and is_sound(zone) { answers_were_sound() }
  claim if fails { an_answer_was_bad() }
  claim every points: List<Point> {
    if succeeds and leg.start <= start and lies_on(leg, points) {
      (result == end - millimetre or is_in(zone, result.units, points, lookup))
        and (result == start or not is_in(zone, result.units - 1, points, lookup))
    }
  }

  var low = start, high = end - millimetre
  while low < high {
    // The path is inside the zone at `high`, and outside it just before `low`.
    invariant every points: List<Point> {
      if leg.start <= start and lies_on(leg, points) {
        (high == end - millimetre or is_in(zone, high.units, points, lookup))
          and (low == start or not is_in(zone, low.units - 1, points, lookup))
      }
    }

    decreases (high - low).units

    middle = low + (high - low).div(2, :down)
    point = leg.point_at(middle)
    answer = ask(point, lookup)
    if answer == zone {
      high = middle
    } else {
      // This answer gets no segment, but if it's bad then part of the path has no known rain.
      if answer.specific_attenuation() is none { fail :bad_zone(answer, point) }
      low = middle + millimetre
    }
  }

  high
}

// Every call of the lookup has to go through here, since a claim can't name a parameter's calls.
fn ask<E>(point: Point, lookup: readonly fn(Point) -> Zone fails E) -> Zone fails E {
  lookup(point)
}
