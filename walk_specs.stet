// Defines the terms in which the walk's claims, and those in proved.stet, speak of the lookup:
// whether its answers were sound, and whether the segments are faithful to it.
part of walk

// The lookup hasn't failed, and each of its answers equals a sound zone. That's as good as being
// sound, but the prover can't see that `pow` treats 0 and -0 alike.
pub spec fn answers_were_sound() -> Bool {
  ask never failed and every ask(_) returned answer {
    any zone: Zone { zone == answer and is_sound(zone) }
  }
}

// The lookup has failed, or has given a zone that isn't sound.
pub spec fn an_answer_was_bad() -> Bool {
  ask failed _ or any ask(_) returned answer { not is_sound(answer) }
}

// The lookup gives this zone for the point that's so many millimetres along the path.
pub spec fn is_in<E>(
  zone: Zone,
  distance: Int,
  points: [Point],
  lookup: readonly fn(Point) -> Zone fails E,
) -> Bool {
  lookup(place_at(points, distance)) returns answer and answer == zone
}

// The fewest whole millimetres that rounding can leave of a stretch as long as the tolerance.
pub spec fn reach_of(tolerance: Tolerance) -> Int { max(1, tolerance.units - 1) }

// The segment starts just where the path enters its zone, and nowhere in it has the path been out
// of that zone for as long as the tolerance's reach.
pub spec fn is_faithful<E>(
  segment: Segment,
  points: [Point],
  tolerance: Tolerance,
  lookup: readonly fn(Point) -> Zone fails E,
) -> Bool {
  (start, end) = (segment.start.units, segment.end.units)
  is_in(segment.zone, start, points, lookup)
    and (start == 0 or not is_in(segment.zone, start - 1, points, lookup))
    and every distance in start..end { is_recent(segment, distance, points, tolerance, lookup) }
}

// The path was in the segment's zone at this distance, or less than the tolerance's reach before
// it.
pub spec fn is_recent<E>(
  segment: Segment,
  distance: Int,
  points: [Point],
  tolerance: Tolerance,
  lookup: readonly fn(Point) -> Zone fails E,
) -> Bool {
  any seen in max(segment.start.units, distance - reach_of(tolerance) + 1)..distance + 1 {
    is_in(segment.zone, seen, points, lookup)
  }
}

// Every segment is faithful, and the last millimetre of them all has the right zone.
pub spec fn are_faithful<E>(
  segments: [Segment],
  points: [Point],
  tolerance: Tolerance,
  lookup: readonly fn(Point) -> Zone fails E,
) -> Bool {
  every segment in segments { is_faithful(segment, points, tolerance, lookup) }
    and if segments.last() is some(last) { is_in(last.zone, last.end.units - 1, points, lookup) }
}
