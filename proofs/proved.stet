// A lemma about where a boundary is placed.
part of proved

// The segment can't start later, since the path is already in its zone then. Nor can it start
// earlier, since it would then hold a whole reach of the zone that was left.
proof fn starts_at_boundary<E>(
  segment: Segment,
  boundary: Int,
  left: Zone,
  entered: Zone,
  points: [Point],
  tolerance: Tolerance,
  lookup: readonly fn(Point) -> Zone fails E,
) {
  require is_faithful(segment, points, tolerance, lookup), boundary >= 0, left != entered
  require stays_in(left, boundary - reach_of(tolerance), boundary, points, lookup)
  require stays_in(entered, boundary, boundary + reach_of(tolerance), points, lookup)
  require segment.start.units < boundary + reach_of(tolerance) <= segment.end.units
  claim segment.start.units == boundary and segment.zone == entered

  if segment.start.units < boundary {
    prove is_recent(segment, boundary - 1, points, tolerance, lookup)
  }
}
