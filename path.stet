// Measures a line of surveyed points, and finds the point at a distance along it.

import ./problem { Problem }

part proofs/path

// A place on a flat map, in kilometres from any origin.
pub data Point { east: F64, north: F64 }
pub Point is vector

// A distance in kilometres, to the millimetre. It isn't a float, so that lengths add up exactly and
// there's no doubt about which side of a boundary a distance is on.
pub type Km = Decimal(6)

pub const millimetre: Km = 0.000001

// Converts a length to a float. The prover can follow this, unlike `F64(length)`.
pub fn in_kilometres(length: Km) -> F64 {
  claim if length > 0 { result > 0 and result.is_finite() }

  F64(length.units) / 1e6
}

// The straight line between two surveyed points. Its start and end are distances along the path.
pub data Leg { from: Point, to: Point, start: Km, end: Km } where 0 <= start < end

// Returns the path's legs in order, each starting where the one before it ends. Those of zero
// length are left out.
pub fn legs_of(points: [Point]) -> List<Leg> fails Problem {
  claim if succeeds { are_joined(result) }
  claim if succeeds {
    (result.last()?.end else 0).units == millimetres_along(points)
  }

  claim if succeeds { lie_on(result, points) }
  claim succeeds == (are_finite(points) and millimetres_along(points) is not none)
  claim if goes_nowhere(points) and are_finite(points) { succeeds and result.is_empty() }

  if points.find_where(point => not point.is_finite()) is some(index) {
    fail :point_not_finite(index)
  }

  proof if goes_nowhere(points) { nowhere_has_no_length(points) }
  var legs = List<Leg>(), travelled = 0.0, start: Km = 0
  for index in 1..points.size {
    invariant are_joined(legs) and start == (legs.last()?.end else 0)
    invariant lie_on(legs, points)
    invariant travelled >= 0
      and identical(travelled, kilometres_along(points[..min(index, points.size)]))
    invariant start.units == millimetres_along(points[..min(index, points.size)])

    (from, to) = (points[index - 1], points[index])
    travelled += (to - from).length()
    prove identical(travelled, kilometres_along(points[..index + 1]))
    proof never_shrinks(points[..index + 1], index)
    proof never_shrinks(points, index + 1)

    // Rounding the running total, and not each leg, keeps many short legs from adding up an error.
    // The prover can follow this way of rounding, unlike `Km.from_float`.
    end = Km.units((travelled * 1e6).round_half_even().to_int() else fail :too_long)
    if end > start {
      leg = Leg { from, to, start, end }
      proof leg_lies_on_path(leg, points, index)
      legs.push(leg)
      start = end
    }
  }

  legs
}

// The sum of the straight distances from each point to the next.
pub spec fn kilometres_along(points: [Point]) -> F64 {
  if points.size < 2 { return 0.0 }
  (from, to) = (points[points.size - 2], points[points.size - 1])
  (east, north) = (to.east - from.east, to.north - from.north)
  kilometres_along(points[..points.size - 1]) + (east * east + north * north).sqrt()
}

// That sum to the nearest millimetre, or none if it's too long to count.
pub spec fn millimetres_along(points: [Point]) -> Int? {
  (kilometres_along(points) * 1e6).round_half_even().to_int()
}

// The point that's this many millimetres along the path. It divides its leg in the same ratio as
// its distance does.
pub spec fn place_at(points: [Point], distance: Int) -> Point {
  if points.size < 2 { return Point { east: 0, north: 0 } }
  before = points[..points.size - 1]
  (start, end) = (millimetres_along(before) else 0, millimetres_along(points) else 0)
  if not (start <= distance < end) { return place_at(before, distance) }
  (from, to) = (points[points.size - 2], points[points.size - 1])
  Point {
    east: from.east + (to.east - from.east) * F64(distance - start) / F64(end - start),
    north: from.north + (to.north - from.north) * F64(distance - start) / F64(end - start),
  }
}

// Each millimetre of the leg is where the path is at that distance.
pub spec fn lies_on(leg: Leg, points: [Point]) -> Bool {
  every distance in leg.start.units..leg.end.units {
    identical(leg.point_at(Km.units(distance)), place_at(points, distance))
  }
}

pub spec fn lie_on(legs: [Leg], points: [Point]) -> Bool {
  every leg in legs { lies_on(leg, points) }
}

// The first leg starts at 0, and each of the others where the one before it ends.
pub spec fn are_joined(legs: [Leg]) -> Bool {
  every index, leg in legs {
    leg.start == if index == 0 { 0 } else { legs[index - 1].end }
  }
}

pub spec fn are_finite(points: [Point]) -> Bool {
  every point in points { point.east.is_finite() and point.north.is_finite() }
}

// All of the points are in one place.
pub spec fn goes_nowhere(points: [Point]) -> Bool {
  every index in 1..points.size { points[index - 1] == points[index] }
}

// Returns the point of this leg that's at a distance along the whole path.
pub fn Leg.point_at(self, distance: Km) -> Point {
  require 0 <= distance <= @end

  // Multiplying before dividing hits more of the round coordinates, where boundaries tend to be.
  @from + (@to - @from) * F64((distance - @start).units) / F64((@end - @start).units)
}

fn Point.is_finite(self) -> Bool { @east.is_finite() and @north.is_finite() }

fn Point.length(self) -> F64 { (@east * @east + @north * @north).sqrt() }
