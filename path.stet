// Measures a line of surveyed points, and finds the point at a distance along it.

import ./problem { Problem }

// A place on a flat map, in kilometres from any origin.
pub data Point { east: F64, north: F64 }
pub Point is vector

// A distance in kilometres, to the millimetre. It isn't a float, so that lengths add up exactly and
// there's no doubt about which side of a boundary a distance is on.
pub type Km = Decimal(6)

pub const millimetre: Km = 0.000001

// Converts a length to a float. The prover can follow this, unlike `F64(length)`.
pub fn in_kilometres(length: Km) -> F64 {
  claim if length > 0 { result > 0 and result.is_finite() }

  F64(length.units) / 1e6
}

// The straight line between two surveyed points. Its start and end are distances along the path.
pub data Leg { from: Point, to: Point, start: Km, end: Km } where 0 <= start < end

// Returns the path's legs in order, each starting where the one before it ends. Those of zero
// length are left out.
pub fn legs_of(points: [Point]) -> List<Leg> fails Problem {
  claim if succeeds { are_joined(result) }
  claim if succeeds and goes_nowhere(points) { result.is_empty() }

  if points.find_where(point => not point.is_finite()) is some(index) {
    fail :point_not_finite(index)
  }

  var legs = List<Leg>(), travelled = 0.0, start: Km = 0
  for index in 1..points.size {
    invariant are_joined(legs) and start == (legs.last()?.end else 0)

    (from, to) = (points[index - 1], points[index])
    if from == to { continue }
    travelled += (to - from).length()

    // Rounding the running total, and not each leg, keeps many short legs from adding up an error.
    end = Km.from_float(travelled, :half_even) else fail :too_long
    if end > start {
      legs.push(Leg { from, to, start, end })
      start = end
    }
  }

  legs
}

// The first leg starts at 0, and each of the others where the one before it ends.
pub spec fn are_joined(legs: [Leg]) -> Bool {
  every index, leg in legs {
    leg.start == if index == 0 { 0 } else { legs[index - 1].end }
  }
}

// All of the points are in one place.
pub spec fn goes_nowhere(points: [Point]) -> Bool {
  every index in 1..points.size { points[index - 1] == points[index] }
}

// Returns the point of this leg that's at a distance along the whole path.
pub fn Leg.point_at(self, distance: Km) -> Point {
  require @start <= distance <= @end

  // Multiplying before dividing lands exactly on round coordinates, where boundaries tend to be.
  @from + (@to - @from) * F64((distance - @start).units) / F64((@end - @start).units)
}

fn Point.is_finite(self) -> Bool { @east.is_finite() and @north.is_finite() }

fn Point.length(self) -> F64 { (@east * @east + @north * @north).sqrt() }
