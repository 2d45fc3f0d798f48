// Lemmas about a path's length, and where its legs lie.
part of path

// The start of a path is no longer than all of it.
proof fn never_shrinks(points: [Point], count: Int) {
  require are_finite(points), 0 <= count <= points.size
  claim if millimetres_along(points) is some(whole) {
    millimetres_along(points[..count]) is some(start) and 0 <= start <= whole
  }

  kilometres_never_shrink(points, count)
  rounding_keeps_order(kilometres_along(points[..count]), kilometres_along(points))
}

proof fn kilometres_never_shrink(points: [Point], count: Int) {
  require are_finite(points), 0 <= count <= points.size
  claim 0 <= kilometres_along(points[..count]) <= kilometres_along(points)

  if points.size > 0 {
    kilometres_never_shrink(points[..points.size - 1], min(count, points.size - 1))
  }
}

proof fn rounding_keeps_order(less: F64, more: F64) {
  require 0 <= less <= more
  claim if (more * 1e6).round_half_even().to_int() is some(high) {
    (less * 1e6).round_half_even().to_int() is some(low) and 0 <= low <= high
  }

  prove 0 <= less * 1e6 <= more * 1e6
  prove 0 <= (less * 1e6).round_half_even() <= (more * 1e6).round_half_even()
}

proof fn nowhere_has_no_length(points: [Point]) {
  require are_finite(points), goes_nowhere(points)
  claim kilometres_along(points) == 0
  claim millimetres_along(points) == 0

  if points.size > 0 { nowhere_has_no_length(points[..points.size - 1]) }
}

proof fn leg_lies_on_path(leg: Leg, points: [Point], index: Int) {
  require are_finite(points), 1 <= index < points.size
  require identical(leg.from, points[index - 1]), identical(leg.to, points[index])
  require leg.start.units == millimetres_along(points[..index])
  require leg.end.units == millimetres_along(points[..index + 1])
  claim lies_on(leg, points)

  if index + 1 < points.size {
    before = points[..points.size - 1]
    leg_lies_on_path(leg, before, index)
    never_shrinks(before, index + 1)
  }
}
