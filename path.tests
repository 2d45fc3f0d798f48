import ./helpers { at }

fn spans(points: [Point]) -> List<(Km, Km)> { legs_of(points).map(leg => (leg.start, leg.end)) }

test "each leg starts where the one before it ends" {
  expect spans([at(0, 0), at(3, 4), at(3, -2), at(4, -1)]) == [(0, 5), (5, 11), (11, 12.414214)]
}

test "a repeated point makes no leg" {
  expect spans([at(0, 0), at(0, 0), at(2, 0), at(2, 0), at(5, 0)]) == [(0, 2), (2, 5)]
}

test "a path that goes nowhere has no legs" {
  expect spans([]).is_empty()
  expect spans([at(1, 2)]).is_empty()
  expect spans([at(1e300, 2), at(1e300, 2)]).is_empty()
  expect spans([at(0, 0), at(0.0000004, 0)]).is_empty()
}

test "a length is rounded to the nearest millimetre" {
  expect spans([at(0, 0), at(0.0000006, 0)]) == [(0, 0.000001)]
  expect spans([at(0, 0), at(0, 2.0000014)]) == [(0, 2.000001)]
  expect spans([at(0, 0), at(0, 2.0000016)]) == [(0, 2.000002)]
}

test "legs shorter than a millimetre still add up" {
  points = List.filled_by(1001, index => at(F64(index) * 0.0000003, 0))
  expect legs_of(points).last()?.end == 0.0003
}

test "a point that isn't finite is refused, even if it's the only one" {
  bad = each(F64.nan(), F64.infinity(), -F64.infinity())
  expect legs_of([at(bad, 0)]) fails :point_not_finite(0)
  expect legs_of([at(0, 0), at(1, 1), at(2, bad)]) fails :point_not_finite(2)
}

test "a path is refused only when its length doesn't fit" {
  expect spans([at(0, 0), at(9e12, 0)]) == [(0, 9_000_000_000_000)]
  expect legs_of([at(0, 0), at(9e12, 0), at(0, 0)]) fails :too_long
  expect legs_of([at(F64.min_value(), 0), at(F64.max_value(), 0)]) fails :too_long
}

test "a point is interpolated in both directions" {
  leg = Leg { from: at(1, 1), to: at(-5, 9), start: 20, end: 30 }
  expect leg.point_at(20) == at(1, 1)
  expect leg.point_at(22.5) == at(-0.5, 3)
  expect leg.point_at(30) == at(-5, 9)
}

test "a whole number of kilometres along an axis is hit exactly" {
  leg = Leg { from: at(0, 0), to: at(49, 0), start: 0, end: 49 }
  for distance in 0..=49 { expect leg.point_at(Km(distance)).east == F64(distance) }
}
