// Compares the table in whole metres with a plain model, and tries its rules on generated hops.
import rainzones { Hop, Point, Zone }

// Half of the fractions come from this list, so that rows often tie or are on the edge.
const edges = [0, 1, 400, 499, 500, 501, 600, 999]

type Metres = Int where 0 <= it <= 3
type Fraction = Int where 0 <= it <= 1999
data DrawnLength { metres: Metres, fraction: Fraction }
type DrawnLengths = List<DrawnLength> where it.size <= 8

// Leaves out any that are 0.
fn in_millimetres(drawn: [DrawnLength]) -> List<Int> {
  lengths = drawn.map(length => {
    fraction = if length.fraction < 1000 { length.fraction } else { edges[length.fraction % 8] }
    1000 * length.metres + fraction
  })

  lengths.filter(length => length > 0)
}

// Each length is a leg, and a zone that's named by its index.
fn hop_with_lengths(lengths: [Int]) -> Hop {
  corners = List.filled_by(lengths.size + 1, count => lengths[..count].sum())
  points = corners.map(corner => Point { east: F64(corner) / 1e6, north: 0 })
  rainzones.analyze(points, 0.01, point => {
    index = corners[1..].count(corner => F64(corner) <= (point.east * 1e6).round())
    Zone { name: "{index}", rain_rate: 28, k: 0.07078, alpha: 1.0818 }
  })
}

fn nearest(millimetres: Int) -> Int { (millimetres + 500) / 1000 }

// Tries every way of rounding the rows down or up. Of those that add up, it takes the one with the
// least error in all, and in a tie the one that rounds up the earliest rows.
fn model_rows(lengths: [Int]) -> List<Int> {
  var best = List<Int>(), least_error = Int.max_value()
  for choice in 0..2.pow(lengths.size) {
    rows = List.filled_by(lengths.size, index => lengths[index] / 1000 + ((choice >> index) & 1))
    error = List.filled_by(lengths.size, index => (1000 * rows[index] - lengths[index]).abs()).sum()
    if rows.sum() != nearest(lengths.sum()) { continue }
    if error < least_error or (error == least_error and rows > best) {
      best = rows
      least_error = error
    }
  }

  best
}

test "the rows in whole metres agree with the model" (drawn: DrawnLengths) {
  lengths = in_millimetres(drawn)
  expect hop_with_lengths(lengths).in_whole_metres().rows.map(row => row.metres)
    == model_rows(lengths)
}

test "the rows are the segments, add up to the foot, and are less than a metre out" (
  drawn: DrawnLengths,
) {
  lengths = in_millimetres(drawn)
  listing = hop_with_lengths(lengths).in_whole_metres()
  expect listing.metres == nearest(lengths.sum())
  expect listing.rows.sum(row => row.metres) == listing.metres
  expect listing.rows.size == lengths.size
  for index, row in listing.rows {
    expect row.name == "{index}"
    expect row.metres >= 0 and (1000 * row.metres - lengths[index]).abs() < 1000
  }
}

test "no more rows leave their nearest metre than it takes to add up" (drawn: DrawnLengths) {
  lengths = in_millimetres(drawn)
  rows = hop_with_lengths(lengths).in_whole_metres().rows
  moved = List.filled_by(lengths.size, index => rows[index].metres != nearest(lengths[index]))
  expect moved.count(has_moved => has_moved)
    == (lengths.sum(nearest) - nearest(lengths.sum())).abs()
}
