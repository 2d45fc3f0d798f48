// Lists a hop's lengths in whole metres, for a report.

import ./path { Km }
import ./segments { Segment }

part proofs/metres

// A segment's zone name, and its length.
pub data MetreRow { name: Text, metres: Int }

// A row for each segment, in order along the path, and the hop's length, which they add up to.
pub data MetreTable { rows: List<MetreRow>, metres: Int }

// Each segment has a row with its zone's name, and a length that's less than a metre out.
pub spec fn are_rows_of(rows: [MetreRow], segments: [Segment]) -> Bool {
  rows.size == segments.size and every index, row in rows { is_row_of(row, segments[index]) }
}

spec fn is_row_of(row: MetreRow, segment: Segment) -> Bool {
  error = 1000 * row.metres - (segment.end.units - segment.start.units)
  row.name == segment.zone.name and row.metres >= 0 and -1000 < error < 1000
}

// The segment's length to the nearest metre, with half a metre going up.
pub spec fn nearest(segment: Segment) -> Int {
  (segment.end.units - segment.start.units + 500) / 1000
}

// Rounds every row down, and gives the metres that are then spare to the rows that lost the most,
// or to the earlier of two that lost the same. That puts each row at its nearest metre whenever
// those add up to the hop's length, which rounding the boundaries wouldn't.
pub fn table_of(segments: [Segment], length: Km) -> MetreTable {
  spec is_whole_hop = segments.sum(segment => segment.length().units) == length.units

  claim if length >= 0 { result.metres == (length.units + 500) / 1000 }
  claim are_rows_of(result.rows, segments)
  claim if is_whole_hop { result.rows.sum(row => row.metres) == result.metres }
  claim if is_whole_hop and segments.sum(nearest) == result.metres {
    every index, row in result.rows { row.metres == nearest(segments[index]) }
  }

  spare = nearest_metre(segments.sum(remainder))
  cutoff = find_cutoff(segments, spare)

  // Those above the cutoff get their metres first. Counting down from `spare` instead would leave a
  // guard that rests on claims, which each user would then have to prove.
  var given = count_above(segments, cutoff)
  var rows = List<MetreRow>()
  spec above = given
  proof remainders_add_up(segments, cutoff)
  proof remainders_add_up(segments, 499)
  proof remainders_add_up(segments, 0)
  for index, segment in segments {
    invariant are_rows_of(rows, segments[..index])
    invariant given
      == min(spare, above + segments[..index].count(each => remainder(each) == cutoff))
    invariant rows.sum(row => row.metres)
      == segments[..index].sum(each => each.length().units / 1000)
        + segments[..index].count(each => remainder(each) > cutoff)
        + (given - above)
    invariant if spare == count_above(segments, 499) {
      every at, row in rows { row.metres == nearest(segments[at]) }
    }

    var metres = segment.length().units / 1000
    if remainder(segment) > cutoff {
      metres += 1
    } else if remainder(segment) == cutoff and given < spare {
      metres += 1
      given += 1
    }

    rows.push(MetreRow { name: segment.zone.name, metres })
  }

  MetreTable { rows, metres: nearest_metre(length.units) }
}

// Bisects for the least remainder that leaves a spare metre for every segment above it.
fn find_cutoff(segments: [Segment], spare: Int) -> Int {
  claim 0 <= result <= 999
  claim if spare >= 0 { count_above(segments, result) <= spare }
  claim result == 0 or count_above(segments, result - 1) > spare

  var low = 0, high = 999
  while low < high {
    decreases high - low

    middle = (low + high) / 2
    if count_above(segments, middle) <= spare { high = middle } else { low = middle + 1 }
  }

  high
}

fn count_above(segments: [Segment], cutoff: Int) -> Int {
  segments.count(segment => remainder(segment) > cutoff)
}

// Returns the millimetres that a segment has beyond its whole metres.
fn remainder(segment: Segment) -> Int { segment.length().units % 1000 }

// Half a metre goes up. Adding 500 before dividing could overflow.
fn nearest_metre(millimetres: Int) -> Int {
  millimetres / 1000 + if millimetres % 1000 >= 500 { 1 } else { 0 }
}
