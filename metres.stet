// Lists a hop's lengths in whole metres, for a report.

import ./path { Km }
import ./segments { Segment }

part proofs/metres

// The code counts lengths in millimetres. The specs and lemmas spell these two figures out, so that
// a slip here can't change them too.
const metre = 1000
const half_metre = 500

// A segment's zone name, and its length.
pub data MetreRow { name: Text, metres: Int }

// A row for each segment, in order along the path, and the hop's length, which they add up to.
pub data MetreTable { rows: List<MetreRow>, metres: Int }

// Each segment has a row with its zone's name, and a length that's less than a metre out.
pub spec fn are_rows_of(rows: [MetreRow], segments: [Segment]) -> Bool {
  rows.size == segments.size and every index, row in rows { is_row_of(row, segments[index]) }
}

spec fn is_row_of(row: MetreRow, segment: Segment) -> Bool {
  error = 1000 * row.metres - (segment.end.units - segment.start.units)
  row.name == segment.zone.name and row.metres >= 0 and -1000 < error < 1000
}

// The segment's length to the nearest metre, with half a metre going up.
pub spec fn spec_nearest_metre(segment: Segment) -> Int {
  (segment.end.units - segment.start.units + 500) / 1000
}

// Rounds every row down, and gives the metres that are then spare to the rows that lost the most,
// or to the earlier of two that lost the same. That puts each row at its nearest metre whenever
// those add up to the hop's length, which rounding the boundaries wouldn't.
pub fn table_of(segments: [Segment], length: Km) -> MetreTable {
  spec is_whole_hop = segments.sum(segment => segment.length().units) == length.units

  claim if length >= 0 { result.metres == (length.units + 500) / 1000 }
  claim are_rows_of(result.rows, segments)
  claim if is_whole_hop { result.rows.sum(row => row.metres) == result.metres }
  claim if is_whole_hop and segments.sum(spec_nearest_metre) == result.metres {
    every index, row in result.rows { row.metres == spec_nearest_metre(segments[index]) }
  }

  spare = round_to_metres(segments.sum(remainder))
  cutoff = find_cutoff(segments, spare)
  rows = hand_out(segments, spare, cutoff)

  // Only a row with a remainder goes up, and every spare metre is given.
  proof rows_are_under_a_metre_out(rows, segments, spare, cutoff)
  proof rows_add_up(rows, segments, spare, cutoff)

  // The largest remainders go up first, and those are the ones of half a metre or more.
  proof rows_are_nearest_if_those_add_up(rows, segments, spare, cutoff)
  MetreTable { rows, metres: round_to_metres(length.units) }
}

// Bisects for the least remainder that leaves a spare metre for every segment above it.
fn find_cutoff(segments: [Segment], spare: Int) -> Int {
  claim 0 <= result < 1000
  claim if spare >= 0 { count_above(segments, result) <= spare }
  claim result == 0 or count_above(segments, result - 1) > spare

  // No remainder is a whole metre, so none is above `high`.
  var low = 0, high = metre - 1
  while low < high {
    decreases high - low

    middle = (low + high) / 2
    if count_above(segments, middle) <= spare { high = middle } else { low = middle + 1 }
  }

  high
}

// Returns the rows. Every segment whose remainder is above the cutoff gets a spare metre, and those
// right at the cutoff get what's left, in order.
fn hand_out(segments: [Segment], spare: Int, cutoff: Int) -> List<MetreRow> {
  spec above = count_above(segments, cutoff)

  claim follow_cutoff(result, segments, cutoff, spare - above)

  // Counting up to `spare`, and not down from it, keeps the count plainly in range. See the comment
  // on `must not panic` in rainzones.stet.
  var given = count_above(segments, cutoff)
  var rows = List<MetreRow>()
  for index, segment in segments {
    // The ties so far have each been given a metre, for as long as there was one to spare.
    invariant given == max(above, min(spare, above + count_at(segments[..index], cutoff)))

    var metres = segment.length().units / metre
    if remainder(segment) > cutoff {
      metres += 1
    } else if remainder(segment) == cutoff and given < spare {
      metres += 1
      given += 1
    }

    rows.push(MetreRow { name: segment.zone.name, metres })
  }

  rows
}

fn count_above(segments: [Segment], cutoff: Int) -> Int {
  segments.count(segment => remainder(segment) > cutoff)
}

// Returns the millimetres that a segment has beyond its whole metres.
fn remainder(segment: Segment) -> Int { segment.length().units % metre }

// Half a metre goes up. Adding it before dividing could overflow.
fn round_to_metres(millimetres: Int) -> Int {
  millimetres / metre + if millimetres % metre >= half_metre { 1 } else { 0 }
}
