// Lists a hop's lengths in whole metres, for a report.

import ./path { Km }
import ./segments { Segment }

// A segment's zone name, and its length.
pub data MetreRow { name: Text, metres: Int }

// A row for each segment, in order along the path, and the hop's length, which they add up to.
pub data MetreTable { rows: List<MetreRow>, metres: Int }

// Rounds every row down, and gives the metres that are then spare to the rows that lost the most,
// or to the earlier of two that lost the same. That puts each row at its nearest metre whenever
// those add up to the hop's length, which rounding the boundaries wouldn't.
pub fn table_of(segments: [Segment], length: Km) -> MetreTable {
  spare = nearest_metre(segments.sum(remainder))
  cutoff = find_cutoff(segments, spare)
  var spare_for_ties = spare - count_above(segments, cutoff)
  var rows = List<MetreRow>()
  for segment in segments {
    var metres = segment.length().units / 1000
    if remainder(segment) > cutoff {
      metres += 1
    } else if remainder(segment) == cutoff and spare_for_ties > 0 {
      metres += 1
      spare_for_ties -= 1
    }

    rows.push(MetreRow { name: segment.zone.name, metres })
  }

  MetreTable { rows, metres: nearest_metre(length.units) }
}

// Bisects for the least remainder that leaves a spare metre for every segment above it.
fn find_cutoff(segments: [Segment], spare: Int) -> Int {
  var low = 0, high = 999
  while low < high {
    middle = (low + high) / 2
    if count_above(segments, middle) <= spare { high = middle } else { low = middle + 1 }
  }

  high
}

fn count_above(segments: [Segment], cutoff: Int) -> Int {
  segments.count(segment => remainder(segment) > cutoff)
}

// Returns the millimetres that a segment has beyond its whole metres.
fn remainder(segment: Segment) -> Int { segment.length().units % 1000 }

// Half a metre goes up. Adding 500 before dividing could overflow.
fn nearest_metre(millimetres: Int) -> Int {
  millimetres / 1000 + if millimetres % 1000 >= 500 { 1 } else { 0 }
}
