// Lemmas that lead from the cutoff, and the rows that follow it, to the claims of `table_of`.
part of metres

// Each row has its segment's whole metres, and one more if its remainder is above the cutoff, or is
// among the first `ties` that are right at it.
spec fn follow_cutoff(rows: [MetreRow], segments: [Segment], cutoff: Int, ties: Int) -> Bool {
  rows.size == segments.size and every index, segment in segments {
    goes_up = remainder(segment) > cutoff
      or (remainder(segment) == cutoff and count_at(segments[..index], cutoff) < ties)
    rows[index].name == segment.zone.name
      and rows[index].metres == whole_metres(segment) + if goes_up { 1 } else { 0 }
  }
}

// The remainders come to `spare` metres, the cutoff is the least that those can pay for, and the
// rows follow it.
spec fn are_handed_out(rows: [MetreRow], segments: [Segment], spare: Int, cutoff: Int) -> Bool {
  spare == (segments.sum(remainder) + 500) / 1000
    and 0 <= cutoff < 1000
    and count_above(segments, cutoff) <= spare
    and (cutoff == 0 or count_above(segments, cutoff - 1) > spare)
    and follow_cutoff(rows, segments, cutoff, spare - count_above(segments, cutoff))
}

spec fn whole_metres(segment: Segment) -> Int { (segment.end.units - segment.start.units) / 1000 }

spec fn count_at(segments: [Segment], cutoff: Int) -> Int {
  segments.count(segment => remainder(segment) == cutoff)
}

// A row could only be a whole metre out if it went up with no remainder.
proof fn rows_are_under_a_metre_out(
  rows: [MetreRow],
  segments: [Segment],
  spare: Int,
  cutoff: Int,
) {
  require are_handed_out(rows, segments, spare, cutoff)
  claim are_rows_of(rows, segments)

  // The spare metres run out before that.
  remainders_are_under_a_metre(segments)
}

// There are enough rows at or above the cutoff to take every spare metre.
proof fn rows_add_up(rows: [MetreRow], segments: [Segment], spare: Int, cutoff: Int) {
  require are_handed_out(rows, segments, spare, cutoff)
  claim rows.sum(row => row.metres) == (segments.sum(each => each.length().units) + 500) / 1000

  lengths_are_metres_and_remainders(segments)
  lower_cutoff_adds_its_ties(segments, cutoff)
  count_rows_that_go_up(rows, segments, cutoff, spare - count_above(segments, cutoff))
}

// If the nearest metres add up, there's a spare metre for each remainder of half a metre or more.
// Those are the largest, so they get them all.
proof fn rows_are_nearest_if_those_add_up(
  rows: [MetreRow],
  segments: [Segment],
  spare: Int,
  cutoff: Int,
) {
  require are_handed_out(rows, segments, spare, cutoff)
  claim if segments.sum(spec_nearest_metre)
      == (segments.sum(each => each.length().units) + 500) / 1000 {
    every index, row in rows { row.metres == spec_nearest_metre(segments[index]) }
  }

  lengths_are_metres_and_remainders(segments)
  nearest_metres_add_the_halves(segments)
  compare_with_the_halves(segments, cutoff)
  compare_with_the_halves(segments, cutoff - 1)
}

// How many remainders are half a metre or more.
spec fn count_halves(segments: [Segment]) -> Int {
  segments.count(segment => remainder(segment) >= 500)
}

proof fn lengths_are_metres_and_remainders(segments: [Segment]) {
  claim segments.sum(each => each.length().units)
    == 1000 * segments.sum(whole_metres) + segments.sum(remainder)

  if segments.size > 0 {
    lengths_are_metres_and_remainders(segments[..segments.size - 1])
  }
}

proof fn remainders_are_under_a_metre(segments: [Segment]) {
  claim 0 <= segments.sum(remainder) <= (1000 - 1) * count_above(segments, 0)

  if segments.size > 0 { remainders_are_under_a_metre(segments[..segments.size - 1]) }
}

proof fn lower_cutoff_adds_its_ties(segments: [Segment], cutoff: Int) {
  require 0 <= cutoff < 1000
  claim count_above(segments, cutoff - 1)
    == count_above(segments, cutoff) + count_at(segments, cutoff)

  if segments.size > 0 {
    lower_cutoff_adds_its_ties(segments[..segments.size - 1], cutoff)
  }
}

proof fn count_rows_that_go_up(rows: [MetreRow], segments: [Segment], cutoff: Int, ties: Int) {
  require 0 <= cutoff < 1000, ties >= 0, follow_cutoff(rows, segments, cutoff, ties)
  claim rows.sum(row => row.metres)
    == segments.sum(whole_metres)
      + count_above(segments, cutoff)
      + min(ties, count_at(segments, cutoff))

  if segments.size > 0 {
    count_rows_that_go_up(rows[..rows.size - 1], segments[..segments.size - 1], cutoff, ties)
  }
}

proof fn nearest_metres_add_the_halves(segments: [Segment]) {
  claim segments.sum(spec_nearest_metre) == segments.sum(whole_metres) + count_halves(segments)

  if segments.size > 0 { nearest_metres_add_the_halves(segments[..segments.size - 1]) }
}

// A cutoff under half a metre has all of the halves above it, and any other has only halves.
proof fn compare_with_the_halves(segments: [Segment], cutoff: Int) {
  require -1 <= cutoff < 1000
  claim if cutoff + 1 >= 500 { count_above(segments, cutoff) <= count_halves(segments) }
  claim if cutoff < 500 { count_above(segments, cutoff) >= count_halves(segments) }
  claim if cutoff < 500 and count_above(segments, cutoff) == count_halves(segments) {
    every segment in segments { (remainder(segment) > cutoff) == (remainder(segment) >= 500) }
  }

  if segments.size > 0 {
    compare_with_the_halves(segments[..segments.size - 1], cutoff)
  }
}
