// A lemma about the segments' whole metres and remainders.
part of metres

// Relates the lengths, and their nearest metres, to how many remainders are above each cutoff.
proof fn remainders_add_up(segments: [Segment], cutoff: Int) {
  require 0 <= cutoff <= 999

  spec whole = segments.sum(each => each.length().units / 1000)

  claim segments.sum(each => each.length().units) == 1000 * whole + segments.sum(remainder)
  claim segments.sum(nearest) == whole + count_above(segments, 499)
  claim 0 <= segments.sum(remainder) <= 999 * count_above(segments, 0)
  claim count_above(segments, cutoff - 1)
    == count_above(segments, cutoff) + segments.count(each => remainder(each) == cutoff)
  claim if cutoff >= 499 { count_above(segments, cutoff) <= count_above(segments, 499) }

  if segments.size > 0 { remainders_add_up(segments[..segments.size - 1], cutoff) }
}
