// Lemmas about segments that cover a path.
part of segments

// Segments that cover a path add up to its length.
pub proof fn lengths_add_up(segments: [Segment], length: Km) {
  require covers(segments, length)
  claim segments.sum(segment => segment.length().units) == length.units

  if segments.last() is some(last) { lengths_add_up(segments[..segments.size - 1], last.start) }
}

// Segments that cover a path are in order, and each of its points is in exactly one of them.
pub proof fn has_one_owner(segments: [Segment], length: Km, distance: Km) {
  require covers(segments, length)
  claim every segment in segments { segment.end <= length }
  claim every later in 0..segments.size {
    every earlier in 0..later { segments[earlier].end <= segments[later].start }
  }

  claim segments.count(segment => segment.start <= distance < segment.end)
    == if 0 <= distance < length { 1 } else { 0 }

  if segments.last() is some(last) {
    has_one_owner(segments[..segments.size - 1], last.start, distance)
  }
}
