part of geometry

proof fn stays_between_ends(low: Int, high: Int, start: Int, end: Int, along: Along) {
  require is_on_segment(along), is_between(low, high, start, end, along)
  claim low <= max(start, end) and min(start, end) <= high
}

proof fn stays_in_bounds(segment: Segment, area: Rect, along: Along) {
  claim if is_inside(area, segment, along) { segment.bounds().overlaps(area) }

  if is_inside(area, segment, along) {
    stays_between_ends(area.low.x, area.high.x, segment.start.x, segment.end.x, along)
    stays_between_ends(area.low.y, area.high.y, segment.start.y, segment.end.y, along)
  }
}

// The first place on the segment by which both crossings have begun.
spec fn first_shared(a: Crossing, b: Crossing) -> Along {
  if a.enters <= 0 and b.enters <= 0 {
    Along { part: 0, whole: 1 }
  } else if a.enters * b.length >= b.enters * a.length {
    Along { part: a.enters, whole: a.length }
  } else {
    Along { part: b.enters, whole: b.length }
  }
}

proof fn first_is_shared(a: Crossing, b: Crossing) {
  require a.meets(b)
  claim is_on_segment(first_shared(a, b))
  claim is_during(a, first_shared(a, b)) and is_during(b, first_shared(a, b))
}

proof fn sharing_means_meeting(a: Crossing, b: Crossing, along: Along) {
  require is_on_segment(along), is_during(a, along), is_during(b, along)
  claim a.meets(b)
}
