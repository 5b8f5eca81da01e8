part of distance

// The segment and the point, as offsets from the segment's start.
spec data Frame { run: Int, rise: Int, x: Int, y: Int }

spec fn frame(point: Point, segment: Segment) -> Frame {
  Frame {
    run: segment.end.x - segment.start.x,
    rise: segment.end.y - segment.start.y,
    x: point.x - segment.start.x,
    y: point.y - segment.start.y,
  }
}

spec fn ahead_in(f: Frame) -> Int { f.x * f.run + f.y * f.rise }
spec fn aside_in(f: Frame) -> Int { f.x * f.rise - f.y * f.run }
spec fn length_in(f: Frame) -> Int { square(f.run) + square(f.rise) }

spec fn gap_in(f: Frame, along: Along) -> Int {
  square(f.run * along.part - f.x * along.whole) + square(f.rise * along.part - f.y * along.whole)
}

proof fn gap_is_relative(point: Point, segment: Segment, along: Along) {
  claim scaled_gap(point, segment, along) == gap_in(frame(point, segment), along)
}

proof fn gap_from_start(f: Frame, along: Along) {
  require is_on_segment(along), ahead_in(f) <= 0
  claim (square(f.x) + square(f.y)) * square(along.whole) <= gap_in(f, along)

  prove gap_in(f, along)
    == (square(f.x) + square(f.y)) * square(along.whole)
      + length_in(f) * square(along.part)
      + 2 * (along.part * along.whole) * -ahead_in(f)
}

// Seen from the other end, this is the case above.
proof fn gap_from_end(f: Frame, along: Along) {
  require is_on_segment(along), ahead_in(f) >= length_in(f)
  claim (square(f.x - f.run) + square(f.y - f.rise)) * square(along.whole) <= gap_in(f, along)

  turned = Frame { run: -f.run, rise: -f.rise, x: f.x - f.run, y: f.y - f.rise }
  back = Along { part: along.whole - along.part, whole: along.whole }
  gap_from_start(turned, back)
}

// Pythagoras: the gap has a part across the segment, and a part along it.
proof fn gap_from_foot(f: Frame, along: Along) {
  claim gap_in(f, along) * length_in(f)
    == square(aside_in(f)) * square(along.whole)
      + square(length_in(f) * along.part - ahead_in(f) * along.whole)
}

// A line is no farther away than its start, so its distance fits wherever that one does.
proof fn line_is_no_farther(x: Int, y: Int, run: Int, rise: Int) {
  require run * run + rise * rise > 0
  claim 0 <= square(x * rise - y * run) / (run * run + rise * rise) <= x * x + y * y

  prove square(x * rise - y * run) + square(x * run + y * rise)
    == (x * x + y * y) * (run * run + rise * rise)
}

spec fn is_nearest(distance: Distance, point: Point, segment: Segment) -> Bool {
  (any along: Along {
    is_on_segment(along) and versus(distance, point, segment, along) == 0
  })
    and every along: Along {
      if is_on_segment(along) { versus(distance, point, segment, along) <= 0 }
    }
}

proof fn start_is_nearest(distance: Distance, point: Point, segment: Segment) {
  require ahead_in(frame(point, segment)) <= 0, distance.divisor == 1
  require numerator(distance)
    == square(point.x - segment.start.x) + square(point.y - segment.start.y)
  claim is_nearest(distance, point, segment)

  start = Along { part: 0, whole: 1 }
  prove is_on_segment(start) and versus(distance, point, segment, start) == 0
  prove every along: Along {
    if is_on_segment(along) { versus(distance, point, segment, along) <= 0 }
  } by {
    gap_is_relative(point, segment, along)
    gap_from_start(frame(point, segment), along)
  }
}

proof fn end_is_nearest(distance: Distance, point: Point, segment: Segment) {
  require ahead_in(frame(point, segment)) >= length_in(frame(point, segment)), distance.divisor == 1
  require numerator(distance) == square(point.x - segment.end.x) + square(point.y - segment.end.y)
  claim is_nearest(distance, point, segment)

  end = Along { part: 1, whole: 1 }
  prove is_on_segment(end) and versus(distance, point, segment, end) == 0
  prove every along: Along {
    if is_on_segment(along) { versus(distance, point, segment, along) <= 0 }
  } by {
    gap_is_relative(point, segment, along)
    gap_from_end(frame(point, segment), along)
  }
}

proof fn foot_is_nearest(distance: Distance, point: Point, segment: Segment) {
  require 0 < ahead_in(frame(point, segment)) < length_in(frame(point, segment))
  require distance.divisor == length_in(frame(point, segment))
  require numerator(distance) == square(aside_in(frame(point, segment)))
  claim is_nearest(distance, point, segment)

  f = frame(point, segment)
  foot = Along { part: ahead_in(f), whole: length_in(f) }
  prove is_on_segment(foot) and versus(distance, point, segment, foot) == 0 by {
    gap_from_foot(f, foot)
  }

  prove every along: Along {
    if is_on_segment(along) { versus(distance, point, segment, along) <= 0 }
  } by {
    gap_is_relative(point, segment, along)
    gap_from_foot(f, along)
  }
}

proof fn square_grows(a: Int, b: Int) {
  require 0 <= a <= b or b <= a <= 0
  claim square(a) <= square(b)
}

proof fn range_is_no_farther(at: Int, low: Int, high: Int, start: Int, end: Int, along: Along) {
  require is_on_segment(along), low <= start <= high, low <= end <= high
  claim square(max(low, min(at, high)) - at) * square(along.whole)
    <= square(scaled(start, end, along) - at * along.whole)

  // The place is in the range, since both ends are.
  prove low * along.whole <= scaled(start, end, along) <= high * along.whole

  if at < low {
    square_grows((low - at) * along.whole, scaled(start, end, along) - at * along.whole)
  } else if at > high {
    // The mirror image of the case above. Between the two, the range is no distance away.
    square_grows((high - at) * along.whole, scaled(start, end, along) - at * along.whole)
  }
}

proof fn rect_is_no_farther(point: Point, bounds: Rect, segment: Segment, along: Along) {
  require is_on_segment(along), bounds.covers(segment.bounds())
  claim to_rect(point, bounds).whole * square(along.whole) <= scaled_gap(point, segment, along)

  range_is_no_farther(point.x, bounds.low.x, bounds.high.x, segment.start.x, segment.end.x, along)
  range_is_no_farther(point.y, bounds.low.y, bounds.high.y, segment.start.y, segment.end.y, along)
}

proof fn cancel_square(near: Int, gap: Int, far: Int, divisor: Int, whole: Int) {
  require whole > 0, divisor > 0, near * square(whole) <= gap, far * square(whole) == gap * divisor
  claim near * divisor <= far
}
