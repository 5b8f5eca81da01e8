// Exact distances from a point to a rectangle or a segment. With no rounding, two distances that
// are equal always compare as equal, and a page never seems farther away than what's in it.
import ./geometry { Along, Offset, Point, Rect, Segment, is_on_segment, scaled }

part proofs/distance

// A distance whose square, in square centimeters, is `whole + remainder / divisor`.
pub data Distance { whole: Int, remainder: Int, divisor: Int }
  where whole >= 0 and 0 <= remainder < divisor

// The squared distance, times its divisor.
pub spec fn numerator(distance: Distance) -> Int {
  distance.whole * distance.divisor + distance.remainder
}

pub fn Distance.is_less_than(self, other: Distance) -> Bool {
  claim result == (numerator(self) * other.divisor < numerator(other) * @divisor)

  if @whole != other.whole { return @whole < other.whole }
  i128(@remainder) * other.divisor < i128(other.remainder) * @divisor
}

// Rounds to the nearest centimeter, and a half upward.
pub fn Distance.centimeters(self) -> Int {
  claim result >= 0 and 4 * numerator(self) < square(2 * result + 1) * @divisor
  claim result == 0 or square(2 * result - 1) * @divisor <= 4 * numerator(self)

  // The square of `root + 1/2` is `root * root + root + 1/4`.
  root = @whole.isqrt()
  excess = @whole - root * root
  if excess > root or (excess == root and 4 * i128(@remainder) >= @divisor) {
    root + 1
  } else {
    root
  }
}

pub spec fn square(n: Int) -> Int { n * n }

// The squared distance from the point to a place on the segment, times `along.whole` squared.
pub spec fn scaled_gap(point: Point, segment: Segment, along: Along) -> Int {
  square(scaled(segment.start.x, segment.end.x, along) - point.x * along.whole)
    + square(scaled(segment.start.y, segment.end.y, along) - point.y * along.whole)
}

// Negative if the distance is less than the one to that place, 0 if it's equal, and else positive.
pub spec fn versus(distance: Distance, point: Point, segment: Segment, along: Along) -> Int {
  numerator(distance) * square(along.whole) - scaled_gap(point, segment, along) * distance.divisor
}

fn of_offset(x: Offset, y: Offset) -> Distance {
  Distance { whole: x * x + y * y, remainder: 0, divisor: 1 }
}

// The distance from (x, y) to the endless line through (0, 0) and (run, rise).
fn to_line(x: Offset, y: Offset, run: Offset, rise: Offset) -> Distance {
  require run * run + rise * rise > 0
  claim never panics
  claim numerator(result) == square(x * rise - y * run)
    and result.divisor == run * run + rise * rise

  divisor = run * run + rise * rise
  aside = x * rise - y * run
  squared = i128(aside) * aside
  prove 0 <= squared / divisor <= x * x + y * y by { line_is_no_farther(x, y, run, rise) }
  Distance { whole: Int(squared / divisor), remainder: Int(squared % divisor), divisor }
}

pub fn to_rect(point: Point, rect: Rect) -> Distance {
  of_offset(
    point.x.clamp(rect.low.x, rect.high.x) - point.x,
    point.y.clamp(rect.low.y, rect.high.y) - point.y,
  )
}

pub fn to_segment(point: Point, segment: Segment) -> Distance {
  claim never panics

  // Some place on the segment is exactly this far away, and none is nearer.
  claim any along: Along {
    is_on_segment(along) and versus(result, point, segment, along) == 0
  }

  claim every along: Along {
    if is_on_segment(along) { versus(result, point, segment, along) <= 0 }
  }

  (run, rise) = (segment.end.x - segment.start.x, segment.end.y - segment.start.y)
  (x, y) = (point.x - segment.start.x, point.y - segment.start.y)
  ahead = x * run + y * rise
  squared_length = run * run + rise * rise
  if ahead <= 0 {
    proof start_is_nearest(of_offset(x, y), point, segment)
    return of_offset(x, y)
  }

  if ahead >= squared_length {
    proof end_is_nearest(of_offset(x - run, y - rise), point, segment)
    return of_offset(x - run, y - rise)
  }

  // The point is beside the segment, so the shortest way to it is at a right angle.
  distance = to_line(x, y, run, rise)
  proof foot_is_nearest(distance, point, segment)
  distance
}

// A page is never farther away than a segment that it covers, so opening the nearest page first
// can't pass over a nearer asset.
pub proof fn bounds_are_no_farther(point: Point, bounds: Rect, segment: Segment) {
  require bounds.covers(segment.bounds())
  claim not to_segment(point, segment).is_less_than(to_rect(point, bounds))

  near = to_rect(point, bounds)
  far = to_segment(point, segment)
  prove every along: Along {
    if is_on_segment(along) and versus(far, point, segment, along) == 0 {
      near.whole * far.divisor <= numerator(far)
    }
  } by {
    rect_is_no_farther(point, bounds, segment, along)
    cancel_square(
      near.whole,
      scaled_gap(point, segment, along),
      numerator(far),
      far.divisor,
      along.whole,
    )
  }
}
