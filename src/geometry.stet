// Points, rectangles and line segments on a flat map. Everything is in whole centimeters, so every
// test is exact.

part proofs/geometry

// 10,000 km. At this size, any area or squared length on the map still fits in an Int.
pub const max_coordinate = 1_000_000_000

pub type Coordinate = Int where -max_coordinate <= it <= max_coordinate

// The difference between two coordinates.
pub type Offset = Int where -2 * max_coordinate <= it <= 2 * max_coordinate

pub data Point { x: Coordinate, y: Coordinate }

// A rectangle includes its edges, and may be as thin as a line or a point.
pub data Rect { low: Point, high: Point } where low.x <= high.x and low.y <= high.y

// Both ends may be the same point.
pub data Segment { start: Point, end: Point }

// Returns the rectangle that has these as opposite corners.
pub fn Rect.spanning(a: Point, b: Point) -> Rect {
  Rect {
    low: Point { x: min(a.x, b.x), y: min(a.y, b.y) },
    high: Point { x: max(a.x, b.x), y: max(a.y, b.y) },
  }
}

pub fn Rect.has(self, point: Point) -> Bool {
  @low.x <= point.x <= @high.x and @low.y <= point.y <= @high.y
}

pub fn Rect.covers(self, other: Rect) -> Bool { @has(other.low) and @has(other.high) }

pub fn Rect.overlaps(self, other: Rect) -> Bool {
  @low.x <= other.high.x
    and other.low.x <= @high.x
    and @low.y <= other.high.y
    and other.low.y <= @high.y
}

pub fn Rect.union(self, other: Rect) -> Rect {
  claim result.covers(self) and result.covers(other)

  Rect {
    low: Point { x: min(@low.x, other.low.x), y: min(@low.y, other.low.y) },
    high: Point { x: max(@high.x, other.high.x), y: max(@high.y, other.high.y) },
  }
}

fn Rect.width(self) -> Offset { @high.x - @low.x }
fn Rect.height(self) -> Offset { @high.y - @low.y }
pub fn Rect.area(self) -> Int { @width() * @height() }
pub fn Rect.half_perimeter(self) -> Int { @width() + @height() }

pub fn Rect.shared_area(self, other: Rect) -> Int {
  if not @overlaps(other) { return 0 }
  (min(@high.x, other.high.x) - max(@low.x, other.low.x))
    * (min(@high.y, other.high.y) - max(@low.y, other.low.y))
}

pub fn Segment.bounds(self) -> Rect { Rect.spanning(@start, @end) }

// A place on a segment, which is `part / whole` of the way from its start to its end.
pub spec data Along { part: Int, whole: Int }

pub spec fn is_on_segment(along: Along) -> Bool {
  along.whole > 0 and 0 <= along.part <= along.whole
}

// One coordinate of that place, times `along.whole`.
pub spec fn scaled(start: Int, end: Int, along: Along) -> Int {
  start * along.whole + (end - start) * along.part
}

pub spec fn is_between(low: Int, high: Int, start: Int, end: Int, along: Along) -> Bool {
  low * along.whole <= scaled(start, end, along) <= high * along.whole
}

pub spec fn is_inside(area: Rect, segment: Segment, along: Along) -> Bool {
  is_on_segment(along)
    and is_between(area.low.x, area.high.x, segment.start.x, segment.end.x, along)
    and is_between(area.low.y, area.high.y, segment.start.y, segment.end.y, along)
}

// The part of a segment's line that's within a range on one axis. It runs from `enters / length` to
// `leaves / length` of the way along the segment, and includes some of the segment itself.
data Crossing { enters: Offset, leaves: Offset, length: Offset }
  where length > 0 and enters <= leaves and enters <= length and leaves >= 0

spec fn is_during(crossing: Crossing, along: Along) -> Bool {
  crossing.enters * along.whole <= along.part * crossing.length <= crossing.leaves * along.whole
}

fn Crossing.of_range(
  low: Coordinate,
  high: Coordinate,
  start: Coordinate,
  end: Coordinate,
) -> Crossing {
  require low <= high, low <= max(start, end), min(start, end) <= high
  claim every along: Along {
    if is_on_segment(along) {
      is_during(result, along) == is_between(low, high, start, end, along)
    }
  }

  if start < end {
    Crossing { enters: low - start, leaves: high - start, length: end - start }
  } else if start > end {
    Crossing { enters: start - high, leaves: start - low, length: start - end }
  } else {
    Crossing { enters: 0, leaves: 1, length: 1 }
  }
}

// Two crossings share a place if each begins before the other ends.
fn Crossing.meets(self, other: Crossing) -> Bool {
  @enters * other.length <= other.leaves * @length
    and other.enters * @length <= @leaves * other.length
}

pub fn Segment.touches(self, area: Rect) -> Bool {
  // It's true exactly when some place on the segment is in the area.
  claim result == any along: Along { is_inside(area, self, along) }

  if not @bounds().overlaps(area) { return false }

  x = Crossing.of_range(area.low.x, area.high.x, @start.x, @end.x)
  y = Crossing.of_range(area.low.y, area.high.y, @start.y, @end.y)

  // If the crossings meet, this is a place on the segment that's in the area.
  prove if x.meets(y) { is_inside(area, self, first_shared(x, y)) }

  x.meets(y)
}

// A search loses nothing by skipping a page whose rectangle doesn't overlap the area.
pub proof fn skipping_is_safe(bounds: Rect, segment: Segment, area: Rect) {
  require bounds.covers(segment.bounds()), not bounds.overlaps(area)
  claim not segment.touches(area)
}
