// Slow and obvious answers for the tests to compare with. They use none of the program's functions.
import ./geometry { Point, Rect }

// Positive if the way from a to b to c turns left, negative if it turns right, and else 0.
fn turn(a: Point, b: Point, c: Point) -> i128 {
  (i128(b.x - a.x) * (c.y - a.y) - i128(b.y - a.y) * (c.x - a.x)).sign()
}

fn is_within(a: Point, b: Point, point: Point) -> Bool {
  min(a.x, b.x) <= point.x <= max(a.x, b.x) and min(a.y, b.y) <= point.y <= max(a.y, b.y)
}

fn lies_on(a: Point, b: Point, point: Point) -> Bool {
  turn(a, b, point) == 0 and is_within(a, b, point)
}

fn lines_meet(a: Point, b: Point, c: Point, d: Point) -> Bool {
  crosses = turn(a, b, c) * turn(a, b, d) < 0 and turn(c, d, a) * turn(c, d, b) < 0
  crosses or lies_on(a, b, c) or lies_on(a, b, d) or lies_on(c, d, a) or lies_on(c, d, b)
}

// A line is in an area if it starts there, or meets one of its four edges.
pub fn line_is_in(area: Rect, a: Point, b: Point) -> Bool {
  corners = [
    area.low,
    Point { x: area.high.x, y: area.low.y },
    area.high,
    Point { x: area.low.x, y: area.high.y },
  ]
  is_within(area.low, area.high, a)
    or [0, 1, 2, 3].any(i => lines_meet(a, b, corners[i], corners[(i + 1) % 4]))
}
