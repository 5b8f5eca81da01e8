import ./geometry { max_coordinate }
import ./model

fn measure(from: (Int, Int), start: (Int, Int), end: (Int, Int)) -> Distance {
  to_segment(point(from), Segment { start: point(start), end: point(end) })
}

fn point(at: (Int, Int)) -> Point { Point { x: at.0, y: at.1 } }

test "a segment is measured to its side, or to its nearer end" {
  expect measure((5, 7), (0, 0), (10, 0)).centimeters() == 7
  expect measure((-3, 4), (0, 0), (10, 0)).centimeters() == 5
  expect measure((13, 4), (0, 0), (10, 0)).centimeters() == 5
  expect measure((3, 4), (0, 0), (0, 0)).centimeters() == 5
}

test "equal distances tie, however they were worked out" {
  beside = measure((0, 0), (-1, 7), (7, 1))
  straight = measure((0, 0), (5, 0), (5, 0))
  expect not beside.is_less_than(straight) and not straight.is_less_than(beside)
}

test "the corners of the map can be measured" {
  far = max_coordinate
  expect measure((-far, -far), (far, far), (far, far)).centimeters() == 2_828_427_125
  expect measure((-far, far), (-far, -far), (far, far)).centimeters() == 1_414_213_562
}

test "distances round and compare as the model's do" (from: Point, a: Segment, b: Segment) {
  to_a = model.distance_to_line(from, a.start, a.end)
  to_b = model.distance_to_line(from, b.start, b.end)
  expect to_segment(from, a).centimeters() == to_a.root()
  expect to_segment(from, a).is_less_than(to_segment(from, b)) == (to_a.compare(to_b) < 0)
}
