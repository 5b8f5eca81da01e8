import ./model

fn touches(start: (Int, Int), end: (Int, Int), low: (Int, Int), high: (Int, Int)) -> Bool {
  Segment { start: point(start), end: point(end) }.touches(Rect.spanning(point(low), point(high)))
}

fn point(at: (Int, Int)) -> Point { Point { x: at.0, y: at.1 } }

test "a segment is judged by its path, and not by its bounds" {
  expect not touches((0, 0), (10, 10), (7, 0), (10, 3))
  expect touches((0, 5), (10, 5), (4, 4), (6, 6))
}

test "an area includes its edges and corners" {
  expect touches((0, 0), (10, 10), (5, 0), (10, 5))
  expect not touches((0, 0), (10, 10), (6, 0), (10, 5))
  expect touches((3, 3), (3, 3), (3, 3), (3, 3))
}

test "a miss by far less than a centimeter is still a miss" {
  far = max_coordinate
  expect not touches((-far, -far), (far, far - 1), (far - 1, far - 1), (far - 1, far))
  expect touches((-far, -far), (far, far), (far - 1, far - 1), (far - 1, far))
}

test "every segment and area on a small grid agrees with the model" {
  grid = List.filled_by(16, i => point((i % 4, i / 4)))
  for start in grid {
    for end in grid {
      for corner in grid {
        for opposite in grid {
          area = Rect.spanning(corner, opposite)
          expect Segment { start, end }.touches(area) == model.line_is_in(area, start, end)
        }
      }
    }
  }
}

test "segments and areas of any size agree with the model" (segment: Segment, a: Point, b: Point) {
  area = Rect.spanning(a, b)
  expect segment.touches(area) == model.line_is_in(area, segment.start, segment.end)
}
