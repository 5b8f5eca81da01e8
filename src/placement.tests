import ./geometry { Point, max_coordinate }

fn box(x: Int, y: Int, size: Int = 1) -> Entry {
  :child(Rect.spanning(Point { x, y }, Point { x: x + size, y: y + size }), 3)
}

test "a split parts two clusters, along either axis" {
  (x, y) = each((100, 0), (0, 100))
  near = [box(0, 0), box(1, 1), box(2, 2)]
  far = [box(x, y), box(x + 1, y + 1)]
  (lower, upper) = split([near[1], far[0], near[2], far[1], near[0]], 2)
  expect lower == near[..] and upper == far[..]
}

test "entries that are all alike are split evenly, even if each covers the map" {
  (lower, upper) =
    split(List.filled(10, box(-max_coordinate, -max_coordinate, 2 * max_coordinate)), 2)
  expect lower.size == 5 and upper.size == 5
}

test "an entry goes to the smallest child that covers it, or else to the one that grows least" {
  children = [box(0, 0, 50), box(10, 10, 5), box(100, 100, 5)]
  expect best_child(children, bounds(box(11, 11))) == 1
  expect best_child(children, bounds(box(106, 106))) == 2
}
