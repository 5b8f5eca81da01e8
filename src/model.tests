// Slow and obvious answers for the tests to compare with. They use none of the program's functions.
import big
import ./assets { Asset, Kind }
import ./geometry { Point, Rect }

// Positive if the way from a to b to c turns left, negative if it turns right, and else 0.
fn turn(a: Point, b: Point, c: Point) -> i128 {
  (i128(b.x - a.x) * (c.y - a.y) - i128(b.y - a.y) * (c.x - a.x)).sign()
}

fn is_within(a: Point, b: Point, point: Point) -> Bool {
  min(a.x, b.x) <= point.x <= max(a.x, b.x) and min(a.y, b.y) <= point.y <= max(a.y, b.y)
}

fn lies_on(a: Point, b: Point, point: Point) -> Bool {
  turn(a, b, point) == 0 and is_within(a, b, point)
}

fn lines_meet(a: Point, b: Point, c: Point, d: Point) -> Bool {
  crosses = turn(a, b, c) * turn(a, b, d) < 0 and turn(c, d, a) * turn(c, d, b) < 0
  crosses or lies_on(a, b, c) or lies_on(a, b, d) or lies_on(c, d, a) or lies_on(c, d, b)
}

// A line is in an area if it starts there, or meets one of its four edges.
pub fn line_is_in(area: Rect, a: Point, b: Point) -> Bool {
  corners = [
    area.low,
    Point { x: area.high.x, y: area.low.y },
    area.high,
    Point { x: area.low.x, y: area.high.y },
  ]
  is_within(area.low, area.high, a)
    or [0, 1, 2, 3].any(i => lines_meet(a, b, corners[i], corners[(i + 1) % 4]))
}

// A squared distance.
pub data Ratio { above: big.Integer, below: big.Integer }

pub fn Ratio.compare(self, other: Ratio) -> Int {
  @above.mul(other.below).compare(other.above.mul(@below))
}

// Rounds the square root to the nearest whole number, by a binary search.
pub fn Ratio.root(self) -> Int {
  var low = 0, high = 1 << 32
  while low < high {
    middle = (low + high) / 2
    edge = big.Integer.from_int(2 * middle + 1)
    if @above.mul_int(4).compare(edge.mul(edge).mul(@below)) < 0 {
      high = middle
    } else {
      low = middle + 1
    }
  }

  low
}

// Finds the nearest place on the line from a to b, and then measures to it.
pub fn distance_to_line(point: Point, a: Point, b: Point) -> Ratio {
  (run, rise) = (b.x - a.x, b.y - a.y)
  whole = max(run * run + rise * rise, 1)
  part = ((point.x - a.x) * run + (point.y - a.y) * rise).clamp(0, whole)
  x = big.Integer.from_i128(i128(a.x - point.x) * whole + i128(run) * part)
  y = big.Integer.from_i128(i128(a.y - point.y) * whole + i128(rise) * part)
  Ratio { above: x.mul(x).add(y.mul(y)), below: big.Integer.from_i128(i128(whole) * whole) }
}

// A tree or a bench counts as a line with no length.
fn lines(asset: Asset) -> List<(Point, Point)> {
  List.filled_by(asset.points.size, at => (asset.points[max(at - 1, 0)], asset.points[at]))
}

// `kinds` has the kind of each `--kind`.
pub fn of_kinds(all: [Asset], kinds: [Kind]) -> List<Asset> {
  all.filter(asset => kinds.size == 0 or kinds.any(kind => kind == asset.kind))
}

pub fn in_area(all: [Asset], area: Rect, kinds: [Kind]) -> List<Int> {
  var found = List<Int>()
  for asset in of_kinds(all, kinds) {
    if lines(asset).any(((a, b)) => line_is_in(area, a, b)) { found.push(asset.id) }
  }

  found.sorted()
}

// Returns each asset's id and rounded distance.
pub fn nearest(all: [Asset], point: Point, count: Size, kinds: [Kind]) -> List<(Int, Int)> {
  var measured = List<(Int, Ratio)>()
  for asset in of_kinds(all, kinds).sorted_by(each_asset => each_asset.id) {
    var gaps = lines(asset).map(((a, b)) => distance_to_line(point, a, b))
    gaps.sort_with((a, b) => a.compare(b) < 0)
    measured.push((asset.id, gaps[0]))
  }

  measured.sort_with((a, b) => a.1.compare(b.1) < 0)
  measured.first_items(count).map(((id, gap)) => (id, gap.root()))
}

// `where` has the key and value of each `--where`, and `without` the key of each `--without`.
pub fn passing(all: [Asset], where: [(Text, Text)], without: [Text]) -> List<Asset> {
  all.filter(asset => {
    held = asset.details.map((key, value) => ("{key}", "{value}"))
    where.all(((key, _)) => where.any(other => other.0 == key and held.has(other)))
      and held.all(((key, _)) => not without.has(key))
  })
}
