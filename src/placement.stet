// Where the R-tree's entries go. These choices decide how fast a search is, but not what it finds.
import ./geometry { Rect }
import ./pages { Entry }

pub fn bounds(entry: Entry) -> Rect {
  match entry {
    :piece(piece) => piece.segment.bounds()
    :child(rect, _) => rect
  }
}

pub fn bounds_of_all(entries: [Entry]) -> Rect {
  require entries.size > 0
  claim every entry in entries { result.covers(bounds(entry)) }

  var all = bounds(entries[0])
  for entry in entries { all = all.union(bounds(entry)) }
  all
}

// Chooses the child that has to grow the least, and of those the smallest. The perimeter decides
// for a row of trees, whose rectangle has no area.
pub fn best_child(children: [Entry], added: Rect) -> Int {
  children.find_min_by(child => {
    before = bounds(child)
    after = before.union(added)
    (after.area() - before.area(), after.half_perimeter() - before.half_perimeter(), before.area())
  }) else panic("a page above the leaves has children")
}

// Splits an overfull page much as the R*-tree does. It lines the entries up along the axis that
// gives squarer halves, and cuts where the halves overlap least.
pub fn split(entries: [Entry], min_fill: Size) -> (List<Entry>, List<Entry>) {
  require min_fill >= 1, entries.size >= 2 * min_fill

  // No entry is lost or repeated, and neither half is too empty.
  claim is_permutation(result.0 + result.1, entries)
  claim result.0.size >= min_fill and result.1.size >= min_fill

  by_x = entries.sorted_by(entry => bounds(entry).low.x + bounds(entry).high.x)
  by_y = entries.sorted_by(entry => bounds(entry).low.y + bounds(entry).high.y)
  var lower = if perimeters(by_x, min_fill) <= perimeters(by_y, min_fill) { by_x } else { by_y }
  upper = lower.split_off(best_cut(lower, min_fill))
  (lower, upper)
}

// The rectangles of the entries before a position, and of the rest.
data Cut { at: Size, lower: Rect, upper: Rect }

fn cuts(entries: [Entry], min_fill: Size) -> List<Cut> {
  claim every cut in result { min_fill <= cut.at <= entries.size - min_fill }

  List.filled_by(entries.size - 2 * min_fill + 1, extra => {
    at = min_fill + extra
    Cut { at, lower: bounds_of_all(entries[..at]), upper: bounds_of_all(entries[at..]) }
  })
}

fn perimeters(entries: [Entry], min_fill: Size) -> Int {
  cuts(entries, min_fill).sum(cut => cut.lower.half_perimeter() + cut.upper.half_perimeter())
}

fn best_cut(entries: [Entry], min_fill: Size) -> Int {
  claim min_fill <= result <= entries.size - min_fill

  choices = cuts(entries, min_fill)
  best = choices.min_by(cut => {
    imbalance = (2 * cut.at - entries.size).abs()
    (cut.lower.shared_area(cut.upper), cut.lower.area() + cut.upper.area(), imbalance)
  }) else panic("there are enough entries for one cut")

  best.at
}
