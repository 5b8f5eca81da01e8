// Searches of the R-tree. Given a kind, they find only assets of that kind.
import ./assets { Id, Kind, Piece }
import ./distance { Distance }
import ./geometry { Point, Rect }
import ./pager { Pager }
import ./pages { Entry, Node, PageNumber }
import ./rtree

fn is_wanted(piece: Piece, kind: Kind?) -> Bool { kind is none or kind == piece.kind }

// Returns the assets that have any part in the area, in order of id.
pub fn in_area(edit pager: Pager, area: Rect, kind: Kind?) -> List<Id> {
  var found = Set<Id>()
  root = rtree.load_root(edit pager)
  collect(edit pager, root, area, kind, edit found)
  found.keys().sorted()
}

fn collect(edit pager: Pager, node: Node<Entry>, area: Rect, kind: Kind?, edit found: Set<Id>) {
  for entry in node.items {
    match entry {
      :piece(piece) => if is_wanted(piece, kind) and piece.segment.touches(area) {
        found.add(piece.id)
      }
      :child(bounds, number) => if bounds.overlaps(area) {
        child = rtree.load_child(edit pager, number, node.level)
        collect(edit pager, child, area, kind, edit found)
      }
    }
  }
}

// An asset that hasn't been reported yet, or a page that hasn't been opened.
data Candidate { distance: Distance, target: Target }
type Target = asset(Id) | page(number: PageNumber, parent_level: u8)

fn comes_before(a: Candidate, b: Candidate) -> Bool {
  if a.distance.is_less_than(b.distance) { return true }
  if b.distance.is_less_than(a.distance) { return false }

  // In a tie, pages go first, since one may hold an asset that's as near and has a lower id.
  :asset(other) = b.target else return false
  :asset(id) = a.target else return true
  id < other
}

// Returns up to `count` assets, nearest first, and in order of id where they tie.
pub fn nearest(edit pager: Pager, point: Point, count: Size, kind: Kind?) -> Map<Id, Distance> {
  var queue = Heap<Candidate>(), found = Map<Id, Distance>()
  enqueue(edit queue, rtree.load_root(edit pager), point, kind)
  while found.size < count {
    next = queue.pop(comes_before) else break
    match next.target {
      // A trail comes up once for each segment, and the first is its nearest.
      :asset(id) => if not found.has(id) { found[id] = next.distance }
      :page(number, parent_level) => {
        enqueue(edit queue, rtree.load_child(edit pager, number, parent_level), point, kind)
      }
    }
  }

  found
}

fn enqueue(edit queue: Heap<Candidate>, node: Node<Entry>, point: Point, kind: Kind?) {
  for entry in node.items {
    candidate = match entry {
      :piece(piece) => {
        if not is_wanted(piece, kind) { continue }
        Candidate { distance: distance.to_segment(point, piece.segment), target: :asset(piece.id) }
      }
      :child(bounds, number) => {
        Candidate { distance: distance.to_rect(point, bounds), target: :page(number, node.level) }
      }
    }

    queue.push(candidate, comes_before)
  }
}
