// Searches of the R-tree. Given a kind, they find only assets of that kind.
import ./assets { Id, Kind, Piece }
import ./distance { Distance }
import ./geometry { Point, Rect }
import ./pager { Pager }
import ./pages { Entry, Node, Page, PageNumber }
import ./rtree
import ./soundness { all_fit, has_piece, is_sound, leads_to, node_fits }

fn is_wanted(piece: Piece, kind: Kind?) -> Bool { kind is none or kind == piece.kind }

pub spec fn is_hit(piece: Piece, area: Rect, kind: Kind?) -> Bool {
  (if kind is some(wanted) { piece.kind == wanted }) and piece.segment.touches(area)
}

// What checking every piece would find: each asset that has one in the area, once, in order of id.
pub spec fn is_area_answer(ids: [Id], pages: [Page], area: Rect, kind: Kind?) -> Bool {
  (every at in 1..ids.size { ids[at - 1] < ids[at] }) and every id: Id {
    ids.has(id) == any piece: Piece {
      has_piece(pages, piece) and piece.id == id and is_hit(piece, area, kind)
    }
  }
}

// Returns the assets that have any part in the area, in order of id.
pub fn in_area(edit pager: Pager, area: Rect, kind: Kind?) -> List<Id> {
  claim every stored: List<Page> {
    pages = (old pager).view(stored)
    if succeeds and (old pager).is_over(stored) and is_sound(pages) {
      is_area_answer(result, pages, area, kind)
    }
  }

  var found = Set<Id>()
  root = rtree.load_root(edit pager)
  collect(edit pager, root, area, kind, edit found)
  prove every stored: List<Page> {
    pages = (old pager).view(stored)
    if (old pager).is_over(stored) and is_sound(pages) { soundness.leads_to_all(pages, root) }
  } by {
    soundness.root_leads_to_all((old pager).view(stored), root)
  }

  found.keys().sorted()
}

// `after` has what `before` had, and the hits that these entries lead to.
spec fn adds_hits(
  before: Set<Id>,
  after: Set<Id>,
  pages: [Page],
  entries: [Entry],
  level: u8,
  area: Rect,
  kind: Kind?,
) -> Bool {
  every id: Id {
    after.has(id)
      == (before.has(id) or any piece: Piece {
        piece.id == id
          and is_hit(piece, area, kind)
          and any entry in entries { leads_to(pages, entry, level, piece) }
      })
  }
}

fn collect(edit pager: Pager, node: Node<Entry>, area: Rect, kind: Kind?, edit found: Set<Id>) {
  claim every stored: List<Page> {
    pages = (old pager).view(stored)
    if succeeds and (old pager).is_over(stored) and all_fit(pages) and node_fits(pages, node) {
      pager.sees(pages, stored)
        and adds_hits(old found, found, pages, node.items, node.level, area, kind)
    }
  }

  for at, entry in node.items {
    invariant every stored: List<Page> {
      pages = (old pager).view(stored)
      if (old pager).is_over(stored) and all_fit(pages) and node_fits(pages, node) {
        pager.sees(pages, stored)
          and adds_hits(old found, found, pages, node.items[..at], node.level, area, kind)
      }
    }

    match entry {
      :piece(piece) => if is_wanted(piece, kind) and piece.segment.touches(area) {
        found.add(piece.id)
      }
      :child(bounds, number) => if bounds.overlaps(area) {
        child = rtree.load_child(edit pager, number, node.level)
        collect(edit pager, child, area, kind, edit found)
      }
    }
  }
}

// An asset that hasn't been reported yet, or a page that hasn't been opened.
data Candidate { distance: Distance, target: Target }
type Target = asset(Id) | page(number: PageNumber, parent_level: u8)

fn comes_before(a: Candidate, b: Candidate) -> Bool {
  if a.distance.is_less_than(b.distance) { return true }
  if b.distance.is_less_than(a.distance) { return false }

  // In a tie, pages go first, since one may hold an asset that's as near and has a lower id.
  :asset(other) = b.target else return false
  :asset(id) = a.target else return true
  id < other
}

// Returns up to `count` assets, nearest first, and in order of id where they tie.
pub fn nearest(edit pager: Pager, point: Point, count: Size, kind: Kind?) -> Map<Id, Distance> {
  var queue = Heap<Candidate>(), found = Map<Id, Distance>()
  enqueue(edit queue, rtree.load_root(edit pager), point, kind)
  while found.size < count {
    next = queue.pop(comes_before) else break
    match next.target {
      // A trail comes up once for each segment, and the first is its nearest.
      :asset(id) => if not found.has(id) { found[id] = next.distance }
      :page(number, parent_level) => {
        enqueue(edit queue, rtree.load_child(edit pager, number, parent_level), point, kind)
      }
    }
  }

  found
}

fn enqueue(edit queue: Heap<Candidate>, node: Node<Entry>, point: Point, kind: Kind?) {
  for entry in node.items {
    candidate = match entry {
      :piece(piece) => {
        if not is_wanted(piece, kind) { continue }
        Candidate { distance: distance.to_segment(point, piece.segment), target: :asset(piece.id) }
      }
      :child(bounds, number) => {
        Candidate { distance: distance.to_rect(point, bounds), target: :page(number, node.level) }
      }
    }

    queue.push(candidate, comes_before)
  }
}
