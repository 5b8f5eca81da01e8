// Searches of the R-tree. It has no details, so of a filter these apply only the kinds.
import ./assets { Id, Piece }
import ./distance { Distance }
import ./filter { Filter, kind_passes }
import ./geometry { Point, Rect }
import ./pager { Pager }
import ./pages { Entry, Node, Page, PageNumber, spatial_root }
import ./rtree
import ./soundness { all_fit, has_node, has_piece, is_sound, leads_to, node_at, node_fits }

part proofs/search

pub spec fn is_hit(piece: Piece, area: Rect, filter: Filter) -> Bool {
  kind_passes(piece.kind, filter) and piece.segment.touches(area)
}

// What checking every piece would find: each asset that has one in the area, once, in order of id.
pub spec fn is_area_answer(ids: [Id], pages: [Page], area: Rect, filter: Filter) -> Bool {
  (every at in 1..ids.size { ids[at - 1] < ids[at] }) and every id: Id {
    ids.has(id) == any piece: Piece {
      has_piece(pages, piece) and piece.id == id and is_hit(piece, area, filter)
    }
  }
}

// Returns the assets that have any part in the area, in order of id.
pub fn in_area(edit pager: Pager, area: Rect, filter: Filter) -> List<Id> {
  claim every stored: List<Page> {
    pages = (old pager).view(stored)
    if succeeds and (old pager).is_over(stored) and is_sound(pages) {
      is_area_answer(result, pages, area, filter)
    }
  }

  var found = Set<Id>()
  root = rtree.load_root(edit pager)
  collect(edit pager, root, area, filter, edit found)
  proof root_hides_nothing(old pager, root)
  found.keys().sorted()
}

fn collect(edit pager: Pager, node: Node<Entry>, area: Rect, filter: Filter, edit found: Set<Id>) {
  claim if succeeds {
    collects(old pager, pager, node, node.items.size, area, filter, old found, found)
  }

  for at, entry in node.items {
    invariant collects(old pager, pager, node, at, area, filter, old found, found)

    match entry {
      :piece(piece) => if filter.accepts_kind(piece.kind) and piece.segment.touches(area) {
        found.add(piece.id)
      }
      :child(bounds, number) => if bounds.overlaps(area) {
        child = rtree.load_child(edit pager, number, node.level)
        collect(edit pager, child, area, filter, edit found)
      }
    }
  }
}

// An asset that hasn't been reported yet, or a page that hasn't been opened.
data Candidate { distance: Distance, target: Target }
type Target = asset(Id) | page(number: PageNumber, parent_level: u8)

fn comes_before(a: Candidate, b: Candidate) -> Bool {
  if a.distance.is_less_than(b.distance) { return true }
  if b.distance.is_less_than(a.distance) { return false }

  // In a tie, pages go first, since one may hold an asset that's as near and has a lower id.
  :asset(other) = b.target else return false
  :asset(id) = a.target else return true
  id < other
}

// Some piece of the asset is at this distance.
pub spec fn is_measured(
  id: Id,
  gap: Distance,
  pages: [Page],
  point: Point,
  filter: Filter,
) -> Bool {
  any piece: Piece {
    has_piece(pages, piece)
      and kind_passes(piece.kind, filter)
      and piece.id == id
      and distance.to_segment(point, piece.segment) == gap
  }
}

// The piece is nearer than `gap`, or is as near and has a lower id.
pub spec fn beats(piece: Piece, id: Id, gap: Distance, point: Point) -> Bool {
  own = distance.to_segment(point, piece.segment)
  own.is_less_than(gap) or (not gap.is_less_than(own) and piece.id < id)
}

// Each asset is at its distance, and only a piece of an asset that's listed earlier can beat it.
pub spec fn is_ranking(
  found: [MapEntry<Id, Distance>],
  pages: [Page],
  point: Point,
  filter: Filter,
) -> Bool {
  every at, near in found {
    is_measured(near.key, near.value, pages, point, filter) and every piece: Piece {
      if has_piece(pages, piece)
          and kind_passes(piece.kind, filter)
          and beats(piece, near.key, near.value, point) {
        any earlier in 0..at { found[earlier].key == piece.id }
      }
    }
  }
}

// What measuring to every piece would find. It's only short of `count` if no other asset is left.
pub spec fn is_nearest_answer(
  found: [MapEntry<Id, Distance>],
  pages: [Page],
  point: Point,
  count: Size,
  filter: Filter,
) -> Bool {
  is_ranking(found, pages, point, filter)
    and (every at, near in found {
      every earlier in 0..at { found[earlier].key != near.key }
    })
    and found.size <= count
    and (found.size == count or every piece: Piece {
      if has_piece(pages, piece) and kind_passes(piece.kind, filter) {
        any near in found { near.key == piece.id }
      }
    })
}

// Returns up to `count` assets, nearest first, and in order of id where they tie.
pub fn nearest(edit pager: Pager, point: Point, count: Size, filter: Filter) -> Map<Id, Distance> {
  claim every stored: List<Page> {
    pages = (old pager).view(stored)
    if succeeds and (old pager).is_over(stored) and is_sound(pages) {
      is_nearest_answer(result.entry_list(), pages, point, count, filter)
    }
  }

  claim every stored: List<Page> {
    pages = (old pager).view(stored)
    if succeeds and (old pager).is_over(stored) and is_sound(pages) { pager.sees(pages, stored) }
  }

  var queue = Heap<Candidate>(), found = Map<Id, Distance>()
  root = rtree.load_root(edit pager)
  proof root_hides_nothing(old pager, root)
  enqueue(edit queue, root, point, filter)
  while found.size < count {
    invariant found.size <= count and is_heap(queue.items(), comes_before)
    invariant ranks_so_far(old pager, pager, found, queue.items(), point, filter)

    spec waiting = queue.items()
    proof candidates_are_ordered(waiting)
    next = queue.pop(comes_before) else break
    proof first_beats_the_rest(old pager, next, waiting, point)
    match next.target {
      // A trail comes up once for each segment, and the first is its nearest.
      :asset(id) => if not found.has(id) { found[id] = next.distance }
      :page(number, parent_level) => {
        enqueue(edit queue, rtree.load_child(edit pager, number, parent_level), point, filter)
      }
    }
  }

  found
}

fn enqueue(edit queue: Heap<Candidate>, node: Node<Entry>, point: Point, filter: Filter) {
  proved require is_heap(queue.items(), comes_before)
  claim is_heap(queue.items(), comes_before)
  claim queues(old queue.items(), queue.items(), node, node.items.size, point, filter)

  for at, entry in node.items {
    invariant is_heap(queue.items(), comes_before)
    invariant queues(old queue.items(), queue.items(), node, at, point, filter)

    candidate = match entry {
      :piece(piece) => {
        if not filter.accepts_kind(piece.kind) { continue }
        Candidate { distance: distance.to_segment(point, piece.segment), target: :asset(piece.id) }
      }
      :child(bounds, number) => {
        Candidate { distance: distance.to_rect(point, bounds), target: :page(number, node.level) }
      }
    }

    proof candidates_are_ordered(queue.items() + [candidate])
    queue.push(candidate, comes_before)
  }
}
