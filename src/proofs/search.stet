part of search

proof fn root_hides_nothing(pager: Pager, root: Node<Entry>) {
  claim every stored: List<Page> {
    pages = pager.view(stored)
    if is_sound(pages) and node_at(pages, spatial_root) == root {
      soundness.leads_to_all(pages, root)
    }
  } by {
    soundness.root_leads_to_all(pager.view(stored), root)
  }
}

// ## Area searches

// The hits below the node's first few entries have been added, and the pages are as they were.
spec fn collects(
  before: Pager,
  after: Pager,
  node: Node<Entry>,
  done: Int,
  area: Rect,
  filter: Filter,
  had: Set<Id>,
  found: Set<Id>,
) -> Bool {
  0 <= done <= node.items.size and every stored: List<Page> {
    pages = before.view(stored)
    if before.is_over(stored) and all_fit(pages) and node_fits(pages, node) {
      after.sees(pages, stored)
        and adds_hits(had, found, pages, node.items[..done], node.level, area, filter)
    }
  }
}

// `after` has what `before` had, and the hits that these entries lead to.
spec fn adds_hits(
  before: Set<Id>,
  after: Set<Id>,
  pages: [Page],
  entries: [Entry],
  level: u8,
  area: Rect,
  filter: Filter,
) -> Bool {
  every id: Id {
    after.has(id)
      == (before.has(id) or any piece: Piece {
        piece.id == id
          and is_hit(piece, area, filter)
          and any entry in entries { leads_to(pages, entry, level, piece) }
      })
  }
}

// ## Nearest searches

// What's been found is in order, and the queue stands for every piece of the other assets.
spec fn ranks_so_far(
  before: Pager,
  after: Pager,
  found: Map<Id, Distance>,
  queue: [Candidate],
  point: Point,
  filter: Filter,
) -> Bool {
  every stored: List<Page> {
    pages = before.view(stored)
    if before.is_over(stored) and is_sound(pages) {
      after.sees(pages, stored)
        and is_ranking(found.entry_list(), pages, point, filter)
        and are_real(queue, pages, point, filter)
        and every piece: Piece {
          if has_piece(pages, piece) and kind_passes(piece.kind, filter) {
            found.has(piece.id) or is_queued(piece, queue, pages, point)
          }
        }
    }
  }
}

spec fn queues(
  before: [Candidate],
  after: [Candidate],
  node: Node<Entry>,
  done: Int,
  point: Point,
  filter: Filter,
) -> Bool {
  0 <= done <= node.items.size and every pages: List<Page> {
    if all_fit(pages) and has_node(pages, node) {
      queues_all(before, after, node.items[..done], node.level, pages, point, filter)
    }
  }
}

proof fn candidates_are_ordered(candidates: [Candidate]) {
  claim is_strict_weak_order(candidates, comes_before)
}

// The candidate is the piece itself, or a page above it that's no farther away.
spec fn stands_for(candidate: Candidate, piece: Piece, pages: [Page], point: Point) -> Bool {
  own = distance.to_segment(point, piece.segment)
  match candidate.target {
    :asset(id) => id == piece.id and candidate.distance == own
    :page(number, _) => not own.is_less_than(candidate.distance)
      and node_at(pages, number) is some(node)
      and soundness.is_under(pages, node, piece)
  }
}

spec fn is_queued(piece: Piece, queue: [Candidate], pages: [Page], point: Point) -> Bool {
  any candidate in queue { stands_for(candidate, piece, pages, point) }
}

spec fn are_real(queue: [Candidate], pages: [Page], point: Point, filter: Filter) -> Bool {
  every candidate in queue {
    if candidate.target is :asset(id) { is_measured(id, candidate.distance, pages, point, filter) }
  }
}

// `after` stands for all that `before` did, and for the pieces that these entries lead to.
spec fn queues_all(
  before: [Candidate],
  after: [Candidate],
  entries: [Entry],
  level: u8,
  pages: [Page],
  point: Point,
  filter: Filter,
) -> Bool {
  (if are_real(before, pages, point, filter) { are_real(after, pages, point, filter) })
    and (every candidate in before { after.has(candidate) })
    and every piece: Piece {
      if kind_passes(piece.kind, filter)
          and any entry in entries { leads_to(pages, entry, level, piece) } {
        is_queued(piece, after, pages, point)
      }
    }
}

// A page in a tie would have come first, so what's still on one is strictly farther away.
proof fn first_beats_the_rest(pager: Pager, first: Candidate, queue: [Candidate], point: Point) {
  require is_minimum(first, queue, comes_before)
  claim every stored: List<Page> {
    every piece: Piece {
      if first.target is :asset(id) and is_queued(piece, queue, pager.view(stored), point) {
        not beats(piece, id, first.distance, point)
      }
    }
  }
}
