// Drops the free pages, and moves the others down to close the gaps. They keep their order and all
// that they hold, so both trees keep their shapes, and only their links change.
import ./assets { Piece }
import ./pages { Entry, Node, Page, PageNumber, Row }
import ./soundness {
  Item, all_fit, copies, count_in, count_on, fits, is_sound, item_of, links_owed, node_at,
  node_fits,
}

part proofs/compaction

spec fn in_use(all: [Page]) -> [Page] { all.filter(page => page is not :free(_)) }

// Where a page that's in use ends up.
spec fn place(all: [Page], number: Int) -> Int { in_use(all[..number.clamp(0, all.size)]).size }

spec fn is_moved_entry(all: [Page], was: Entry, now: Entry) -> Bool {
  match was {
    :piece(_) => now == was
    :child(bounds, from) => now is :child(same, to) and same == bounds and to == place(all, from)
  }
}

spec fn is_moved_row(all: [Page], was: Row, now: Row) -> Bool {
  if was.value is :child(from) {
    now.key == was.key and now.value is :child(to) and to == place(all, from)
  } else {
    now == was
  }
}

// The page holds what it did, and each link leads to where its page has gone.
spec fn is_moved(all: [Page], was: Page, now: Page) -> Bool {
  match was {
    :header(_) | :free(_) => now == was
    :spatial(node) => now is :spatial(moved)
      and moved.level == node.level
      and moved.items.size == node.items.size
      and every at, entry in node.items { is_moved_entry(all, entry, moved.items[at]) }
    :catalog(node) => now is :catalog(moved)
      and moved.level == node.level
      and moved.items.size == node.items.size
      and every at, row in node.items { is_moved_row(all, row, moved.items[at]) }
  }
}

// Each page that's in use is there once, in the same order, and no other is.
pub spec fn is_compacted(before: [Page], after: [Page]) -> Bool {
  after.size == in_use(before).size
    and every at, page in in_use(before) { is_moved(before, page, after[at]) }
}

// So every search of the R-tree has the same answer.
pub spec fn has_same_pieces(before: [Page], after: [Page]) -> Bool {
  is_sound(after) and every piece: Piece {
    copies(after, :piece(piece)) == copies(before, :piece(piece))
  }
}

spec fn are_places(all: [Page], places: [PageNumber]) -> Bool {
  places.size == all.size and every number, given in places { given == place(all, number) }
}

// Takes all the pages of a store that has passed its audit.
pub fn close_gaps(take all: List<Page>) -> List<Page> {
  claim is_compacted(old all, result)
  claim result.size <= old all.size and every page in result { page is not :free(_) }
  claim if is_sound(old all) and is_used_at(old all, 0) { has_same_pieces(old all, result) }

  places = new_places(all)
  all.retain(page => page is not :free(_))
  for edit page in all { page = relinked(page, places) }
  proof rtree_is_kept(old all, all)
  all
}

// The new number of each page that's in use.
fn new_places(all: [Page]) -> List<PageNumber> {
  claim are_places(all, result)

  var places = List<PageNumber>(), used: PageNumber = 0
  for page in all {
    places.push(used)
    if page is not :free(_) { used += 1 }
  }

  places
}

fn relinked(page: Page, places: [PageNumber]) -> Page {
  claim every all: List<Page> {
    if are_places(all, places) { is_moved(all, page, result) }
  }

  match page {
    :header(_) | :free(_) => page
    :spatial(node) =>
      :spatial(Node { ..node, items: node.items.map(entry => relinked_entry(entry, places)) })
    :catalog(node) => :catalog(Frozen.of(Node {
      level: node.level,
      items: node.items.map(row => relinked_row(row, places)),
    }))
  }
}

fn relinked_entry(entry: Entry, places: [PageNumber]) -> Entry {
  if entry is :child(bounds, number) { :child(bounds, places[number]) } else { entry }
}

fn relinked_row(row: Row, places: [PageNumber]) -> Row {
  if row.value is :child(number) { Row { ..row, value: :child(places[number]) } } else { row }
}
