// What it means for the R-tree in a list of pages to be sound, and what it holds. Only claims use
// this module. The edits in rtree keep a tree sound, and the searches rely on that.
import ./assets { Piece }
import ./distance
import ./geometry { Point }
import ./pages { Entry, Node, Page, PageNumber, spatial_root }
import ./placement { bounds }

part proofs/soundness

pub spec fn node_at(pages: [Page], number: Int) -> Node<Entry>? {
  if pages.get(number) is some(:spatial(node)) { node } else { none }
}

// A piece is in a leaf. A link leads one level down, and its rectangle covers all that's there.
pub spec fn fits(pages: [Page], entry: Entry, level: Int) -> Bool {
  match entry {
    :piece(_) => level == 0
    :child(rect, number) => node_at(pages, number) is some(child)
      and child.level == level - 1
      and every below in child.items { rect.covers(bounds(below)) }
  }
}

pub spec fn node_fits(pages: [Page], node: Node<Entry>) -> Bool {
  every entry in node.items { fits(pages, entry, node.level) }
}

pub spec fn all_fit(pages: [Page]) -> Bool {
  every number in 0..pages.size {
    if node_at(pages, number) is some(node) { node_fits(pages, node) }
  }
}

// What an entry stands for. A link's rectangle may change, but it's still the same link.
pub type Item = piece(Piece) | link(PageNumber)

pub spec fn item_of(entry: Entry) -> Item {
  match entry {
    :piece(piece) => :piece(piece)
    :child(_, number) => :link(number)
  }
}

pub spec fn count_in(entries: [Entry], item: Item) -> Int {
  entries.count(entry => item_of(entry) == item)
}

pub spec fn count_on(page: Page, item: Item) -> Int {
  claim result >= 0

  if page is :spatial(node) { count_in(node.items, item) } else { 0 }
}

// How many times the item appears on any page at all, whether or not a walk would reach that page.
pub spec fn copies(pages: [Page], item: Item) -> Int { pages.sum(page => count_on(page, item)) }

// Each page of the tree is owed one link, apart from the root.
pub spec fn links_owed(pages: [Page], item: Item) -> Int {
  if item is :link(number) and number != spatial_root and node_at(pages, number) is not none {
    1
  } else {
    0
  }
}

pub spec fn is_sound(pages: [Page]) -> Bool {
  pages.size <= 1 << 32
    and node_at(pages, spatial_root) is not none
    and all_fit(pages)
    and every number: PageNumber {
      copies(pages, :link(number)) == links_owed(pages, :link(number))
    }
}

pub spec fn has_piece(pages: [Page], piece: Piece) -> Bool { copies(pages, :piece(piece)) > 0 }

pub spec fn has_same_rtree(before: [Page], after: [Page]) -> Bool {
  (every number: Int { node_at(after, number) == node_at(before, number) })
    and every item: Item { copies(after, item) == copies(before, item) }
}

// A walk down from this entry, on a page at this level, can come to the piece.
pub spec fn leads_to(pages: [Page], entry: Entry, level: u8, piece: Piece) -> Bool {
  decreases level

  match entry {
    :piece(own) => own == piece
    :child(_, number) => node_at(pages, number) is some(child)
      and child.level < level
      and any below in child.items { leads_to(pages, below, child.level, piece) }
  }
}

pub spec fn is_under(pages: [Page], node: Node<Entry>, piece: Piece) -> Bool {
  any entry in node.items { leads_to(pages, entry, node.level, piece) }
}

pub spec fn leads_to_all(pages: [Page], root: Node<Entry>) -> Bool {
  every piece: Piece { is_under(pages, root, piece) == has_piece(pages, piece) }
}

// So no piece is hidden from a search.
pub proof fn root_leads_to_all(pages: [Page], root: Node<Entry>) {
  claim if is_sound(pages) and node_at(pages, spatial_root) == root {
    leads_to_all(pages, root)
  } by {
    prove every piece: Piece { is_under(pages, root, piece) == has_piece(pages, piece) } by {
      root_leads_to(pages, root, piece)
    }
  }
}

pub spec fn has_node(pages: [Page], node: Node<Entry>) -> Bool {
  any number in 0..pages.size { node_at(pages, number) == node }
}

pub proof fn leaf_entries_are_pieces(pages: [Page], node: Node<Entry>) {
  about has_node(pages, node)

  require has_node(pages, node)

  claim every entry in node.items {
    if entry is :piece(piece) { has_piece(pages, piece) }
  }
}

// A rectangle covers all of the pieces below it, however far down they are.
pub proof fn covers_all_below(pages: [Page], entry: Entry, level: u8, piece: Piece) {
  about leads_to(pages, entry, level, piece)

  require all_fit(pages), fits(pages, entry, level), leads_to(pages, entry, level, piece)

  claim bounds(entry).covers(piece.segment.bounds())

  decreases level

  if entry is :child(_, number) and node_at(pages, number) is some(child) {
    prove every below in child.items {
      if leads_to(pages, below, child.level, piece) { bounds(below).covers(piece.segment.bounds()) }
    } by {
      covers_all_below(pages, below, child.level, piece)
    }
  }
}

// So it is no farther from a point than any of them.
pub proof fn page_is_no_farther(
  pages: [Page],
  entry: Entry,
  level: u8,
  piece: Piece,
  point: Point,
) {
  about leads_to(pages, entry, level, piece), distance.to_segment(point, piece.segment)

  require all_fit(pages), fits(pages, entry, level), leads_to(pages, entry, level, piece)

  claim if entry is :child(bounds, _) {
    not distance.to_segment(point, piece.segment).is_less_than(distance.to_rect(point, bounds))
  }

  if entry is :child(bounds, _) { distance.bounds_are_no_farther(point, bounds, piece.segment) }
}
