part of rtree

// An edit goes down the tree without writing, and saves each page on its way back up. So between
// two steps, the tree is whole but for one page that's still in hand, and the link to that page.

// How many more copies there are than a sound tree is owed. For a piece, that's all of them.
spec fn surplus(pages: [Page], item: Item) -> Int { copies(pages, item) - links_owed(pages, item) }

spec fn one_if(condition: Bool) -> Int {
  if condition { 1 } else { 0 }
}

// The pages as they'd be if this node were saved.
spec fn with_node(pages: [Page], number: PageNumber, node: Node<Entry>) -> [Page] {
  opaque

  claim result.size == pages.size

  if number < pages.size { pages.with_item_at(number, :spatial(node)) } else { pages }
}

spec fn count_at(node: Node<Entry>?, item: Item) -> Int {
  if node is some(found) { count_in(found.items, item) } else { 0 }
}

// One page has been given this node, or has been freed if it's none.
spec fn is_update(before: [Page], after: [Page], number: PageNumber, node: Node<Entry>?) -> Bool {
  node_at(after, number) == node
    and (every other: Int {
      other == number or node_at(after, other) == node_at(before, other)
    })
    and every item: Item {
      copies(after, item)
        == copies(before, item) - count_at(node_at(before, number), item) + count_at(node, item)
    }
}

proof fn saving_is_update(pages: [Page], number: PageNumber, node: Node<Entry>) {
  about with_node(pages, number, node)

  require number < pages.size

  claim is_update(pages, with_node(pages, number, node), number, node)
}

spec fn has_no_spare_links(pages: [Page]) -> Bool {
  every number: PageNumber { surplus(pages, :link(number)) <= 0 }
}

// Sound, except that some pages may be waiting to be linked in again.
spec fn is_nearly_sound(pages: [Page]) -> Bool {
  node_at(pages, spatial_root) is not none and all_fit(pages) and has_no_spare_links(pages)
}

spec fn all_fit_but(pages: [Page], open: PageNumber) -> Bool {
  every number in 0..pages.size {
    if node_at(pages, number) is some(node) {
      every entry in node.items {
        item_of(entry) == :link(open) or fits(pages, entry, node.level)
      }
    }
  }
}

// No page has changed that's at this level or above it, or is waiting to be linked in.
spec fn keeps_the_rest(before: [Page], after: [Page], level: Int) -> Bool {
  every number: PageNumber {
    if node_at(before, number) is some(node)
        and (node.level >= level or copies(before, :link(number)) == 0) {
      node_at(after, number) == node
    }
  }
}

// The entry could go on a page at this level. If it's a link, its page is waiting for one.
spec fn can_add(pages: [Page], entry: Entry, level: u8) -> Bool {
  fits(pages, entry, level) and (entry is :piece(_) or surplus(pages, item_of(entry)) < 0)
}

spec fn gains(before: [Page], after: [Page], entry: Entry) -> Bool {
  every item: Item {
    surplus(after, item) == surplus(before, item) + one_if(item == item_of(entry))
  }
}

spec fn has_same_items(before: [Page], after: [Page]) -> Bool {
  every item: Item { surplus(after, item) == surplus(before, item) }
}

// Once `node` is saved, only the link to it is left to mend.
spec fn is_mended_below(
  before: [Page],
  after: [Page],
  here: PageNumber,
  node: Node<Entry>,
) -> Bool {
  node_at(before, here)?.level == node.level
    and all_fit_but(with_node(after, here, node), here)
    and keeps_the_rest(before, after, node.level)
}

spec fn is_inserted_below(
  before: [Page],
  after: [Page],
  here: PageNumber,
  node: Node<Entry>,
  entry: Entry,
) -> Bool {
  is_mended_below(before, after, here, node) and gains(before, with_node(after, here, node), entry)
}

spec fn is_inserted(before: [Page], after: [Page], entry: Entry) -> Bool {
  is_nearly_sound(after) and gains(before, after, entry) and every number: PageNumber {
    if surplus(before, :link(number)) < 0 { node_at(after, number) == node_at(before, number) }
  }
}

// The node has been put on a page that wasn't in the tree, and `link` leads to it.
spec fn is_placed(before: [Page], after: [Page], node: Node<Entry>, link: Entry) -> Bool {
  link is :child(rect, number)
    and after.size <= 1 << 32
    and node_at(before, number) is none
    and is_update(before, after, number, node)
    and every entry in node.items { rect.covers(bounds(entry)) }
}

// The items that `whole` had are now in `kept`, or on the page that `link` leads to.
spec fn is_split(
  before: [Page],
  after: [Page],
  whole: Node<Entry>,
  kept: Node<Entry>,
  link: Entry,
) -> Bool {
  link is :child(_, number)
    and node_at(after, number) is some(moved)
    and is_placed(before, after, moved, link)
    and kept.level == whole.level
    and moved.level == whole.level
    and (every entry in kept.items { whole.items.has(entry) })
    and (every entry in moved.items { whole.items.has(entry) })
    and every item: Item {
      count_in(kept.items, item) + count_in(moved.items, item) == count_in(whole.items, item)
    }
}

// A link that's counted once at most is nowhere but here.
proof fn link_is_unique(pages: [Page], here: PageNumber, at: Int, number: PageNumber) {
  require copies(pages, :link(number)) <= 1
  require node_at(pages, here) is some(node)
    and node.items.get(at) is some(entry)
    and item_of(entry) == :link(number)
  claim every other in 0..pages.size {
    if node_at(pages, other) is some(node) {
      every position, entry in node.items {
        if item_of(entry) == :link(number) { other == here and position == at }
      }
    }
  }
}

proof fn entries_are_counted(pages: [Page], number: Int) {
  claim if node_at(pages, number) is some(node) {
    every entry in node.items { copies(pages, item_of(entry)) > 0 }
  }
}

proof fn links_are_counted(pager: Pager, here: PageNumber) {
  claim every stored: List<Page> {
    if node_at(pager.view(stored), here) is some(node) {
      every entry in node.items { copies(pager.view(stored), item_of(entry)) > 0 }
    }
  }
}

spec fn has_no_link_to(pages: [Page], target: PageNumber) -> Bool {
  every number in 0..pages.size {
    if node_at(pages, number) is some(node) {
      every entry in node.items { item_of(entry) != :link(target) }
    }
  }
}

proof fn uncounted_link_is_absent(pages: [Page], target: PageNumber) {
  require copies(pages, :link(target)) <= 0
  claim has_no_link_to(pages, target)
}

// `child` is in hand, and its parent links to it at this position.
spec fn is_child_in_hand(
  pages: [Page],
  here: PageNumber,
  node: Node<Entry>,
  at: Int,
  number: PageNumber,
  child: Node<Entry>,
) -> Bool {
  node_at(pages, here) == node
    and node_at(pages, spatial_root) is not none
    and node.items.get(at) is some(entry)
    and item_of(entry) == :link(number)
    and node_at(pages, number)?.level == child.level
    and child.level == node.level - 1
    and all_fit_but(with_node(pages, number, child), number)
    and has_no_spare_links(with_node(pages, number, child))
}

// The child has been dealt with, and now it's the parent that's in hand.
spec fn is_parent_in_hand(
  before: [Page],
  after: [Page],
  here: PageNumber,
  node: Node<Entry>,
  number: PageNumber,
) -> Bool {
  node_at(before, here)?.level == node.level
    and all_fit_but(with_node(after, here, node), here)
    and every other: PageNumber {
      if other != number and node_at(before, other) is not none {
        node_at(after, other) == node_at(before, other)
      }
    }
}

spec fn is_link_to(link: Entry, number: PageNumber, node: Node<Entry>) -> Bool {
  link is :child(rect, page)
    and page == number
    and every entry in node.items { rect.covers(bounds(entry)) }
}

spec fn is_child_saved(
  before: [Page],
  after: [Page],
  here: PageNumber,
  node: Node<Entry>,
  number: PageNumber,
  child: Node<Entry>,
) -> Bool {
  is_parent_in_hand(before, after, here, node, number)
    and has_same_items(with_node(before, number, child), with_node(after, here, node))
}

proof fn relinking_mends(
  pages: [Page],
  here: PageNumber,
  node: Node<Entry>,
  at: Int,
  number: PageNumber,
  child: Node<Entry>,
  link: Entry,
  mended: Node<Entry>,
) {
  about is_child_in_hand(pages, here, node, at, number, child),
    is_link_to(link, number, child),
    is_child_saved(pages, with_node(pages, number, child), here, mended, number, child)

  require is_child_in_hand(pages, here, node, at, number, child), is_link_to(link, number, child)
  require mended.level == node.level, mended.items == node.items.with_item_at(at, link)

  claim is_child_saved(pages, with_node(pages, number, child), here, mended, number, child)

  link_is_unique(with_node(pages, number, child), here, at, number)
}

proof fn splitting_mends(
  before: [Page],
  between: [Page],
  here: PageNumber,
  node: Node<Entry>,
  at: Int,
  number: PageNumber,
  child: Node<Entry>,
  kept: Node<Entry>,
  sibling: Entry,
  link: Entry,
  mended: Node<Entry>,
) {
  about is_child_in_hand(before, here, node, at, number, child),
    is_split(before, between, child, kept, sibling),
    is_link_to(link, number, kept),
    is_child_saved(before, with_node(between, number, kept), here, mended, number, child)

  require is_child_in_hand(before, here, node, at, number, child)
  require is_split(before, between, child, kept, sibling), is_link_to(link, number, kept)
  require mended.level == node.level, mended.items == node.items.with_item_at(at, link) + [sibling]

  claim is_child_saved(before, with_node(between, number, kept), here, mended, number, child)

  start = with_node(before, number, child)
  end = with_node(with_node(between, number, kept), here, mended)
  :child(_, added) = sibling else return
  link_is_unique(start, here, at, number)
  prove node_at(start, added) is none and added != number and added != here and here != number
  prove every other: Int {
    other == here
      or other == number
      or other == added
      or node_at(end, other) == node_at(start, other)
  }

  prove every entry: Entry {
    every level: u8 {
      if fits(start, entry, level)
          and item_of(entry) != :link(number)
          and item_of(entry) != :link(here) {
        fits(end, entry, level)
      }
    }
  }

  prove every entry in child.items {
    item_of(entry) == :link(here) or fits(end, entry, child.level)
  }

  prove every entry in mended.items {
    item_of(entry) == :link(here) or fits(end, entry, node.level)
  }

  prove every other in 0..end.size {
    if node_at(end, other) is some(found) {
      every entry in found.items {
        item_of(entry) == :link(here) or fits(end, entry, found.level)
      }
    }
  } by {
    found = node_at(end, other) else mended
    if other == here {
      prove found == mended
    } else if other == number or other == added {
      prove found.level == child.level and every entry in found.items { child.items.has(entry) }
    } else {
      prove node_at(start, other) == found
      prove every entry in found.items {
        item_of(entry) != :link(number) and fits(start, entry, found.level)
      }
    }
  }

  prove every item: Item {
    count_in(mended.items, item) == count_in(node.items, item) + one_if(item == item_of(sibling))
  }

  prove every item: Item {
    copies(end, item) == copies(start, item) + one_if(item == item_of(sibling))
  }

  prove every item: Item {
    links_owed(end, item) == links_owed(start, item) + one_if(item == item_of(sibling))
  }
}

spec fn is_root_in_hand(pages: [Page], root: Node<Entry>) -> Bool {
  saved = with_node(pages, spatial_root, root)
  node_at(pages, spatial_root) is not none
    and all_fit_but(saved, spatial_root)
    and has_no_spare_links(saved)
}

spec fn is_root_saved(before: [Page], after: [Page], root: Node<Entry>) -> Bool {
  is_nearly_sound(after)
    and has_same_items(with_node(before, spatial_root, root), after)
    and every other: PageNumber {
      if other != spatial_root and node_at(before, other) is not none {
        node_at(after, other) == node_at(before, other)
      }
    }
}

// Nothing links to the root, so there's no link left to mend.
proof fn root_needs_no_link(pages: [Page], root: Node<Entry>) {
  about is_root_in_hand(pages, root)

  require is_root_in_hand(pages, root)

  claim is_root_saved(pages, with_node(pages, spatial_root, root), root)

  uncounted_link_is_absent(with_node(pages, spatial_root, root), spatial_root)
}

proof fn links_to_root_are_moot(pages: [Page]) {
  require all_fit_but(pages, spatial_root), has_no_link_to(pages, spatial_root)
  claim all_fit(pages)
}

proof fn raising_mends(
  before: [Page],
  between: [Page],
  after: [Page],
  root: Node<Entry>,
  kept: Node<Entry>,
  sibling: Entry,
  raised: Node<Entry>,
) {
  about is_root_in_hand(before, root),
    is_split(before, between, root, kept, sibling),
    is_root_saved(before, with_node(after, spatial_root, raised), root)

  require is_root_in_hand(before, root), raised.level == root.level + 1, raised.items.size == 2
  require is_split(before, between, root, kept, sibling),
    sibling == raised.items[1],
    is_placed(between, after, kept, raised.items[0])

  claim is_root_saved(before, with_node(after, spatial_root, raised), root)

  start = with_node(before, spatial_root, root)
  end = with_node(after, spatial_root, raised)
  :child(_, lower) = raised.items[0] else return
  :child(_, upper) = sibling else return
  prove node_at(start, lower) is none and node_at(start, upper) is none and lower != upper
  prove every other in 0..end.size {
    other == spatial_root
      or other == lower
      or other == upper
      or node_at(end, other) == node_at(start, other)
  }

  uncounted_link_is_absent(start, spatial_root)
  links_to_root_are_moot(start)
  prove every entry in root.items { fits(end, entry, root.level) }
  prove node_fits(end, raised)
  prove every other in 0..end.size {
    if node_at(end, other) is some(found) { node_fits(end, found) }
  } by {
    found = node_at(end, other) else raised
    if other == lower or other == upper {
      prove found.level == root.level and every entry in found.items { root.items.has(entry) }
    } else if other != spatial_root {
      prove node_at(start, other) == found
    }
  }

  prove every item: Item {
    links_owed(end, item) == links_owed(start, item) + count_in(raised.items, item)
  }

  prove has_same_items(start, end)
}

spec fn waiting(orphans: [Orphan], item: Item) -> Int {
  orphans.count(orphan => item_of(orphan.entry) == item)
}

spec fn orphans_fit(pages: [Page], orphans: [Orphan]) -> Bool {
  every orphan in orphans { fits(pages, orphan.entry, orphan.level) }
}

// Once `node` is saved, each item but the piece is either still in the tree or among the orphans.
spec fn is_removed_below(
  before: [Page],
  after: [Page],
  here: PageNumber,
  node: Node<Entry>,
  piece: Piece,
  orphans: [Orphan],
) -> Bool {
  saved = with_node(after, here, node)
  is_mended_below(before, after, here, node)
    and orphans_fit(after, orphans)
    and (every orphan in orphans { orphan.level < node.level })
    and every item: Item {
      surplus(saved, item) + waiting(orphans, item) + one_if(item == :piece(piece))
        == surplus(before, item)
    }
}

// The child's entries are either still in the tree or among the orphans.
spec fn is_child_left(
  before: [Page],
  after: [Page],
  here: PageNumber,
  node: Node<Entry>,
  number: PageNumber,
  child: Node<Entry>,
  orphans: [Orphan],
) -> Bool {
  is_parent_in_hand(before, after, here, node, number)
    and orphans_fit(after, orphans)
    and (every orphan in orphans { orphan.level < node.level })
    and every item: Item {
      surplus(with_node(after, here, node), item) + waiting(orphans, item)
        == surplus(with_node(before, number, child), item)
    }
}

proof fn dissolving_mends(
  before: [Page],
  after: [Page],
  here: PageNumber,
  node: Node<Entry>,
  at: Int,
  number: PageNumber,
  child: Node<Entry>,
  mended: Node<Entry>,
  orphans: [Orphan],
) {
  about is_child_in_hand(before, here, node, at, number, child),
    is_child_left(before, after, here, mended, number, child, orphans)

  require is_child_in_hand(before, here, node, at, number, child),
    is_update(before, after, number, none)
  require mended.level == node.level, is_permutation(mended.items + [node.items[at]], node.items)
  require orphans == child.items.map(entry => Orphan { entry, level: child.level })

  require after.size <= 1 << 32

  claim is_child_left(before, after, here, mended, number, child, orphans)

  start = with_node(before, number, child)
  end = with_node(after, here, mended)
  link_is_unique(start, here, at, number)
  entries_are_counted(start, here)
  prove number != spatial_root and number != here
  prove every item: Item {
    count_in(mended.items, item) + one_if(item == :link(number)) == count_in(node.items, item)
  }

  prove every entry in mended.items { node.items.has(entry) and item_of(entry) != :link(number) }
  prove every entry in child.items {
    item_of(entry) != :link(number) and fits(start, entry, child.level)
  }

  prove orphans_fit(after, orphans)
  prove every other in 0..end.size {
    if node_at(end, other) is some(found) {
      every entry in found.items {
        item_of(entry) == :link(here) or fits(end, entry, found.level)
      }
    }
  } by {
    found = node_at(end, other) else mended
    prove every entry in found.items {
      item_of(entry) != :link(number) and fits(start, entry, found.level)
    }
  }

  prove every item: Item { waiting(orphans, item) == count_in(child.items, item) }
  prove every item: Item {
    links_owed(end, item) + one_if(item == :link(number)) == links_owed(start, item)
  }
}

proof fn removal_climbs(
  before: [Page],
  between: [Page],
  after: [Page],
  here: PageNumber,
  mended: Node<Entry>,
  number: PageNumber,
  child: Node<Entry>,
  piece: Piece,
  lower: [Orphan],
  added: [Orphan],
) {
  about is_removed_below(before, between, number, child, piece, lower),
    is_child_left(between, after, here, mended, number, child, added)

  require node_at(before, here)?.level == mended.level, child.level == mended.level - 1
  require copies(before, :link(number)) > 0
  require is_removed_below(before, between, number, child, piece, lower)
  require is_child_left(between, after, here, mended, number, child, added)

  claim is_removed_below(before, after, here, mended, piece, lower + added)
}

proof fn lowering_mends(before: [Page], freed: [Page], only: PageNumber, child: Node<Entry>) {
  about is_nearly_sound(before),
    is_update(before, freed, only, none),
    with_node(freed, spatial_root, child)

  require is_nearly_sound(before),
    node_at(before, spatial_root) is some(root)
      and root.items is [:child(_, page)]
      and page == only,
    node_at(before, only) == child
  require is_update(before, freed, only, none)

  require freed.size <= 1 << 32

  claim is_nearly_sound(with_node(freed, spatial_root, child))
    and has_same_items(before, with_node(freed, spatial_root, child))

  root = node_at(before, spatial_root) else return
  end = with_node(freed, spatial_root, child)
  link_is_unique(before, spatial_root, 0, only)
  uncounted_link_is_absent(before, spatial_root)
  prove only != spatial_root
  prove every other in 0..end.size {
    if node_at(end, other) is some(found) { node_fits(end, found) }
  } by {
    found = node_at(end, other) else child
    prove node_at(before, if other == spatial_root { only } else { other }) == found
  }

  prove every item: Item { count_in(root.items, item) == one_if(item == :link(only)) }

  prove has_same_items(before, end)
}

// The orphans could all go back in the tree.
spec fn awaits(pages: [Page], orphans: [Orphan]) -> Bool {
  is_nearly_sound(pages) and orphans_fit(pages, orphans) and every number: PageNumber {
    surplus(pages, :link(number)) + waiting(orphans, :link(number)) <= 0
  }
}

// All but the first few orphans have gone back.
spec fn is_reinserted(before: [Page], after: [Page], orphans: [Orphan], left: Int) -> Bool {
  0 <= left <= orphans.size and awaits(after, orphans[..left]) and every item: Item {
    surplus(after, item) + waiting(orphans[..left], item)
      == surplus(before, item) + waiting(orphans, item)
  }
}
