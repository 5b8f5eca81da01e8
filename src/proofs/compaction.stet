part of compaction

// The pages that are in use and their new places match one to one, so each link is counted as often
// as before, and still fits its page.

spec fn is_used_at(all: [Page], number: Int) -> Bool {
  all.get(number) is some(page) and page is not :free(_)
}

proof fn places_rise(all: [Page], low: Int, high: Int) {
  require is_used_at(all, low), low < high <= all.size
  claim place(all, low) < place(all, high)
}

proof fn page_is_placed(all: [Page], number: Int) {
  require is_used_at(all, number)
  claim in_use(all).get(place(all, number)) == all[number]
}

proof fn place_is_taken(all: [Page], at: Int) {
  require 0 <= at < in_use(all).size
  claim any number in 0..all.size { is_used_at(all, number) and place(all, number) == at }
  decreases all.size

  last = all.size - 1
  if at < in_use(all[..last]).size { place_is_taken(all[..last], at) }
}

// What `was` becomes. Only a link to a page that's in use has a place to go.
spec fn becomes(all: [Page], was: Item, now: Item) -> Bool {
  match was {
    :piece(_) => now == was
    :link(from) => is_used_at(all, from) and now is :link(to) and to == place(all, from)
  }
}

proof fn entries_count_alike(all: [Page], olds: [Entry], news: [Entry], was: Item, now: Item) {
  require becomes(all, was, now), olds.size == news.size
  require every at, entry in olds { is_moved_entry(all, entry, news[at]) }
  require every entry in olds {
    if entry is :child(_, from) { is_used_at(all, from) }
  }

  claim count_in(news, now) == count_in(olds, was)
  decreases olds.size

  if olds.size > 0 {
    last = olds.size - 1
    entries_count_alike(all, olds[..last], news[..last], was, now)
    if olds[last] is :child(_, one) and was is :link(other) {
      if one < other { places_rise(all, one, other) }
    }
  }
}

proof fn pages_count_alike(olds: [Page], news: [Page], was: Item, now: Item) {
  require olds.size == news.size
  require every at, page in olds { count_on(news[at], now) == count_on(page, was) }
  claim copies(news, now) == copies(olds, was)
  decreases olds.size

  if olds.size > 0 {
    pages_count_alike(olds[..olds.size - 1], news[..olds.size - 1], was, now)
  }
}

proof fn copies_are_kept(before: [Page], after: [Page], was: Item, now: Item) {
  require is_compacted(before, after), all_fit(before), becomes(before, was, now)
  claim copies(after, now) == copies(before, was)

  prove every at, page in in_use(before) { count_on(after[at], now) == count_on(page, was) } by {
    if page is :spatial(node) and after[at] is :spatial(moved) {
      entries_count_alike(before, node.items, moved.items, was, now)
    }
  }

  pages_count_alike(in_use(before), after, was, now)
}

proof fn entry_still_fits(before: [Page], after: [Page], was: Entry, now: Entry, level: Int) {
  require is_compacted(before, after), is_moved_entry(before, was, now), fits(before, was, level)
  claim fits(after, now, level)

  if was is :child(_, from) { page_is_placed(before, from) }
}

proof fn all_still_fit(before: [Page], after: [Page]) {
  require is_compacted(before, after), all_fit(before)
  claim all_fit(after)

  prove every number in 0..after.size {
    if node_at(after, number) is some(moved) { node_fits(after, moved) }
  } by {
    if in_use(before)[number] is :spatial(node) and after[number] is :spatial(moved) {
      prove every at, entry in moved.items { fits(after, entry, moved.level) } by {
        entry_still_fits(before, after, node.items[at], entry, node.level)
      }
    }
  }
}

proof fn link_is_as_owed(before: [Page], after: [Page], to: PageNumber) {
  require is_compacted(before, after), is_sound(before), is_used_at(before, 0), all_fit(after)
  claim copies(after, :link(to)) == links_owed(after, :link(to))

  if to < after.size {
    place_is_taken(before, to)
    prove every from in 0..before.size {
      if is_used_at(before, from) and place(before, from) == to {
        copies(after, :link(to)) == links_owed(after, :link(to))
      }
    } by {
      if is_used_at(before, from) and place(before, from) == to {
        copies_are_kept(before, after, :link(u32(from)), :link(to))
        page_is_placed(before, from)
      }
    }
  } else {
    prove every page in after { count_on(page, :link(to)) == 0 }
  }
}

proof fn rtree_is_kept(before: [Page], after: [Page]) {
  claim if is_compacted(before, after) and is_sound(before) and is_used_at(before, 0) {
    has_same_pieces(before, after)
  }

  if is_compacted(before, after) and is_sound(before) and is_used_at(before, 0) {
    all_still_fit(before, after)
    page_is_placed(before, 1)
    prove every to: PageNumber { copies(after, :link(to)) == links_owed(after, :link(to)) } by {
      link_is_as_owed(before, after, to)
    }

    prove every piece: Piece {
      copies(after, :piece(piece)) == copies(before, :piece(piece))
    } by {
      copies_are_kept(before, after, :piece(piece), :piece(piece))
    }
  }
}
