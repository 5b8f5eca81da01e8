part of rtree

// What each of rtree's helpers claims to do, from the pager before it to the pager after it.
// proofs/rtree has the terms that these use, and the lemmas that lead from one to the next.

spec fn inserts(before: Pager, after: Pager, entry: Entry, level: u8) -> Bool {
  every stored: List<Page> {
    (was, now) = (before.view(stored), after.view(stored))
    if before.is_over(stored) and is_nearly_sound(was) and can_add(was, entry, level) {
      after.is_over(stored) and is_inserted(was, now, entry)
    }
  }
}

spec fn saves_root(before: Pager, after: Pager, root: Node<Entry>) -> Bool {
  every stored: List<Page> {
    (was, now) = (before.view(stored), after.view(stored))
    if before.is_over(stored) and is_root_in_hand(was, root) {
      after.is_over(stored) and is_root_saved(was, now, root)
    }
  }
}

spec fn inserts_below(
  before: Pager,
  after: Pager,
  here: PageNumber,
  node: Node<Entry>,
  edited: Node<Entry>,
  entry: Entry,
  level: u8,
) -> Bool {
  every stored: List<Page> {
    (was, now) = (before.view(stored), after.view(stored))
    if before.is_over(stored)
        and is_nearly_sound(was)
        and can_add(was, entry, level)
        and node_at(was, here) == node {
      after.is_over(stored) and is_inserted_below(was, now, here, edited, entry)
    }
  }
}

spec fn saves_child(
  before: Pager,
  after: Pager,
  here: PageNumber,
  node: Node<Entry>,
  edited: Node<Entry>,
  at: Int,
  number: PageNumber,
  child: Node<Entry>,
) -> Bool {
  every stored: List<Page> {
    (was, now) = (before.view(stored), after.view(stored))
    if before.is_over(stored) and is_child_in_hand(was, here, node, at, number, child) {
      after.is_over(stored) and is_child_saved(was, now, here, edited, number, child)
    }
  }
}

spec fn relinks(
  before: Pager,
  after: Pager,
  here: PageNumber,
  node: Node<Entry>,
  edited: Node<Entry>,
  at: Int,
  number: PageNumber,
  child: Node<Entry>,
) -> Bool {
  every stored: List<Page> {
    (was, now) = (before.view(stored), after.view(stored))
    if is_child_in_hand(was, here, node, at, number, child) {
      is_child_saved(was, now, here, edited, number, child)
        and is_child_left(was, now, here, edited, number, child, [])
    }
  }
}

spec fn reinserts(before: Pager, after: Pager, orphans: [Orphan], left: Int) -> Bool {
  every stored: List<Page> {
    (was, now) = (before.view(stored), after.view(stored))
    if before.is_over(stored) and awaits(was, orphans) {
      after.is_over(stored) and is_reinserted(was, now, orphans, left)
    }
  }
}

spec fn rearranges(before: Pager, after: Pager) -> Bool {
  every stored: List<Page> {
    (was, now) = (before.view(stored), after.view(stored))
    if before.is_over(stored) and is_nearly_sound(was) {
      after.is_over(stored) and is_nearly_sound(now) and has_same_items(was, now)
    }
  }
}

spec fn removes_below(
  before: Pager,
  after: Pager,
  here: PageNumber,
  node: Node<Entry>,
  edited: Node<Entry>,
  piece: Piece,
  found: List<Orphan>?,
) -> Bool {
  every stored: List<Page> {
    (was, now) = (before.view(stored), after.view(stored))
    if before.is_over(stored)
        and is_nearly_sound(was)
        and node_at(was, here) == node
        and found is some(orphans) {
      after.is_over(stored) and is_removed_below(was, now, here, edited, piece, orphans)
    }
  }
}

spec fn dissolves(
  before: Pager,
  after: Pager,
  here: PageNumber,
  node: Node<Entry>,
  edited: Node<Entry>,
  at: Int,
  number: PageNumber,
  child: Node<Entry>,
  orphans: [Orphan],
) -> Bool {
  every stored: List<Page> {
    (was, now) = (before.view(stored), after.view(stored))
    if is_child_in_hand(was, here, node, at, number, child) {
      is_child_left(was, now, here, edited, number, child, orphans)
    }
  }
}

spec fn holds_child(
  before: Pager,
  after: Pager,
  here: PageNumber,
  node: Node<Entry>,
  at: Int,
  number: PageNumber,
  child: Node<Entry>,
) -> Bool {
  every stored: List<Page> {
    (was, now) = (before.view(stored), after.view(stored))
    if before.is_over(stored) and is_nearly_sound(was) and node_at(was, here) == node {
      is_child_in_hand(now, here, node, at, number, child)
    }
  }
}
