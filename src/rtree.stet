// The R-tree. Its leaves hold the pieces of the assets, and each page above them holds the smallest
// rectangle around each of its children.
import ./assets { Piece }
import ./pager { Pager, only_reads }
import ./pages { Damage, Entry, Node, Page, PageNumber, damage, spatial_root }
import ./placement { bounds, bounds_of_all }
import ./soundness {
  Item, all_fit, copies, count_in, fits, is_sound, item_of, links_owed, node_at, node_fits,
}

part proofs/rtree, proofs/rtree_steps

// The tree stays sound, gains and loses just these pieces, and keeps all of its others.
pub spec fn reindexes(before: Pager, after: Pager, gained: [Piece], lost: [Piece]) -> Bool {
  every stored: List<Page> {
    (was, now) = (before.view(stored), after.view(stored))
    if before.is_over(stored) and is_sound(was) {
      after.is_over(stored) and is_sound(now) and every piece: Piece {
        copies(now, :piece(piece))
          == copies(was, :piece(piece)) + gained.count_of(piece) - lost.count_of(piece)
      }
    }
  }
}

pub fn load_root(edit pager: Pager) -> Node<Entry> { load(edit pager, spatial_root) }

// Levels have to go down by one, so no damage can make a walk go in a circle.
pub fn load_child(edit pager: Pager, number: PageNumber, parent_level: u8) -> Node<Entry> {
  claim if succeeds { result.level == parent_level - 1 }

  child = load(edit pager, number)
  if Int(child.level) + 1 != parent_level { fail damage(number, "is at the wrong level") }
  child
}

fn load(edit pager: Pager, number: PageNumber) -> Node<Entry> {
  claim every stored: List<Page> {
    if succeeds and (old pager).is_over(stored) {
      pager.sees((old pager).view(stored), stored) and node_at(pager.view(stored), number) == result
    }
  }

  :spatial(node) = take pager.read(number) else fail damage(number, "isn't part of the R-tree")
  node
}

pub fn insert(edit pager: Pager, piece: Piece) {
  claim if succeeds { reindexes(old pager, pager, [piece], []) }

  insert_at(edit pager, :piece(piece), 0)
}

// Adds the entry to a page at the given level.
fn insert_at(edit pager: Pager, entry: Entry, level: u8) {
  claim if succeeds { inserts(old pager, pager, entry, level) }

  var root = load_root(edit pager)
  insert_below(edit pager, edit root, entry, level, proof_only(spatial_root))
  save_root(edit pager, root)
}

// If the root is overfull, its entries go down to two new pages.
fn save_root(edit pager: Pager, take root: Node<Entry>) {
  claim if succeeds { saves_root(old pager, pager, root) }

  if root.items.size <= pager.header.fanout { return write(edit pager, spatial_root, root) }

  sibling = split_off(edit pager, edit root)
  raised = Node { level: root.level + 1, items: [save_new(edit pager, root), sibling] }
  write(edit pager, spatial_root, raised)
}

// Leaves `node`, which is the page `here`, for the caller to save. It may then have one entry too
// many.
fn insert_below(
  edit pager: Pager,
  edit node: Node<Entry>,
  entry: Entry,
  level: u8,
  here: ProofOnly<PageNumber>,
) {
  claim if succeeds {
    inserts_below(old pager, pager, here, old node, node, entry, level)
  }

  if node.level == level { return node.items.push(entry) }

  proof links_are_counted(pager, here)
  at = placement.best_child(node.items, bounds(entry))
  :child(_, number) = node.items[at] else panic("a page above the leaves holds only children")
  var child = load_child(edit pager, number, node.level)
  insert_below(edit pager, edit child, entry, level, proof_only(number))
  save_child(edit pager, edit node, at, number, child, here)
}

// Splits the child if it's overfull, and brings the parent's links up to date.
fn save_child(
  edit pager: Pager,
  edit node: Node<Entry>,
  at: Int,
  number: PageNumber,
  take child: Node<Entry>,
  here: ProofOnly<PageNumber>,
) {
  claim if succeeds {
    saves_child(old pager, pager, here, old node, node, at, number, child)
  }

  if child.items.size <= pager.header.fanout {
    return relink(edit pager, edit node, at, number, child, here)
  }

  sibling = split_off(edit pager, edit child)
  node.items[at] = save(edit pager, number, child)
  node.items.push(sibling)
}

fn relink(
  edit pager: Pager,
  edit node: Node<Entry>,
  at: Int,
  number: PageNumber,
  take child: Node<Entry>,
  here: ProofOnly<PageNumber>,
) {
  claim relinks(old pager, pager, here, old node, node, at, number, child)

  node.items[at] = save(edit pager, number, child)
}

// An entry of a page that was dissolved.
data Orphan { entry: Entry, level: u8 }

// If a trail has the same segment twice, this removes one of them.
pub fn remove(edit pager: Pager, piece: Piece) {
  // However many pages are dissolved and split on the way, no other piece is lost or repeated.
  claim if succeeds { reindexes(old pager, pager, [], [piece]) }

  var root = load_root(edit pager)
  orphans = remove_below(edit pager, edit root, piece, proof_only(spatial_root))
    else fail Damage { problem: "asset {piece.id} is in the catalog, but not in the R-tree" }
  save_root(edit pager, root)
  if orphans.is_empty() { return }

  // Reinserting needs the tree at its full height, so the root is only lowered afterward.
  reinsert(edit pager, orphans)
  lower_root(edit pager)
}

// Each entry goes back at its own level, so that all the leaves stay equally deep.
fn reinsert(edit pager: Pager, orphans: [Orphan]) {
  claim if succeeds { reinserts(old pager, pager, orphans, 0) }

  for at, orphan in reverse orphans {
    invariant reinserts(old pager, pager, orphans, at)

    insert_at(edit pager, orphan.entry, orphan.level)
  }
}

// If the root has only one child, that takes its place.
fn lower_root(edit pager: Pager) {
  claim if succeeds { rearranges(old pager, pager) }

  root = load_root(edit pager)
  [:child(_, only)] = root.items else return
  child = load_child(edit pager, only, root.level)
  free(edit pager, only)
  write(edit pager, spatial_root, child)
}

// Returns none if the piece isn't below `node`, and otherwise the entries of the pages that became
// too empty, from the lowest up. It frees those pages, and leaves `node` for the caller to save.
fn remove_below(
  edit pager: Pager,
  edit node: Node<Entry>,
  piece: Piece,
  here: ProofOnly<PageNumber>,
) -> List<Orphan>? {
  claim if succeeds and result is none { node == old node and only_reads(old pager, pager) }
  claim if succeeds {
    removes_below(old pager, pager, here, old node, node, piece, result)
  }

  if node.level == 0 {
    node.items.swap_remove(try node.items.find(:piece(piece)))
    return []
  }

  proof links_are_counted(pager, here)
  target = piece.segment.bounds()
  for at in 0..node.items.size {
    invariant node == old node and only_reads(old pager, pager)

    :child(rect, number) = node.items[at] else panic("a page above the leaves holds only children")
    if not rect.covers(target) { continue }
    var child = load_child(edit pager, number, node.level)
    var orphans = remove_below(edit pager, edit child, piece, proof_only(number)) else continue
    prove holds_child(old pager, pager, here, node, at, number, child)

    if child.items.size >= pager.min_fill() {
      relink(edit pager, edit node, at, number, child, here)
    } else {
      orphans.append(dissolve(edit pager, edit node, at, number, child, here))
    }

    return orphans
  }

  none
}

fn dissolve(
  edit pager: Pager,
  edit node: Node<Entry>,
  at: Int,
  number: PageNumber,
  child: Node<Entry>,
  here: ProofOnly<PageNumber>,
) -> List<Orphan> {
  claim dissolves(old pager, pager, here, old node, node, at, number, child, result)

  node.items.swap_remove(at)
  free(edit pager, number)
  child.items.map(entry => Orphan { entry, level: child.level })
}

// Moves some of the entries to a new page. Like the two below, it returns the entry for the parent.
fn split_off(edit pager: Pager, edit node: Node<Entry>) -> Entry {
  claim every stored: List<Page> {
    if succeeds and (old pager).is_over(stored) {
      pager.is_over(stored)
        and is_split((old pager).view(stored), pager.view(stored), old node, node, result)
    }
  }

  (kept, moved) = placement.split(node.items, pager.min_fill())
  node.items = kept
  save_new(edit pager, Node { level: node.level, items: moved })
}

fn save_new(edit pager: Pager, take node: Node<Entry>) -> Entry {
  claim every stored: List<Page> {
    if succeeds and (old pager).is_over(stored) {
      pager.is_over(stored)
        and is_placed((old pager).view(stored), pager.view(stored), node, result)
    }
  }

  :child(bounds_of_all(node.items), pager.allocate(:spatial(node)))
}

fn save(edit pager: Pager, number: PageNumber, take node: Node<Entry>) -> Entry {
  claim is_link_to(result, number, node)

  entry = Entry.child(bounds_of_all(node.items), number)
  write(edit pager, number, node)
  entry
}

fn write(edit pager: Pager, number: PageNumber, take node: Node<Entry>) {
  claim every stored: List<Page> {
    before = (old pager).view(stored)
    if number < before.size { pager.view(stored) == with_node(before, number, node) }
  }

  pager.write(number, :spatial(node))
}

fn free(edit pager: Pager, number: PageNumber) {
  claim every stored: List<Page> {
    before = (old pager).view(stored)
    if number < before.size { is_update(before, pager.view(stored), number, none) }
  }

  pager.free(number)
}
