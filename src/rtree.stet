// The R-tree. Its leaves hold the pieces of the assets, and each page above them holds the smallest
// rectangle around each of its children.
import ./assets { Piece }
import ./pager { Pager }
import ./pages { Damage, Entry, Node, Page, PageNumber, damage, spatial_root }
import ./placement { bounds, bounds_of_all }
import ./soundness { node_at }

pub fn load_root(edit pager: Pager) -> Node<Entry> { load(edit pager, spatial_root) }

// Levels have to go down by one, so no damage can make a walk go in a circle.
pub fn load_child(edit pager: Pager, number: PageNumber, parent_level: u8) -> Node<Entry> {
  claim if succeeds { result.level == parent_level - 1 }

  child = load(edit pager, number)
  if Int(child.level) + 1 != parent_level { fail damage(number, "is at the wrong level") }
  child
}

fn load(edit pager: Pager, number: PageNumber) -> Node<Entry> {
  claim every stored: List<Page> {
    if succeeds and (old pager).is_over(stored) {
      pager.sees((old pager).view(stored), stored) and node_at(pager.view(stored), number) == result
    }
  }

  :spatial(node) = take pager.read(number) else fail damage(number, "isn't part of the R-tree")
  node
}

pub fn insert(edit pager: Pager, piece: Piece) {
  var root = load_root(edit pager)
  insert_at(edit pager, edit root, :piece(piece), 0)
  pager.write(spatial_root, :spatial(root))
}

// Adds the entry to a page at the given level, and leaves the root for the caller to save.
fn insert_at(edit pager: Pager, edit root: Node<Entry>, entry: Entry, level: u8) {
  insert_below(edit pager, edit root, entry, level)
  if root.items.size > pager.header.fanout {
    var old_root = replace(edit root, Node { level: root.level + 1, items: [] })
    sibling = split_off(edit pager, edit old_root)
    root.items = [save_new(edit pager, old_root), sibling]
  }
}

// Leaves `node` for the caller to save. It may then have one entry too many.
fn insert_below(edit pager: Pager, edit node: Node<Entry>, entry: Entry, level: u8) {
  if node.level == level { return node.items.push(entry) }

  at = placement.best_child(node.items, bounds(entry))
  :child(_, number) = node.items[at] else panic("a page above the leaves holds only children")
  var child = load_child(edit pager, number, node.level)
  insert_below(edit pager, edit child, entry, level)
  if child.items.size > pager.header.fanout { node.items.push(split_off(edit pager, edit child)) }
  node.items[at] = save(edit pager, number, child)
}

// If a trail has the same segment twice, this removes one of them.
pub fn remove(edit pager: Pager, piece: Piece) {
  var root = load_root(edit pager), dissolved = List<Node<Entry>>()
  if not remove_below(edit pager, edit root, piece, edit dissolved) {
    fail Damage { problem: "asset {piece.id} is in the catalog, but not in the R-tree" }
  }

  // Each entry goes back at its own level, so that all the leaves stay equally deep. That needs the
  // tree at its full height, so the root is only lowered afterward.
  for node in reverse dissolved {
    for entry in node.items { insert_at(edit pager, edit root, entry, node.level) }
  }

  if root.items is [:child(_, only)] {
    root = load_child(edit pager, only, root.level)
    pager.free(only)
  }

  pager.write(spatial_root, :spatial(root))
}

// Returns whether it found the piece, and leaves `node` for the caller to save. The pages below it
// that became too empty are freed, and added to `dissolved`.
fn remove_below(
  edit pager: Pager,
  edit node: Node<Entry>,
  piece: Piece,
  edit dissolved: List<Node<Entry>>,
) -> Bool {
  if node.level == 0 {
    at = node.items.find(:piece(piece)) else return false
    node.items.swap_remove(at)
    return true
  }

  target = piece.segment.bounds()
  for at in 0..node.items.size {
    :child(rect, number) = node.items[at] else panic("a page above the leaves holds only children")
    if not rect.covers(target) { continue }
    var child = load_child(edit pager, number, node.level)
    if not remove_below(edit pager, edit child, piece, edit dissolved) { continue }

    if child.items.size >= pager.min_fill() {
      node.items[at] = save(edit pager, number, child)
    } else {
      node.items.swap_remove(at)
      pager.free(number)
      dissolved.push(child)
    }

    return true
  }

  false
}

// Moves some of the entries to a new page. Like the two below, it returns the entry for the parent.
fn split_off(edit pager: Pager, edit node: Node<Entry>) -> Entry {
  (kept, moved) = placement.split(node.items, pager.min_fill())
  node.items = kept
  save_new(edit pager, Node { level: node.level, items: moved })
}

fn save_new(edit pager: Pager, take node: Node<Entry>) -> Entry {
  :child(bounds_of_all(node.items), pager.allocate(:spatial(node)))
}

fn save(edit pager: Pager, number: PageNumber, take node: Node<Entry>) -> Entry {
  entry = Entry.child(bounds_of_all(node.items), number)
  pager.write(number, :spatial(node))
  entry
}
