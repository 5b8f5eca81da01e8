// The catalog finds an asset by its id. It's a B+tree with a row for each point of each asset, so a
// trail can be any length. An asset's details are encoded together, and cut into chunks that take
// the rows after its last point.
import bytes { Bytes }
import ./assets { Asset, Id }
import ./details { Details, max_details }
import ./geometry { Point }
import ./pager { Pager, only_reads }
import ./pages {
  Damage, Fanout, RowKey, Node, Page, PageNumber, Row, RowValue, catalog_root, damage,
  max_chunk_size,
}
import ./soundness { has_same_rtree, node_at }

// The two trees share a file and a free list, but nothing here changes a page of the R-tree.
// `only_reads` implies this, so a function that claims that needn't claim both.
pub spec fn spares_rtree(before: Pager, after: Pager) -> Bool {
  every stored: List<Page> {
    if before.is_over(stored) {
      after.is_over(stored) and has_same_rtree(before.view(stored), after.view(stored))
    }
  }
}

pub fn find(edit pager: Pager, id: Id) -> Asset? {
  claim if succeeds and result is some(asset) { asset.id == id }
  claim if succeeds { only_reads(old pager, pager) }

  var found = between(edit pager, id, id)
  found.pop()
}

// In order of id.
pub fn all(edit pager: Pager) -> List<Asset> { between(edit pager, 0, Int.max_value()) }

// The id mustn't be in use.
pub fn add(edit pager: Pager, asset: Asset) {
  claim if succeeds { spares_rtree(old pager, pager) }

  for position, point in asset.points {
    change(edit pager, (asset.id, u32(position)), :point(asset.kind, point))
  }

  add_details(edit pager, asset)
}

// The asset has to be as `find` returned it.
pub fn remove(edit pager: Pager, asset: Asset) {
  claim if succeeds { spares_rtree(old pager, pager) }

  for position in 0..asset.points.size { change(edit pager, (asset.id, u32(position)), none) }
  remove_details(edit pager, asset)
}

// The asset has to be as `find` returned it. Its points aren't rewritten.
pub fn replace_details(edit pager: Pager, asset: Asset, take details: Details) {
  claim if succeeds { spares_rtree(old pager, pager) }

  remove_details(edit pager, asset)
  add_details(edit pager, Asset { ..asset, details })
}

fn add_details(edit pager: Pager, asset: Asset) {
  claim if succeeds { spares_rtree(old pager, pager) }

  for at, chunk in encode_details(asset.details).chunks(max_chunk_size) {
    change(edit pager, (asset.id, u32(asset.points.size + at)), :chunk(pages.chunk_of(chunk)))
  }
}

fn remove_details(edit pager: Pager, asset: Asset) {
  claim if succeeds { spares_rtree(old pager, pager) }

  for at in 0..encode_details(asset.details).size.ceil_div(max_chunk_size) {
    change(edit pager, (asset.id, u32(asset.points.size + at)), none)
  }
}

data SavedDetails { details: Details }

SavedDetails is Bytes { is_saved = true }

// An asset without details has no chunks.
fn encode_details(details: Details) -> List<u8> {
  if details.is_empty() { [] } else { bytes.encode(SavedDetails { details }) }
}

fn decode_details(saved: [u8]) -> Details? {
  if saved.is_empty() { Map() } else { bytes.try_decode<SavedDetails>(saved)?.details }
}

// Details read back as they were written.
pub proof fn details_read_back(details: Details) {
  claim decode_details(encode_details(details)) == details
}

// A page has `fanout` slots of equal size, and only a chunk's row can need more than one.
fn slots_for(row: Row, fanout: Fanout) -> Size {
  if row.value is :chunk(_) { (row.size() * fanout).ceil_div(pages.room_for_rows) } else { 1 }
}

pub fn used_slots(pager: Pager, node: Node<Row>) -> Size {
  if node.level > 0 { return node.items.size }
  node.items.sum(row => slots_for(row, pager.header.fanout))
}

pub fn load_root(edit pager: Pager) -> Frozen<Node<Row>> { load(edit pager, catalog_root) }

// Levels have to go down by one, so no damage can make a walk go in a circle.
pub fn load_child(edit pager: Pager, parent: Node<Row>, at: Int) -> Frozen<Node<Row>> {
  claim if succeeds { result.level == parent.level - 1 }

  number = child_page(parent.items[at])
  child = load(edit pager, number)
  if Int(child.level) + 1 != parent.level { fail damage(number, "is at the wrong level") }
  child
}

fn load(edit pager: Pager, number: PageNumber) -> Frozen<Node<Row>> {
  claim if succeeds { only_reads(old pager, pager) }
  claim every stored: List<Page> {
    if succeeds and (old pager).is_over(stored) { node_at(pager.view(stored), number) is none }
  }

  :catalog(node) = take pager.read(number) else fail damage(number, "isn't part of the catalog")
  node
}

pub fn child_page(row: Row) -> PageNumber {
  :child(number) = row.value else panic("a page above the leaves holds only children")
  number
}

// The position of the only child that could hold the key.
fn child_for(node: Node<Row>, key: RowKey) -> Int {
  max(node.items.partition_point(row => row.key <= key) - 1, 0)
}

fn between(edit pager: Pager, first: Id, last: Id) -> List<Asset> {
  claim if succeeds {
    every asset in result { first <= asset.id <= last }
  }

  var rows = List<Row>(), found = List<Asset>()
  root = load_root(edit pager)
  collect(edit pager, root, (first, 0), (last, u32.max_value()), edit rows)
  for group in rows.chunks_by(row => row.key.0) { found.push(asset_of(group)) }
  found
}

fn collect(edit pager: Pager, node: Node<Row>, first: RowKey, last: RowKey, edit rows: List<Row>) {
  proved require every row in rows { first <= row.key <= last }
  claim every row in rows { first <= row.key <= last }
  claim if succeeds { only_reads(old pager, pager) }

  for at in child_for(node, first)..node.items.size {
    row = node.items[at]
    if row.key > last { break }
    if node.level > 0 {
      child = load_child(edit pager, node, at)
      collect(edit pager, child, first, last, edit rows)
    } else if row.key >= first {
      rows.push(row)
    }
  }
}

// Takes all the rows that have one id.
fn asset_of(rows: [Row]) -> Asset {
  id = rows[0].key.0
  count = rows.find_where(row => row.value is :chunk(_)) else rows.size
  :point(kind, _) = rows[0].value else fail misfit("details", id)
  var points = List<Point>()
  for position, row in rows[..count] {
    if row.key.1 == position and row.value is :point(same, point) and same == kind {
      points.push(point)
    }
  }

  if points.size != count or not kind.allows(points.size) { fail misfit("points", id) }

  details = details_in(rows[count..], count) else fail misfit("details", id)
  Asset { id, kind, points, details }
}

// Takes the rows that follow an asset's points. Each chunk but the last has to be full.
fn details_in(rows: [Row], first_position: Size) -> Details? {
  var saved = List<u8>()
  for at, row in rows {
    :chunk(chunk) = row.value else return none
    if row.key.1 != first_position + at or saved.size != at * max_chunk_size { return none }
    saved.extend(chunk)
  }

  details = try decode_details(saved)
  if details.size > max_details { none } else { details }
}

fn misfit(parts: Str, id: Id) -> Damage {
  Damage { problem: "the {parts} of asset {id} don't fit together" }
}

// Adds a row, or removes it if there's no value.
fn change(edit pager: Pager, key: RowKey, value: RowValue?) {
  claim if succeeds { spares_rtree(old pager, pager) }

  if change_only_leaf(edit pager, key, value) { return }

  var root = load_root(edit pager).into_owned()
  change_below(edit pager, edit root, key, value)
  if used_slots(pager, root) > pager.header.fanout {
    (level, upper) = (root.level + 1, split_off(edit pager, edit root))
    root = Node { level, items: [save_new(edit pager, root), upper] }
  } else if root.level > 0 and root.items.size == 1 {
    only = child_page(root.items[0])
    root = load_child(edit pager, root, 0).into_owned()
    free(edit pager, only)
  }

  save(edit pager, catalog_root, root)
}

// Most changes leave the pages above their leaf as they are, and this spares copying those. For any
// other, it changes nothing and returns false.
fn change_only_leaf(edit pager: Pager, key: RowKey, value: RowValue?) -> Bool {
  claim if succeeds { spares_rtree(old pager, pager) }

  var number = catalog_root, node = load_root(edit pager)
  while node.level > 0 {
    invariant spares_rtree(old pager, pager)
    invariant every stored: List<Page> {
      if (old pager).is_over(stored) { node_at(pager.view(stored), number) is none }
    }

    at = child_for(node, key)
    number = child_page(node.items[at])
    node = load_child(edit pager, node, at)
  }

  if node.items.is_empty() or key <= node.items[0].key { return false }

  var leaf = node.into_owned()
  change_leaf(edit leaf.items, key, value)
  if not pager.min_fill() <= used_slots(pager, leaf) <= pager.header.fanout { return false }

  save(edit pager, number, leaf)
  true
}

// Leaves `node` for the caller to save. It may then be too full or too empty.
fn change_below(edit pager: Pager, edit node: Node<Row>, key: RowKey, value: RowValue?) {
  claim if succeeds { spares_rtree(old pager, pager) }

  if node.level == 0 { return change_leaf(edit node.items, key, value) }

  var at = child_for(node, key)
  var child = load_child(edit pager, node, at).into_owned()
  change_below(edit pager, edit child, key, value)

  // A page that's too empty joins a neighbor. If that's too much for one page, it's split again.
  if used_slots(pager, child) < pager.min_fill() {
    if at + 1 < node.items.size {
      child.items.append(load_child(edit pager, node, at + 1).items)
    } else {
      at -= 1
      child.items = load_child(edit pager, node, at).items + child.items
    }

    free(edit pager, child_page(node.items.remove(at + 1)))
  }

  if used_slots(pager, child) > pager.header.fanout {
    node.items.insert(at + 1, split_off(edit pager, edit child))
  }

  node.items[at].key = child.items[0].key
  save(edit pager, child_page(node.items[at]), child)
}

fn change_leaf(edit rows: List<Row>, key: RowKey, value: RowValue?) {
  at = rows.partition_point(row => row.key < key)
  if (at < rows.size and rows[at].key == key) != (value is none) {
    fail Damage { problem: "the catalog is out of order at asset {key.0}" }
  }

  if value is some(added) { rows.insert(at, Row { key, value: added }) } else { rows.remove(at) }
}

// Moves the upper half to a new page, and returns the row for its parent.
fn split_off(edit pager: Pager, edit node: Node<Row>) -> Row {
  upper = node.items.split_off(middle(pager, node))
  save_new(edit pager, Node { level: node.level, items: upper })
}

// The position that divides the node's slots most evenly.
fn middle(pager: Pager, node: Node<Row>) -> Size {
  total = used_slots(pager, node)
  var below = 0
  for at, row in node.items {
    slots = slots_for(row, pager.header.fanout)
    if 2 * below + slots >= total { return at }
    below += slots
  }

  panic("the last row reaches past the middle")
}

fn save_new(edit pager: Pager, take node: Node<Row>) -> Row {
  claim if succeeds { spares_rtree(old pager, pager) }

  key = node.items[0].key
  Row { key, value: :child(pager.allocate(:catalog(Frozen.of(node)))) }
}

spec fn spares_rtree_unless_at(before: Pager, after: Pager, number: PageNumber) -> Bool {
  every stored: List<Page> {
    if node_at(before.view(stored), number) is none {
      has_same_rtree(before.view(stored), after.view(stored))
    }
  }
}

fn save(edit pager: Pager, number: PageNumber, take node: Node<Row>) {
  claim spares_rtree_unless_at(old pager, pager, number)

  pager.write(number, :catalog(Frozen.of(node)))
}

fn free(edit pager: Pager, number: PageNumber) {
  claim spares_rtree_unless_at(old pager, pager, number)

  pager.free(number)
}
