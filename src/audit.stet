// Reads every page, and fails with `Damage` unless the store is just as the other modules keep it.
import ./assets { Piece }
import ./catalog
import ./pager { Pager, only_reads }
import ./pages { Damage, Entry, RowKey, Node, PageNumber, Row, catalog_root, damage, spatial_root }
import ./placement
import ./rtree

pub data Summary { assets: Size, pages: Size, free_pages: Size, height: Size }

type Audit {
  seen: Set<PageNumber> = Set(),
  last_key: RowKey? = none,

  // How many more times the R-tree has each piece than the catalog does.
  surplus: Map<Piece, Int> = Map(),
}

pub fn run(edit pager: Pager) -> Summary {
  claim if succeeds { only_reads(old pager, pager) }

  var audit = Audit {}
  audit.visit(pages.header_page)
  spatial = rtree.load_root(edit pager)
  audit.walk_rtree(edit pager, spatial_root, spatial)
  rows = catalog.load_root(edit pager)
  audit.walk_catalog(edit pager, catalog_root, rows)

  used = audit.seen.size
  var free = pager.header.first_free
  while free is some(number) {
    audit.visit(number)
    free = pager.next_free(number)
  }

  for number in 0..pager.header.page_count {
    if not audit.seen.has(u32(number)) { fail damage(u32(number), "is neither used nor free") }
  }

  Summary {
    assets: audit.compare_trees(edit pager),
    pages: audit.seen.size,
    free_pages: audit.seen.size - used,
    height: Int(spatial.level) + 1,
  }
}

fn Audit.visit(edit self, number: PageNumber) {
  if @seen.has(number) { fail damage(number, "is used twice") }
  @seen.add(number)
}

fn Audit.visit_node(edit self, pager: Pager, number: PageNumber, level: u8, used_slots: Size) {
  @visit(number)
  is_root = number == spatial_root or number == catalog_root
  least = if not is_root { pager.min_fill() } else if level > 0 { 2 } else { 0 }
  if used_slots < least { fail damage(number, "is too empty") }
  if used_slots > pager.header.fanout { fail damage(number, "is too full") }
}

fn Audit.walk_rtree(edit self, edit pager: Pager, number: PageNumber, node: Node<Entry>) {
  claim if succeeds { only_reads(old pager, pager) }

  @visit_node(pager, number, node.level, node.items.size)
  for entry in node.items {
    match entry {
      :piece(piece) => @surplus.get_or_insert(piece, 0) += 1
      :child(bounds, below) => {
        child = rtree.load_child(edit pager, below, node.level)
        @walk_rtree(edit pager, below, child)
        if bounds != placement.bounds_of_all(child.items) {
          fail damage(number, "has the wrong rectangle for page {below}")
        }
      }
    }
  }
}

fn Audit.walk_catalog(edit self, edit pager: Pager, number: PageNumber, node: Node<Row>) {
  claim if succeeds { only_reads(old pager, pager) }

  @visit_node(pager, number, node.level, catalog.used_slots(pager, node))
  for at, row in node.items {
    if row.value is :child(below) {
      child = catalog.load_child(edit pager, node, at)
      @walk_catalog(edit pager, below, child)
      if row.key != child.items[0].key { fail damage(number, "has the wrong key for page {below}") }
    } else {
      if @last_key is some(last) and last >= row.key { fail damage(number, "is out of order") }
      @last_key = row.key
    }
  }
}

// Returns the number of assets.
fn Audit.compare_trees(edit self, edit pager: Pager) -> Size {
  all = catalog.all(edit pager)
  for asset in all {
    for piece in asset.pieces() { @surplus.get_or_insert(piece, 0) -= 1 }
  }

  for piece, surplus in @surplus {
    if surplus != 0 {
      fail Damage { problem: "the R-tree and the catalog disagree about asset {piece.id}" }
    }
  }

  all.size
}
