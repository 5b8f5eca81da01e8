import system { FakeDisk }
import ./assets { Asset }
import ./geometry { Point }

with Fs, Disk, FileInfo, FileControl = FakeDisk.new()

fn tree(id: Size) -> Asset { Asset { id, kind: :tree, points: [Point { x: id, y: id }] } }

// Each tree has a root and two leaves. The catalog's leaves are pages 4 and 3, and the R-tree's are
// pages 6 and 5.
fn five_trees() -> Pager {
  pager.create("park", 4)
  var store = Pager.open("park", :writing)
  for id in 0..5 {
    catalog.add(edit store, tree(id))
    rtree.insert(edit store, tree(id).pieces()[0])
  }

  store
}

fn problem_after(harm: fn(edit Pager)) -> Text {
  var store = five_trees()
  harm(edit store)
  _ = run(edit store) catch Damage(found) { return found.problem }
  "none"
}

fn edit_entries(edit store: Pager, number: PageNumber, change: fn(edit List<Entry>)) {
  var page = store.read(number)
  if edit page is :spatial(node) { change(edit node.items) }
  store.write(number, page)
}

fn edit_rows(edit store: Pager, number: PageNumber, change: fn(edit List<Row>)) {
  var page = store.read(number)
  if edit page is :catalog(frozen) { frozen.edit_value(node => change(edit node.items)) }
  store.write(number, page)
}

test "a sound store is summed up" {
  var store = five_trees()
  expect run(edit store) == Summary { assets: 5, pages: 7, free_pages: 0, height: 2 }

  // That leaves a page of the R-tree too empty, so it's dissolved, and the root is lowered.
  catalog.remove(edit store, tree(0))
  rtree.remove(edit store, tree(0).pieces()[0])
  expect run(edit store) == Summary { assets: 4, pages: 7, free_pages: 4, height: 1 }
}

test "an asset that's indexed twice is found" {
  expect problem_after(store => rtree.insert(edit store, tree(1).pieces()[0]))
    == "the R-tree and the catalog disagree about asset 1"
}

test "an asset that isn't indexed is found" {
  expect problem_after(store => catalog.add(edit store, tree(9)))
    == "the R-tree and the catalog disagree about asset 9"
}

test "a leaked page is found" {
  expect problem_after(store => _ = store.allocate(:free(none)))
    == "page 7 is neither used nor free"
}

test "a page with two parents is found" {
  expect problem_after(store => edit_entries(edit store, 1, items => items.push(items[0])))
    == "page 6 is used twice"
}

test "a page that's too empty is found" {
  expect problem_after(store => edit_entries(edit store, 5, items => items.truncate(1)))
    == "page 5 is too empty"
}

test "a stale rectangle is found" {
  expect problem_after(store => edit_entries(edit store, 5, items => items.truncate(2)))
    == "page 1 has the wrong rectangle for page 5"
}

test "rows that are out of order are found" {
  expect problem_after(store => edit_rows(edit store, 3, items => items.swap(1, 2)))
    == "page 3 is out of order"
}

test "a stale key is found" {
  expect problem_after(store => edit_rows(edit store, 3, items => items.remove_range(0, 1)))
    == "page 2 has the wrong key for page 3"
}

test "a page that's too full is found in the R-tree" {
  expect problem_after(store => edit_entries(edit store, 5, items => items.append(copy items)))
    == "page 5 is too full"
}

test "a page that's too full is found in the catalog" {
  expect problem_after(store => edit_rows(edit store, 3, items => items.append(copy items)))
    == "page 3 is too full"
}

test "a root with only one child is found" {
  expect problem_after(store => edit_entries(edit store, 1, items => items.truncate(1)))
    == "page 1 is too empty"
}

test "a row that's there twice is found" {
  expect problem_after(store => edit_rows(edit store, 3, items => items.push(items[2])))
    == "page 3 is out of order"
}

test "a free list that goes in a circle is found" {
  problem = problem_after(store => {
    number = store.allocate(:free(none))
    for _ in 0..2 { store.free(number) }
  })

  expect problem == "page 7 is used twice"
}

test "details that are garbled, or belong to no asset, are found" {
  (id, position) = each((4, 1), (5, 0))
  stray = Row { key: (id, u32(position)), value: :chunk(pages.chunk_of([1])) }
  expect problem_after(store => edit_rows(edit store, 3, items => items.push(stray)))
    == "the details of asset {id} don't fit together"
}
