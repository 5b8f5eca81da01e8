// Files that are wrong, though each of their pages has a good checksum.
import random
import ../assets { Edit }
import ../catalog
import ../geometry { Rect }
import ../pager { Pager }
import ../pages { Damage, PageNumber, catalog_root, page_size, spatial_root }
import ../placement
import ../rtree
import ../samples { Spread }
import ../store { all, change, check, find, in_area, nearest }
import ../version_1
import ./parks { expect_same_answers, grid_tree, passes_check, plant_row }
import ./snapshots { new_park, with_stale_pages }

with parks

// Points all the links of one root at another page.
fn relink(root: PageNumber, target: PageNumber) {
  var writer = Pager.open("park", :writing)
  var page = writer.read(root)
  if edit page is :spatial(node) {
    for edit entry in node.items { entry = :child(placement.bounds(entry), target) }
  } else if edit page is :catalog(frozen) {
    frozen.edit_value(node => for edit row in node.items { row.value = :child(target) })
  }

  writer.write(root, page)
  expect writer.commit() == :applied
}

// Each of these walks down both trees.
fn expect_walks_report(problem: Text) {
  tree = grid_tree(0)
  expect in_area("park", Rect.spanning(tree.points[0], tree.points[0])) fails Damage { problem }

  expect nearest("park", tree.points[0], 1) fails Damage { problem }
  expect change("park", [:add(grid_tree(99))]) fails Damage { problem }
  expect change("park", [:remove(0)]) fails Damage { problem }
  expect check("park") fails Damage { problem }
}

test "a link that leads in a circle, or skips a level, is reported and not followed" {
  plant_row()
  (root, leaf) = each((spatial_root, u32(5)), (catalog_root, u32(3)))
  target = each(root, leaf)
  relink(root, target)
  expect_walks_report("page {target} is at the wrong level")
}

test "a link from one tree into the other is reported" {
  plant_row()
  if each(true, false) {
    relink(spatial_root, 3)
    expect_walks_report("page 3 isn't part of the R-tree")
  } else {
    relink(catalog_root, 5)
    expect_walks_report("page 5 isn't part of the catalog")
  }
}

test "an asset that's in only one tree is reported" {
  plant_row()
  var writer = Pager.open("park", :writing)
  rtree.remove(edit writer, grid_tree(1).pieces()[0])
  catalog.remove(edit writer, grid_tree(2))
  expect writer.commit() == :applied
  expect change("park", [:remove(1)]) fails Damage {
    problem: "asset 1 is in the catalog, but not in the R-tree",
  }

  expect nearest("park", grid_tree(2).points[0], 1) fails Damage {
    problem: "asset 2 is in the R-tree, but not in the catalog",
  }
}

test "stale pages never cause a crash, or a wrong search once check has passed" (
  seed: u32,
  spread: Spread,
) {
  var rng = random.new(seed)
  mixed = with_stale_pages(edit rng, spread)

  // In version 1, nothing stops such pages from reaching the trees.
  Fs.files["park/pages"] = if each(false, true) { version_1.downgrade(mixed) } else { mixed }
  if passes_check() {
    expect_same_answers(edit rng, spread, Map.of(all("park"), asset => (Int(asset.id), asset)))
  }

  _ = in_area("park", samples.area(edit rng, spread)) catch Damage(_) { [] }
  _ = nearest("park", samples.point(edit rng, spread), 60) catch Damage(_) { [] }
  for id in 0..60 by 4 {
    is_there = (find("park", id) catch Damage(_) { continue }) is not none
    asked: Edit = if is_there { :remove(id) } else { :add(samples.asset(edit rng, spread, id)) }
    _ = change("park", [asked]) catch Damage(_) { continue }
  }
}

test "a file of any length but its header's is reported, and left as it is" (
  seed: u32,
  spread: Spread,
) {
  var rng = random.new(seed)
  park = new_park(edit rng, spread)
  (point, added) = (samples.point(edit rng, spread), samples.asset(edit rng, spread, 99))
  for difference in [1, page_size, 1 + rng.below(park.file.size)] {
    shorter = copy park.file[..park.file.size - difference]
    for file in [shorter, park.file + List.filled(difference, u8(0))] {
      Fs.files["park/pages"] = file
      expect change("park", [:add(added)]) fails Damage { .. }
      expect nearest("park", point, 1) fails Damage { .. }
      expect check("park") fails Damage { .. }
      expect Fs.files.keys() == ["park/pages"] and Fs.files["park/pages"] == file
    }
  }
}
