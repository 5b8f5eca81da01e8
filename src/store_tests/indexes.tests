// A search that read every page would still give the right answers, so these count what is read.
import ../assets { Edit }
import ../geometry { Point, Rect }
import ../pages { page_size }
import ../store { change, check, find, in_area, nearest, recover }
import ../syntax
import ../version_1
import ./parks { grid_side, grid_tree, most_pages_read, one_detail, plant_grid }

with parks

test "a small area search reads only a few pages" {
  plant_grid(each(1, 2, 3))
  most = most_pages_read(tree => {
    corner = Point { x: tree.points[0].x + 100, y: tree.points[0].y + 100 }
    expect in_area("park", Rect.spanning(tree.points[0], corner)).size == 4
  })

  expect most <= 25
}

test "a nearest search reads only a few pages" {
  plant_grid(each(1, 2, 3))
  expect most_pages_read(tree => expect nearest("park", tree.points[0], 5).size == 5) <= 30
}

test "a nearest search reads few pages if many pass its filter, and else as many as it needs" {
  plant_grid(1)
  oaks = List.filled_by(grid_side * grid_side / 2, n => Edit.set(2 * n, one_detail()))
  expect change("park", oaks + [:set(1599, Map.of_pairs([("rare", "yes")]))]) == :applied

  common = syntax.parse_filter([], ["species=oak"], [])
  expect most_pages_read(tree => { expect nearest("park", tree.points[0], 5, common).size == 5 })
    <= 60

  rare = syntax.parse_filter([], ["rare=yes"], [])
  expect nearest("park", grid_tree(0).points[0], 2, rare).map(near => near.asset.id) == [1599]
}

test "finding an asset reads only the header and one page at each level" {
  plant_grid(each(1, 2, 3))
  expect most_pages_read(tree => expect find("park", tree.id) == tree) <= 6
}

test "an edit reads only a few pages" {
  plant_grid(each(1, 2, 3))
  most = most_pages_read(tree => expect change("park", [:move(tree.id, tree.points)]) == :applied)
  expect most <= 25
}

test "an edit of a large store in version 1 reads few pages, and leaves the upgrade to a recovery" {
  plant_grid(1)
  Fs.files["park/pages"] = version_1.downgrade(Fs.files["park/pages"])
  most = most_pages_read(tree => expect change("park", [:move(tree.id, tree.points)]) == :applied)
  expect most <= 25
    and Fs.files["park/pages"].chunks(page_size).any(image => pages.is_version_1(image))

  recover("park")
  expect not Fs.files["park/pages"].chunks(page_size).any(image => pages.is_version_1(image))
  expect check("park").assets == grid_side * grid_side
  expect most_pages_read(_ => recover("park")) == 1
}
