// Helpers that fill the store "park" on a fake disk, edit it and check its answers.
import random { Rng }
import ../assets { Asset, Edit, Id }
import ../details { Details }
import ../filter { Filter }
import ../geometry { Point }
import ../model
import ../pages { Damage }
import ../samples { Spread }
import ../store { all, change, check, create, in_area, nearest, recover }

with parks

pub const grid_side = 40

pub fn grid_tree(id: Id) -> Asset {
  Asset { id, kind: :tree, points: [Point { x: id % grid_side * 100, y: id / grid_side * 100 }] }
}

pub fn one_detail() -> Details { Map.of_pairs([("species", "oak")]) }

// Each tree is then three levels high. Page 3 is a leaf of the catalog, and page 5 of the R-tree.
pub fn plant_row() {
  create("park", 4)
  expect change("park", List.filled_by(16, id => Edit.add(grid_tree(id)))) == :applied
  expect check("park").height == 3
}

// Plants a square of trees a meter apart, in a random order. That takes nearly 700 pages, and
// each tree is about five levels high.
pub fn plant_grid(seed: Int) {
  var rng = random.new(seed)
  var additions = List.filled_by(grid_side * grid_side, id => Edit.add(grid_tree(id)))
  rng.shuffle(edit additions)
  create("park", 8)
  expect change("park", additions) == :applied
  expect check("park").pages > 600
}

// Does the work at 25 trees all over the grid, and returns the most pages that it read at one.
pub fn most_pages_read<E>(work: fn(Asset) fails E) -> Int {
  var most = 0
  for column in 1..grid_side by 9 {
    for row in 1..grid_side by 9 {
      before = Disk.read_at.calls.size
      work(grid_tree(row * grid_side + column))
      most = max(most, Disk.read_at.calls.size - before)
    }
  }

  expect most > 0
  most
}

// Picks an edit that's allowed, and makes it in the plain map.
pub fn next_edit(edit rng: Rng, spread: Spread, edit plain: Map<Int, Asset>) -> Edit {
  id = rng.below(60)
  if not plain.has(id) {
    plain[id] = samples.asset(edit rng, spread, id)
    :add(plain[id])
  } else if spread.has_details and rng.below(3) > 0 {
    next_detail_edit(edit rng, edit plain[id])
  } else if rng.below(2) == 0 {
    points = samples.asset_of_kind(edit rng, spread, id, plain[id].kind).points
    plain[id] = Asset { ..plain[id], points }
    :move(id, plain[id].points)
  } else {
    _ = plain.swap_remove(id)
    :remove(id)
  }
}

fn next_detail_edit(edit rng: Rng, edit asset: Asset) -> Edit {
  dropped = asset.details.keys().filter(_ => rng.below(4) == 0)
  if not dropped.is_empty() {
    asset.details.retain((key, _) => not dropped.has(key))
    return :unset(asset.id, dropped)
  }

  var given = samples.some_details(edit rng)
  given["note"] = samples.value(edit rng)
  for key, value in given { asset.details[key] = value }
  :set(asset.id, given)
}

pub fn expect_same_answers(edit rng: Rng, spread: Spread, plain: Map<Int, Asset>) {
  kept = plain.values().sorted_by(asset => asset.id)
  expect all("park") == kept and check("park").assets == kept.size
  for _ in 0..3 {
    (area, kinds) = (samples.area(edit rng, spread), samples.wanted_kinds(edit rng))
    expect in_area("park", area, Filter { kinds })
      == model.in_area(kept, area, kinds).map(id => plain[id])
  }

  point = samples.point(edit rng, spread)
  expect nearest("park", point, 5).map(near => (near.asset, near.distance.centimeters()))
    == model.nearest(kept, point, 5, []).map(((id, gap)) => (plain[id], gap))
}

pub fn passes_check() -> Bool {
  _ = check("park") catch Damage(_) { return false }
  true
}

pub fn recovers() -> Bool {
  before = copy Fs.files
  recover("park") catch Damage(_) {
    expect Fs.files == before
    return false
  }

  true
}
