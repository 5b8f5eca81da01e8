import random
import system { FakeDisk }
import ./assets { Asset }
import ./model
import ./samples { Spread }

with Fs, Disk, FileInfo, FileControl = FakeDisk.new()

fn index(all: [Asset]) -> Pager {
  pager.create("park", 4)
  var store = Pager.open("park", :writing)
  for asset in all {
    for piece in asset.pieces() { rtree.insert(edit store, piece) }
  }

  store
}

fn at(x: Int, y: Int) -> Point { Point { x, y } }

const ring = Asset {
  id: 1,
  kind: :trail,
  points: [at(0, 0), at(100, 0), at(100, 100), at(0, 100), at(0, 0)],
}

test "a trail around an area isn't in it, and one that's in it is found once" {
  var store = index([ring])
  expect in_area(edit store, Rect.spanning(at(1, 1), at(99, 99)), Filter {}).is_empty()
  expect in_area(edit store, Rect.spanning(at(0, 0), at(100, 100)), Filter {}) == [1]
}

test "area searches agree with checking every asset" (seed: u32, spread: Spread) {
  var rng = random.new(seed)
  all = List.filled_by(rng.below(80), id => samples.asset(edit rng, spread, id))
  var store = index(all)
  for _ in 0..10 {
    (area, kinds) = (samples.area(edit rng, spread), samples.wanted_kinds(edit rng))
    expect in_area(edit store, area, Filter { kinds }) == model.in_area(all, area, kinds)
  }
}

fn rounded(found: Map<Id, Distance>) -> List<(Int, Int)> {
  found.map((id, gap) => (Int(id), gap.centimeters()))
}

test "a bench is nearer than a trail that goes around them both" {
  var store = index([ring, Asset { id: 2, kind: :bench, points: [at(50, 80)] }])
  expect rounded(nearest(edit store, at(50, 50), 5, Filter {})) == [(2, 30), (1, 50)]
}

test "assets in one place come in order of id, even from different pages" {
  var store = index(List.filled_by(30, n => Asset { id: 30 - n, kind: :tree, points: [at(3, 4)] }))
  expect rounded(nearest(edit store, at(0, 0), 3, Filter {})) == [(1, 5), (2, 5), (3, 5)]
}

test "nearest searches agree with measuring to every asset" (seed: u32, spread: Spread) {
  var rng = random.new(seed)
  all = List.filled_by(rng.below(60), id => samples.asset(edit rng, spread, id))
  var store = index(all)
  for count in [1, 7, 100] {
    (point, kinds) = (samples.point(edit rng, spread), samples.wanted_kinds(edit rng))
    expect rounded(nearest(edit store, point, count, Filter { kinds }))
      == model.nearest(all, point, count, kinds)
  }
}
