import codec
import random
import system { FakeDisk }
import ./samples

with Fs, Disk, FileInfo, FileControl = FakeDisk.new()

fn new_pager() -> Pager {
  pager.create("park", 4)
  Pager.open("park", :writing)
}

fn trail(id: Id, length: Size) -> Asset {
  Asset { id, kind: :trail, points: List.filled_by(length, at => Point { x: at, y: id % 1000 }) }
}

test "a trail that spans many pages is found whole, and apart from its neighbors" {
  var store = new_pager()
  kept = [trail(0, 2), trail(5, 100), trail(Int.max_value(), 9)]
  for asset in reverse kept { add(edit store, asset) }
  for asset in kept { expect find(edit store, asset.id) == asset }
  expect find(edit store, 4) is none and all(edit store) == kept
}

test "the catalog agrees with a map, and ends as one empty page" (seed: u32) {
  var store = new_pager(), rng = random.new(seed), model = Map<Int, Asset>()
  for _ in 0..150 {
    id = rng.below(40)
    expect find(edit store, id) == model.get(id)
    if model.swap_remove(id) is some(asset) {
      remove(edit store, asset)
    } else {
      asset = trail(id, 2 + rng.below(5))
      add(edit store, asset)
      model[id] = asset
    }
  }

  expect all(edit store) == model.values().sorted_by(asset => asset.id)
  for _, asset in model { remove(edit store, asset) }
  expect load_root(edit store).value == Node { level: 0, items: [] }
}

test "a trail whose rows don't fit together is reported, and not given another path" {
  var store = new_pager()
  add(edit store, trail(1, 3))
  match each(0..3) {
    0 => change(edit store, (1, 1), none)
    1 => for position in [1, 2] { change(edit store, (1, u32(position)), none) }
    else => change(edit store, (1, 3), :point(:bench, Point { x: 0, y: 0 }))
  }

  expect find(edit store, 1) fails Damage { problem: "the points of asset 1 don't fit together" }
}

test "a row isn't added twice, and another isn't removed in place of one that's missing" {
  var store = new_pager()
  add(edit store, trail(5, 2))
  expect add(edit store, trail(5, 2)) fails Damage {
    problem: "the catalog is out of order at asset 5",
  }

  expect remove(edit store, trail(4, 2)) fails Damage {
    problem: "the catalog is out of order at asset 4",
  }
}

test "the largest details are found whole, and go with their asset" {
  pager.create("park", each(4, 7, 160))
  var store = Pager.open("park", :writing)
  kept = [trail(4, 2), Asset { ..trail(5, 3), details: samples.largest_details() }, trail(6, 2)]
  for asset in reverse kept { add(edit store, asset) }
  expect find(edit store, 5) == kept[1] and all(edit store) == kept

  for asset in kept { remove(edit store, asset) }
  expect load_root(edit store).value == Node { level: 0, items: [] }
}

fn noted(size: Size) -> Asset {
  var details: Details = Map()
  details["note"] = "x".repeat(size)
  Asset { ..trail(1, 2), details }
}

test "details that end near the end of a chunk are found, and removed completely" {
  var store = new_pager()
  for size in max_chunk_size - 20..max_chunk_size {
    add(edit store, noted(size))
    expect find(edit store, 1) == noted(size)
    remove(edit store, noted(size))
    expect load_root(edit store).items.is_empty()
  }
}

// Stores that exist depend on it.
test "the encoding of details doesn't change" {
  expect codec.hex(encode_details(noted(2).details))
    == "81c2aa62" + "44" + codec.hex("note") + "42" + codec.hex("xx")
}

test "details whose rows don't fit together are reported" {
  var store = new_pager()

  // Its points are at 0 and 1, and its chunks at 2 and 3.
  add(edit store, noted(1000))
  match each(0..5) {
    0 => change(edit store, (1, 2), none)
    1 => change(edit store, (1, 3), none)
    2 => for position in [0, 1] { change(edit store, (1, u32(position)), none) }
    3 => change(edit store, (1, 4), :chunk(pages.chunk_of([0])))
    else => change(edit store, (1, 4), :point(:trail, Point { x: 0, y: 0 }))
  }

  expect find(edit store, 1) fails Damage { problem: "the details of asset 1 don't fit together" }
}

test "a saved key or value that no edit could have given is reported" {
  var store = new_pager(), saved = encode_details(noted(2).details)
  add(edit store, trail(1, 2))
  saved[each(5, 10)] = each('\n', 0xff)
  change(edit store, (1, 2), :chunk(pages.chunk_of(saved)))
  expect find(edit store, 1) fails Damage { problem: "the details of asset 1 don't fit together" }
}
