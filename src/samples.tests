// Random parks for the tests.
import random { Rng }
import ./assets { Asset, Id, Kind }
import ./details { Details, Key, Value }
import ./geometry { Point, Rect, max_coordinate }

// In a crowded park, assets often share a place or tie for distance.
pub table Spread | reach: Int | has_details: Bool = false {
  surveyed       | 9          | true
  crowded        | 4
  ordinary       | 50_000
  whole_map      | max_coordinate
}

const keys: List<Key> = ["species", "a", "a_", "a1", "note"]
const short_values: List<Value> = ["oak", "Oak", "\"é\" \\ "]

// Assets often share a value. Now and then it's a long one, so that some take several chunks.
pub fn value(edit rng: Rng) -> Value {
  if rng.below(4) == 0 { "x".repeat(1 + rng.below(1000)) } else { short_values[rng.below(3)] }
}

pub fn some_details(edit rng: Rng) -> Details {
  var picked: Details = Map()
  for _ in 0..rng.below(6) { picked[keys[rng.below(keys.size)]] = value(edit rng) }
  picked
}

// As many as an asset can have, with the longest keys and values.
pub fn largest_details() -> Details {
  var all: Details = Map()
  for n in 0..50 { all["k{n.zero_pad(31)}"] = n.zero_pad(4).repeat(250) }
  all
}

pub fn point(edit rng: Rng, spread: Spread) -> Point {
  Point {
    x: rng.below(2 * spread.reach + 1) - spread.reach,
    y: rng.below(2 * spread.reach + 1) - spread.reach,
  }
}

pub fn area(edit rng: Rng, spread: Spread) -> Rect {
  Rect.spanning(point(edit rng, spread), point(edit rng, spread))
}

pub fn asset_of_kind(edit rng: Rng, spread: Spread, id: Id, kind: Kind) -> Asset {
  count = if kind is :trail { 2 + rng.below(4) } else { 1 }
  Asset { id, kind, points: List.filled_by(count, _ => point(edit rng, spread)) }
}

pub fn asset(edit rng: Rng, spread: Spread, id: Id) -> Asset {
  kind = Kind.all[rng.below(3)]
  placed = asset_of_kind(edit rng, spread, id, kind)
  if spread.has_details { Asset { ..placed, details: some_details(edit rng) } } else { placed }
}

// In any order, and often with one repeated. A search with none is for every kind.
pub fn wanted_kinds(edit rng: Rng) -> List<Kind> {
  List.filled_by([0, 0, 1, 2, 3, 4][rng.below(6)], _ => Kind.all[rng.below(3)])
}

// The values of each `--kind`, `--where` and `--without`.
pub data Filters { kinds: List<Kind>, where: List<(Text, Text)>, without: List<Text> }

// `where` draws from just two keys, so that it often has several values for one.
pub fn filters(edit rng: Rng) -> Filters {
  Filters {
    kinds: wanted_kinds(edit rng),
    where: List.filled_by(rng.below(4), _ => ("{keys[rng.below(2)]}", "{value(edit rng)}")),
    without: List.filled_by(rng.below(3), _ => "{keys[rng.below(keys.size)]}"),
  }
}
