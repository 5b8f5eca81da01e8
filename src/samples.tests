// Random parks for the tests.
import random { Rng }
import ./assets { Asset, Id, Kind }
import ./geometry { Point, Rect, max_coordinate }

// In a crowded park, assets often share a place or tie for distance.
pub table Spread | reach: Int {
  crowded        | 4
  ordinary       | 50_000
  whole_map      | max_coordinate
}

pub fn point(edit rng: Rng, spread: Spread) -> Point {
  Point {
    x: rng.below(2 * spread.reach + 1) - spread.reach,
    y: rng.below(2 * spread.reach + 1) - spread.reach,
  }
}

pub fn area(edit rng: Rng, spread: Spread) -> Rect {
  Rect.spanning(point(edit rng, spread), point(edit rng, spread))
}

pub fn asset_of_kind(edit rng: Rng, spread: Spread, id: Id, kind: Kind) -> Asset {
  count = if kind is :trail { 2 + rng.below(4) } else { 1 }
  Asset { id, kind, points: List.filled_by(count, _ => point(edit rng, spread)) }
}

pub fn asset(edit rng: Rng, spread: Spread, id: Id) -> Asset {
  kind = Kind.all[rng.below(3)]
  asset_of_kind(edit rng, spread, id, kind)
}

// Half of the searches are for every kind.
pub fn wanted_kind(edit rng: Rng) -> Kind? { Kind.all.get(rng.below(6)) }
