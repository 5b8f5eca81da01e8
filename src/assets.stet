// What the store holds, and the edits that can be asked of it.
import ./details { Details, Key, max_details }
import ./geometry { Point, Segment }

pub type Id = Int where it >= 0
pub type Kind = tree | bench | trail

pub fn Kind.allows(self, point_count: Int) -> Bool {
  match self {
    :tree | :bench => point_count == 1
    :trail => point_count >= 2
  }
}

pub data Asset { id: Id, kind: Kind, points: List<Point>, details: Details = Map() }
  where kind.allows(points.size) and details.size <= max_details

pub type Edit =
  | add(Asset)
  | move(id: Id, points: List<Point>)
  | remove(Id)
  | set(id: Id, details: Details)
  | unset(id: Id, keys: List<Key>)

// Why a well-formed request can't be met.
pub type Refusal =
  | id_in_use(Id)
  | unknown_id(Id)
  | wrong_point_count(Kind)
  | too_many_details(Id)
  | unknown_key(Id, Key)

pub fn Refusal.message(self) -> Text {
  match self {
    :id_in_use(id) => "there is already an asset {id}"
    :unknown_id(id) => "there is no asset {id}"
    :wrong_point_count(:trail) => "a trail needs at least two points"
    :wrong_point_count(kind) => "a {kind.name} needs exactly one point"
    :too_many_details(id) => "asset {id} would have more than {max_details} details"
    :unknown_key(id, key) => "asset {id} has no detail '{key}'"
  }
}

pub fn Asset.checked(id: Id, kind: Kind, take points: List<Point>, take details: Details) -> Asset {
  if not kind.allows(points.size) { fail Refusal.wrong_point_count(kind) }
  if details.size > max_details { fail Refusal.too_many_details(id) }
  Asset { id, kind, points, details }
}

// The asset's details, after these are added or replaced.
pub fn Asset.details_with(self, given: Details) -> Details {
  claim if succeeds {
    every key: Key { result.get(key) == (given.get(key) else @details.get(key)) }
  }

  claim if succeeds { result.size <= max_details }

  var merged = copy @details
  for key, value in given { merged[key] = value }
  if merged.size > max_details { fail Refusal.too_many_details(@id) }
  merged
}

// The asset's details, after these are removed.
pub fn Asset.details_without(self, keys: [Key]) -> Details {
  claim if succeeds {
    every key: Key {
      if keys.has(key) {
        @details.has(key) and not result.has(key)
      } else {
        result.get(key) == @details.get(key)
      }
    }
  }

  var left = copy @details
  for key in keys {
    _ = left.swap_remove(key) else fail Refusal.unknown_key(@id, key)
  }

  left
}

// The R-tree indexes each segment of a trail by itself, so a long trail doesn't make a large
// rectangle. A tree or a bench is one segment with no length.
pub data Piece { id: Id, kind: Kind, segment: Segment }

pub fn Asset.pieces(self) -> List<Piece> {
  claim result.size == max(@points.size - 1, 1)
  claim every at, piece in result {
    piece.id == @id
      and piece.kind == @kind
      and piece.segment.start == @points[at]
      and piece.segment.end == @points[if @kind is :trail { at + 1 } else { at }]
  }

  if @kind is not :trail { return [@piece(0, 0)] }
  List.filled_by(@points.size - 1, at => @piece(at, at + 1))
}

fn Asset.piece(self, start: Int, end: Int) -> Piece {
  Piece { id: @id, kind: @kind, segment: Segment { start: @points[start], end: @points[end] } }
}
