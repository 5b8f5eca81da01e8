// How ids, points, assets and edits are written. People work in meters, as in `12.5,-3`.
import ./assets { Asset, Edit, Id, Kind, Refusal }
import ./geometry { Coordinate, Point }

type Meters = Decimal(2)

pub type Mistake = bad_id(Text) | bad_kind(Text) | bad_point(Text) | bad_edit

pub fn Mistake.message(self) -> Text {
  match self {
    :bad_id(word) => "'{word}' isn't an id: write a whole number from 0 to {Int.max_value()}"
    :bad_kind(word) => "'{word}' isn't a kind: write tree, bench or trail"
    :bad_point(word) => "'{word}' isn't a point: write X,Y in meters, from -10000000 to 10000000, "
      + "with at most two decimal places"
    :bad_edit => "expected 'add ID KIND POINT...', 'move ID POINT...' or 'remove ID'"
  }
}

pub fn parse_id(word: Str) -> Id {
  number = word.parse_digits(10) else fail Mistake.bad_id(word)
  Id.of(number) else fail Mistake.bad_id(word)
}

fn parse_coordinate(text: Str) -> Coordinate? { Coordinate.of((try Meters.read(text)).units) }

pub fn parse_point(word: Str) -> Point {
  (left, some(right)) = word.cut(',') else fail Mistake.bad_point(word)
  x = parse_coordinate(left) else fail Mistake.bad_point(word)
  y = parse_coordinate(right) else fail Mistake.bad_point(word)
  Point { x, y }
}

pub fn parse_points(words: [Str]) -> List<Point> { words.map(word => parse_point(word)) }

pub fn parse_edit(words: [Str]) -> Edit {
  match words {
    ["add", id, name, ..] => {
      kind = Kind.from_name(name) else fail Mistake.bad_kind(name)
      :add(Asset.checked(parse_id(id), kind, parse_points(words[3..])))
    }
    ["move", id, _, ..] => :move(parse_id(id), parse_points(words[2..]))
    ["remove", id] => :remove(parse_id(id))
    else => fail Mistake.bad_edit
  }
}

// Edits that are written one to a line, and the number of the line that each came from.
pub type Batch {
  pub readonly edits: List<Edit> = [],
  pub readonly line_numbers: List<Size> = [],
  lines_read: Size = 0,
}

pub type BadLine = mistake(line_number: Size, Mistake) | refusal(line_number: Size, Refusal)

pub fn Batch.new() -> Batch { Batch {} }

// Skips a line that's blank or starts with #.
pub fn Batch.add_line(edit self, line: Str) {
  @lines_read += 1
  if line.is_blank() or line.trim_start().starts_with("#") { return }

  parsed = parse_edit(line.words().list()) catch e {
    fail match e {
      Mistake(mistake) => BadLine.mistake(@lines_read, mistake)
      Refusal(refusal) => BadLine.refusal(@lines_read, refusal)
    }
  }

  @edits.push(parsed)
  @line_numbers.push(@lines_read)
}

pub fn meters(centimeters: Int) -> Text { Meters.units(centimeters).text() }

fn coordinate_text(coordinate: Coordinate) -> Text { meters(coordinate).without_trailing_zeros() }

// This is the same as what follows `add` in an edit.
pub fn asset_text(asset: Asset) -> Text {
  var text = "{asset.id} {asset.kind.name}"
  for point in asset.points {
    text.add(" {coordinate_text(point.x)},{coordinate_text(point.y)}")
  }

  text
}
