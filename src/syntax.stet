// How ids, points, assets and edits are written. People work in meters, as in `12.5,-3`.
import streams { LineReader, LineTooLong }
import system
import ./assets { Asset, Edit, Id, Kind, Refusal }
import ./geometry { Coordinate, Point }

type Meters = Decimal(2)

pub type Mistake = bad_id(Text) | bad_kind(Text) | bad_point(Text) | bad_edit | bad_ending(Text)

pub fn Mistake.message(self) -> Text {
  match self {
    :bad_id(word) => "'{word}' isn't an id: write a whole number from 0 to {Int.max_value()}"
    :bad_kind(word) => "'{word}' isn't a kind: write tree, bench or trail"
    :bad_point(word) => "'{word}' isn't a point: write X,Y in meters, from -10000000 to 10000000, "
      + "with at most two decimal places"
    :bad_edit => "expected 'add ID KIND POINT...', 'move ID POINT...' or 'remove ID'"
    :bad_ending(problem) => problem
  }
}

pub fn parse_id(word: Str) -> Id {
  number = word.parse_digits(10) else fail Mistake.bad_id(word)
  Id.of(number) else fail Mistake.bad_id(word)
}

fn parse_coordinate(text: Str) -> Coordinate? { Coordinate.of((try Meters.read(text)).units) }

pub fn parse_point(word: Str) -> Point {
  (left, some(right)) = word.cut(',') else fail Mistake.bad_point(word)
  x = parse_coordinate(left) else fail Mistake.bad_point(word)
  y = parse_coordinate(right) else fail Mistake.bad_point(word)
  Point { x, y }
}

pub fn parse_points(words: [Str]) -> List<Point> { words.map(word => parse_point(word)) }

pub fn parse_edit(words: [Str]) -> Edit {
  match words {
    ["add", id, name, ..] => {
      kind = Kind.from_name(name) else fail Mistake.bad_kind(name)
      :add(Asset.checked(parse_id(id), kind, parse_points(words[3..])))
    }
    ["move", id, _, ..] => :move(parse_id(id), parse_points(words[2..]))
    ["remove", id] => :remove(parse_id(id))
    else => fail Mistake.bad_edit
  }
}

// Edits that are written one to a line, and the number of the line that each came from.
pub type Batch {
  pub readonly edits: List<Edit> = [],
  pub readonly line_numbers: List<Size> = [],

  // Reading goes on after a refusal, in case the input is garbled. That's bad syntax, and then the
  // first line that's badly written is the one to name.
  first_refusal: BadLine? = none,
  first_mistake: BadLine? = none,
}

pub type BadLine = mistake(line_number: Size, Mistake) | refusal(line_number: Size, Refusal)

const byte_order_mark = "\u{feff}"

// `source` gives the input a chunk at a time, and then none.
pub fn read_batch<E>(source: fn() -> List<u8>? fails E) -> Batch {
  var batch = Batch {}, lines = LineReader.new(system.no_limit)
  while lines.next(() => source()) catch LineTooLong(_) { panic("a line may be any length") } {
    text = lines.line_with_ending().utf8_lossy()
    line = if lines.number == 1 { text.trim_prefix(byte_order_mark) } else { text[..] }
    batch.add_line(lines.number, line)
  }

  if batch.first_refusal is some(refused) { fail refused }
  batch
}

// Takes a line with its ending. Skips one that's blank or starts with #.
fn Batch.add_line(edit self, number: Size, line: Str) {
  if ending_problem(line) is some(problem) {
    fail @first_mistake else BadLine.mistake(number, :bad_ending(problem))
  }

  if line.is_blank() or line.trim_start().starts_with("#") { return }

  parsed = parse_edit(line.words().list()) catch e {
    match e {
      Mistake(mistake) if @first_refusal is none => fail BadLine.mistake(number, mistake)
      Mistake(mistake) => @first_mistake = @first_mistake else BadLine.mistake(number, mistake)
      Refusal(refusal) => @first_refusal = @first_refusal else BadLine.refusal(number, refusal)
    }

    return
  }

  @edits.push(parsed)
  @line_numbers.push(number)
}

// Either problem means that the line may not be what its writer saw.
fn ending_problem(line: Str) -> Text? {
  var problems = List<Text>()
  if line.cut('\r') is (_, some(rest)) and not rest.is_blank() {
    problems.push("it has text after a carriage return")
  }

  if not line.ends_with("\n") { problems.push("it has no newline, and may be cut short") }
  if problems.is_empty() { none } else { problems.join(", and ") }
}

pub fn meters(centimeters: Int) -> Text { Meters.units(centimeters).text() }

fn coordinate_text(coordinate: Coordinate) -> Text { meters(coordinate).without_trailing_zeros() }

// This is the same as what follows `add` in an edit.
pub fn asset_text(asset: Asset) -> Text {
  var text = "{asset.id} {asset.kind.name}"
  for point in asset.points {
    text.add(" {coordinate_text(point.x)},{coordinate_text(point.y)}")
  }

  text
}
