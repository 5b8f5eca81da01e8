// How ids, points, details, assets and edits are written. People work in meters, as in `12.5,-3`.
//
// In a word, bytes that aren't UTF-8 are escaped as they are in a command's arguments.
import scan { Scanner }
import streams { LineReader, LineTooLong }
import system
import ./assets { Asset, Edit, Id, Kind, Refusal }
import ./details { Details, Key, Value }
import ./filter { Filter }
import ./geometry { Coordinate, Point }

type Meters = Decimal(2)

pub type Mistake =
  | bad_id(Text)
  | bad_kind(Text)
  | bad_point(Text)
  | bad_detail(Text)
  | bad_key(Text)
  | bad_value(Key)
  | bad_quoting(key: Text, problem: Text)
  | repeated_key(Key)
  | bad_edit
  | bad_ending(Text)

pub fn Mistake.message(self) -> Text {
  match self {
    :bad_id(word) => "'{word}' isn't an id: write a whole number from 0 to {Int.max_value()}"
    :bad_kind(word) => "'{word}' isn't a kind: write tree, bench or trail"
    :bad_point(word) => "'{word}' isn't a point: write X,Y in meters, from -10000000 to 10000000, "
      + "with at most two decimal places"
    :bad_detail(word) => "'{word}' isn't a detail: write KEY=VALUE"
    :bad_key(word) => "'{word}' isn't a key: write 1 to 32 lowercase letters, digits or "
      + "underscores, starting with a letter"
    :bad_value(key) =>
      "the value of '{key}' has to be 1 to 1,000 bytes of UTF-8, with no control characters"
    :bad_quoting(key, problem) => "the value of '{key}' {problem}"
    :repeated_key(key) => "'{key}' is given twice"
    :bad_edit => "expected 'add ID KIND POINT... [KEY=VALUE...]', 'move ID POINT...', "
      + "'remove ID', 'set ID KEY=VALUE...' or 'unset ID KEY...'"
    :bad_ending(problem) => problem
  }
}

pub fn parse_id(word: Str) -> Id {
  number = word.parse_digits(10) else fail Mistake.bad_id(word)
  Id.of(number) else fail Mistake.bad_id(word)
}

fn parse_coordinate(text: Str) -> Coordinate? { Coordinate.of((try Meters.read(text)).units) }

pub fn parse_point(word: Str) -> Point {
  (left, some(right)) = word.cut(',') else fail Mistake.bad_point(word)
  x = parse_coordinate(left) else fail Mistake.bad_point(word)
  y = parse_coordinate(right) else fail Mistake.bad_point(word)
  Point { x, y }
}

pub fn parse_points(words: [Str]) -> List<Point> { words.map(word => parse_point(word)) }

fn parse_key(word: Str) -> Key { Key.of(word) else fail Mistake.bad_key(word) }

fn parse_detail(word: Str) -> (Key, Value) {
  (name, some(escaped)) = word.cut('=') else fail Mistake.bad_detail(word)
  key = parse_key(name)
  text = system.raw_name_bytes(escaped).into_text() else fail Mistake.bad_value(key)
  value = Value.of(text) else fail Mistake.bad_value(key)
  (key, value)
}

pub fn parse_keys(words: [Str]) -> List<Key> {
  var keys = Set<Key>()
  for word in words {
    key = parse_key(word)
    if keys.has(key) { fail Mistake.repeated_key(key) }
    keys.add(key)
  }

  keys.keys()
}

pub fn parse_details(words: [Str]) -> Details {
  var given: Details = Map()
  for word in words {
    (key, value) = parse_detail(word)
    if given.has(key) { fail Mistake.repeated_key(key) }
    given[key] = value
  }

  given
}

// Takes the values of `--kind`, `--where` and `--without`.
pub fn parse_filter(kinds: [Kind], where: [Text], without: [Text]) -> Filter {
  var filter = Filter {
    kinds: without_repeats(kinds),
    without: without.map(word => parse_key(word)),
  }

  for word in where {
    (key, value) = parse_detail(word)
    filter.where.get_or_insert(key, Set()).add(value)
  }

  filter
}

// A search goes through this list for each piece, so repeats would slow it.
fn without_repeats(kinds: [Kind]) -> List<Kind> {
  claim every kind: Kind { result.has(kind) == kinds.has(kind) }

  Kind.all.filter(kind => kinds.has(kind))
}

// The words are the asset's points, and then its details.
pub fn parse_asset(id: Id, kind: Kind, words: [Str]) -> Asset {
  count = words.find_where(word => word.has('=')) else words.size
  Asset.checked(id, kind, parse_points(words[..count]), parse_details(words[count..]))
}

pub fn parse_edit(words: [Str]) -> Edit {
  match words {
    ["add", id, name, ..] => {
      kind = Kind.from_name(name) else fail Mistake.bad_kind(name)
      :add(parse_asset(parse_id(id), kind, words[3..]))
    }
    ["move", id, _, ..] => :move(parse_id(id), parse_points(words[2..]))
    ["remove", id] => :remove(parse_id(id))
    ["set", id, _, ..] => :set(parse_id(id), parse_details(words[2..]))
    ["unset", id, _, ..] => :unset(parse_id(id), parse_keys(words[2..]))
    else => fail Mistake.bad_edit
  }
}

fn parse_line(line: Str) -> Edit {
  if not line.has('=') { return parse_edit(line.words().list()) }
  parse_edit(unquoted_words(line).map(word => word[..]))
}

const spaces = ascii_set_where(byte => byte.is_space())
const key_ends = ascii_set_where(byte => byte.is_space() or byte == '=')
const escaped_bytes = ascii_set("\"\\")

// The line's words, as they would be given on the command line.
fn unquoted_words(line: Str) -> List<Text> {
  var words = List<Text>(), input = scan.new(line.trim())
  while not input.is_at_end() {
    start = input.eat_until_one_of(key_ends)
    words.push(if input.eat("=") { "{start}={read_value(edit input, start)}" } else { start })
    input.skip_while(spaces)
  }

  words
}

fn read_value(edit input: Scanner, key: Str) -> Text {
  if input.eat("\"") { return read_quoted(edit input, key) }

  bare = input.eat_until_one_of(spaces)
  for char in bare.chars {
    if char.is_space() or char is '"' | '\\' {
      fail Mistake.bad_quoting(
        key,
        "needs quotes, since it has white space, a quote or a backslash",
      )
    }
  }

  bare
}

// Starts after the opening quote.
fn read_quoted(edit input: Scanner, key: Str) -> Text {
  var value: Text = input.eat_until_one_of(escaped_bytes)
  while input.eat("\\") {
    if input.eat("\"") {
      value.push('"')
    } else if input.eat("\\") {
      value.push('\\')
    } else {
      fail Mistake.bad_quoting(key, "has an escape other than \\\" or \\\\")
    }

    value.add(input.eat_until_one_of(escaped_bytes))
  }

  if not input.eat("\"") { fail Mistake.bad_quoting(key, "has no closing quote") }
  if input.peek_byte() is some(next) and not next.is_space() {
    fail Mistake.bad_quoting(key, "has text joined to its closing quote")
  }

  value
}

// Edits that are written one to a line, and the number of the line that each came from.
pub type Batch {
  pub readonly edits: List<Edit> = [],
  pub readonly line_numbers: List<Size> = [],

  // Reading goes on after a refusal, in case the input is garbled. That's bad syntax, and then the
  // first line that's badly written is the one to name.
  first_refusal: BadLine? = none,
  first_mistake: BadLine? = none,
}

pub type BadLine = mistake(line_number: Size, Mistake) | refusal(line_number: Size, Refusal)

const byte_order_mark = "\u{feff}"

// `source` gives the input a chunk at a time, and then none.
pub fn read_batch<E>(source: fn() -> List<u8>? fails E) -> Batch {
  var batch = Batch {}, lines = LineReader.new(system.no_limit)
  while lines.next(() => source()) catch LineTooLong(_) { panic("a line may be any length") } {
    text = system.decode_file_name(lines.line_with_ending())
    line = if lines.number == 1 { text.trim_prefix(byte_order_mark) } else { text[..] }
    batch.add_line(lines.number, line)
  }

  if batch.first_refusal is some(refused) { fail refused }
  batch
}

// Takes a line with its ending. Skips one that's blank or starts with #.
fn Batch.add_line(edit self, number: Size, line: Str) {
  if ending_problem(line) is some(problem) {
    fail @first_mistake else BadLine.mistake(number, :bad_ending(problem))
  }

  if line.is_blank() or line.trim_start().starts_with("#") { return }

  parsed = parse_line(line) catch e {
    match e {
      Mistake(mistake) if @first_refusal is none => fail BadLine.mistake(number, mistake)
      Mistake(mistake) => @first_mistake = @first_mistake else BadLine.mistake(number, mistake)
      Refusal(refusal) => @first_refusal = @first_refusal else BadLine.refusal(number, refusal)
    }

    return
  }

  @edits.push(parsed)
  @line_numbers.push(number)
}

// Either problem means that the line may not be what its writer saw.
fn ending_problem(line: Str) -> Text? {
  var problems = List<Text>()
  if line.cut('\r') is (_, some(rest)) and not rest.is_blank() {
    problems.push("it has text after a carriage return")
  }

  if not line.ends_with("\n") { problems.push("it has no newline, and may be cut short") }
  if problems.is_empty() { none } else { problems.join(", and ") }
}

pub fn meters(centimeters: Int) -> Text { Meters.units(centimeters).text() }

fn coordinate_text(coordinate: Coordinate) -> Text { meters(coordinate).without_trailing_zeros() }

const bare_bytes = ascii_set_where(c => c.is_letter() or c.is_digit() or c is '-' | '_' | '.')

fn value_text(value: Value) -> Text {
  if value.bytes.skip(0, bare_bytes) == value.size { return value }
  "\"" + value.replace("\\", "\\\\").replace("\"", "\\\"") + "\""
}

// This is the same as what follows `add` in an edit.
pub fn asset_text(asset: Asset) -> Text {
  var text = "{asset.id} {asset.kind.name}"
  for point in asset.points {
    text.add(" {coordinate_text(point.x)},{coordinate_text(point.y)}")
  }

  for key in asset.details.keys().sorted() { text.add(" {key}={value_text(asset.details[key])}") }

  text
}
