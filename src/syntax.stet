// Reads ids, points, details, filters and edits from the words of a command line or a batch. People
// work in meters, as in `12.5,-3`.
//
// In a word, bytes that aren't UTF-8 are escaped as they are in a command's arguments.
import system
import ./assets { Asset, Edit, Id, Kind }
import ./details { Details, Key, Value }
import ./filter { Filter }
import ./geometry { Coordinate, Point }

pub type Meters = Decimal(2)

pub type Mistake =
  | bad_id(Text)
  | bad_kind(Text)
  | bad_point(Text)
  | bad_detail(Text)
  | bad_key(Text)
  | bad_value(Key)
  | bad_quoting(key: Text, problem: Text)
  | repeated_key(Key)
  | bad_edit
  | bad_ending(Text)

pub fn Mistake.message(self) -> Text {
  match self {
    :bad_id(word) => "'{word}' isn't an id: write a whole number from 0 to {Int.max_value()}"
    :bad_kind(word) => "'{word}' isn't a kind: write tree, bench or trail"
    :bad_point(word) => "'{word}' isn't a point: write X,Y in meters, from -10000000 to 10000000, "
      + "with at most two decimal places"
    :bad_detail(word) => "'{word}' isn't a detail: write KEY=VALUE"
    :bad_key(word) => "'{word}' isn't a key: write 1 to 32 lowercase letters, digits or "
      + "underscores, starting with a letter"
    :bad_value(key) =>
      "the value of '{key}' has to be 1 to 1,000 bytes of UTF-8, with no control characters"
    :bad_quoting(key, problem) => "the value of '{key}' {problem}"
    :repeated_key(key) => "'{key}' is given twice"
    :bad_edit => "expected 'add ID KIND POINT... [KEY=VALUE...]', 'move ID POINT...', "
      + "'remove ID', 'set ID KEY=VALUE...' or 'unset ID KEY...'"
    :bad_ending(problem) => problem
  }
}

pub fn parse_id(word: Str) -> Id {
  number = word.parse_digits(10) else fail Mistake.bad_id(word)
  Id.of(number) else fail Mistake.bad_id(word)
}

fn parse_coordinate(text: Str) -> Coordinate? { Coordinate.of((try Meters.read(text)).units) }

pub fn parse_point(word: Str) -> Point {
  (left, some(right)) = word.cut(',') else fail Mistake.bad_point(word)
  x = parse_coordinate(left) else fail Mistake.bad_point(word)
  y = parse_coordinate(right) else fail Mistake.bad_point(word)
  Point { x, y }
}

pub fn parse_points(words: [Str]) -> List<Point> { words.map(word => parse_point(word)) }

fn parse_key(word: Str) -> Key { Key.of(word) else fail Mistake.bad_key(word) }

fn parse_detail(word: Str) -> (Key, Value) {
  (name, some(escaped)) = word.cut('=') else fail Mistake.bad_detail(word)
  key = parse_key(name)
  text = system.raw_name_bytes(escaped).into_text() else fail Mistake.bad_value(key)
  value = Value.of(text) else fail Mistake.bad_value(key)
  (key, value)
}

pub fn parse_keys(words: [Str]) -> List<Key> {
  var keys = Set<Key>()
  for word in words {
    key = parse_key(word)
    if keys.has(key) { fail Mistake.repeated_key(key) }
    keys.add(key)
  }

  keys.keys()
}

pub fn parse_details(words: [Str]) -> Details {
  var given: Details = Map()
  for word in words {
    (key, value) = parse_detail(word)
    if given.has(key) { fail Mistake.repeated_key(key) }
    given[key] = value
  }

  given
}

// Takes the values of `--kind`, `--where` and `--without`.
pub fn parse_filter(kinds: [Kind], where: [Text], without: [Text]) -> Filter {
  var filter = Filter {
    kinds: without_repeats(kinds),
    without: without.map(word => parse_key(word)),
  }

  for word in where {
    (key, value) = parse_detail(word)
    filter.where.get_or_insert(key, Set()).add(value)
  }

  filter
}

// A search goes through this list for each piece, so repeats would slow it.
fn without_repeats(kinds: [Kind]) -> List<Kind> {
  claim every kind: Kind { result.has(kind) == kinds.has(kind) }

  Kind.all.filter(kind => kinds.has(kind))
}

// The words are the asset's points, and then its details.
pub fn parse_asset(id: Id, kind: Kind, words: [Str]) -> Asset {
  count = words.find_where(word => word.has('=')) else words.size
  Asset.checked(id, kind, parse_points(words[..count]), parse_details(words[count..]))
}

pub fn parse_edit(words: [Str]) -> Edit {
  match words {
    ["add", id, name, ..] => {
      kind = Kind.from_name(name) else fail Mistake.bad_kind(name)
      :add(parse_asset(parse_id(id), kind, words[3..]))
    }
    ["move", id, _, ..] => :move(parse_id(id), parse_points(words[2..]))
    ["remove", id] => :remove(parse_id(id))
    ["set", id, _, ..] => :set(parse_id(id), parse_details(words[2..]))
    ["unset", id, _, ..] => :unset(parse_id(id), parse_keys(words[2..]))
    else => fail Mistake.bad_edit
  }
}
