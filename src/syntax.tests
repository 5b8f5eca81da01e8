import ./assets { Refusal }

fn parse(line: Str) -> Edit { parse_line(line) }

test "each kind of edit is read" {
  expect parse("add 7 tree 12.5,-3")
    == :add(Asset { id: 7, kind: :tree, points: [Point { x: 1250, y: -300 }] })
  expect parse("move 0 0,0 -0.01,10000000")
    == :move(0, [Point { x: 0, y: 0 }, Point { x: -1, y: 1_000_000_000 }])
  expect parse("remove 9223372036854775807") == :remove(Int.max_value())
}

test "a point that can't be held exactly is refused, and not rounded" {
  word = each("1", "1,", ",1", "1,2,3", "0.001,0", "10000000.01,0", "0,-10000000.01", "nan,0")
  expect parse_point(word) fails Mistake.bad_point(_)
}

test "other mistakes are refused" {
  expect parse_id(each("", "-1", "1.0", "9223372036854775808")) fails Mistake.bad_id(_)
  expect parse("add 1 pond 0,0") fails Mistake.bad_kind("pond")
  expect parse(each("", "plant 1", "add 1", "move 1", "remove 1 2")) fails Mistake.bad_edit
  expect parse("add 1 trail 0,0") fails Refusal.wrong_point_count(:trail)
  expect parse("add 1 bench 0,0 1,1") fails Refusal.wrong_point_count(:bench)
}

test "an asset's text adds the same asset" (asset: Asset) {
  expect parse("add {asset_text(asset)}") == :add(asset)
}

fn tree_with(key: Key, value: Value) -> Asset {
  Asset {
    id: 1,
    kind: :tree,
    points: [Point { x: 0, y: 0 }],
    details: Map.of_pairs([(key, value)]),
  }
}

test "a value in a batch is bare or quoted, and is never trimmed" {
  (written, value) = each(
    (`oak`, `oak`),
    (`"oak"`, `oak`),
    (`é=#,'`, `é=#,'`),
    (`" a  b=c "`, ` a  b=c `),
    (`"\"\\\\"`, `"\\`),
    ("\"\u{a0}\"", "\u{a0}"),
  )
  expect parse("add 1 tree 0,0\tk={written} \r\n") == :add(tree_with("k", value))
}

test "a badly written detail is refused" {
  quoting = each(`"a`, `"a\"`, `"a\`, `"\n"`, `"a"b`, `"a""b"`, `"a"b=c`, `a"b"`, `a\\b`, "a\u{a0}")
  expect parse("add 1 tree 0,0 k={quoting}\n") fails Mistake.bad_quoting("k", _)
  for value in ["", `""`, "\"a\tb\"", "a\u{1}"] {
    expect parse("add 1 tree 0,0 k={value}") fails Mistake.bad_value("k")
  }

  for key in ["", "K", `"k"`] {
    expect parse("add 1 tree 0,0 {key}=a") fails Mistake.bad_key(key)
  }

  expect parse("add 1 tree 0,0 k=a k=a") fails Mistake.repeated_key("k")
  expect parse("add 1 trail 0,0 k=a 1,1") fails Mistake.bad_detail("1,1")
  expect parse("move 1 0,0 k=a") fails Mistake.bad_point("k=a")
}

// Pieces of a value that its quoting, or the reading of a line, could get wrong.
const awkward: List<Text> = [
  "a",
  " ",
  "\"",
  "\\",
  "=",
  "#",
  "é",
  "\u{a0}",
  "\u{2028}",
  "\u{feff}",
  "\u{fffd}",
  "\u{10feff}",
]

test "any value comes back from its listing" (picks: List<u8>, last: u8) {
  text = (picks.first_items(99) + [last]).map(pick => awkward[Int(pick) % awkward.size]).join("")
  asset = tree_with("k", text)
  var chunks = List.filled(1, copy "add {asset_text(asset)}\n".bytes)
  expect read_batch(() => chunks.pop()).edits == [:add(asset)]
}

// What an editor shows as a line, and how that ends.
table Visible | text: Str {
  removal     | "remove 7"
  comment     | "# survey"
  empty       | ""
  spaces      | " \t"
}

table Ending | text: Str {
  unix       | "\n"
  windows    | "\r\n"
  bare       | "\r"
}

test "a batch has each edit that an editor shows, or names the first line that hides text" (
  shown: List<(Visible, Ending)>,
) {
  var input = "", line_number = 1, is_after_return = false, first_bad: Int? = none
  for (line, ending) in shown {
    input.add(line.text + ending.text)
    if is_after_return and line is :removal | :comment { first_bad = first_bad else line_number }
    is_after_return = ending is :bare
    if ending is not :bare { line_number += 1 }
  }

  // It comes a byte at a time, so that a line end may be split between two chunks.
  var chunks = (input + "\n").bytes.reversed().map(byte => List.filled(1, byte))
  batch = read_batch(() => chunks.pop()) catch e {
    expect e is :mistake(number, mistake)
      and number == first_bad
      and mistake.message().contains("carriage return")
    return
  }

  expect first_bad is none
  expect batch.edits == List.filled(shown.count(((line, _)) => line is :removal), Edit.remove(7))
}
