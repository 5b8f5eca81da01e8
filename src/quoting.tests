import ./assets { Asset }
import ./batches { parse_line, read_batch }
import ./details { Key }
import ./geometry { Point }
import ./printing { asset_text }

fn tree_with(key: Key, value: Value) -> Asset {
  Asset {
    id: 1,
    kind: :tree,
    points: [Point { x: 0, y: 0 }],
    details: Map.of_pairs([(key, value)]),
  }
}

test "a value in a batch is bare or quoted, and is never trimmed" {
  (written, value) = each(
    (`oak`, `oak`),
    (`"oak"`, `oak`),
    (`é=#,'`, `é=#,'`),
    (`" a  b=c "`, ` a  b=c `),
    (`"\"\\\\"`, `"\\`),
    ("\"\u{a0}\"", "\u{a0}"),
  )
  expect parse_line("add 1 tree 0,0\tk={written} \r\n") == :add(tree_with("k", value))
}

test "a badly written detail is refused" {
  quoting = each(`"a`, `"a\"`, `"a\`, `"\n"`, `"a"b`, `"a""b"`, `"a"b=c`, `a"b"`, `a\\b`, "a\u{a0}")
  expect parse_line("add 1 tree 0,0 k={quoting}\n") fails Mistake.bad_quoting("k", _)
  for value in ["", `""`, "\"a\tb\"", "a\u{1}"] {
    expect parse_line("add 1 tree 0,0 k={value}") fails Mistake.bad_value("k")
  }

  for key in ["", "K", `"k"`] {
    expect parse_line("add 1 tree 0,0 {key}=a") fails Mistake.bad_key(key)
  }

  expect parse_line("add 1 tree 0,0 k=a k=a") fails Mistake.repeated_key("k")
  expect parse_line("add 1 trail 0,0 k=a 1,1") fails Mistake.bad_detail("1,1")
  expect parse_line("move 1 0,0 k=a") fails Mistake.bad_point("k=a")
}

// Parts of a value that its quoting, or the reading of a line, could get wrong.
const awkward: List<Text> = [
  "a",
  " ",
  "\"",
  "\\",
  "=",
  "#",
  "é",
  "\u{a0}",
  "\u{2028}",
  "\u{feff}",
  "\u{fffd}",
  "\u{10feff}",
]

test "any value comes back from its listing" (picks: List<u8>, last: u8) {
  text = (picks.first_items(99) + [last]).map(pick => awkward[Int(pick) % awkward.size]).join("")
  asset = tree_with("k", text)
  var chunks = List.filled(1, copy "add {asset_text(asset)}\n".bytes)
  expect read_batch(() => chunks.pop()).edits == [:add(asset)]
}
