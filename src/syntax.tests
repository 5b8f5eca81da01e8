import ./assets { Refusal }
import ./batches { parse_line }

test "each kind of edit is read" {
  expect parse_line("add 7 tree 12.5,-3")
    == :add(Asset { id: 7, kind: :tree, points: [Point { x: 1250, y: -300 }] })
  expect parse_line("move 0 0,0 -0.01,10000000")
    == :move(0, [Point { x: 0, y: 0 }, Point { x: -1, y: 1_000_000_000 }])
  expect parse_line("remove 9223372036854775807") == :remove(Int.max_value())
}

test "a point that can't be held exactly is refused, and not rounded" {
  word = each("1", "1,", ",1", "1,2,3", "0.001,0", "10000000.01,0", "0,-10000000.01", "nan,0")
  expect parse_point(word) fails Mistake.bad_point(_)
}

test "other mistakes are refused" {
  expect parse_id(each("", "-1", "1.0", "9223372036854775808")) fails Mistake.bad_id(_)
  expect parse_line("add 1 pond 0,0") fails Mistake.bad_kind("pond")
  expect parse_line(each("", "plant 1", "add 1", "move 1", "remove 1 2")) fails Mistake.bad_edit
  expect parse_line("add 1 trail 0,0") fails Refusal.wrong_point_count(:trail)
  expect parse_line("add 1 bench 0,0 1,1") fails Refusal.wrong_point_count(:bench)
}
