// What an editor shows as a line, and how that ends.
table Visible | text: Str {
  removal     | "remove 7"
  comment     | "# survey"
  empty       | ""
  spaces      | " \t"
}

table Ending | text: Str {
  unix       | "\n"
  windows    | "\r\n"
  bare       | "\r"
}

test "a batch has each edit that an editor shows, or names the first line that hides text" (
  shown: List<(Visible, Ending)>,
) {
  var input = "", line_number = 1, is_after_return = false, first_bad: Int? = none
  for (line, ending) in shown {
    input.add(line.text + ending.text)
    if is_after_return and line is :removal | :comment { first_bad = first_bad else line_number }
    is_after_return = ending is :bare
    if ending is not :bare { line_number += 1 }
  }

  // It comes a byte at a time, so that a line end may be split between two chunks.
  var chunks = (input + "\n").bytes.reversed().map(byte => List.filled(1, byte))
  batch = read_batch(() => chunks.pop()) catch e {
    expect e is :mistake(number, mistake)
      and number == first_bad
      and mistake.message().contains("carriage return")
    return
  }

  expect first_bad is none
  expect batch.edits == List.filled(shown.count(((line, _)) => line is :removal), Edit.remove(7))
}
