// How a detail's value is quoted in a listing, and read back from a line of a batch.
import scan { Scanner }
import ./details { Value }
import ./syntax { Mistake }

const bare_bytes = ascii_set_where(c => c.is_letter() or c.is_digit() or c is '-' | '_' | '.')

pub fn value_text(value: Value) -> Text {
  if value.bytes.skip(0, bare_bytes) == value.size { return value }
  "\"" + value.replace("\\", "\\\\").replace("\"", "\\\"") + "\""
}

const spaces = ascii_set_where(byte => byte.is_space())
const key_ends = ascii_set_where(byte => byte.is_space() or byte == '=')
const escaped_bytes = ascii_set("\"\\")

// The line's words, as they would be given on the command line.
pub fn unquoted_words(line: Str) -> List<Text> {
  var words = List<Text>(), input = scan.new(line.trim())
  while not input.is_at_end() {
    start = input.eat_until_one_of(key_ends)
    words.push(if input.eat("=") { "{start}={read_value(edit input, start)}" } else { start })
    input.skip_while(spaces)
  }

  words
}

fn read_value(edit input: Scanner, key: Str) -> Text {
  if input.eat("\"") { return read_quoted(edit input, key) }

  bare = input.eat_until_one_of(spaces)
  for char in bare.chars {
    if char.is_space() or char is '"' | '\\' {
      fail Mistake.bad_quoting(
        key,
        "needs quotes, since it has white space, a quote or a backslash",
      )
    }
  }

  bare
}

// Starts after the opening quote.
fn read_quoted(edit input: Scanner, key: Str) -> Text {
  var value: Text = input.eat_until_one_of(escaped_bytes)
  while input.eat("\\") {
    if input.eat("\"") {
      value.push('"')
    } else if input.eat("\\") {
      value.push('\\')
    } else {
      fail Mistake.bad_quoting(key, "has an escape other than \\\" or \\\\")
    }

    value.add(input.eat_until_one_of(escaped_bytes))
  }

  if not input.eat("\"") { fail Mistake.bad_quoting(key, "has no closing quote") }
  if input.peek_byte() is some(next) and not next.is_space() {
    fail Mistake.bad_quoting(key, "has text joined to its closing quote")
  }

  value
}
