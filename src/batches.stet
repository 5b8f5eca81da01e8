// Reads the input of `apply`, which has an edit on each line.
import streams { LineReader, LineTooLong }
import system
import ./assets { Edit, Refusal }
import ./quoting { unquoted_words }
import ./syntax { Mistake, parse_edit }

// Edits that are written one to a line, and the number of the line that each came from.
pub type Batch {
  pub readonly edits: List<Edit> = [],
  pub readonly line_numbers: List<Size> = [],

  // Reading goes on after a refusal, in case the input is garbled. That's bad syntax, and then the
  // first line that's badly written is the one to name.
  first_refusal: BadLine? = none,
  first_mistake: BadLine? = none,
}

pub type BadLine = mistake(line_number: Size, Mistake) | refusal(line_number: Size, Refusal)

const byte_order_mark = "\u{feff}"

// `source` gives the input a chunk at a time, and then none.
pub fn read_batch<E>(source: fn() -> List<u8>? fails E) -> Batch {
  var batch = Batch {}, lines = LineReader.new(system.no_limit)
  while lines.next(() => source()) catch LineTooLong(_) { panic("a line may be any length") } {
    text = system.decode_file_name(lines.line_with_ending())
    line = if lines.number == 1 { text.trim_prefix(byte_order_mark) } else { text[..] }
    batch.add_line(lines.number, line)
  }

  if batch.first_refusal is some(refused) { fail refused }
  batch
}

// Takes a line with its ending. Skips one that's blank or starts with #.
fn Batch.add_line(edit self, number: Size, line: Str) {
  if ending_problem(line) is some(problem) {
    fail @first_mistake else BadLine.mistake(number, :bad_ending(problem))
  }

  if line.is_blank() or line.trim_start().starts_with("#") { return }

  parsed = parse_line(line) catch e {
    match e {
      Mistake(mistake) if @first_refusal is none => fail BadLine.mistake(number, mistake)
      Mistake(mistake) => @first_mistake = @first_mistake else BadLine.mistake(number, mistake)
      Refusal(refusal) => @first_refusal = @first_refusal else BadLine.refusal(number, refusal)
    }

    return
  }

  @edits.push(parsed)
  @line_numbers.push(number)
}

// Either problem means that the line may not be what its writer saw.
fn ending_problem(line: Str) -> Text? {
  var problems = List<Text>()
  if line.cut('\r') is (_, some(rest)) and not rest.is_blank() {
    problems.push("it has text after a carriage return")
  }

  if not line.ends_with("\n") { problems.push("it has no newline, and may be cut short") }
  if problems.is_empty() { none } else { problems.join(", and ") }
}

pub fn parse_line(line: Str) -> Edit {
  // Only a value can be quoted, so both routes give the same words for a line with no `=`. This one
  // is quicker, since it copies none of them.
  if not line.has('=') { return parse_edit(line.words().list()) }
  parse_edit(unquoted_words(line).map(word => word[..]))
}
