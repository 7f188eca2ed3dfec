// Reads what a command is given on standard input: its lines, and the rows or the batch in them.
import ./batch { Batch }
import ./rows

pub data BadLine { number: Int, complaint: Text }

// Passes on each line that isn't empty, with its number and without its LF or CR LF. It fails with
// the complaint at the first that isn't UTF-8, or that `accept` returns false for.
pub fn for_each_line<E>(
  input: [u8],
  complaint: Str,
  accept: fn(Int, Str) -> Bool fails E | BadLine,
) {
  var number = 0
  for line in input.split('\n') {
    number += 1
    text = (line.strip_suffix("\r") else line).utf8() else fail BadLine { number, complaint }
    if not text.is_empty() and not accept(number, text) { fail BadLine { number, complaint } }
  }
}

pub fn for_each_row<E>(input: [u8], handle: fn(Str, Str) fails E | BadLine) {
  for_each_line(input, "expected a key, a tab and a value", (_, line) => {
    (key, value) = rows.parse(line) else return false
    handle(key, value)
    true
  })
}

pub const not_a_batch_line =
  "expected put KEY VALUE, delete KEY, expect KEY VALUE or absent KEY, separated by tabs"

pub fn parse_batch(input: [u8]) -> Batch {
  var wanted = Batch {}
  for_each_line(input, not_a_batch_line, (_, line) => {
    rows.fields(line) is some(fields) and wanted.add(fields) == fields.size
  })

  refuse_if_cut(input)
  wanted
}

// A sender that died in the middle of a line may have left one that still makes sense.
fn refuse_if_cut(input: [u8]) {
  if input.is_empty() or input.ends_with("\n") { return }

  fail BadLine { number: input.split('\n').count(), complaint: "expected a line feed at its end" }
}
