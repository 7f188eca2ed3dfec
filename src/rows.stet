// The text that scan prints and load reads: a line for each key, with a tab before its value.

pub fn format(key: Str, value: Str) -> Text { "{escape(key)}\t{escape(value)}\n" }

// The line comes without its ending.
pub fn parse(line: Str) -> (Text, Text)? {
  (key, some(value)) = line.cut('\t') else return none
  (try unescape(key), try unescape(value))
}

// Reads a line that has any number of fields.
pub fn fields(line: Str) -> List<Text>? {
  var all = List<Text>()
  for field in line.split('\t') { all.push(try unescape(field)) }
  all
}

const special = ascii_set("\\\t\n\r")

pub fn escape(text: Str) -> Text {
  if text.find_in(special) is none { return text }

  text.replace("\\", `\\`).replace("\t", `\t`).replace("\n", `\n`).replace("\r", `\r`)
}

fn unescape(field: Str) -> Text? {
  if field.has('\t') { return none }

  var text = "", rest = field
  loop {
    (plain, after) = rest.cut('\\')
    text.add(plain)
    escaped = after else return text
    text.add(match try escaped.get(0) {
      '\\' => "\\"
      't' => "\t"
      'n' => "\n"
      'r' => "\r"
      else => return none
    })

    rest = escaped[1..]
  }
}

expect format("a\tb", "c\\n\n") == `a\tb` + "\t" + `c\\n\n` + "\n"
expect parse("no tab") is none and parse("a\tb\tc") is none
expect parse("a\tb\\") is none and parse("a\\x\tb") is none

test "any row is one line, and reads back" (key: Text, value: Text) {
  [line] = format(key, value).split('\n').filter(part => not part.is_empty()) else panic("one line")
  expect parse(line) == (key, value)
}
