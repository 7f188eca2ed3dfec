import server/scenarios { run_command }
import ./main { output, refusal, tabbed, with_store }

test "load skips an empty line that ends in CR LF" with scenarios {
  with_store("", () => {
    expect output("db load", "a\t1\r\n\r\nb\t2\r\n") == ""
    expect output("db scan") == "a\t1\nb\t2\n"
  })
}

type Ending = lf | cr_lf

test "the input's rows are read in order, however its lines end and whichever are empty" (
  lines: List<((Text, Text)?, Ending)>,
) {
  var input = "", found = List<(Text, Text)>()
  for (row, ending) in lines {
    if row is some((key, value)) { input.add(rows.format(key, value).trim_suffix("\n")) }
    input.add(if ending == :lf { "\n" } else { "\r\n" })
  }

  for_each_row(input, (key, value) => found.push((key, value)))
  expect found == lines.filter_map(((row, _)) => copy row)
}

test "a bad row is refused, and none of the rows are loaded" with scenarios {
  with_store("", () => {
    expect run_command("db load", input: "a\t1\nb 2\n")
      == refusal(2, "line 2: expected a key, a tab and a value")
    expect output("db scan") == ""
  })
}

test "a bad line stops a batch before anything is written" with scenarios {
  line = each(
    "put|fay",
    "put|a|b|c",
    "delete",
    "delete|a|b",
    "absent|a|",
    "expect|a",
    "get|a",
    "put a b",
    `put|a|\x`,
    "delete|a|delete|b",
  )
  with_store("", () => {
    expect run_command("db batch", input: tabbed(["put|eve|0", "", line]))
      == refusal(2, "line 3: {not_a_batch_line}")
    expect output("db scan") == ""
  })
}

test "a batch whose last line has no line feed isn't judged or written" with scenarios {
  (input, line_number) = each(
    ("put\tann\t70\nput\tjon\t1", 2),
    ("expect\tann\t5\n\nput\tjon\t13", 3),
    ("put\tann\t200\r\ndelete\tjon\r", 2),
    ("put\tann\t200\n\r", 2),
  )
  with_store("", () => {
    expect output("db batch", "put\tann\t100\nput\tjon\t100\r\n\n") == ""
    expect run_command("db batch", input: input)
      == refusal(2, "line {line_number}: expected a line feed at its end")

    expect output("db batch", "") + output("db load", "kim\t5") == ""
    expect output("db run", "get ann\nget jon\nget kim")
      == "finds ann = 100\nfinds jon = 100\nfinds kim = 5\n"
  })
}

test "wherever a batch is cut, it's refused at that line or writes only lines as they were sent" (
  sent: [(Text, Ending); 3],
  cut: u16,
) with scenarios {
  lines = List.filled_by(sent.size, at => rows.format("{at}", sent[at].0))
  var input = ""
  for at, line in lines {
    input.add("put\t" + if sent[at].1 == :lf { line } else { line.replace("\n", "\r\n") })
  }

  arrived = input.bytes[..Int(cut) % (input.size + 1)]
  whole = arrived.count(byte => byte == '\n')
  with_store("", () => {
    outcome = run_command("db batch", input: arrived)
    if outcome.exit_code == 0 {
      expect output("db scan") == lines[..whole].join("")
      expect arrived.split('\n').last()?.size == 0
    } else {
      expect outcome.exit_code == 2 and outcome.stderr.starts_with("blink: line {whole + 1}: ")
      expect output("db scan") == ""
    }
  })
}
