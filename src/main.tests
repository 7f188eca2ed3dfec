// These tests run the real main on a simulated machine, as do others that import their helpers.
import shlex
import server/scenarios { CommandResult, run_command }
import ./input { not_a_batch_line }

// Runs a scene that has a store called db, with four keys to a page and these keys in it. Each is
// its own value, unless it's written as "a=1".
pub fn with_store(keys: Str, scene: fn()) {
  scenarios.run(main, autostart: false, () => {
    expect output("db create --page-keys 4") == ""
    expect output("db load", rows_of(keys)) == ""
    scene()
  })
}

// What `scan` prints for keys that are written as for `with_store`.
pub fn rows_of(keys: Str) -> Text {
  keys.words()
    .map(word => {
      (key, value) = word.cut('=')
      "{key}\t{value else key}\n"
    })
    .join("")
}

// Writes lines with a bar for each tab.
pub fn tabbed(lines: [Str]) -> Text { lines.map(line => line.replace("|", "\t") + "\n").join("") }

// Runs a command that has to succeed.
pub fn output(arguments: Str, input: Str = "") -> Text {
  outcome = run_command(arguments, input: input)
  expect outcome.exit_code == 0 and outcome.stderr == ""
  outcome.stdout
}

// Quotes these bytes, and escapes them as the runtime does in a real command line.
fn as_argument(typed: [u8]) -> Text { shlex.quote(system.decode_file_name(typed)) }

pub fn refusal(exit_code: Int, message: Str) -> CommandResult {
  CommandResult { exit_code, stderr: "blink: {message}\n" }
}

// Runs a script on db, and leaves its steps in the log, as a crash does. It's made to stop at a
// mistake, so that it ends without a checkpoint.
pub fn leave_in_log(lines: Str) {
  expect run_command("db run", input: "{lines}\nstep nobody")
    == refusal(2, "line {lines.lines().size + 1}: no worker of that name is under way")
}

test "put, get, delete and scan" with scenarios {
  with_store("a b c d e", () => {
    expect output("db put c 'new value'") == "" and output("db get c") == "new value\n"
    expect output("db delete b") == "" and output("db delete b") == ""
    expect run_command("db get b") == refusal(1, "no such key")
    expect output("db scan") == "a\ta\nc\tnew value\nd\td\ne\te\n"
    expect output("db scan --from b --before e") == "c\tnew value\nd\td\n"
  })
}

test "a tour: load rows, leave a removal and a batch unfinished, and finish them" with scenarios {
  with_store("", () => {
    expect output("db load", "a\t1\nb\t2\r\n\r\nc\t3\nd\t\ne\t5\nf\t6\ng\t7\nb\tx\\ty\n") == ""
    expect output("db scan --from b --before e") == tabbed([`b|x\ty`, "c|3", "d|"])

    lines = "# Leave a removal and a batch unfinished.\r\ndelete c\r\n\r\n"
      + "start w delete d\nuntil w detach\nkill w\n"
      + "start v batch put h 8 delete a\nstep v\ncheck\n"
    expect output("db run", lines).lines() == [
      "w goes down from page 2 to page 1",
      "w deletes d from page 1",
      "w detaches page 1 from page 2",
      "w is killed",
      "v commits a batch",
      "ok: 5 keys, 2 levels, 4 pages, 0 free, 2 unfinished",
      "v is killed as the script ends",
    ]
    expect output("db pending").lines() == [
      "removal: page 1 is detached, but page 0 still links to it",
      "batch: 2 writes from a to h, still to be delivered",
    ]
    expect output("db finish").lines() == [
      "unlinks page 1, whose range goes to page 0",
      "delivers batched writes to page 0",
      "delivers batched writes to page 3",
    ]

    // The bad line is reported, and not the missing line feed after it.
    expect run_command("db batch", input: "delete\tb\nput\tz\nput\ty\t1")
      == refusal(2, "line 2: {not_a_batch_line}")
    expect output("db show").lines() == [
      "level 1 page 2 ['':0 e:3]",
      "level 0 page 0 [b] < e -> 3",
      "level 0 page 3 [e f g h]",
      "removed page 1 is ready for reuse",
    ]
  })
}

test "keys and values may be empty, long or full of odd characters" with scenarios {
  with_store("", () => {
    input = "\tempty key\n" + `a\tb\\` + "\t" + `é\n` + "\n{"k".repeat(9000)}\t\n"
    expect output("db load", input) == "" and output("db scan") == input
    expect output("db get 'a\tb\\'") == "é\n\n"
  })
}

test "get finds a loaded key that has a private-use character" with scenarios {
  with_store("\u{10feff}", () => {
    expect output("db get {as_argument("\u{10feff}")}") == "\u{10feff}\n"
  })
}

test "a value that isn't UTF-8 is refused" with scenarios {
  with_store("", () => {
    expect run_command("db put drink {as_argument(concat(["caf", [0xe9]]))}").exit_code == 2
    expect output("db scan") == ""
  })
}

// Part of an argument. The runtime uses the characters from U+10FE80 on to escape bytes.
type Piece = byte(u8) | char(Char) | escape(u8)

fn bytes_of(pieces: [Piece]) -> List<u8> {
  var all = List<u8>()
  for piece in pieces {
    match piece {
      :byte(byte) => all.push(byte)
      :char(char) => all.extend("{char}")
      :escape(byte) => all.extend("{Char.of(0x10fe00 + u32(byte)) else panic("it's a character")}")
    }
  }

  all.filter(byte => byte != 0)  // No command line can hold a zero byte.
}

test "each command takes an argument as it was typed, or refuses it if it isn't text" (
  pieces: [Piece; 2],
) with scenarios {
  typed = concat(["k", bytes_of(pieces)])
  word = as_argument(typed)
  with_store("", () => {
    text = typed.utf8() else {
      for command in ["put {word} v", "put k {word}", "get {word}", "delete {word}"] {
        expect run_command("db {command}").exit_code == 2
      }

      for option in ["from", "before"] {
        expect run_command("db scan --{option} {word}").exit_code == 2
      }

      expect output("db scan") == ""
      return
    }

    row = rows.format(text, text)
    next = as_argument("{text}\u{1}")
    expect output("db put {word} {word}") == "" and output("db get {word}") == "{text}\n"
    expect output("db scan --from {word} --before {next}") == row
    expect output("db scan --from {next}") + output("db scan --before {word}") == ""
    expect output("db delete {word}") + output("db scan") == ""
  })
}

test "a store has to be created first, and only once" with scenarios {
  with_store("a", () => {
    expect run_command("other put a b") == refusal(2, "other/: no such file or folder")
    expect run_command("db create") == refusal(2, "db: it already exists")
    expect run_command("other create --page-keys 3").exit_code == 2
  })
}

test "a damaged file is reported" with scenarios {
  with_store("a", () => {
    (name, at, what) = each(("pages", 20, "page 0"), ("log", 44, "the checkpoint"))
    var contents = scenarios.read_file_bytes("db/{name}") else panic("the store has this file")
    contents[at] ^= 1
    scenarios.write_file("db/{name}", contents)
    expect run_command("db get a") == refusal(3, "the store is damaged: {what} can't be read")
  })
}

test "a log that has lost its end is reported, and not read as an older store" with scenarios {
  with_store("a", () => {
    before = scenarios.read_file_bytes("db/log") else panic("the store has this file")
    leave_in_log("put a new\nput b 2")
    after = scenarios.read_file_bytes("db/log") else panic("the store has this file")
    scenarios.write_file("db/log", after[..before.size])
    for command in ["get a", "check", "put c 3"] {
      expect run_command("db {command}").exit_code == 3
    }
  })
}

// An earlier build made these, by `put saved 1` and then a script that stopped after
// `put logged 2`.
const old_pages: [u8] = embed "../test/first-format/pages"
const old_bare_log: [u8] = embed "../test/first-format/bare-log"
const old_log: [u8] = embed "../test/first-format/log"

test "a store whose log has no receipts can be read and written" with scenarios {
  (log_file, rows_before) = each((old_bare_log, "saved\t1\n"), (old_log, "logged\t2\nsaved\t1\n"))
  with_store("", () => {
    scenarios.write_file("db/pages", old_pages)
    scenarios.write_file("db/log", log_file)
    expect output("db scan") == rows_before
    leave_in_log("put z 3")
    expect output("db scan") == rows_before + "z\t3\n"
  })
}
