// These tests run the real main on a simulated machine.
import file_details
import shlex
import sim
import server/scenarios { CommandResult, check_all_or_nothing, check_concurrent, run_command }
import ./input { not_a_batch_line }
import ./turn { Access }

// Runs a scene that has a store called db, with four keys to a page and these keys in it. Each is
// its own value, unless it's written as "a=1".
pub fn with_store(keys: Str, scene: fn()) {
  scenarios.run(main, autostart: false, () => {
    expect output("db create --page-keys 4") == ""
    expect output("db load", rows_of(keys)) == ""
    scene()
  })
}

// What `scan` prints for keys that are written as for `with_store`.
pub fn rows_of(keys: Str) -> Text {
  keys.words()
    .map(word => {
      (key, value) = word.cut('=')
      "{key}\t{value else key}\n"
    })
    .join("")
}

// Writes lines with a bar for each tab.
pub fn tabbed(lines: [Str]) -> Text { lines.map(line => line.replace("|", "\t") + "\n").join("") }

// Runs a command that has to succeed.
pub fn output(arguments: Str, input: Str = "") -> Text {
  outcome = run_command(arguments, input: input)
  expect outcome.exit_code == 0 and outcome.stderr == ""
  outcome.stdout
}

// Quotes these bytes, and escapes them as the runtime does in a real command line.
fn as_argument(typed: [u8]) -> Text { shlex.quote(system.decode_file_name(typed)) }

pub fn refusal(exit_code: Int, message: Str) -> CommandResult {
  CommandResult { exit_code, stderr: "blink: {message}\n" }
}

// Runs a script on db, and leaves its steps in the log, as a crash does. It's made to stop at a
// mistake, so that it ends without a checkpoint.
pub fn leave_in_log(lines: Str) {
  expect run_command("db run", input: "{lines}\nstep nobody")
    == refusal(2, "line {lines.lines().size + 1}: no worker of that name is under way")
}

test "put, get, delete and scan" with scenarios {
  with_store("a b c d e", () => {
    expect output("db put c 'new value'") == "" and output("db get c") == "new value\n"
    expect output("db delete b") == "" and output("db delete b") == ""
    expect run_command("db get b") == refusal(1, "no such key")
    expect output("db scan") == "a\ta\nc\tnew value\nd\td\ne\te\n"
    expect output("db scan --from b --before e") == "c\tnew value\nd\td\n"
  })
}

test "a tour: load rows, leave a removal and a batch unfinished, and finish them" with scenarios {
  with_store("", () => {
    expect output("db load", "a\t1\nb\t2\r\n\r\nc\t3\nd\t\ne\t5\nf\t6\ng\t7\nb\tx\\ty\n") == ""
    expect output("db scan --from b --before e") == tabbed([`b|x\ty`, "c|3", "d|"])

    lines = "# Leave a removal and a batch unfinished.\r\ndelete c\r\n\r\n"
      + "start w delete d\nuntil w detach\nkill w\n"
      + "start v batch put h 8 delete a\nstep v\ncheck\n"
    expect output("db run", lines).lines() == [
      "w goes down from page 2 to page 1",
      "w deletes d from page 1",
      "w detaches page 1 from page 2",
      "w is killed",
      "v commits a batch",
      "ok: 5 keys, 2 levels, 4 pages, 0 free, 2 unfinished",
      "v is killed as the script ends",
    ]
    expect output("db pending").lines() == [
      "removal: page 1 is detached, but page 0 still links to it",
      "batch: 2 writes from a to h, still to be delivered",
    ]
    expect output("db finish").lines() == [
      "unlinks page 1, whose range goes to page 0",
      "delivers batched writes to page 0",
      "delivers batched writes to page 3",
    ]

    // The bad line is reported, and not the missing line feed after it.
    expect run_command("db batch", input: "delete\tb\nput\tz\nput\ty\t1")
      == refusal(2, "line 2: {not_a_batch_line}")
    expect output("db show").lines() == [
      "level 1 page 2 ['':0 e:3]",
      "level 0 page 0 [b] < e -> 3",
      "level 0 page 3 [e f g h]",
      "removed page 1 is ready for reuse",
    ]
  })
}

test "keys and values may be empty, long or full of odd characters" with scenarios {
  with_store("", () => {
    input = "\tempty key\n" + `a\tb\\` + "\t" + `é\n` + "\n{"k".repeat(9000)}\t\n"
    expect output("db load", input) == "" and output("db scan") == input
    expect output("db get 'a\tb\\'") == "é\n\n"
  })
}

test "get finds a loaded key that has a private-use character" with scenarios {
  with_store("\u{10feff}", () => {
    expect output("db get {as_argument("\u{10feff}")}") == "\u{10feff}\n"
  })
}

test "a value that isn't UTF-8 is refused" with scenarios {
  with_store("", () => {
    expect run_command("db put drink {as_argument(concat(["caf", [0xe9]]))}").exit_code == 2
    expect output("db scan") == ""
  })
}

// Part of an argument. The runtime uses the characters from U+10FE80 on to escape bytes.
type Piece = byte(u8) | char(Char) | escape(u8)

fn bytes_of(pieces: [Piece]) -> List<u8> {
  var all = List<u8>()
  for piece in pieces {
    match piece {
      :byte(byte) => all.push(byte)
      :char(char) => all.extend("{char}")
      :escape(byte) => all.extend("{Char.of(0x10fe00 + u32(byte)) else panic("it's a character")}")
    }
  }

  all.filter(byte => byte != 0)  // No command line can hold a zero byte.
}

test "each command takes an argument as it was typed, or refuses it if it isn't text" (
  pieces: [Piece; 2],
) with scenarios {
  typed = concat(["k", bytes_of(pieces)])
  word = as_argument(typed)
  with_store("", () => {
    text = typed.utf8() else {
      for command in ["put {word} v", "put k {word}", "get {word}", "delete {word}"] {
        expect run_command("db {command}").exit_code == 2
      }

      for option in ["from", "before"] {
        expect run_command("db scan --{option} {word}").exit_code == 2
      }

      expect output("db scan") == ""
      return
    }

    row = rows.format(text, text)
    next = as_argument("{text}\u{1}")
    expect output("db put {word} {word}") == "" and output("db get {word}") == "{text}\n"
    expect output("db scan --from {word} --before {next}") == row
    expect output("db scan --from {next}") + output("db scan --before {word}") == ""
    expect output("db delete {word}") + output("db scan") == ""
  })
}

test "a store has to be created first, and only once" with scenarios {
  with_store("a", () => {
    expect run_command("other put a b") == refusal(2, "other/: no such file or folder")
    expect run_command("db create") == refusal(2, "db: it already exists")
    expect run_command("other create --page-keys 3").exit_code == 2
  })
}

test "a damaged file is reported" with scenarios {
  with_store("a", () => {
    (name, at, what) = each(("pages", 20, "page 0"), ("log", 44, "the checkpoint"))
    var contents = scenarios.read_file_bytes("db/{name}") else panic("the store has this file")
    contents[at] ^= 1
    scenarios.write_file("db/{name}", contents)
    expect run_command("db get a") == refusal(3, "the store is damaged: {what} can't be read")
  })
}

test "a log that has lost its end is reported, and not read as an older store" with scenarios {
  with_store("a", () => {
    before = scenarios.read_file_bytes("db/log") else panic("the store has this file")
    leave_in_log("put a new\nput b 2")
    after = scenarios.read_file_bytes("db/log") else panic("the store has this file")
    scenarios.write_file("db/log", after[..before.size])
    for command in ["get a", "check", "put c 3"] {
      expect run_command("db {command}").exit_code == 3
    }
  })
}

// An earlier build made these, by `put saved 1` and then a script that stopped after
// `put logged 2`.
const old_pages: [u8] = embed "../test/first-format/pages"
const old_bare_log: [u8] = embed "../test/first-format/bare-log"
const old_log: [u8] = embed "../test/first-format/log"

test "a store whose log has no receipts can be read and written" with scenarios {
  (log_file, rows_before) = each((old_bare_log, "saved\t1\n"), (old_log, "logged\t2\nsaved\t1\n"))
  with_store("", () => {
    scenarios.write_file("db/pages", old_pages)
    scenarios.write_file("db/log", log_file)
    expect output("db scan") == rows_before
    leave_in_log("put z 3")
    expect output("db scan") == rows_before + "z\t3\n"
  })
}

test "show and check describe the tree" with scenarios {
  with_store("a b c d e f g", () => {
    expect output("db delete c") + output("db delete d") == ""
    expect output("db show").lines() == [
      "level 1 page 2 ['':0 e:3]",
      "level 0 page 0 [a b] < e -> 3",
      "level 0 page 3 [e f g]",
      "removed page 1 is ready for reuse",
    ]
    expect output("db check") == "ok: 5 keys, 2 levels, 3 pages, 1 free, 0 unfinished\n"
  })
}

test "pending lists what a killed worker left, and finish completes it" with scenarios {
  with_store("a b c d", () => {
    var opened = Store.open("db", :read_write)
    _ = opened.step(opened.start(:put("e", "e")))
    _ = take opened

    expect output("db pending") == "split: page 1 left page 0 at c, and isn't posted yet\n"
    expect output("db finish") == "posts page 1 to a new root, page 2\n"
    expect output("db pending") == "nothing is unfinished\n" and output("db finish") == ""
  })
}

const split_example: Str = embed "../examples/split.txt"
const removal_example: Str = embed "../examples/removal.txt"
const batch_example: Str = embed "../examples/batch.txt"

test "the example of a split" with scenarios {
  with_store("", () => {
    expect output("db run", split_example).lines() == [
      "ann goes down from page 2 to page 1",
      "ann splits page 1, making page 3",
      "ann is killed",
      "split: page 3 left page 1 at e, and isn't posted yet",
      "bob goes down from page 2 to page 1",
      "bob moves sideways from page 1 to page 3",
      "bob finds f = 6",
      "cat goes down from page 2 to page 1",
      "cat posts page 3 to page 2",
      "cat commits ca = 8 in page 1",
      "nothing is unfinished",
    ]
  })
}

test "the example of a removal" with scenarios {
  with_store("", () => {
    expect output("db run", removal_example).lines() == [
      "ann goes down from page 2 to page 1",
      "bob goes down from page 2 to page 1",
      "bob deletes d from page 1",
      "bob detaches page 1 from page 2",
      "bob is killed",
      "removal: page 1 is detached, but page 0 still links to it",
      "cat goes down from page 2 to page 0",
      "cat unlinks page 1, whose range goes to page 0",
      "cat goes down from page 2 to page 0",
      "cat commits c = 9 in page 0",
      "dan goes down from page 2 to page 3",
      "dan splits page 3, making page 4",
      "dan posts page 4 to page 2",
      "dan moves sideways from page 3 to page 4",
      "dan commits i = 10 in page 4",
      "level 1 page 2 ['':0 e:3 g:4]",
      "level 0 page 0 [a b c] < e -> 3",
      "level 0 page 3 [e f] < g -> 4",
      "level 0 page 4 [g h i]",
      "removed page 1 is held for a paused worker",
      "ann lands on removed page 1, and goes to page 0",
      "ann finds c = 9",
      "eve goes down from page 2 to page 4",
      "eve splits page 4, making page 1",
      "eve is killed as the script ends",
    ]
  })
}

test "the example of a batch" with scenarios {
  with_store("", () => {
    expect output("db run", batch_example).lines() == [
      "ann commits a batch",
      "ann is killed",
      "bob is refused at a",
      "finds b = 1",
      "batch: 2 writes from a to b, still to be delivered",
      "cat splits page 0, making page 1",
      "cat posts page 1 to a new root, page 2",
      "cat delivers batched writes to page 0",
      "cat delivers batched writes to page 0",
      "cat commits b = 7 in page 0",
      "nothing is unfinished",
      "finds a = 4",
    ]
  })
}

test "a batch can be paused between any of its later steps" with scenarios {
  with_store("a b c", () => {
    lines = "start w batch put d 1 put e 1\nstep w 2\npending\nuntil w split\npending\nuntil w deliver\nfinish w"
    expect output("db run", lines).lines() == [
      "w commits a batch",
      "w delivers batched writes to page 0",
      "batch: 1 write from e to e, still to be delivered",
      "w splits page 0, making page 1",
      "split: page 1 left page 0 at c, and isn't posted yet",
      "batch: 1 write from e to e, still to be delivered",
      "w posts page 1 to a new root, page 2",
      "w moves sideways from page 0 to page 1",
      "w delivers batched writes to page 1",
      "w has nothing more to do",
    ]
  })
}

test "finish delivers all of a killed batch, and removes the pages that it empties" with scenarios {
  with_store("a b c d e f g", () => {
    puts = List.filled_by(30, number => "put x{number} 1").join(" ")
    _ = output("db run", "start w batch delete c delete d {puts}\nuntil w batch")
    before = output("db scan")
    expect before.lines().size == 35 and output("db check").starts_with("ok: 35 keys")
    expect output("db pending") == "batch: 32 writes from c to x9, still to be delivered\n"

    expect output("db finish").contains("unlinks page 1")
    expect output("db pending") == "nothing is unfinished\n" and output("db scan") == before
  })
}

test "a line that can't be read stops a script before it begins" with scenarios {
  with_store("", () => {
    line = each(
      "put a",
      "step ann 0",
      "until ann lunch",
      "start ann",
      "revive",
      "revive ann bob",
      "get 'a",
      "batch put a",
      "start ann batch absent a get b",
    )
    expect run_command("db run", input: "put a 1\n{line}\n")
      == refusal(2, "line 2: this isn't an instruction")
    expect output("db scan") == ""
  })
}

test "a script stops where it names the wrong worker, and keeps what it did" with scenarios {
  with_store("", () => {
    expect run_command("db run", input: "put a 1\nstep ann\nput b 2")
      == refusal(2, "line 2: no worker of that name is under way")
    expect run_command("db run", input: "start ann get a\nstart ann get b")
      == refusal(2, "line 2: a worker of that name is still under way")
    expect output("db run", "scan\nget b") == "reads a\nfinds no b\n"
  })
}

test "stress leaves unfinished work, which later runs and finish complete" with scenarios {
  seed = each(1..4)
  with_store("a z", () => {
    arguments = "db stress --seed {seed} --requests 800 --keys 50 --kill 8 --audit"
    for _ in 0..2 {
      report = output(arguments).lines().map(line => Text(line))
      expect report[0].starts_with("workers: 800 started") and report[4].starts_with("ok: ")
      expect report[3].starts_with("batches: ") and not report[3].contains(" 0 ")
      expect not report[1].contains(" 0 of them") and not report[2].contains(" 0 of them")
    }

    before = output("db scan")
    _ = output("db finish")
    expect output("db pending") == "nothing is unfinished\n" and output("db scan") == before
  })
}

test "a seed repeats a run" with scenarios {
  with_store("", () => {
    expect output("twin create --page-keys 4") == ""
    options = "--requests 100 --keys {each(1, 30)} --trace"
    expect output("db stress {options}") == output("twin stress {options}")
  })
}

// With the keys below, the put splits a leaf and the root, and the delete removes a page.
table Sample | arguments: Str {
  put        | "db put k k"
  delete     | "db delete a"
  scan       | "db scan"
}

fn with_full_store(scene: fn()) {
  with_store("a b c d e f g h i j", () => {
    expect output("db delete b") == ""
    scene()
  })
}

test "two commands at once act as if one ran after the other" with scenarios {
  (first, second) = (each(Sample.all), each(Sample.all))
  with_full_store(() => check_concurrent(first.arguments, second.arguments, reads: ["db scan"]))
}

test "whatever fails, a write happens completely or not at all" with scenarios {
  sample = each(Sample.put, Sample.delete)
  with_full_store(() => check_all_or_nothing(sample.arguments, reads: ["db scan"], ignored_files: [
    "db/log", "db/pages",
  ]))
}

test "of two batch commands that expect the same value and change it, only one commits"
    with scenarios {
  with_store(
    "a b",
    () => check_concurrent(
      "db batch",
      "db batch",
      reads: ["db scan"],
      first_input: tabbed(["expect|a|a", "put|a|1", "put|b|1"]),
      second_input: tabbed(["expect|a|a", "put|a|2", "put|c|2"]),
    ),
  )
}

test "whatever fails, a batch happens completely or not at all" with scenarios {
  input = tabbed(["expect|c|c", "delete|a", "put|k|k", "put|l|l"])
  with_full_store(() => check_all_or_nothing("db batch", input, reads: ["db scan"], ignored_files: [
    "db/log", "db/pages",
  ]))
}

type Switch = move | link

// Makes db lead to the store called backup. Returns the new names of the old store and that one.
fn put_backup_in_place(switch: Switch) -> (Text, Text) {
  if switch == :link {
    io.remove("db")
    file_details.make_symlink("backup", "db")
    return ("old", "backup")
  }

  io.rename("db", "old")
  io.rename("backup", "db")
  ("old", "db")
}

const most_file_operations = 90

test "whenever another store takes its path, a command does all of its work on one of the two"
    with scenarios {
  (command, input, added) = each(
    ("put n 1", "", "n\t1\n"),
    ("load", "n\t1\n", "n\t1\n"),
    ("batch", "put\tn\t1\n", "n\t1\n"),
    ("run", "put n 1", "n\t1\n"),
    ("scan", "", ""),
  )
  switch = each(Switch.all)
  operation = each(1..=most_file_operations)
  with_store("a", () => {
    expect output("backup create") + output("backup put b b") == ""
    leave_in_log("put c c")
    if switch == :link {
      io.rename("db", "old")
      file_details.make_symlink("old", "db")
    }

    (printed, names) = sim.pause_at_file_operation(
      operation,
      1m,
      () => output("db {command}", input),
      _ => put_backup_in_place(switch),
    )

    (first, second) = names else return
    expect operation < most_file_operations
    (first_rows, second_rows) = ("a\ta\nc\tc\n", "b\tb\n")
    found = (output("{first} scan"), output("{second} scan"))
    expect found == (first_rows + added, second_rows) or found == (first_rows, second_rows + added)
    if command == "scan" { expect printed == first_rows or printed == second_rows }
  })
}

test "a command that's waiting when a store takes its path doesn't skip the turn there"
    with scenarios {
  with_store("a", () => {
    expect output("backup create") == ""
    (first_turn, second_turn) = (Store.open("db", :read_write), Store.open("backup", :read_write))
    waiting = scenarios.start_command("db put n 1")
    expect waiting.wait_for_exit(1s) is none

    _ = put_backup_in_place(:move)
    before = io.read("db/log")
    first_turn.close()
    _ = waiting.wait_for_exit(1s)
    expect io.read("db/log") == before

    second_turn.close()
    expect waiting.wait_for_exit(1s) == 0
    expect output("old scan") + output("db scan") == "a\ta\nn\t1\n"
  })
}

test "a command that's killed at any point in line holds nobody up" with scenarios {
  (holder, killed) = (each(Access.all), each("db put n 1", "db get a"))
  with_store("a", () => {
    first = Store.open("db", holder)
    waiting = [killed, "db put z 2", "db get a"].map(line => scenarios.start_command(line))
    scenarios.wait(each(0ms, 5ms, 1s))
    waiting[0].signal(:kill)
    first.close()
    for process in waiting[1..] { expect process.wait_for_exit(1s) == 0 }
  })
}
