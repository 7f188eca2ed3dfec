// The command that drives the tree.
import cli
import io
import system
import ./audit { Flaw }
import ./batch { Batch }
import ./crew
import ./input { BadLine }
import ./inspect
import ./log { Damaged }
import ./referee { Violation }
import ./rows
import ./script { Mistake }
import ./store { Store }
import ./stress
import ./tree { Capacity }
import ./worker { Request }

// The promises are proved of Crew.step, so nothing else takes a step, except to replay the log.
claim never uses tree.Tree.apply except [worker.Worker.step, store.Store.replay]
claim never uses worker.Worker.step except [crew.Crew.step]

// Every other command syncs a step before it reports it.
claim never uses store.Store.put_unsynced except [load]

// A path can come to lead to another store at any time. So a command follows one once, and reaches
// every file through the folder that it opened.
claim before io.Folder.open_to_edit(_) { io.Folder.open_to_edit never called }

claim never uses files except [
  io.make_folders,
  io.Folder.open_to_edit,
  io.Folder.lock,
  io.Folder.stat,
  io.Folder.exists,
  io.Folder.read,
  io.Folder.open,
  io.Folder.open_to_write,
  io.Folder.save,
  io.Folder.remove,
  io.Folder.sync,
  io.File.size,
  io.File.read_exact,
  io.File.write_at,
  io.File.resize,
  io.File.sync,
  io.read_stdin,
  Disk.lock,
  Disk.is_locked,
]

// Keeps keys and values in a B-link tree, in the folder DIR.
data Options { folder: cli.File, command: Command }

type Command =
  | create(Create)  // make an empty store
  | put(key: Text, value: Text)  // set a key's value
  | get(key: Text)  // print a key's value
  | delete(key: Text)  // remove a key
  | scan(Scan)  // print keys in order, each with a tab and its value
  | load  // put the rows on standard input, written as scan prints them
  | batch  // commit the writes on standard input together, if the conditions there hold
  | run  // interleave and kill workers, as the script on standard input says
  | stress(stress.Options)  // interleave and kill workers at random, and check every answer
  | pending  // list unfinished splits, removals and batches
  | finish  // complete all of those
  | show  // print every page
  | check  // read every page, and verify the tree's structure

data Create {
  page_keys: Capacity = 128,  // the most keys that a page holds
}

data Scan {
  from: Text = "",  // begin at this key
  before: Text?,    // stop short of this key
}

Options is cli.Cli { folder as "DIR", command as "COMMAND" }
Create is cli.Cli { page_keys as "--page-keys N" }

Scan is cli.Cli {
  from as "--from KEY"
  before as "--before KEY"
}

type NoSuchKey {}
type NotText {}
type Refused {}

fn run(folder: Path, command: Command) {
  match command {
    :create(options) => store.create(folder, options.page_keys)
    :put(key, value) => write(folder, :put(as_typed(key), as_typed(value)))
    :get(key) => {
      var opened = Store.open(folder, :read_only)
      value = opened.get(as_typed(key)) else fail NoSuchKey {}
      io.write_stdout("{value}\n")
    }
    :delete(key) => write(folder, :delete(as_typed(key)))
    :scan(range) => scan(folder, range)
    :load => load(folder)
    :batch => run_batch(folder)
    :run => {
      lines = script.parse(io.read_stdin())
      with_writable(folder, (edit opened) => script.run(edit opened, lines))
    }
    :stress(options) => with_writable(folder, (edit opened) => stress.run(edit opened, options))
    :pending => inspect.pending(Store.open(folder, :read_only))
    :finish => with_writable(folder, (edit opened) => inspect.finish(edit opened))
    :show => inspect.show(Store.open(folder, :read_only))
    :check => inspect.check(Store.open(folder, :read_only))
  }
}

// The runtime escapes an argument's bytes if they aren't UTF-8, or if they look like an escape.
fn as_typed(argument: Str) -> Text {
  system.raw_name_bytes(argument).into_text() else fail NotText {}
}

fn with_writable<T: Owned, E>(
  folder: Path,
  work: fn(edit Store) -> T fails E | io.Error | Damaged,
) -> T {
  var opened = Store.open(folder, :read_write)
  outcome = work(edit opened)
  opened.close()
  outcome
}

fn write(folder: Path, request: Request) {
  with_writable(folder, (edit opened) => opened.perform(request, _ => {}))
}

fn scan(folder: Path, range: Scan) {
  request = Request.scan(as_typed(range.from), range.before.map(key => as_typed(key)))
  var opened = Store.open(folder, :read_only)
  io.with_stdout(print => opened.perform(request, event => {
    if event is :scanned(chunk) {
      for (key, value) in chunk.rows { print(rows.format(key, value)) }
    }
  }))
}

// The input is read and checked before the store is opened. So a bad row changes nothing, and the
// input can come from a scan of the same store.
fn load(folder: Path) {
  given = io.read_stdin()
  input.for_each_row(given, (_, _) => {})
  with_writable(folder, (edit opened) => {
    input.for_each_row(given, (key, value) => opened.put_unsynced(key, value))
  })
}

// As in `load`, all of the input is read first. The store is closed before a refusal is printed.
fn run_batch(folder: Path) {
  var wanted = input.parse_batch(io.read_stdin())
  refusal = with_writable(folder, (edit opened) => {
    opened.run_batch(replace(edit wanted, Batch {}))  // A batch can be too large to copy.
  })

  if refusal is some(corrections) {
    io.write_stdout(corrections.map(condition => condition.line()).join(""))
    fail Refused {}
  }
}

fn complain(exit_code: u8, message: Str) -> u8 {
  io.report(exit_code, "blink: {system.unquoted_line(message)}")
}

fn main() -> u8 {
  options = cli.read<Options>("blink") catch e { return cli.report(e) }
  run(options.folder.path(), options.command) catch e {
    return match e {
      NoSuchKey(_) => complain(1, "no such key")
      NotText(_) => complain(2, "a key or a value isn't UTF-8")
      Refused(_) => 1
      BadLine(line) => complain(2, "line {line.number}: {line.complaint}")
      Mistake(mistake) => complain(2, "line {mistake.line_number}: {mistake.problem.message}")
      io.Error(error) => complain(2, error.unquoted())
      Damaged(damage) => complain(3, "{damage}")
      Violation(violation) => complain(3, "a promise was broken: {violation}")
      Flaw(flaw) => complain(3, "the tree is broken: {flaw}")
    }
  }

  0
}
