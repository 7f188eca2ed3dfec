// Puts another store at a command's path while the real main is at work there.
import file_details
import io
import sim
import server/scenarios
import ./main { leave_in_log, output, with_store }
import ./store { Store }

type Switch = move | link

// Makes db lead to the store called backup. Returns the new names of the old store and that one.
fn put_backup_in_place(switch: Switch) -> (Text, Text) {
  if switch == :link {
    io.remove("db")
    file_details.make_symlink("backup", "db")
    return ("old", "backup")
  }

  io.rename("db", "old")
  io.rename("backup", "db")
  ("old", "db")
}

const most_file_operations = 90

test "whenever another store takes its path, a command does all of its work on one of the two"
    with scenarios {
  (command, input, added) = each(
    ("put n 1", "", "n\t1\n"),
    ("load", "n\t1\n", "n\t1\n"),
    ("batch", "put\tn\t1\n", "n\t1\n"),
    ("run", "put n 1", "n\t1\n"),
    ("scan", "", ""),
  )
  switch = each(Switch.all)
  operation = each(1..=most_file_operations)
  with_store("a", () => {
    expect output("backup create") + output("backup put b b") == ""
    leave_in_log("put c c")
    if switch == :link {
      io.rename("db", "old")
      file_details.make_symlink("old", "db")
    }

    (printed, names) = sim.pause_at_file_operation(
      operation,
      1m,
      () => output("db {command}", input),
      _ => put_backup_in_place(switch),
    )

    (first, second) = names else return
    expect operation < most_file_operations
    (first_rows, second_rows) = ("a\ta\nc\tc\n", "b\tb\n")
    found = (output("{first} scan"), output("{second} scan"))
    expect found == (first_rows + added, second_rows) or found == (first_rows, second_rows + added)
    if command == "scan" { expect printed == first_rows or printed == second_rows }
  })
}

test "a command that's waiting when a store takes its path doesn't skip the turn there"
    with scenarios {
  with_store("a", () => {
    expect output("backup create") == ""
    (first_turn, second_turn) = (Store.open("db", :read_write), Store.open("backup", :read_write))
    waiting = scenarios.start_command("db put n 1")
    expect waiting.wait_for_exit(1s) is none

    _ = put_backup_in_place(:move)
    before = io.read("db/log")
    first_turn.close()
    _ = waiting.wait_for_exit(1s)
    expect io.read("db/log") == before

    second_turn.close()
    expect waiting.wait_for_exit(1s) == 0
    expect output("old scan") + output("db scan") == "a\ta\nn\t1\n"
  })
}
