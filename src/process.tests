// The real main as a process, which is killed, meets a failing disk or runs beside another.
import server/scenarios { check_all_or_nothing, check_concurrent }
import ./main { output, tabbed, with_store }
import ./store { Store }
import ./turn { Access }

// With the keys below, the put splits a leaf and the root, and the delete removes a page.
table Sample | arguments: Str {
  put        | "db put k k"
  delete     | "db delete a"
  scan       | "db scan"
}

fn with_full_store(scene: fn()) {
  with_store("a b c d e f g h i j", () => {
    expect output("db delete b") == ""
    scene()
  })
}

test "two commands at once act as if one ran after the other" with scenarios {
  (first, second) = (each(Sample.all), each(Sample.all))
  with_full_store(() => check_concurrent(first.arguments, second.arguments, reads: ["db scan"]))
}

test "whatever fails, a write happens completely or not at all" with scenarios {
  sample = each(Sample.put, Sample.delete)
  with_full_store(() => check_all_or_nothing(sample.arguments, reads: ["db scan"], ignored_files: [
    "db/log", "db/pages",
  ]))
}

test "of two batch commands that expect the same value and change it, only one commits"
    with scenarios {
  with_store(
    "a b",
    () => check_concurrent(
      "db batch",
      "db batch",
      reads: ["db scan"],
      first_input: tabbed(["expect|a|a", "put|a|1", "put|b|1"]),
      second_input: tabbed(["expect|a|a", "put|a|2", "put|c|2"]),
    ),
  )
}

test "whatever fails, a batch happens completely or not at all" with scenarios {
  input = tabbed(["expect|c|c", "delete|a", "put|k|k", "put|l|l"])
  with_full_store(() => check_all_or_nothing("db batch", input, reads: ["db scan"], ignored_files: [
    "db/log", "db/pages",
  ]))
}

test "a command that's killed at any point in line holds nobody up" with scenarios {
  (holder, killed) = (each(Access.all), each("db put n 1", "db get a"))
  with_store("a", () => {
    first = Store.open("db", holder)
    waiting = [killed, "db put z 2", "db get a"].map(line => scenarios.start_command(line))
    scenarios.wait(each(0ms, 5ms, 1s))
    waiting[0].signal(:kill)
    first.close()
    for process in waiting[1..] { expect process.wait_for_exit(1s) == 0 }
  })
}
