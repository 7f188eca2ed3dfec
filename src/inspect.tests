import server/scenarios
import ./main { output, with_store }

test "show and check describe the tree" with scenarios {
  with_store("a b c d e f g", () => {
    expect output("db delete c") + output("db delete d") == ""
    expect output("db show").lines() == [
      "level 1 page 2 ['':0 e:3]",
      "level 0 page 0 [a b] < e -> 3",
      "level 0 page 3 [e f g]",
      "removed page 1 is ready for reuse",
    ]
    expect output("db check") == "ok: 5 keys, 2 levels, 3 pages, 1 free, 0 unfinished\n"
  })
}

test "pending lists what a killed worker left, and finish completes it" with scenarios {
  with_store("a b c d", () => {
    var opened = Store.open("db", :read_write)
    _ = opened.step(opened.start(:put("e", "e")))
    _ = take opened

    expect output("db pending") == "split: page 1 left page 0 at c, and isn't posted yet\n"
    expect output("db finish") == "posts page 1 to a new root, page 2\n"
    expect output("db pending") == "nothing is unfinished\n" and output("db finish") == ""
  })
}

test "finish delivers all of a killed batch, and removes the pages that it empties" with scenarios {
  with_store("a b c d e f g", () => {
    puts = List.filled_by(30, number => "put x{number} 1").join(" ")
    _ = output("db run", "start w batch delete c delete d {puts}\nuntil w batch")
    before = output("db scan")
    expect before.lines().size == 35 and output("db check").starts_with("ok: 35 keys")
    expect output("db pending") == "batch: 32 writes from c to x9, still to be delivered\n"

    expect output("db finish").contains("unlinks page 1")
    expect output("db pending") == "nothing is unfinished\n" and output("db scan") == before
  })
}
