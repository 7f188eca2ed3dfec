// Scripts, through the real main. revival.tests has those that revive a worker.
import server/scenarios { run_command }
import ./main { output, refusal, with_store }

const split_example: Str = embed "../examples/split.txt"
const removal_example: Str = embed "../examples/removal.txt"
const batch_example: Str = embed "../examples/batch.txt"

test "the example of a split" with scenarios {
  with_store("", () => {
    expect output("db run", split_example).lines() == [
      "ann goes down from page 2 to page 1",
      "ann splits page 1, making page 3",
      "ann is killed",
      "split: page 3 left page 1 at e, and isn't posted yet",
      "bob goes down from page 2 to page 1",
      "bob moves sideways from page 1 to page 3",
      "bob finds f = 6",
      "cat goes down from page 2 to page 1",
      "cat posts page 3 to page 2",
      "cat commits ca = 8 in page 1",
      "nothing is unfinished",
    ]
  })
}

test "the example of a removal" with scenarios {
  with_store("", () => {
    expect output("db run", removal_example).lines() == [
      "ann goes down from page 2 to page 1",
      "bob goes down from page 2 to page 1",
      "bob deletes d from page 1",
      "bob detaches page 1 from page 2",
      "bob is killed",
      "removal: page 1 is detached, but page 0 still links to it",
      "cat goes down from page 2 to page 0",
      "cat unlinks page 1, whose range goes to page 0",
      "cat goes down from page 2 to page 0",
      "cat commits c = 9 in page 0",
      "dan goes down from page 2 to page 3",
      "dan splits page 3, making page 4",
      "dan posts page 4 to page 2",
      "dan moves sideways from page 3 to page 4",
      "dan commits i = 10 in page 4",
      "level 1 page 2 ['':0 e:3 g:4]",
      "level 0 page 0 [a b c] < e -> 3",
      "level 0 page 3 [e f] < g -> 4",
      "level 0 page 4 [g h i]",
      "removed page 1 is held for a paused worker",
      "ann lands on removed page 1, and goes to page 0",
      "ann finds c = 9",
      "eve goes down from page 2 to page 4",
      "eve splits page 4, making page 1",
      "eve is killed as the script ends",
    ]
  })
}

test "the example of a batch" with scenarios {
  with_store("", () => {
    expect output("db run", batch_example).lines() == [
      "ann commits a batch",
      "ann is killed",
      "bob is refused at a",
      "finds b = 1",
      "batch: 2 writes from a to b, still to be delivered",
      "cat splits page 0, making page 1",
      "cat posts page 1 to a new root, page 2",
      "cat delivers batched writes to page 0",
      "cat delivers batched writes to page 0",
      "cat commits b = 7 in page 0",
      "nothing is unfinished",
      "finds a = 4",
    ]
  })
}

test "a batch can be paused between any of its later steps" with scenarios {
  with_store("a b c", () => {
    lines = "start w batch put d 1 put e 1\nstep w 2\npending\nuntil w split\npending\nuntil w deliver\nfinish w"
    expect output("db run", lines).lines() == [
      "w commits a batch",
      "w delivers batched writes to page 0",
      "batch: 1 write from e to e, still to be delivered",
      "w splits page 0, making page 1",
      "split: page 1 left page 0 at c, and isn't posted yet",
      "batch: 1 write from e to e, still to be delivered",
      "w posts page 1 to a new root, page 2",
      "w moves sideways from page 0 to page 1",
      "w delivers batched writes to page 1",
      "w has nothing more to do",
    ]
  })
}

test "a line that can't be read stops a script before it begins" with scenarios {
  with_store("", () => {
    line = each(
      "put a",
      "step ann 0",
      "until ann lunch",
      "start ann",
      "revive",
      "revive ann bob",
      "get 'a",
      "batch put a",
      "start ann batch absent a get b",
    )
    expect run_command("db run", input: "put a 1\n{line}\n")
      == refusal(2, "line 2: this isn't an instruction")
    expect output("db scan") == ""
  })
}

test "a script stops where it names the wrong worker, and keeps what it did" with scenarios {
  with_store("", () => {
    expect run_command("db run", input: "put a 1\nstep ann\nput b 2")
      == refusal(2, "line 2: no worker of that name is under way")
    expect run_command("db run", input: "start ann get a\nstart ann get b")
      == refusal(2, "line 2: a worker of that name is still under way")
    expect output("db run", "scan\nget b") == "reads a\nfinds no b\n"
  })
}
