// A script's `revive`, through the real main. crew.tests has what happens to a worker's pages.
import server/scenarios { CommandResult, run_command }
import ./main { output, refusal, rows_of, with_store }

test "a writer that's revived in mid-split posts that split, and commits" with scenarios {
  with_store("", () => {
    lines = """
      put a 1
      put b 2
      put c 3
      put d 4
      start ann put e 5
      until ann split
      kill ann
      revive ann
      pending
      finish ann
      pending
      """
    expect output("db run", lines).lines() == [
      "ann splits page 0, making page 1",
      "ann is killed",
      "ann is revived",
      "split: page 1 left page 0 at c, and isn't posted yet",
      "ann posts page 1 to a new root, page 2",
      "ann moves sideways from page 0 to page 1",
      "ann commits e = 5 in page 1",
      "nothing is unfinished",
    ]
    expect output("db scan") == rows_of("a=1 b=2 c=3 d=4 e=5")
  })
}

test "a revived worker moves sideways over a split that was posted while it was killed"
    with scenarios {
  with_store("a=1 b=2 c=3 d=4 e=5", () => {
    lines = """
      put f 6
      start bob get f
      step bob
      kill bob
      put g 7
      put f 60
      revive bob
      finish bob
      put h 8
      start ann put i 9
      until ann split
      kill ann
      put ea 0
      pending
      revive ann
      finish ann
      """
    expect output("db run", lines).lines() == [
      "bob goes down from page 2 to page 1",
      "bob is killed",
      "bob is revived",
      "bob moves sideways from page 1 to page 3",
      "bob finds f = 60",
      "ann goes down from page 2 to page 3",
      "ann splits page 3, making page 4",
      "ann is killed",
      "nothing is unfinished",
      "ann is revived",
      "ann moves sideways from page 3 to page 4",
      "ann commits i = 9 in page 4",
    ]
    expect output("db scan") == rows_of("a=1 b=2 c=3 d=4 e=5 ea=0 f=60 g=7 h=8 i=9")
  })
}

test "a revived scan goes on from where it was, and a delete that's given no step does nothing"
    with scenarios {
  with_store("a=1 b=2 c=3 d=4 e=5 f=60 g=7 h=8 i=9 ea=0", () => {
    lines = """
      start sam scan b g
      step sam 2
      kill sam
      put ba 0
      put ca 0
      revive sam
      step sam
      kill sam
      revive sam
      finish sam
      start dan delete a
      kill dan
      revive dan
      """
    expect output("db run", lines).lines() == [
      "sam goes down from page 2 to page 0",
      "sam reads b",
      "sam is killed",
      "sam is revived",
      "sam reads c ca d",
      "sam is killed",
      "sam is revived",
      "sam reads e ea f",
      "dan is killed",
      "dan is revived",
      "dan is killed as the script ends",
    ]
    expect output("db scan") == rows_of("a=1 b=2 ba=0 c=3 ca=0 d=4 e=5 ea=0 f=60 g=7 h=8 i=9")
  })
}

test "a revived batch is judged only if it hadn't been, and undoes no later write" with scenarios {
  with_store("a=1 b=2 c=3 d=4 e=5 f=60 g=7 h=8 i=9 ea=0 ba=0 ca=0", () => {
    lines = """
      start ann batch expect a 1 put a 10 put d 40
      start bob batch expect a 1 put a 0
      kill bob
      until ann batch
      kill ann
      put a 11
      revive ann
      revive bob
      finish bob
      finish ann
      get a
      get d
      pending
      """
    expect output("db run", lines).lines() == [
      "bob is killed",
      "ann commits a batch",
      "ann is killed",
      "ann is revived",
      "bob is revived",
      "bob is refused at a",
      "ann goes down from page 2 to page 0",
      "ann goes back to the root, for d",
      "ann goes down from page 2 to page 1",
      "ann delivers batched writes to page 1",
      "ann has nothing more to do",
      "finds a = 11",
      "finds d = 40",
      "nothing is unfinished",
    ]
    expect output("db scan") == rows_of("a=11 b=2 ba=0 c=3 ca=0 d=40 e=5 ea=0 f=60 g=7 h=8 i=9")
  })
}

fn not_killed(line_number: Int) -> CommandResult {
  refusal(2, "line {line_number}: there's no killed worker of that name")
}

test "a script stops if it revives a worker that was replaced, or revived already" with scenarios {
  with_store("a=1 b=2 c=3 d=4 e=5", () => {
    replaced = "start ann put b 20\nkill ann\nstart ann put c 30\nfinish ann\nrevive ann\nput z 0\n"
    expect run_command("db run", input: replaced) == CommandResult {
      ..not_killed(5),
      stdout: "ann is killed\nann goes down from page 2 to page 1\nann commits c = 30 in page 1\n",
    }

    expect run_command("db run", input: "start bob get c\nkill bob\nrevive bob\nrevive bob\n")
      == CommandResult { ..not_killed(4), stdout: "bob is killed\nbob is revived\n" }
    expect output("db scan") == rows_of("a=1 b=2 c=30 d=4 e=5")
  })
}

test "only a worker that this script killed, and hasn't replaced, can be revived" with scenarios {
  earlier = each(
    "",
    "start ann get a",
    "start ann get a\nfinish ann",
    "start bob get a\nkill bob",
    "start ann get a\nkill ann\nstart ann get b",
    "start ann get a\nkill ann\nrevive ann\nfinish ann",
  )
  with_store("", () => {
    expect output("db run", "start ann put x 1\nkill ann") == "ann is killed\n"
    before = "put a 1\n{earlier}\n"
    outcome = run_command("db run", input: before + "revive ann\nput b 2")
    expect CommandResult { ..outcome, stdout: "" } == not_killed(before.lines().size + 1)
    expect output("db scan") == "a\t1\n"
  })
}

test "a name brings back the last worker that was killed under it" with scenarios {
  with_store("", () => {
    lines = "start w put a 1\nkill w\nstart w put b 2\nkill w\nrevive w\nfinish w"
    expect output("db run", lines).ends_with("w is revived\nw commits b = 2 in page 0\n")
    expect output("db scan") == "b\t2\n"
  })
}

test "a worker that's revived after its commit doesn't undo a later write" with scenarios {
  (request, commit) = each(("delete d", "delete"), ("batch delete d", "batch"))
  with_store("a b c d e f g", () => {
    lines = "delete c\nstart w {request}\nuntil w {commit}\nkill w\nput d new\nrevive w\nfinish w"
    expect output("db run", lines).ends_with("w has nothing more to do\n")
    expect output("db get d") == "new\n"
  })
}

const revival_example: Str = embed "../examples/revival.txt"

test "the example of a revival" with scenarios {
  with_store("", () => {
    expect output("db run", revival_example).lines() == [
      "ann goes down from page 2 to page 1",
      "ann is killed",
      "bob goes down from page 2 to page 1",
      "bob is killed",
      "ann is revived",
      "ann lands on removed page 1, and goes to page 0",
      "ann finds no c",
      "cat goes down from page 2 to page 3",
      "cat splits page 3, making page 1",
      "cat posts page 1 to page 2",
      "cat moves sideways from page 3 to page 1",
      "cat commits i = 9 in page 1",
      "bob is revived",
      "bob goes down from page 2 to page 0",
      "bob commits c = 30 in page 0",
      "finds c = 30",
    ]
  })
}
