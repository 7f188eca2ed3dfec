import server/scenarios
import ./main { output, with_store }

test "stress leaves unfinished work, which later runs and finish complete" with scenarios {
  seed = each(1..4)
  with_store("a z", () => {
    arguments = "db stress --seed {seed} --requests 800 --keys 50 --kill 8 --audit"
    for _ in 0..2 {
      report = output(arguments).lines().map(line => Text(line))
      expect report[0].starts_with("workers: 800 started") and report[4].starts_with("ok: ")
      expect report[3].starts_with("batches: ") and not report[3].contains(" 0 ")
      expect not report[1].contains(" 0 of them") and not report[2].contains(" 0 of them")
    }

    before = output("db scan")
    _ = output("db finish")
    expect output("db pending") == "nothing is unfinished\n" and output("db scan") == before
  })
}

test "a seed repeats a run of stress" with scenarios {
  with_store("", () => {
    expect output("twin create --page-keys 4") == ""
    options = "--requests 100 --keys {each(1, 30)} --trace"
    expect output("db stress {options}") == output("twin stress {options}")
  })
}
