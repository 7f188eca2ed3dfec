// Batches, through the real main. input.tests has those that can't be read.
import server/scenarios { CommandResult, run_command }
import ./main { output, tabbed, with_store }

fn with_accounts(scene: fn()) {
  with_store("", () => {
    puts = "jon ivy hal gus fay eve dan cat bob ann".words().map(name => "put\t{name}\t100\n")
    notes = tabbed(["put|memo|", `put|two words|a\tb\nc`])
    expect output("db batch", "absent\tann\n" + puts.join("") + notes) == ""
    scene()
  })
}

fn transfer() {
  input = tabbed([
    "put|ann|70", "put|jon|130", "expect|ann|100", "expect|jon|100", "expect|memo|", "",
    "delete|bob\r", "put|bob|5\r", "put|kim|1\r", "delete|kim\r", "delete|gus\r",
    "delete|nobody\r", "absent|kim\r",
  ])
  expect output("db batch", input) == ""
}

test "a batch's conditions are judged before its writes, and a key's last write wins"
    with scenarios {
  with_accounts(() => {
    transfer()
    expect output("db scan") == tabbed([
      "ann|70",
      "bob|5",
      "cat|100",
      "dan|100",
      "eve|100",
      "fay|100",
      "hal|100",
      "ivy|100",
      "jon|130",
      "memo|",
      `two words|a\tb\nc`,
    ])
    expect output("db pending") == "nothing is unfinished\n"
  })
}

test "a refused batch changes nothing, and prints the lines to retry with" with scenarios {
  with_accounts(() => {
    before = output("db scan")
    input = tabbed([
      "put|cat|0",
      "expect|ann|100",
      "expect|jon|99",
      "absent|memo",
      "put|zed|",
      "expect|zed|",
      "delete|dan",
      "expect|two words|abc",
    ])
    stdout = tabbed(["expect|jon|100", "expect|memo|", "absent|zed", `expect|two words|a\tb\nc`])
    expect run_command("db batch", input: input) == CommandResult { exit_code: 1, stdout }
    expect output("db batch", stdout) + output("db batch", "") == ""
    expect output("db scan") == before
  })
}

test "a script's batch is silent unless it's refused, and any word can be a key" with scenarios {
  with_accounts(() => {
    transfer()
    lines = """
      start w batch put ann 0 put zed 70
      kill w
      get ann
      get zed
      batch expect ann 70 put ann 60 put ivy 110
      batch expect cat 100 expect ann 70 absent jon put ann 50 put hal 120
      batch absent put put put delete
      batch absent 'two words' delete put
      get ann
      get ivy
      get hal
      get put
      """
    expect output("db run", lines).lines() == [
      "w is killed",
      "finds ann = 70",
      "finds no zed",
      "is refused at ann",
      "is refused at 'two words'",
      "finds ann = 60",
      "finds ivy = 110",
      "finds hal = 100",
      "finds put = delete",
    ]
    expect output("db batch", tabbed([
      "expect|ann|60", "expect|put|delete", "absent|gus", "absent|",
    ])) == ""
    expect output("db run", "batch\nstart w batch\nfinish w") == "w commits a batch\n"
  })
}

test "any condition's line is read back as that condition" (condition: Condition) {
  var read_back = Batch {}
  fields = rows.fields(condition.line().trim_suffix("\n")) else panic("it has no bad escape")
  expect read_back.add(fields) == fields.size and read_back == Batch { conditions: [condition] }
}
