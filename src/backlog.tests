import ./helpers { keys_of, leaf_with }

fn waiting(words: Str) -> Backlog {
  var backlog = Backlog.new()
  backlog.add(helpers.writes(words))
  backlog
}

test "a key's last waiting write hides what its leaf has" {
  backlog = waiting("a -b -c c d -d")
  leaf = leaf_with("a b e", value: "old")
  expect ["a", "b", "c", "d", "e", "f"].map(key => backlog.value(leaf, key) else "-")
    == ["new", "-", "new", "-", "old", "-"]
  expect keys_of(backlog.up_to_date(leaf, "", none)) == "a c e"
}

test "a leaf only gets the writes in its own range" {
  var left = leaf_with("a b d e")
  right = left.split(1)
  expect keys_of(waiting("c -d f").up_to_date(left, "", "z")) == "a b c"
  expect keys_of(waiting("c -d f").up_to_date(right, "d", none)) == "e f"
  expect keys_of(waiting("-a aa c").up_to_date(left, "aa", "c")) == "a aa b"
  expect not waiting("d").waits_for(left) and not waiting("c").waits_for(right)
}

test "a delivery takes the writes nearest to a key, above it first" {
  leaf = leaf_with("a z")
  expect waiting("b c d e f").next_delivery(leaf, "c", 4) == Range { from: "c", before: "e" }
  expect waiting("b c d e f").next_delivery(leaf, "g", 4) == Range { from: "e", before: "g" }
  expect waiting("-a b c d z").next_delivery(leaf, "", 4) == Range { from: "", before: none }
  expect waiting("b").next_delivery(leaf_with("a c d e"), each("a", "c"), 4) is none
}

test "a delivery makes progress, fits its leaf and changes no answer" (
  writes: List<(u8, Bool)>,
  present: [u8; 4],
  near: u8,
) {
  var backlog =
    waiting(writes.map(((n, is_put)) => "{if is_put { "" } else { "-" }}{n % 10}").join(" "))
  var leaf = leaf_with(present.map(n => "{n % 10}").join(" "))
  if not backlog.waits_for(leaf) { return }

  range = backlog.next_delivery(leaf, "{near % 10}", 4) else {
    expect leaf.entries.size == 4
    return
  }

  (seen, size) = (backlog.up_to_date(leaf, "", none), backlog.size())
  backlog.write_to(edit leaf, range)
  backlog.remove(range)
  expect leaf.entries.size <= 4
    and backlog.size() < size
    and backlog.up_to_date(leaf, "", none) == seen
}
