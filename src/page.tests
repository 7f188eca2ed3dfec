import ./helpers { keys_of, leaf_with }

test "a page keeps one entry for each key, in order" {
  var leaf = leaf_with("c a b a")
  expect keys_of(leaf) == "a b c" and leaf.find("b") == 1 and leaf.value(1) == "b!"

  leaf.delete("b")
  leaf.delete("z")
  expect keys_of(leaf) == "a c" and leaf.find("b") is none
}

test "after a split, the upper keys are reached by moving sideways" {
  var left = leaf_with("a b c d")
  right = left.split(7)
  expect keys_of(left) == "a b" and keys_of(right) == "c d"
  expect left.sideways("bz") is none and left.sideways("c") == 7
  expect right.covers("c") and right.covers("zzz") and not right.covers("bz")
}

test "a parent leads to the new page only once the split is posted" {
  var left = leaf_with("a b c d"), parent = root_above(0, 0)
  _ = left.split(7)
  expect parent.child_for("d") == 0 and left.state == :splitting

  parent.post(edit left)
  expect parent.child_for("") == 0 and parent.child_for("bz") == 0
  expect parent.child_for("c") == 7 and parent.child_for("d") == 7 and left.state == :settled
}

test "a saved page is refused if its keys are out of order, or outside its limits" {
  (keys, is_valid) =
    each(("b c", true), ("", true), ("c b", false), ("b b", false), ("a c", false), ("b d", false))
  entries = keys.words().map(key => Entry { key, content: :value("") })
  right = Link { limit: "d", page: 1 }
  saved = SavedPage { level: 0, low: "b", right, entries, state: :settled }
  expect (Page.from_stand_in(saved) is not none) == is_valid
}
