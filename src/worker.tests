import ./page
import ./helpers { changes, finish, lookup, paused, perform, tree_with }

test "a split, its posting and the put are three steps" {
  var tree = tree_with("a b c d")
  expect changes(perform(edit tree, :put("e", "e")))
    == [:split(0, 1), :grow(2, 0, 1), :put(1, "e", "e")]

  _ = perform(edit tree, :put("f", "f"))
  expect changes(perform(edit tree, :put("g", "g")))
    == [:split(1, 3), :post(2, 1, 3), :put(3, "g", "g")]
}

test "a search moves sideways over an unfinished split, and leaves it alone" {
  var tree = tree_with("a b c d e f")
  _ = paused(edit tree, :put("g", "g"), 2)
  expect perform(edit tree, :get("f")) == [:went_down(2, 1), :went_right(1, 3), :found("f", "f")]
}

test "a paused search that arrives too far left moves sideways" {
  var tree = tree_with("a b c d e f")
  var search = paused(edit tree, :get("f"), 1)
  _ = perform(edit tree, :put("g", "g"))
  expect finish(edit search, edit tree) == [:went_right(1, 3), :found("f", "f")]
}

test "the next writer posts a split, and its author doesn't post it again" {
  var tree = tree_with("a b c d e f")
  var author = paused(edit tree, :put("g", "g"), 2)
  expect changes(perform(edit tree, :delete("c"))) == [:post(2, 1, 3), :delete(1, "c")]
  expect changes(finish(edit author, edit tree)) == [:put(3, "g", "g")]
}

test "a full parent is split, and that split is posted first" {
  var tree = tree_with("a b c d e f g h i j")
  expect changes(perform(edit tree, :put("k", "k")))
    == [:split(4, 5), :split(2, 6), :grow(7, 2, 6), :post(6, 4, 5), :put(5, "k", "k")]
}

test "a delete that empties a page detaches it, and then unlinks it" {
  var tree = tree_with("a b c d e f g")
  _ = perform(edit tree, :delete("c"))
  expect changes(perform(edit tree, :delete("d")))
    == [:delete(1, "d"), :detach(2, 0, 1), :unlink(0, 1)]
}

test "the next writer completes a removal, and a paused search goes to the heir" {
  var tree = tree_with("a b c d e f g")
  _ = perform(edit tree, :delete("c"))
  var search = paused(edit tree, :get("c"), 1)
  _ = paused(edit tree, :delete("d"), 3)
  expect changes(perform(edit tree, :put("c", "new"))) == [:unlink(0, 1), :put(0, "c", "new")]
  expect finish(edit search, edit tree) == [:forwarded(1, 0), :found("c", "new")]
}

test "a paused writer puts nothing in a page that's leaving" {
  var tree = tree_with("a b c d e f g")
  _ = perform(edit tree, :delete("c"))
  var writer = paused(edit tree, :put("c", "new"), 1)
  _ = paused(edit tree, :delete("d"), 3)
  expect changes(finish(edit writer, edit tree)) == [:unlink(0, 1), :put(0, "c", "new")]
}

test "an empty first child takes its neighbor's keys, and a root with one child goes" {
  var tree = tree_with("a b c d e")
  _ = perform(edit tree, :delete("a"))
  expect changes(perform(edit tree, :delete("b")))
    == [:delete(0, "b"), :detach(2, 0, 1), :unlink(0, 1), :shrink(2, 0)]
  expect perform(edit tree, :get("e")) == [:found("e", "e")]
}

test "a tall tree shrinks to one leaf as its keys are deleted" {
  var tree = Tree.new(4)
  for number in 0..200 { _ = perform(edit tree, :put(number.zero_pad(3), "")) }
  expect tree.page(tree.meta.root).level >= 4

  stride = each(1, 199, 77)
  for number in 0..200 {
    _ = perform(edit tree, :delete((number * stride % 200).zero_pad(3)))
  }

  expect tree.page(tree.meta.root) == page.first_leaf()
}

test "the tree acts as a map" (writes: List<(u8, Bool)>) {
  var tree = Tree.new(4), model = Map<Text, Text>()
  for index, (number, is_put) in writes {
    key = "{number % 40}"
    _ = perform(edit tree, if is_put { :put(key, "{index}") } else { :delete(key) })
    if is_put { model[key] = "{index}" } else { _ = model.swap_remove(key) }
  }

  for number in 0..40 {
    expect lookup(edit tree, "{number}") == model.get("{number}")
  }
}
