import ./page
import ./helpers { batch_of, bench_with, changes }

test "a split, its posting and the put are three steps" {
  var bench = bench_with("a b c d")
  expect changes(bench.perform(:put("e", "e"))) == [:split(0, 1), :grow(2, 0, 1), :put(1, "e", "e")]

  _ = bench.perform(:put("f", "f"))
  expect changes(bench.perform(:put("g", "g"))) == [:split(1, 3), :post(2, 1, 3), :put(3, "g", "g")]
}

test "a search moves sideways over an unfinished split, and leaves it alone" {
  var bench = bench_with("a b c d e f")
  _ = bench.paused(:put("g", "g"), 2)
  expect bench.perform(:get("f")) == [:went_down(2, 1), :went_right(1, 3), :found("f", "f")]
}

test "a paused search that arrives too far left moves sideways" {
  var bench = bench_with("a b c d e f")
  search = bench.paused(:get("f"), 1)
  _ = bench.perform(:put("g", "g"))
  expect bench.finish(search) == [:went_right(1, 3), :found("f", "f")]
}

test "the next writer posts a split, and its author doesn't post it again" {
  var bench = bench_with("a b c d e f")
  author = bench.paused(:put("g", "g"), 2)
  expect changes(bench.perform(:delete("c"))) == [:post(2, 1, 3), :delete(1, "c")]
  expect changes(bench.finish(author)) == [:put(3, "g", "g")]
}

test "a full parent is split, and that split is posted first" {
  var bench = bench_with("a b c d e f g h i j")
  expect changes(bench.perform(:put("k", "k")))
    == [:split(4, 5), :split(2, 6), :grow(7, 2, 6), :post(6, 4, 5), :put(5, "k", "k")]
}

test "a delete that empties a page detaches it, and then unlinks it" {
  var bench = bench_with("a b c d e f g")
  _ = bench.perform(:delete("c"))
  expect changes(bench.perform(:delete("d"))) == [:delete(1, "d"), :detach(2, 0, 1), :unlink(0, 1)]
}

test "the next writer completes a removal, and a paused search goes to the heir" {
  var bench = bench_with("a b c d e f g")
  _ = bench.perform(:delete("c"))
  search = bench.paused(:get("c"), 1)
  _ = bench.paused(:delete("d"), 3)
  expect changes(bench.perform(:put("c", "new"))) == [:unlink(0, 1), :put(0, "c", "new")]
  expect bench.finish(search) == [:forwarded(1, 0), :found("c", "new")]
}

test "a paused writer puts nothing in a page that's leaving" {
  var bench = bench_with("a b c d e f g")
  _ = bench.perform(:delete("c"))
  writer = bench.paused(:put("c", "new"), 1)
  _ = bench.paused(:delete("d"), 3)
  expect changes(bench.finish(writer)) == [:unlink(0, 1), :put(0, "c", "new")]
}

test "an empty first child takes its neighbor's keys, and a root with one child goes" {
  var bench = bench_with("a b c d e")
  _ = bench.perform(:delete("a"))
  expect changes(bench.perform(:delete("b")))
    == [:delete(0, "b"), :detach(2, 0, 1), :unlink(0, 1), :shrink(2, 0)]
  expect bench.perform(:get("e")) == [:found("e", "e")]
}

test "a split isn't posted to a parent that was removed while its writer was paused" {
  var bench = bench_with("a b c d e")
  writer = bench.paused(:put("a", "new"), 1)
  for key in ["a", "b"] { _ = bench.perform(:delete(key)) }
  for key in ["f", "g", "ca", "cb"] { _ = bench.perform(:put(key, key)) }
  expect changes(bench.finish(writer)) == [:split(0, 5), :post(4, 0, 5), :put(0, "a", "new")]
}

test "a tall tree shrinks to one leaf as its keys are deleted" {
  var bench = bench_with("")
  for number in 0..200 { _ = bench.perform(:put(number.zero_pad(3), "")) }
  expect bench.tree.page(bench.tree.meta.root).level >= 4

  stride = each(1, 199, 77)
  for number in 0..200 {
    _ = bench.perform(:delete((number * stride % 200).zero_pad(3)))
  }

  expect bench.tree.page(bench.tree.meta.root) == page.first_leaf()
}

fn scanned_keys(events: [Event]) -> Text {
  var keys = List<Text>()
  for event in events {
    if event is :scanned(chunk) { keys.append(chunk.rows.map(((key, _)) => copy key)) }
  }

  keys.join(" ")
}

test "a scan reads from its first key, and stops before its last" {
  var bench = bench_with("a b c d e f g h")
  expect scanned_keys(bench.perform(:scan("", none))) == "a b c d e f g h"
  expect scanned_keys(bench.perform(:scan("b", "e"))) == "b c d"
  expect scanned_keys(bench.perform(:scan("cc", "ff"))) == "d e f"
  expect scanned_keys(bench.perform(:scan("f", "b"))) == ""
}

test "a paused scan finds keys that have moved to the left, and repeats none" {
  var bench = bench_with("a b c d e f g h")
  scan = bench.paused(:scan("", none), 2)  // It has read a and b.
  for key in ["a", "b"] { _ = bench.perform(:delete(key)) }
  _ = bench.perform(:put("a", "again"))
  expect scanned_keys(bench.finish(scan)) == "c d e f g h"
}

test "the tree acts as a map" (writes: List<(u8, Bool)>) {
  var bench = bench_with(""), model = Map<Text, Text>()
  for index, (number, is_put) in writes {
    key = "{number % 40}"
    _ = bench.perform(if is_put { :put(key, "{index}") } else { :delete(key) })
    if is_put { model[key] = "{index}" } else { _ = model.swap_remove(key) }
  }

  for number in 0..40 { expect bench.lookup("{number}") == model.get("{number}") }
}

test "reads see a batch's writes before they're delivered, and leave them waiting" {
  var bench = bench_with("a b c d e f")
  bench.abandon("a -b bb -e z")
  expect ["a", "b", "bb", "c", "z"].map(key => bench.lookup(key) else "-")
    == ["new", "-", "new", "c", "new"]
  expect scanned_keys(bench.perform(:scan("", none))) == "a bb c d f z"
  expect scanned_keys(bench.perform(:scan("b", "z"))) == "bb c d f"
  expect bench.tree.meta.backlog.size() == 5
}

test "a paused scan sees a batch's writes in the leaves that it has yet to read" {
  var bench = bench_with("a b c d e f")
  scan = bench.paused(:scan("", none), 2)  // It has read a and b.
  bench.abandon("aa -d z")
  expect scanned_keys(bench.finish(scan)) == "c e f z"
}

test "a writer delivers what's waiting for its leaf, so its own write isn't undone" {
  var bench = bench_with("a b c d e f")
  bench.abandon("a aa -b c")
  (request, value) = each<(Request, Text?)>((:put("aa", "later"), "later"), (:delete("aa"), none))
  _ = bench.perform(request)
  expect bench.tree.meta.backlog.size() == 1

  _ = bench.perform(:tidy("c"))
  expect bench.tree.meta.backlog.size() == 0 and bench.lookup("aa") == value
  expect bench.lookup("a") == "new" and bench.lookup("b") is none and bench.lookup("c") == "new"
}

test "a writer isn't held up by the rest of a large batch" {
  var bench = bench_with("")
  bench.abandon(List.filled_by(2000, number => number.zero_pad(4)).join(" "))
  key = each("", "0000", "1000", "1000x", "1999", "z")
  expect bench.perform(:put(key, "later")).size < 30 and bench.lookup(key) == "later"
}

test "a batch commits in one step, and its deliveries and splits are others" {
  var bench = bench_with("a b c")
  expect changes(bench.perform(batch_of("a=a d", "d e f")))
    is [:commit(_), :deliver(_, _), :split(_, _), :grow(_, _, _), :deliver(_, _)]
  expect bench.survey().keys == 6 and bench.survey().unfinished == []
}

test "a refused batch changes nothing, and says what's true in place of each false condition" {
  var bench = bench_with("a b c d e")
  expect bench.perform(batch_of("e z= a=a y a=b", "-e z a")) == [
    :refused([
      Condition { key: "e", value: "e" },
      Condition { key: "z", value: none },
      Condition { key: "a", value: "a" },
    ]),
  ]
}

test "a batch's conditions see an earlier one's writes, and its own writes replace them" {
  var bench = bench_with("a b")
  first = bench.paused(batch_of("a=a", "a -b c"), 1)
  expect bench.perform(batch_of("a=a", "-a")) is [:refused(_)]
  _ = bench.paused(batch_of("a=new b", "-a b"), 1)
  _ = bench.finish(first)
  expect scanned_keys(bench.perform(:scan("", none))) == "b c"
}

test "a batch that deletes every key shrinks a tall tree to one leaf" {
  var bench = bench_with("")
  keys = List.filled_by(200, number => (number * 77 % 200).zero_pad(3))
  if each(true, false) {
    _ = bench.perform(batch_of("", keys.join(" ")))
  } else {
    for key in keys { _ = bench.perform(:put(key, "")) }
  }

  _ = bench.perform(batch_of("", keys.map(key => "-{key}").join(" ")))
  expect bench.tree.page(bench.tree.meta.root) == page.first_leaf()
}

test "batches act as their writes do on a map, and complete all that they begin" (
  batches: List<List<(u8, u8, Bool)>>,
) {
  var bench = bench_with(""), model = Map<Text, Text>()
  for index, runs in batches {
    var writes = List<batch.Write>()
    for (first, count, is_put) in runs {
      for number in 0..Int(count % 30) {
        key = ((first + number) % 120).zero_pad(3)
        value = "{index} {writes.size}"
        writes.push(batch.Write { key, value: if is_put { value } else { none } })
        if is_put { model[key] = value } else { _ = model.swap_remove(key) }
      }
    }

    _ = bench.perform(:batch(Batch { writes }))
    expect bench.survey().keys == model.size

    // As after deletes, an empty page may have had no neighbor with room when the writer passed.
    expect bench.survey().unfinished.all(work => work.task is :remove(_))
  }

  for key, value in model { expect bench.lookup(key) == value }
}

test "a batch removes the pages that its deletes would, one at a time" (first: u8, count: u8) {
  var bench = bench_with(List.filled_by(100, n => (n * 37 % 100).zero_pad(2)).join(" "))
  var twin = copy bench
  doomed = List.filled_by(count % 100, n => (first % 100 + n).zero_pad(2)).sorted()
  _ = bench.perform(batch_of("", doomed.map(key => "-{key}").join(" ")))
  for key in doomed { _ = twin.perform(:delete(key)) }
  expect bench.survey() == twin.survey()
}
