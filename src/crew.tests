import ./helpers { Bench, bench_with, changes, requests }

// A search for "c" is about to visit page 1, which is then emptied and removed.
fn with_stranded_search() -> (Bench, WorkerId) {
  var bench = bench_with("a b c d e f g h")
  search = bench.paused(:get("c"), 1)
  for key in ["c", "d"] { _ = bench.perform(:delete(key)) }
  (bench, search)
}

test "a removed page isn't reused while a search is about to land on it" {
  var (bench, search) = with_stranded_search()
  expect changes(bench.perform(:put("i", "i")))[0] == :split(3, 4)
  expect bench.finish(search) == [:forwarded(1, 0), :found("c", none)]
}

test "a removed page is reused once the search for it has ended, or been killed" {
  var (bench, search) = with_stranded_search()
  if each(true, false) { _ = bench.finish(search) } else { bench.crew.kill(search) }
  expect changes(bench.perform(:put("i", "i")))[0] == :split(3, 1)
}

test "a search that began after a page's removal doesn't hold that page" {
  var (bench, search) = with_stranded_search()
  bench.crew.kill(search)
  _ = bench.paused(:get("c"), 1)
  expect changes(bench.perform(:put("i", "i")))[0] == :split(3, 1)
}

test "a queue of keys goes on reusing the same few pages" {
  var bench = bench_with("")
  for number in 0..2000 {
    _ = bench.perform(:put(number.zero_pad(4), ""))
    if number >= 20 { _ = bench.perform(:delete((number - 20).zero_pad(4))) }
  }

  expect bench.tree.meta.page_count <= 20
}

fn Bench.perform_all(edit self, words: Str) {
  for request in requests(words) { _ = @perform(request) }
}

test "a revived search lands on its removed page, and holds it again until then" {
  var (bench, search) = with_stranded_search()
  bench.crew.kill(search)
  bench.crew.revive(search)
  expect changes(bench.perform(:put("i", "i")))[0] == :split(3, 4)
  expect bench.finish(search) == [:forwarded(1, 0), :found("c", none)]
}

test "a revived worker goes on from the root if its page was reused" {
  (request, last) = each<(Request, Event)>(
    (:get("c"), :found("c", "v3")),
    (:put("c", "late"), :changed(:put(0, "c", "late"))),
    (:delete("c"), :changed(:delete(0, "c"))),
  )
  var bench = bench_with("a b c d e f g h")
  id = bench.paused(request, 1)
  bench.crew.kill(id)
  bench.perform_all("-c -d i c")
  expect bench.tree.page(1).low == "g"

  bench.crew.revive(id)
  expect bench.finish(id) == [:went_down(2, 0), last]
}

test "a revived worker goes on from the root if its page was reused and removed again" {
  var (bench, search) = with_stranded_search()
  bench.crew.kill(search)
  bench.perform_all("i c -g -h -i")
  expect bench.tree.page(1).state == :removed(3)

  bench.crew.revive(search)
  expect bench.finish(search) == [:went_down(2, 0), :found("c", "v1")]
}

test "a revived worker keeps its place on a page that was reused before it got there" {
  var bench = bench_with("a b c d e f g h")
  bench.perform_all("-c -d")
  writer = bench.paused(:put("i", "i"), 4)
  expect bench.crew.workers[writer].place?.page == 1

  bench.crew.kill(writer)
  bench.crew.revive(writer)
  expect bench.finish(writer) == [:changed(:put(1, "i", "i"))]
}

test "a revived worker whose parent was reused keeps its place, and finds the new one from the root" {
  var bench = bench_with("a b c d e")
  writer = bench.paused(:put("bb", "bb"), 1)
  bench.crew.kill(writer)
  bench.perform_all("-c -d -e c d e aa ab")
  expect bench.tree.meta.root == 2  // The old root was removed, and this one has its number.

  bench.crew.revive(writer)
  expect bench.finish(writer) == [
    :changed(:split(0, 3)),
    :restarted(0),
    :went_down(2, 0),
    :changed(:post(2, 0, 3)),
    :went_right(0, 3),
    :changed(:put(3, "bb", "bb")),
  ]
}
