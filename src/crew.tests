import ./helpers { Bench, bench_with, changes }

// A search for "c" is about to visit page 1, which is then emptied and removed.
fn with_stranded_search() -> (Bench, WorkerId) {
  var bench = bench_with("a b c d e f g h")
  search = bench.paused(:get("c"), 1)
  for key in ["c", "d"] { _ = bench.perform(:delete(key)) }
  (bench, search)
}

test "a removed page isn't reused while a search is about to land on it" {
  var (bench, search) = with_stranded_search()
  expect changes(bench.perform(:put("i", "i")))[0] == :split(3, 4)
  expect bench.finish(search) == [:forwarded(1, 0), :found("c", none)]
}

test "it's reused once the search has ended, or been killed" {
  var (bench, search) = with_stranded_search()
  if each(true, false) { _ = bench.finish(search) } else { bench.crew.kill(search) }
  expect changes(bench.perform(:put("i", "i")))[0] == :split(3, 1)
}

test "a search that began after the removal doesn't hold the page" {
  var (bench, search) = with_stranded_search()
  bench.crew.kill(search)
  _ = bench.paused(:get("c"), 1)
  expect changes(bench.perform(:put("i", "i")))[0] == :split(3, 1)
}

test "a queue of keys goes on reusing the same few pages" {
  var bench = bench_with("")
  for number in 0..2000 {
    _ = bench.perform(:put(number.zero_pad(4), ""))
    if number >= 20 { _ = bench.perform(:delete((number - 20).zero_pad(4))) }
  }

  expect bench.tree.meta.page_count <= 20
}
