import ./helpers { Bench, bench_with }

test "a survey counts what's in the tree" {
  expect bench_with("").survey() == Survey { levels: 1, pages: 1 }
  expect bench_with("a b c d e f g").survey() == Survey { levels: 2, keys: 7, pages: 4 }
}

test "a survey lists a split until it's posted" {
  var bench = bench_with("a b c d e f")
  writer = bench.paused(:put("g", "g"), 2)
  expect bench.survey().unfinished == [Unfinished { task: :post(1, 3), key: "e" }]
  _ = bench.step(writer)
  expect bench.survey().unfinished == []
}

test "a survey lists each stage of a removal" {
  var bench = bench_with("a b c d e f g")
  _ = bench.perform(:delete("c"))
  writer = bench.paused(:delete("d"), 2)
  expect bench.survey().unfinished == [Unfinished { task: :remove(1), key: "c" }]
  _ = bench.step(writer)
  expect bench.survey().unfinished == [Unfinished { task: :unlink(0, 1), key: "c" }]
  _ = bench.step(writer)
  expect bench.survey() == Survey { levels: 2, keys: 5, pages: 3 }
}

// Surveys the tree with one of its pages swapped for another.
fn Bench.survey_with(self, swapped: PageId, other: Page) -> Survey {
  survey(@tree.meta, id => if id == swapped { other } else { @tree.page(id) }, (_, _) => {})
}

test "a survey finds a parent that lacks a child, or has one too early" {
  var bench = bench_with("a b c d e f")
  writer = bench.paused(:put("g", "g"), 2)
  before = copy bench
  _ = bench.step(writer)
  expect bench.survey_with(2, before.tree.page(2)) fails Flaw { page: 3, problem: :not_posted_once }
  expect before.survey_with(2, bench.tree.page(2)) fails Flaw { page: 3, problem: :not_posted_once }
}

test "a survey finds a page that's out of place, or lost" {
  bench = bench_with("a b c d e f g")
  expect bench.survey_with(1, bench.tree.page(3)) fails Flaw { page: 1, problem: :wrong_range }
  expect bench.survey_with(1, bench.tree.page(2)) fails Flaw { page: 1, problem: :wrong_level }

  meta = Meta { ..bench.tree.meta, page_count: 5 }
  expect survey(meta, id => bench.tree.page(id), (_, _) => {}) fails Flaw {
    page: 4,
    problem: :lost,
  }
}

test "a survey counts a batch's keys, and lists its writes until they're delivered" {
  var bench = bench_with("a b c d e")
  bench.abandon("a -b -bb x y")
  unfinished: List<Unfinished> = [Unfinished { task: :deliver(5, "y"), key: "a" }]
  expect bench.survey() == Survey { levels: 2, keys: 6, pages: 3, unfinished }
  for key in ["a", "x", "y"] { _ = bench.perform(:tidy(key)) }
  expect bench.survey() == Survey { levels: 2, keys: 6, pages: 4 }
}
