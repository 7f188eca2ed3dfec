import random
import ./page
import ./batch { Batch, Write }
import ./crew { WorkerId }
import ./helpers { Bench, batch_of, bench_with }
import ./worker { Place, Request }

// A tree whose every step is watched.
data Game {
  bench: Bench,
  referee: Referee,
  killed: Map<WorkerId, Comeback> = Map(),
  has_committed: Set<WorkerId> = Set(),
}

// How a killed worker has to come back, if it's revived now.
data Comeback { request: Request, place: Place? }

fn game_with(keys: Str, deleted: Str = "") -> Game {
  var bench = bench_with(keys), committed = SortedMap<Text, Text>()
  for key in keys.words() { _ = committed.put(key, key) }
  for key in deleted.words() {
    _ = bench.perform(:delete(key))
    _ = committed.remove(key)
  }

  Game { referee: Referee.new(committed, bench.survey()), bench }
}

fn Game.step(edit self, id: WorkerId) {
  event = @bench.watched_step(id, edit @referee)
  if event is :changed(:put(_, _, _) | :delete(_, _) | :commit(_)) {
    expect not @has_committed.has(id)
    @has_committed.add(id)
  }

  if event.new_page() is some(added) { @take_from_killed(added) }
  if event is :changed(_) {
    @referee.check_survey(@bench.survey())
    for key in @referee.committed.keys() {
      expect @bench.lookup(key) == @referee.committed.get(key)
    }
  }
}

fn Game.take_from_killed(edit self, reused: PageId) {
  for id in @killed.keys() {
    place = @killed[id].place else continue
    if place.parent == reused { @killed[id].place = Place { ..place, parent: none } }
    if place.page == reused { @killed[id].place = none }
  }
}

fn Game.comeback(self, id: WorkerId) -> Comeback {
  runner = @bench.crew.workers[id]
  Comeback { request: runner.request, place: runner.place }
}

fn Game.kill(edit self, id: WorkerId) {
  @killed[id] = @comeback(id)
  @bench.crew.kill(id)
}

fn Game.revive(edit self, id: WorkerId) {
  @bench.crew.revive(id)
  expect @killed.swap_remove(id) == @comeback(id)
}

fn Game.fingerprint(self) -> Text {
  meta = @bench.tree.meta
  var text = "{meta.root} {meta.free.map(removal => removal)} {meta.backlog.size()}"
  var from = ""
  while meta.backlog.next_key(from) is some(key) {
    text.add("{key}={meta.backlog.value(page.first_leaf(), key) else "-"} ")
    from = "{key}\u{0}"
  }

  for id in 0..meta.page_count {
    here = @bench.tree.page(id)
    text.add("{here.state} {here.right?.page else -1} {here.entries}")
  }

  for id in (@bench.crew.workers.keys() + @killed.keys()).sorted() {
    runner = @killed.get(id) else @comeback(id)
    text.add(
      "{id} {@killed.has(id)} {runner.request.key()} {runner.request is :tidy(_) | :sweep(_, _)}"
    )
    if runner.place is some(place) {
      text.add("{place.page} {place.parent else -1} {place.since}")
    }
  }

  text
}

// However the others were left, a worker neither waits for them nor goes round in circles.
fn expect_to_end_alone(take bench: Bench, id: WorkerId) {
  for _ in 0..100 {
    if bench.crew.workers.has(id) { _ = bench.step(id) }
  }

  expect not bench.crew.workers.has(id)
}

// Tries every order of the workers' steps, with any of them killed and revived at any points.
fn explore(take start: Game, requests: [Request]) {
  for request in requests { _ = start.bench.crew.start(request) }
  var seen = Set<Text>(), waiting: List<Game> = [start]
  while waiting.pop() is some(game) {
    var nexts = List<Game>()
    for id, _ in game.bench.crew.workers {
      expect_to_end_alone(game.bench, id)
      var stepped = copy game, killed = copy game
      stepped.step(id)
      killed.kill(id)
      nexts.append([stepped, killed])
    }

    for id, _ in game.killed {
      var revived = copy game
      revived.revive(id)
      nexts.push(revived)
    }

    for next in take nexts {
      fingerprint = next.fingerprint()
      if not seen.has(fingerprint) {
        seen.add(fingerprint)
        waiting.push(next)
      }
    }
  }
}

test "every interleaving of two writers who split the root, and a search" {
  explore(game_with("a b c d"), [:put("e", "1"), :put("aa", "2"), :get("d")])
}

test "every interleaving of a split that climbs to the root, a delete and a scan" {
  explore(game_with("a b c d e f g h i j"), [:put("k", "1"), :delete("j"), :scan("e", none)])
}

test "every interleaving of a removal, a split that wants its page, and a search" {
  explore(game_with("a b c d e f g h", deleted: "c"), [:delete("d"), :put("i", "1"), :get("d")])
}

test "every interleaving of two removals that shrink the root, and a put" {
  explore(game_with("a b c d e f g", deleted: "a c"), [:delete("b"), :delete("d"), :put("c", "1")])
}

test "every interleaving of a branch's removal, a put and a scan" {
  explore(game_with("a b c d e f g h i j k", deleted: "a b c"), [
    :delete("d"),
    :put("b", "1"),
    :scan("", "g"),
  ])
}

test "every interleaving of a batch that splits, a later put and a scan" {
  explore(game_with("a b c d"), [batch_of("a=a", "-a bb e f"), :put("e", "1"), :scan("", none)])
}

test "every interleaving of a batch that empties pages, a delete and a search" {
  explore(game_with("a b c d e f g"), [batch_of("d=d", "-a -b -c -d"), :delete("d"), :get("c")])
}

test "every interleaving of two batches that expect the same value, and a put" {
  explore(game_with("a b c d e"), [
    batch_of("a=a", "a -e"),
    batch_of("a=a f", "-a f"),
    :put("f", "1"),
  ])
}

fn Game.take_turn(edit self, edit rng: random.Rng) {
  // The first worker seldom gets a turn, so much changes while it's paused.
  ids = @bench.crew.workers.keys()
  id = ids[max(rng.below(ids.size), rng.below(ids.size))]
  if rng.below(30) == 0 { @kill(id) } else { @step(id) }

  // Fewer are revived than killed, so some stay away for long enough to lose their pages.
  if rng.below(60) == 0 and rng.choice(@killed.keys()) is some(woken) { @revive(woken) }
}

test "many workers, some of them killed and revived, keep every promise" (seed: u32) {
  var game = game_with(""), rng = random.new(seed)
  for turn in 0..1500 {
    if game.bench.crew.workers.size < 6 {
      key = "{rng.below(60)}"
      is_growing = turn % 750 < 400
      _ = game.bench.crew.start(match rng.below(10) {
        0 => :get(key)
        1 => :scan(key, none)
        else => if is_growing { :put(key, "{turn}") } else { :delete(key) }
      })
    }

    game.take_turn(edit rng)
  }
}

test "many workers and batches, some of them killed and revived, keep every promise" (seed: u32) {
  var game = game_with(""), rng = random.new(seed)
  for turn in 0..800 {
    if game.bench.crew.workers.size < 6 {
      first = rng.below(40)
      key = first.zero_pad(2)
      is_growing = turn % 400 < 200
      writes = List.filled_by(rng.below(12), at => Write {
        key: (first + at).zero_pad(2),
        value: if is_growing or rng.below(8) == 0 { "{turn}" } else { none },
      })

      condition = Condition { key, value: game.referee.committed.get(key) }
      _ = game.bench.crew.start(match rng.below(6) {
        0 => :scan(key, none)
        1 => :put(key, "{turn}")
        2 => :delete(key)
        3 => :batch(Batch { writes })
        else => :batch(Batch { conditions: [condition], writes })
      })
    }

    game.take_turn(edit rng)
  }
}

test "the referee objects to a wrong verdict on a batch" {
  var game = game_with("a b")
  (request, event) = each<(Request, Event)>(
    (batch_of("a=b", ""), :changed(:commit([]))),
    (batch_of("a=a", "b"), :changed(:commit([]))),
    (batch_of("a=a", ""), :refused([Condition { key: "a", value: "a" }])),
    (batch_of("a b", ""), :refused([Condition { key: "a", value: "a" }])),
  )
  expect game.referee.observe(request, event, game.bench.crew) fails Violation.wrong_verdict
}

// Shows the referee a step that nobody took. Only a batch's verdict depends on the request.
fn Game.pretend(edit self, event: Event) { @referee.observe(:tidy(""), event, @bench.crew) }

test "the referee objects to a lost key, a second posting and an early reuse" {
  var game = game_with("a b c d e")
  _ = game.bench.paused(:get("e"), 1)
  expect game.pretend(:found("a", none)) fails Violation.wrong_answer("a")
  expect game.pretend(:changed(:post(2, 0, 1))) fails Violation.not_posted_once(1)
  expect game.pretend(:changed(:split(0, 1))) fails Violation.reused_early(1)
}

test "the referee objects to an old value, and to a scan or a survey that leaves something out" {
  var game = game_with("a b c d e")
  game.pretend(:changed(:put(0, "a", "new")))
  expect game.pretend(:found("a", "a")) fails Violation.wrong_answer("a")
  expect game.pretend(:changed(:delete(0, "z"))) fails Violation.wrong_answer("z")

  chunk = Chunk { from: "c", before: none, rows: [("c", "c"), ("e", "e")], next: none }
  expect game.pretend(:scanned(chunk)) fails Violation.wrong_answer("c")

  survey = game.bench.survey()
  expect game.referee.check_survey(Survey { ..survey, keys: 4 }) fails Violation.wrong_key_count
  game.pretend(:changed(:split(1, 3)))
  expect game.referee.check_survey(survey) fails Violation.not_posted_once(3)
}

test "the referee objects to the reuse of a worker's parent, or of its page's heir" {
  var game = game_with("a b c d e")
  _ = game.bench.paused(:get("e"), 1)
  game.pretend(:changed(:unlink(0, 1)))
  id = each(0, 2)
  expect game.pretend(:changed(:split(5, id))) fails Violation.reused_early(id)
}
