// Interleaves and kills workers at random, while the referee watches every step.
import cli
import random
import sorted { SortedMap }
import ./batch { Batch, Condition, Write }
import ./crew { WorkerId }
import ./inspect
import ./page { PageId }
import ./referee { Referee, Violation }
import ./store { Store }
import ./wording
import ./worker { Event, Request }

pub type Positive = Int where it >= 1, "must be at least 1"
pub type Percent = Int where 0 <= it <= 100, "must be from 0 to 100"

pub data Options {
  seed: Int = 1,          // the same seed repeats a run on the same store
  requests: Size = 2000,  // how many workers to start in all
  workers: Positive = 8,  // how many are under way at once
  keys: Positive = 200,   // how many keys to use, such as k000 to k199, or k0 to k9
  kill: Percent = 5,      // the chance that a worker is killed in place of taking a step
  trace: Bool,            // print every step
  audit: Bool,            // after every change, check the whole tree and search for every key
}

pub Options is cli.Cli {
  seed as "--seed N"
  requests as "--requests N"
  workers as "--workers N"
  keys as "--keys N"
  kill as "--kill PERCENT"
}

// A worker that's under way. Workers are numbered from 1 in the output.
data Runner { id: WorkerId, number: Int, request: Request }

// Counts one kind of work that takes two steps, and remembers who began each piece of it.
type Tally {
  begun: Int = 0,
  completed: Int = 0,
  by_others: Int = 0,
  authors: Map<PageId, Int> = Map(),
}

fn Tally.begin(edit self, id: PageId, runner: Runner) {
  @begun += 1
  @authors[id] = runner.number
}

fn Tally.complete(edit self, id: PageId, runner: Runner) {
  @completed += 1
  if @authors.swap_remove(id) != runner.number { @by_others += 1 }
}

fn Tally.summary(self) -> Text {
  "{@begun} begun, {@completed} completed, {@by_others} of them by another worker"
}

type Trial {
  options: Options,
  rng: random.Rng,
  referee: Referee,
  runners: List<Runner> = [],
  started: Int = 0,
  steps: Int = 0,
  killed: Int = 0,
  batches_committed: Int = 0,
  batches_refused: Int = 0,
  splits: Tally = Tally {},
  removals: Tally = Tally {},
}

pub fn run(edit opened: Store, options: Options) {
  referee = Referee.new(contents(edit opened), opened.survey())
  var trial = Trial { options, rng: random.new(options.seed), referee }
  while trial.started < options.requests or not trial.runners.is_empty() {
    if trial.started < options.requests and trial.runners.size < options.workers {
      trial.start_worker(edit opened)
    } else {
      trial.take_turn(edit opened)
    }
  }

  trial.audit(edit opened)
  Console.print("workers: {trial.started} started, {trial.killed} killed, {trial.steps} steps")
  Console.print("splits: {trial.splits.summary()}")
  Console.print("removals: {trial.removals.summary()}")
  Console.print("batches: {trial.batches_committed} committed, {trial.batches_refused} refused")
  inspect.check(opened)
  inspect.pending(opened)
}

fn contents(edit opened: Store) -> SortedMap<Text, Text> {
  var all = SortedMap<Text, Text>()
  opened.perform(:scan("", none), event => {
    if event is :scanned(chunk) {
      for (key, value) in chunk.rows { _ = all.put(key, value) }
    }
  })

  all
}

fn Trial.start_worker(edit self, edit opened: Store) {
  request = @next_request()
  @started += 1
  if @options.trace {
    Console.print("w{@started} starts to {wording.of_request(request)}")
  }

  @runners.push(Runner { id: opened.start(request), number: @started, request })
}

// The load comes in waves, since an even mix would seldom empty a page. It scatters puts for a
// while, and then deletes the keys in order.
fn Trial.next_request(edit self) -> Request {
  is_deleting = @started / @options.keys % 4 >= 2
  index = if is_deleting { @started % @options.keys } else { @rng.below(@options.keys) }
  key = @key(index)
  match @rng.below(23) {
    0 | 1 => :get(key)
    2 => :scan(key, @key(min(index, @options.keys - 20) + 19))
    3 => if is_deleting { :put(key, "v{@started}") } else { :delete(key) }
    4..=6 => :batch(@next_batch(index, is_deleting))
    else => if is_deleting { :delete(key) } else { :put(key, "v{@started}") }
  }
}

// Its conditions are mostly true as it starts, and other workers may then make them false.
fn Trial.next_batch(edit self, index: Int, is_deleting: Bool) -> Batch {
  var drawn = Batch {}
  for at in 0..@rng.below(10) {
    is_delete = (@rng.below(8) == 0) != is_deleting
    drawn.writes.push(Write {
      key: @key_near(index),
      value: if is_delete { none } else { "v{@started}.{at}" },
    })
  }

  for _ in 0..@rng.below(3) {
    key = @key_near(index)
    value: Text? = match @rng.below(10) {
      0 => none
      1 => ""
      else => @referee.committed.get(key)
    }

    drawn.conditions.push(Condition { key, value })
  }

  drawn
}

fn Trial.key_near(edit self, index: Int) -> Text { @key(index - @rng.below(min(index + 1, 12))) }

fn Trial.key(self, index: Int) -> Text { "k" + index.zero_pad("{@options.keys - 1}".size) }

fn Trial.take_turn(edit self, edit opened: Store) {
  // Turns are uneven, so that some workers stay paused while the tree changes a lot.
  at = max(@rng.below(@runners.size), @rng.below(@runners.size))
  runner = @runners[at]
  if @rng.below(100) < @options.kill {
    opened.kill(runner.id)
    opened.forget(runner.id)
    @killed += 1
    if @options.trace { Console.print("w{runner.number} is killed") }
  } else {
    event = opened.step(runner.id)
    if @options.trace { Console.print("w{runner.number} {wording.of_event(event)}") }
    @referee.observe(runner.request, event, opened.crew)
    @count(event, runner)
    if @options.audit and event is :changed(_) { @audit(edit opened) }
  }

  if not opened.crew.workers.has(runner.id) { _ = @runners.remove(at) }
}

fn Trial.count(edit self, event: Event, runner: Runner) {
  @steps += 1
  if event is :refused(_) { @batches_refused += 1 }
  :changed(step) = event else return
  match step {
    :split(_, right) => @splits.begin(right, runner)
    :post(_, _, right) | :grow(_, _, right) => @splits.complete(right, runner)
    :detach(_, _, right) => @removals.begin(right, runner)
    :unlink(_, right) => @removals.complete(right, runner)
    :commit(_) => @batches_committed += 1
    :put(_, _, _) | :delete(_, _) | :shrink(_, _) | :deliver(_, _) => {}
  }
}

fn Trial.audit(self, edit opened: Store) {
  @referee.check_survey(opened.survey())
  for (key, value) in @referee.committed.pairs() {
    if opened.get(key) != value { fail Violation.wrong_answer(key) }
  }
}
