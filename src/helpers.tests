// Ways to set up a tree in memory, and to run workers on it.
import ./tree { Step, Tree }
import ./worker { Event, Request, Worker }

// Runs a worker to its end, and returns all that it did.
pub fn finish(edit runner: Worker, edit tree: Tree) -> List<Event> {
  var events = List<Event>()
  while not runner.is_done { events.push(runner.step(edit tree)) }
  events
}

pub fn perform(edit tree: Tree, request: Request) -> List<Event> {
  var runner = Worker.new(request)
  finish(edit runner, edit tree)
}

// Returns a worker that has taken this many steps.
pub fn paused(edit tree: Tree, request: Request, steps: Int) -> Worker {
  var runner = Worker.new(request)
  for _ in 0..steps { _ = runner.step(edit tree) }
  runner
}

pub fn changes(events: [Event]) -> List<Step> {
  events.filter_map(event => if event is :changed(step) { some(copy step) } else { none })
}

pub fn lookup(edit tree: Tree, key: Str) -> Text? {
  some(:found(_, value)) = perform(edit tree, :get(key)).last() else panic("a get has an answer")
  value
}

// Each page holds up to four keys, and each key is its own value.
pub fn tree_with(keys: Str) -> Tree {
  var tree = Tree.new(4)
  for key in keys.words() { _ = perform(edit tree, :put(key, key)) }
  tree
}
