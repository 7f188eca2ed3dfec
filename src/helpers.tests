// Ways to set up a page or a tree in memory, and to run workers on it.
import ./audit { Survey }
import ./batch { Batch, Condition, Write }
import ./crew { Crew, WorkerId }
import ./page { Entry, Page }
import ./referee { Referee }
import ./tree { Step, Tree }
import ./worker { Event, Request }

// With no `value`, the key "a" has "a!", and so on.
pub fn leaf_with(keys: Str, value: Text? = none) -> Page {
  var leaf = page.first_leaf()
  for key in keys.words() {
    leaf.put(Entry { key, content: :value(value else "{key}!") })
  }

  leaf
}

pub fn keys_of(here: Page) -> Text { here.entries.map(entry => copy entry.key).join(" ") }

pub data Bench { tree: Tree, crew: Crew = Crew.new() }

pub fn Bench.step(edit self, id: WorkerId) -> Event { @crew.step(id, edit @tree) }

pub fn Bench.watched_step(edit self, id: WorkerId, edit watcher: Referee) -> Event {
  request = @crew.workers[id].request
  event = @step(id)
  watcher.observe(request, event, @crew)
  event
}

// Runs a worker to its end, and returns all that it did.
pub fn Bench.finish(edit self, id: WorkerId) -> List<Event> {
  var events = List<Event>()
  while @crew.workers.has(id) { events.push(@step(id)) }
  events
}

pub fn Bench.perform(edit self, request: Request) -> List<Event> { @finish(@crew.start(request)) }

// Starts a worker, and pauses it after this many steps.
pub fn Bench.paused(edit self, request: Request, steps: Int) -> WorkerId {
  id = @crew.start(request)
  for _ in 0..steps { _ = @step(id) }
  id
}

pub fn Bench.lookup(edit self, key: Str) -> Text? {
  some(:found(_, value)) = @perform(:get(key)).last() else panic("a get has an answer")
  value
}

pub fn changes(events: [Event]) -> List<Step> {
  events.filter_map(event => if event is :changed(step) { some(copy step) } else { none })
}

// Each page holds up to four keys, and each key is its own value.
pub fn bench_with(keys: Str) -> Bench {
  var bench = Bench { tree: Tree.new(4) }
  for key in keys.words() { _ = bench.perform(:put(key, key)) }
  bench
}

pub fn Bench.survey(self) -> Survey {
  audit.survey(@tree.meta, id => @tree.page(id), (_, _) => {})
}

// Reads "a" as a put, "-a" as a delete, "?a" as a get and "a.." as a scan. Each put has a value of
// its own.
pub fn requests(words: Str) -> List<Request> {
  var all = List<Request>()
  for word in words.words() { all.push(request_for(word, "v{all.size}")) }
  all
}

fn request_for(word: Str, value: Str) -> Request {
  if word.strip_prefix("-") is some(key) { return :delete(key) }
  if word.strip_prefix("?") is some(key) { return :get(key) }
  if word.strip_suffix("..") is some(key) { return :scan(key, none) }

  :put(word, value)
}

// Reads "a" as a put of the value "new", and "-a" as a delete.
pub fn writes(words: Str) -> List<Write> {
  words.words().map(word => if word.strip_prefix("-") is some(key) {
    Write { key, value: none }
  } else {
    Write { key: word, value: "new" }
  })
}

// Among the conditions, "a=1" expects a value, and "a" expects the key to be absent.
pub fn batch_of(conditions: Str, written: Str) -> Request {
  :batch(Batch {
    conditions: conditions.words().map(word => {
      (key, value) = word.cut('=')
      Condition { key, value: value.map(text => Text(text)) }
    }),
    writes: writes(written),
  })
}

// Leaves the tree as a batch does that's killed just after its commit.
pub fn Bench.abandon(edit self, words: Str) {
  id = @crew.start(batch_of("", words))
  while @step(id) is not :changed(:commit(_)) {}
  @crew.kill(id)
}
