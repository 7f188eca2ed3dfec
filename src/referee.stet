// Watches what workers do, and fails if that breaks a promise about keys, batches, splits or reuse.
// It keeps its own record of what has happened, and doesn't look at pages or at how workers decide.
import sorted { SortedMap }
import ./audit { Survey }
import ./batch { Condition }
import ./crew { Crew }
import ./page { PageId }
import ./tree { Step }
import ./worker { Chunk, Event, Request }

pub type Violation =
  | wrong_answer(key: Text)
  | wrong_key_count
  | wrong_verdict
  | not_posted_once(PageId)
  | reused_early(PageId)

pub Violation is Shown {
  fn text(self) -> Text {
    match self {
      :wrong_answer(key) => "the answer for {key} isn't what was committed"
      :wrong_key_count => "the tree doesn't have as many keys as were committed"
      :wrong_verdict => "a batch wasn't committed or refused as it should have been"
      :not_posted_once(id) => "the split that made page {id} wasn't posted exactly once"
      :reused_early(id) => "page {id} was reused while a worker could still land on it"
    }
  }
}

pub type Referee {
  pub readonly committed: SortedMap<Text, Text>,
  unposted: Set<PageId>,  // the new page of each unfinished split
  heirs: Map<PageId, PageId> = Map(),
}

// Begins watching a tree that has these keys, and on which no worker is under way.
pub fn Referee.new(take committed: SortedMap<Text, Text>, survey: Survey) -> Referee {
  Referee { committed, unposted: unposted_pages(survey) }
}

fn unposted_pages(survey: Survey) -> Set<PageId> {
  var pages = Set<PageId>()
  for work in survey.unfinished {
    if work.task is :post(_, right) { pages.add(right) }
  }

  pages
}

// Call this after every step of every worker, with the request that it had before or began with.
pub fn Referee.observe(edit self, request: Request, event: Event, workers: Crew) {
  if event.new_page() is some(id) { @check_reuse(id, workers) }

  match event {
    :changed(step) => {
      if step is :commit(_) { @check_verdict(request, event) }
      @record(step)
    }
    :refused(_) => @check_verdict(request, event)
    :found(key, value) => if @committed.get(key) != value { fail Violation.wrong_answer(key) }
    :scanned(chunk) => @check_chunk(chunk)
    :went_down(_, _) | :went_right(_, _) | :forwarded(_, _) | :restarted(_) => {}
    :turned_to(_) | :tidied => {}
  }
}

pub fn Referee.check_survey(self, survey: Survey) {
  if survey.keys != @committed.size { fail Violation.wrong_key_count }

  listed = unposted_pages(survey)
  for id in listed.union(@unposted) {
    if listed.has(id) != @unposted.has(id) { fail Violation.not_posted_once(id) }
  }
}

fn Referee.record(edit self, step: Step) {
  match step {
    :put(_, key, value) => _ = @committed.put(key, value)
    :delete(_, key) => if @committed.remove(key) is none { fail Violation.wrong_answer(key) }
    :split(_, right) => @unposted.add(right)
    :post(_, _, right) | :grow(_, _, right) => {
      if not @unposted.has(right) { fail Violation.not_posted_once(right) }
      _ = @unposted.swap_remove(right)
    }
    :unlink(heir, removed) | :shrink(removed, heir) => @heirs[removed] = heir
    :commit(writes) => for write in writes {
      _ = if write.value is some(value) {
        @committed.put(write.key, value)
      } else {
        @committed.remove(write.key)
      }
    }
    :detach(_, _, _) | :deliver(_, _) => {}
  }
}

fn Referee.check_verdict(self, request: Request, event: Event) {
  :batch(wanted) = request else fail Violation.wrong_verdict
  corrections = wanted.conditions
    .filter(condition => @committed.get(condition.key) != condition.value)
    .map(wrong => Condition { key: wrong.key, value: @committed.get(wrong.key) })
  due: Event = if corrections.is_empty() {
    :changed(:commit(wanted.writes))
  } else {
    :refused(corrections)
  }

  if event != due { fail Violation.wrong_verdict }
}

fn Referee.check_chunk(self, chunk: Chunk) {
  var range = @committed.iter().at_least(chunk.from)
  if chunk.before is some(limit) { range = range.less_than(limit) }
  if chunk.rows != range.map((key, value) => (copy key, copy value)) {
    fail Violation.wrong_answer(chunk.from)
  }
}

fn Referee.check_reuse(edit self, id: PageId, workers: Crew) {
  for _, runner in workers.workers {
    place = runner.place else continue
    if place.parent == id or @leads_to(place.page, id) { fail Violation.reused_early(id) }
  }

  _ = @heirs.swap_remove(id)
}

// Says whether a worker that's about to visit `start` would land on `target`, there or as an heir.
fn Referee.leads_to(self, start: PageId, target: PageId) -> Bool {
  var id = start
  while id != target { id = @heirs.get(id) else return false }
  true
}
