// The workers that are under way, and the killed ones that may be revived. All steps go through
// here, because whether a removed page may be reused depends on every worker that's under way.
part proofs/crew

import ./conduct
import ./page { Page, PageId }
import ./promises
import ./sound
import ./tree { Step, Tree }
import ./whole { Whole }
import ./worker { Event, Request, Worker }

pub type WorkerId = Size

// A worker as it was killed, and how many pages had been made by then. It holds no page.
type Killed { runner: Worker, pages_made: Size }

pub type Crew {
  pub readonly workers: Map<WorkerId, Worker> = Map(),
  killed: Map<WorkerId, Killed> = Map(),
  next_id: WorkerId = 0,
  pages_made: Size = 0,
  made_at: Map<PageId, Size> = Map(),  // `pages_made`, just after that number was last given out
}
  claim every id: WorkerId { id < @next_id or not @workers.has(id) }

// The tree is sound, and no worker is lost in it. Every step relies on this, and keeps it true.
pub spec fn Crew.is_safe(self, tree: Whole) -> Bool {
  sound.is_sound(tree) and every _, runner in @workers { runner.is_on_course(tree) }
}

pub fn Crew.new() -> Crew {
  claim every tree: Whole { result.is_safe(tree) == sound.is_sound(tree) }

  Crew {}
}

// So it makes no difference to paused workers if pages are loaded, saved or dropped from memory.
pub proof fn only_pages_matter(workers: Crew, was: Whole, now: Whole) {
  require workers.is_safe(was), now.is_same_as(was)
  claim workers.is_safe(now)
  claim every key: Text {
    every value: Text {
      promises.holds(now, key, value) == promises.holds(was, key, value)
    }
  }
}

// Adds a worker, which does nothing until it's given a step.
pub fn Crew.start(edit self, take request: Request) -> WorkerId {
  claim not (old @workers).has(result) and @workers.get(result) == Worker.new(request)
  claim every other: WorkerId {
    other == result or @workers.get(other) == (old @workers).get(other)
  }

  claim every tree: Whole {
    if (old self).is_safe(tree) { @is_safe(tree) }
  }

  id = @next_id
  @next_id += 1
  @workers[id] = Worker.new(request)
  id
}

// The page is a free one, and was removed before any of these workers last left the root.
spec fn is_out_of_reach(id: PageId, tree: Tree, workers: Map<WorkerId, Worker>) -> Bool {
  removal = tree.meta.free.first() else return false
  removal.page == id and every _, runner in workers {
    if runner.place is some(place) { removal.step < place.since }
  }
}

// The spec's three promises, for one step by one of these workers.
pub spec fn Crew.keeps_promises(self, id: WorkerId, was: Whole, event: Event, now: Whole) -> Bool {
  runner = @workers.get(id) else return false
  if not promises.is_faithful(was, runner.request, event) { return false }

  :changed(step) = event else return now.is_same_as(was)
  promises.keeps_keys(was, step, now)
    and promises.posts_once(was, step, now)
    and every _, paused in @workers {
      if step.new_page() is some(added) { not promises.could_land_on(was, paused, added) }
    }
}

// Lets a worker take one step. After its last, it's no longer in `workers`.
pub fn Crew.step(edit self, id: WorkerId, edit tree: Tree) -> Event {
  claim if succeeds and result.new_page() is some(added) {
    added == (old tree).meta.page_count or is_out_of_reach(added, old tree, old @workers)
  }

  claim every saved: List<Page> {
    was = (old tree).whole(saved)
    now = tree.whole(saved)
    if (old self).is_safe(was) {
      @is_safe(now) and if succeeds { (old self).keeps_promises(id, was, result, now) }
    }
  }

  // Callers take a worker that has gone for one that has done what it was asked to.
  claim every saved: List<Page> {
    if succeeds and (old self).is_safe((old tree).whole(saved)) {
      if @workers.get(id) is some(next) {
        not next.is_done and conduct.goes_on((old @workers)[id].request, result, next)
      } else {
        conduct.may_end(result)
      }
    }
  }

  claim if fails { identical(tree, old tree) and @workers == old @workers }
  claim every other: WorkerId {
    other == id or @workers.get(other) == (old @workers).get(other)
  }

  horizon = @horizon(tree)
  event = @workers[id].step(edit tree, horizon)
  prove every saved: List<Page> {
    if (old self).is_safe((old tree).whole(saved)) {
      @is_safe(tree.whole(saved))
        and (old self).keeps_promises(id, (old tree).whole(saved), event, tree.whole(saved))
    }
  } by {
    step_is_safe(old self, (old tree).whole(saved), id, event, self, tree.whole(saved))
  }

  if event.new_page() is some(added) {
    @pages_made += 1
    @made_at[added] = @pages_made
  }

  if @workers[id].is_done { _ = @workers.swap_remove(id) }
  event
}

// Stops a worker wherever it is. Nothing is undone, and nothing is completed for it.
pub fn Crew.kill(edit self, id: WorkerId) {
  claim not @workers.has(id)
  claim every other: WorkerId {
    other == id or @workers.get(other) == (old @workers).get(other)
  }

  claim every tree: Whole {
    if (old self).is_safe(tree) { @is_safe(tree) }
  }

  runner = @workers.swap_remove(id) else return
  @killed[id] = Killed { runner, pages_made: @pages_made }
}

// Makes a killed worker a paused one again. It keeps its place, unless that page has been reused.
pub fn Crew.revive(edit self, id: WorkerId) {
  var killed = @killed.swap_remove(id) else panic("only a killed worker is revived")
  killed.runner.forget_pages(page => @made_at.get(page) is some(made) and made > killed.pages_made)
  @workers[id] = take killed.runner
}

// Drops a killed worker that won't be revived.
pub fn Crew.forget(edit self, id: WorkerId) { _ = @killed.swap_remove(id) }

// Returns the step count from which on removed pages may still be landed on.
pub fn Crew.horizon(self, tree: Tree) -> Size {
  claim every _, runner in @workers {
    if runner.place is some(place) { result <= place.since }
  }

  var horizon = tree.meta.step_count
  for _, runner in @workers {
    if runner.place is some(place) { horizon = min(horizon, place.since) }
  }

  horizon
}
