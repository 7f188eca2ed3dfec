// The workers that are under way, and the killed ones that may be revived. All steps go through
// here, because whether a removed page may be reused depends on every worker that's under way.
part proofs/crew

import ./conduct
import ./page { Page, PageId }
import ./promises
import ./sound
import ./tree { Step, Tree }
import ./whole { Whole }
import ./worker { Event, Place, Request, Worker }

pub type WorkerId = Size

// A worker as it was killed, and how many pages had been made by then. It holds no page.
type Killed { runner: Worker, pages_made: Size }

pub type Crew {
  pub readonly workers: Map<WorkerId, Worker> = Map(),
  killed: Map<WorkerId, Killed> = Map(),
  next_id: WorkerId = 0,
  pages_made: Size = 0,
  made_at: Map<PageId, Size> = Map(),  // `pages_made`, just after that number was last given out
}
  claim every id: WorkerId { id < @next_id or not @workers.has(id) }
  claim every id, killed in @killed {
    id < @next_id and not @workers.has(id) and killed.pages_made <= @pages_made
  }
  claim every _, made in @made_at { made <= @pages_made }
  claim every method { @next_id >= old @next_id }  // So no id is used twice.

// The tree is sound, and no worker is lost in it, or would be if it were revived. Every step relies
// on this, and keeps it true.
pub spec fn Crew.is_safe(self, tree: Whole) -> Bool {
  sound.is_sound(tree) and @are_paused_safe(tree) and @are_killed_safe(tree)
}

spec fn Crew.are_paused_safe(self, tree: Whole) -> Bool {
  every _, runner in @workers { runner.is_on_course(tree) }
}

// Each page that a killed worker remembers is as good as held for it, until it's reused.
spec fn Crew.are_killed_safe(self, tree: Whole) -> Bool {
  every id, killed in @killed {
    if killed.runner.place is some(place) and not @has_lost(id, place.page) {
      conduct.is_on_course(tree, @kept_part(id, place), killed.runner.request.key())
    }
  }
}

// A new page has been given this number since the worker was killed.
spec fn Crew.has_lost(self, id: WorkerId, page: PageId) -> Bool {
  @killed.get(id) is some(killed) and (@made_at.get(page) else 0) > killed.pages_made
}

spec fn Crew.kept_part(self, id: WorkerId, place: Place) -> Place {
  is_lost = place.parent is some(parent) and @has_lost(id, parent)
  if is_lost { Place { ..place, parent: none } } else { place }
}

// The worker, whether it's paused or killed, has a write or a batch that it may yet commit.
spec fn Crew.may_commit(self, id: WorkerId) -> Bool {
  runner = (@workers.get(id) else @killed.get(id)?.runner) else return false
  runner.request is :put(_, _) | :delete(_) | :batch(_)
}

// Those that were killed are as they were, and have lost just this page, if there is one.
spec fn Crew.keeps_killed(self, before: Crew, except: WorkerId?, reused: PageId?) -> Bool {
  every id: WorkerId {
    if id != except {
      @killed.get(id) == before.killed.get(id) and every page: PageId {
        if @killed.has(id) {
          @has_lost(id, page) == (before.has_lost(id, page) or page == reused)
        }
      }
    }
  }
}

pub fn Crew.new() -> Crew {
  claim every tree: Whole { result.is_safe(tree) == sound.is_sound(tree) }

  Crew {}
}

// So it makes no difference to paused workers if pages are loaded, saved or dropped from memory.
pub proof fn only_pages_matter(workers: Crew, was: Whole, now: Whole) {
  require workers.is_safe(was), now.is_same_as(was)
  claim workers.is_safe(now)
  claim every key: Text {
    every value: Text {
      promises.holds(now, key, value) == promises.holds(was, key, value)
    }
  }
}

// Adds a worker, which does nothing until it's given a step.
pub fn Crew.start(edit self, take request: Request) -> WorkerId {
  claim not (old @workers).has(result) and @workers.get(result) == Worker.new(request)
  claim result == old @next_id and @next_id > result  // No worker has had this id before.
  claim @keeps_killed(old self, none, none)
  claim every other: WorkerId {
    other == result or @workers.get(other) == (old @workers).get(other)
  }

  claim every tree: Whole {
    if (old self).is_safe(tree) { @is_safe(tree) }
  }

  id = @next_id
  @next_id += 1
  @workers[id] = Worker.new(request)
  id
}

// The page is a free one, and was removed before any of these workers last left the root.
spec fn is_out_of_reach(id: PageId, tree: Tree, workers: Map<WorkerId, Worker>) -> Bool {
  removal = tree.meta.free.first() else return false
  removal.page == id and every _, runner in workers {
    if runner.place is some(place) { removal.step < place.since }
  }
}

// The promises of promises.stet, for one step by one of these workers.
pub spec fn Crew.keeps_promises(self, id: WorkerId, was: Whole, event: Event, now: Whole) -> Bool {
  runner = @workers.get(id) else return false
  if not promises.is_faithful(was, runner.request, event) { return false }

  :changed(step) = event else return now.is_same_as(was)
  promises.keeps_keys(was, step, now)
    and promises.posts_once(was, step, now)
    and every _, paused in @workers {
      if step.new_page() is some(added) { not promises.could_land_on(was, paused, added) }
    }
}

// Lets a worker take one step. After its last, it's no longer in `workers`.
pub fn Crew.step(edit self, id: WorkerId, edit tree: Tree) -> Event {
  claim if succeeds and result.new_page() is some(added) {
    added == (old tree).meta.page_count or is_out_of_reach(added, old tree, old @workers)
  }

  claim every saved: List<Page> {
    was = (old tree).whole(saved)
    now = tree.whole(saved)
    if (old self).is_safe(was) {
      @is_safe(now) and if succeeds { (old self).keeps_promises(id, was, result, now) }
    }
  }

  // Callers take a worker that has gone for one that has done what it was asked to.
  claim every saved: List<Page> {
    if succeeds and (old self).is_safe((old tree).whole(saved)) {
      if @workers.get(id) is some(next) {
        not next.is_done and conduct.goes_on((old @workers)[id].request, result, next)
      } else {
        conduct.may_end(result)
      }
    }
  }

  // A worker commits at most once: only while it may, and then it never may again.
  claim every saved: List<Page> {
    if succeeds and (old self).is_safe((old tree).whole(saved)) {
      if result is :changed(:put(_, _, _) | :delete(_, _) | :commit(_)) {
        (old self).may_commit(id) and not @may_commit(id)
      } else {
        (old self).may_commit(id) or not @may_commit(id)
      }
    }
  }

  claim @keeps_killed(old self, none, if succeeds { result.new_page() } else { none })
  claim if fails { identical(tree, old tree) and @workers == old @workers }
  claim every other: WorkerId {
    other == id or @workers.get(other) == (old @workers).get(other)
  }

  horizon = @horizon(tree)
  event = @workers[id].step(edit tree, horizon)
  if event.new_page() is some(added) {
    @pages_made += 1
    @made_at[added] = @pages_made
  }

  prove every saved: List<Page> {
    if (old self).is_safe((old tree).whole(saved)) {
      @is_safe(tree.whole(saved))
        and (old self).keeps_promises(id, (old tree).whole(saved), event, tree.whole(saved))
    }
  } by {
    step_is_safe(old self, (old tree).whole(saved), id, event, self, tree.whole(saved))
  }

  if @workers[id].is_done { _ = @workers.swap_remove(id) }
  event
}

// Stops a worker wherever it is. Nothing is undone, and nothing is completed for it.
pub fn Crew.kill(edit self, id: WorkerId) {
  claim not @workers.has(id)
  claim @may_commit(id) == (old self).may_commit(id)
  claim if (old @workers).get(id) is some(runner) {
    @killed.get(id)?.runner == runner and every page: PageId { not @has_lost(id, page) }
  }

  claim @keeps_killed(old self, id, none)
  claim every other: WorkerId {
    other == id or @workers.get(other) == (old @workers).get(other)
  }

  claim every tree: Whole {
    if (old self).is_safe(tree) { @is_safe(tree) }
  }

  runner = @workers.swap_remove(id) else return
  @killed[id] = Killed { runner, pages_made: @pages_made }
}

// Makes a killed worker a paused one again. It keeps its place, unless that page has been reused.
pub fn Crew.revive(edit self, id: WorkerId) {
  claim @may_commit(id) == (old self).may_commit(id)
  claim (old @killed).get(id)?.runner is some(was)
    and @workers.get(id) is some(now)
    and now.request == was.request
    and now.is_done == was.is_done
    and if was.place is some(place) and not (old self).has_lost(id, place.page) {
      now.place == (old self).kept_part(id, place)
    } else {
      now.place is none
    }

  claim @keeps_killed(old self, id, none)
  claim every other: WorkerId {
    other == id or @workers.get(other) == (old @workers).get(other)
  }

  claim every tree: Whole {
    if (old self).is_safe(tree) { @is_safe(tree) }
  }

  var killed = @killed.swap_remove(id) else panic("only a killed worker is revived")
  killed.runner.forget_pages(page => @made_at.get(page) is some(made) and made > killed.pages_made)
  @workers[id] = take killed.runner
}

// Drops a killed worker that won't be revived.
pub fn Crew.forget(edit self, id: WorkerId) {
  claim not @killed.has(id) and @keeps_killed(old self, id, none) and @workers == old @workers
  claim every tree: Whole {
    if (old self).is_safe(tree) { @is_safe(tree) }
  }

  _ = @killed.swap_remove(id)
}

// Returns the step count from which on removed pages may still be landed on.
pub fn Crew.horizon(self, tree: Tree) -> Size {
  claim every _, runner in @workers {
    if runner.place is some(place) { result <= place.since }
  }

  var horizon = tree.meta.step_count
  for _, runner in @workers {
    if runner.place is some(place) { horizon = min(horizon, place.since) }
  }

  horizon
}
