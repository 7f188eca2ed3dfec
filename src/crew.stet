// The workers that are under way. All steps go through here, because whether a removed page may be
// reused depends on every worker.
import ./page { PageId }
import ./tree { Tree }
import ./worker { Event, Request, Worker }

pub type WorkerId = Size

pub type Crew { pub readonly workers: Map<WorkerId, Worker> = Map(), next_id: WorkerId = 0 }

pub fn Crew.new() -> Crew { Crew {} }

// Adds a worker, which does nothing until it's given a step.
pub fn Crew.start(edit self, take request: Request) -> WorkerId {
  id = @next_id
  @next_id += 1
  @workers[id] = Worker.new(request)
  id
}

// The page is a free one, and was removed before any of these workers last left the root.
spec fn is_out_of_reach(id: PageId, tree: Tree, workers: Map<WorkerId, Worker>) -> Bool {
  removal = tree.meta.free.first() else return false
  removal.page == id and every _, runner in workers {
    if runner.place is some(place) { removal.step < place.since }
  }
}

// Lets a worker take one step. After its last, it's no longer in `workers`.
pub fn Crew.step(edit self, id: WorkerId, edit tree: Tree) -> Event {
  claim if succeeds and result.new_page() is some(added) {
    added == (old tree).meta.page_count or is_out_of_reach(added, old tree, old @workers)
  }

  horizon = @horizon(tree)
  event = @workers[id].step(edit tree, horizon)
  if @workers[id].is_done { @kill(id) }
  event
}

// Ends a worker wherever it is. Nothing is undone, and nothing is completed for it.
pub fn Crew.kill(edit self, id: WorkerId) { _ = @workers.swap_remove(id) }

// Returns the step count from which on removed pages may still be landed on.
pub fn Crew.horizon(self, tree: Tree) -> Size {
  claim every _, runner in @workers {
    if runner.place is some(place) { result <= place.since }
  }

  var horizon = tree.meta.step_count
  for _, runner in @workers {
    if runner.place is some(place) { horizon = min(horizon, place.since) }
  }

  horizon
}
