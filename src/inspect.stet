// The commands that look at the whole tree, and the one that completes what they list.
import ./store { Store }
import ./wording
import ./worker { Request }

pub fn check(opened: Store) {
  Console.print("ok: {wording.of_survey(opened.survey(), opened.tree.meta)}")
}

pub fn show(opened: Store) {
  _ = opened.visit_pages((id, here) => Console.print(wording.of_page(id, here)))
  for removal in opened.tree.meta.free {
    is_held = removal.step >= opened.crew.horizon(opened.tree)
    status = if is_held { "held for a paused worker" } else { "ready for reuse" }
    Console.print("removed page {removal.page} is {status}")
  }
}

pub fn pending(opened: Store) {
  unfinished = opened.survey().unfinished
  if unfinished.is_empty() { Console.print("nothing is unfinished") }
  for work in unfinished { Console.print(wording.of_unfinished(work)) }
}

// Sends a writer that has nothing to write past each piece of unfinished work. One removal can make
// another possible, so it looks again until there's none.
pub fn finish(edit opened: Store) {
  loop {
    unfinished = opened.survey().unfinished
    if unfinished.is_empty() { return }

    for work in unfinished {
      request: Request = if work.task is :deliver(_, last) {
        :sweep(work.key, last)
      } else {
        :tidy(work.key)
      }

      opened.perform(request, event => {
        if event is :changed(step) { Console.print(wording.of_step(step)) }
      })
    }
  }
}
