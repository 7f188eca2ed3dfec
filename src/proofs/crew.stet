// Why a step by one worker is safe for all of them.
part of crew

proof fn step_is_safe(
  before: Crew,
  was: Whole,
  id: WorkerId,
  event: Event,
  after: Crew,
  now: Whole,
) {
  require before.is_safe(was), after.are_paused_safe(was)
  require after.keeps_killed(before, none, event.new_page())
  require before.workers.get(id) is some(runner)
    and conduct.is_proper(was, runner.request, runner.next_page(was), event)
  require if event is :changed(step) {
    sound.is_fair_step(was, step, now)
      and before.is_spared(was, step)
      and after.is_spared(was, step)
  } else {
    identical(now, was)
  }

  claim after.is_safe(now)
  claim before.keeps_promises(id, was, event, now)

  promises.proper_is_faithful(
    was,
    before.workers[id].request,
    before.workers[id].next_page(was),
    event,
  )
  if event is :changed(step) {
    sound.stays_sound(was, step, now)
    promises.no_key_is_lost(was, step, now)
    promises.no_split_is_forgotten_or_repeated(was, step, now)
    all_are_safe(before, was, step, now)

    // The worker that moved is at a page of the tree as it was, so it's safe for the same reason.
    all_are_safe(after, was, step, now)
    killed_are_safe(before, was, step, after, now)
  }
}

spec fn Crew.is_spared(self, was: Whole, step: Step) -> Bool {
  every _, runner in @workers {
    if runner.place is some(place) { promises.spares(was, step, place.since) }
  }
}

proof fn all_are_safe(all: Crew, was: Whole, step: Step, now: Whole) {
  require all.are_paused_safe(was), sound.is_fair_step(was, step, now), all.is_spared(was, step)
  claim every _, runner in all.workers {
    runner.is_on_course(now)
      and if step.new_page() is some(added) { not promises.could_land_on(was, runner, added) }
  } by {
    promises.paused_worker_is_safe(was, step, now, runner)
  }
}

proof fn killed_are_safe(before: Crew, was: Whole, step: Step, after: Crew, now: Whole) {
  require before.are_killed_safe(was), sound.is_fair_step(was, step, now)
  require after.keeps_killed(before, none, step.new_page())
  claim after.are_killed_safe(now)

  prove every id: PageId {
    every since: Size {
      if sound.is_held(was, id, since) and since <= was.meta.step_count and step.new_page() != id {
        sound.is_held(now, id, since) and now.page(id).low == was.page(id).low
      }
    }
  }
}
