// How pages, steps and unfinished work are described to the user. Each takes one line.
import shlex
import ./audit { Survey, Unfinished }
import ./page { Page, PageId }
import ./rows
import ./tree { Meta, Step }
import ./worker { Event, Request }

pub fn quoted(text: Str) -> Text { shlex.quote(rows.escape(text)) }

pub fn of_request(request: Request) -> Text {
  match request {
    :get(key) => "get {quoted(key)}"
    :scan(from, _) => "scan from {quoted(from)}"
    :put(key, value) => "put {quoted(key)} = {quoted(value)}"
    :delete(key) => "delete {quoted(key)}"
    :tidy(key) => "tidy the way to {quoted(key)}"
    :batch(wanted) => {
      conditions = wanted.conditions.size.with_noun("condition", "conditions")
      "commit a batch of {wanted.writes.size.with_noun("write", "writes")}, on {conditions}"
    }
    :sweep(from, last) => "deliver batched writes from {quoted(from)} to {quoted(last)}"
  }
}

pub fn of_event(event: Event) -> Text {
  match event {
    :went_down(from, to) => "goes down from page {from} to page {to}"
    :went_right(from, to) => "moves sideways from page {from} to page {to}"
    :forwarded(from, to) => "lands on removed page {from}, and goes to page {to}"
    :restarted(from) => "goes back from page {from} to the root"
    :changed(step) => of_step(step)
    :found(key, some(value)) => "finds {quoted(key)} = {quoted(value)}"
    :found(key, none) => "finds no {quoted(key)}"
    :scanned(chunk) if chunk.rows.is_empty() => "reads nothing"
    :scanned(chunk) => "reads " + chunk.rows.map(((key, _)) => quoted(key)).join(" ")
    :tidied => "has nothing more to do"
    :refused(corrections) => "is refused at {quoted(corrections[0].key)}"
    :turned_to(key) => "goes back to the root, for {quoted(key)}"
  }
}

pub fn of_step(step: Step) -> Text {
  match step {
    :put(leaf, key, value) => "commits {quoted(key)} = {quoted(value)} in page {leaf}"
    :delete(leaf, key) => "deletes {quoted(key)} from page {leaf}"
    :split(left, right) => "splits page {left}, making page {right}"
    :post(parent, _, right) => "posts page {right} to page {parent}"
    :grow(root, _, right) => "posts page {right} to a new root, page {root}"
    :detach(parent, _, right) => "detaches page {right} from page {parent}"
    :unlink(left, right) => "unlinks page {right}, whose range goes to page {left}"
    :shrink(root, child) => "removes the root, page {root}, in favor of page {child}"
    :commit(_) => "commits a batch"
    :deliver(leaf, _) => "delivers batched writes to page {leaf}"
  }
}

pub fn of_unfinished(work: Unfinished) -> Text {
  key = quoted(work.key)
  match work.task {
    :post(left, right) => "split: page {right} left page {left} at {key}, and isn't posted yet"
    :unlink(left, right) => "removal: page {right} is detached, but page {left} still links to it"
    :remove(empty) => "removal: page {empty} is empty, and can be removed"
    :deliver(count, last) => {
      writes = count.with_noun("write", "writes")
      "batch: {writes} from {key} to {quoted(last)}, still to be delivered"
    }
  }
}

pub fn of_page(id: PageId, here: Page) -> Text {
  entries = here.entries.map(entry => match entry.content {
    :value(_) => quoted(entry.key)
    :child(child) => "{quoted(entry.key)}:{child}"
  })

  link = if here.right is some(right) { " < {quoted(right.limit)} -> {right.page}" } else { "" }
  state = if here.state == :settled { "" } else { " ({here.state})" }
  "level {here.level} page {id} [{entries.join(" ")}]{link}{state}"
}

pub fn of_survey(survey: Survey, meta: Meta) -> Text {
  [
    survey.keys.with_noun("key", "keys"),
    survey.levels.with_noun("level", "levels"),
    survey.pages.with_noun("page", "pages"),
    "{meta.free.size.with_commas()} free",
    "{survey.unfinished.size.with_commas()} unfinished",
  ].join(", ")
}
