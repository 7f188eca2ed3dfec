// One request on its way through the tree. It holds no lock, so between any two of its steps it can
// be paused or killed, and others can change the pages that it's about to visit.
import ./page { PageId }
import ./tree { Step, Tree }

pub type Request =
  | get(key: Text)
  | put(key: Text, value: Text)
  | delete(key: Text)
  | tidy(key: Text)  // Completes what's unfinished on the way to the key, as every writer does.

pub fn Request.key(self) -> Str {
  match self {
    :get(key) | :put(key, _) | :delete(key) | :tidy(key) => key
  }
}

pub fn Request.is_writer(self) -> Bool { self is :put(_, _) | :delete(_) | :tidy(_) }

// What a worker did in one step.
pub type Event =
  | went_down(from: PageId, to: PageId)
  | went_right(from: PageId, to: PageId)
  | restarted(from: PageId)
  | changed(Step)
  | found(key: Text, value: Text?)  // A delete also ends with this if there's nothing to delete.
  | tidied

// The page that a worker will visit next, and the branch that it came down from. Either may have
// changed since.
pub data Place { page: PageId, parent: PageId? }

pub type Worker {
  pub readonly request: Request,
  pub readonly place: Place? = none,  // With no place, it goes to whichever page is the root.
  pub readonly is_done: Bool = false,
}

pub fn Worker.new(take request: Request) -> Worker { Worker { request } }

pub fn Worker.step(edit self, edit tree: Tree) -> Event {
  require not @is_done

  place = @place else Place { page: tree.meta.root, parent: none }
  event = next_event(@request, place, tree)
  if event is :changed(step) { tree.apply(step) }
  @move_on(place, event)
  event
}

fn Worker.move_on(edit self, place: Place, event: Event) {
  match event {
    :went_down(from, to) => @place = Place { page: to, parent: from }
    :went_right(_, to) => @place = Place { ..place, page: to }
    :restarted(_) => @place = none
    :changed(:split(_, _) | :post(_, _, _) | :grow(_, _, _)) => @place = place
    :changed(:put(_, _, _) | :delete(_, _)) | :found(_, _) | :tidied => @is_done = true
  }
}

fn next_event(request: Request, place: Place, tree: Tree) -> Event {
  id = place.page
  here = tree.page(id)
  if request.is_writer() and here.state == :splitting { return complete_split(place, tree) }

  key = request.key()
  if here.sideways(key) is some(right) { return :went_right(id, right) }
  if not here.is_leaf() { return :went_down(id, here.child_for(key)) }

  match request {
    :get(_) => :found(key, here.find(key).map(at => Text(here.value(at))))
    :put(_, _) if tree.is_full(here) and here.find(key) is none => split(id, tree)
    :put(_, value) => :changed(:put(id, key, value))
    :delete(_) if here.find(key) is none => :found(key, none)
    :delete(_) => :changed(:delete(id, key))
    :tidy(_) => :tidied
  }
}

fn split(id: PageId, tree: Tree) -> Event { :changed(:split(id, tree.spare_page())) }

fn complete_split(place: Place, tree: Tree) -> Event {
  left = place.page
  right = tree.page(left).link().page
  if left == tree.meta.root { return :changed(:grow(tree.spare_page(), left, right)) }

  parent = settled_parent(place, tree) else return :restarted(left)
  if tree.is_full(tree.page(parent)) {
    split(parent, tree)
  } else {
    :changed(:post(parent, left, right))
  }
}

// Returns the branch that the worker came down from, if that's still the page's parent and has no
// unfinished work of its own. Otherwise the worker has to start again, and so completes that first.
fn settled_parent(place: Place, tree: Tree) -> PageId? {
  id = try place.parent
  parent = tree.page(id)
  at = try parent.find(tree.page(place.page).low)
  if parent.state == :settled and parent.child(at) == place.page { id } else { none }
}
