// One page of the tree, and the changes that can be made to it.
import bytes { Bytes }

pub type PageId = Size

// A leaf's entries hold values. A branch's entry holds the child whose range begins at its key.
pub type Content = value(Text) | child(PageId)
pub data Entry { key: Text, content: Content }

// A page's upper limit, with the neighbor that has the keys from there on.
pub data Link { limit: Text, page: PageId }

pub type State =
  | settled
  | splitting  // The parent hasn't been told of the right neighbor yet.
  | absorbing  // The parent has forgotten the right neighbor, whose range this page will take over.
  | leaving  // This is that neighbor. It can be read, but not changed.
  | removed(heir: PageId)  // Only a paused search can land here. The heir has this page's range.

pub type Page {
  pub readonly level: Size,  // Leaves are at level 0.
  // The lower limit never changes, so a search can arrive too far left but never too far right.
  pub readonly low: Text,
  pub readonly right: Link?,  // The last page of a level has no upper limit.
  pub readonly entries: List<Entry>,
  pub state: State,
}
  claim is_before(@low, @right)
  claim is_ascending(@entries)
  claim every entry in @entries { @low <= entry.key and is_before(entry.key, @right) }

spec fn is_ascending(entries: [Entry]) -> Bool {
  every j in 0..entries.size {
    every i in 0..j { entries[i].key < entries[j].key }
  }
}

spec fn is_before(key: Str, right: Link?) -> Bool {
  if right is some(link) { key < link.limit } else { true }
}

// What the page has for a key.
pub spec fn Page.content(self, key: Str) -> Content? {
  opaque

  claim every entry in @entries { entry.key != key or result == entry.content }
  claim result is none or any entry in @entries { entry.key == key }
  claim result is none or @spans(key)

  @entries.first_where(entry => entry.key == key)?.content
}

// The key is within its limits.
pub spec fn Page.spans(self, key: Str) -> Bool { @low <= key and is_before(key, @right) }

// It has the other's level, limits and link.
pub spec fn Page.is_placed_as(self, other: Page) -> Bool {
  @level == other.level and @low == other.low and @right == other.right
}

// A page as it's saved. Reading one back checks its keys' order in one pass, where testing the
// claims as they're written would compare every two keys.
pub data SavedPage { level: Size, low: Text, right: Link?, entries: List<Entry>, state: State }

pub Page is Bytes { is_saved = true }

pub Page is StandIn {
  fn stand_in(self) -> SavedPage {
    SavedPage { level: @level, low: @low, right: @right, entries: @entries, state: @state }
  }

  fn from_stand_in(take saved: SavedPage) -> Page? {
    SavedPage { level, low, right, entries, state } = take saved
    if not is_in_order(low, entries, right) { return none }

    Page { level, low, right, entries, state }
  }
}

fn is_in_order(low: Str, entries: [Entry], right: Link?) -> Bool {
  claim if result { is_before(low, right) and is_ascending(entries) }
  claim if result {
    every entry in entries { low <= entry.key and is_before(entry.key, right) }
  }

  for at in 1..entries.size {
    if entries[at - 1].key >= entries[at].key { return false }
  }

  if entries.first() is some(first) and first.key < low { return false }

  link = right else return true
  low < link.limit and not (entries.last() is some(last) and last.key >= link.limit)
}

// The root of an empty tree.
pub fn first_leaf() -> Page {
  Page { level: 0, low: "", right: none, entries: [], state: :settled }
}

// A new root, whose only child is the old one.
pub fn root_above(child: PageId, child_level: Size) -> Page {
  entries: List<Entry> = [Entry { key: "", content: :child(child) }]
  Page { level: child_level + 1, low: "", right: none, entries, state: :settled }
}

pub fn Page.is_leaf(self) -> Bool { @level == 0 }

// A branch with only one child has no choice to offer, so it counts as empty.
pub fn Page.is_empty(self) -> Bool {
  @entries.size == if @is_leaf() { 0 } else { 1 }
}

// Returns the link of a page that's known to have a right neighbor.
pub fn Page.link(self) -> read Link {
  if @right is some(link) { link } else { panic("this page has a right neighbor") }
}

// Returns the neighbor to move to, if the key is beyond this page's limit.
pub fn Page.sideways(self, key: Str) -> PageId? {
  // A search never leaves the page that has its key.
  claim if result is not none {
    every entry in @entries { entry.key < key }
  }

  claim (result is none) == is_before(key, @right)

  link = try @right
  if key < link.limit { none } else { link.page }
}

pub fn Page.covers(self, key: Str) -> Bool { @low <= key and @sideways(key) is none }

// Returns where the key is, or where it would go.
pub fn Page.position(self, key: Str) -> Size {
  claim result <= @entries.size
  claim every i in 0..@entries.size { (i < result) == (@entries[i].key < key) }

  @entries.partition_point(entry => entry.key < key)
}

pub fn Page.find(self, key: Str) -> Size? {
  claim if result is some(at) { at < @entries.size and @entries[at].key == key }
  claim if result is none {
    every entry in @entries { entry.key != key }
  }

  at = @position(key)
  if at < @entries.size and @entries[at].key == key { at } else { none }
}

pub fn Page.value(self, at: Int) -> Str {
  :value(value) = @entries[at].content else panic("a leaf's entries hold values")
  value
}

pub fn Page.child(self, at: Int) -> PageId {
  :child(child) = @entries[at].content else panic("a branch's entries hold children")
  child
}

// Returns the child to go down to. A branch's first key is its lower limit, so there is one.
pub fn Page.child_for(self, key: Str) -> PageId {
  // It's the last child whose range begins at the key or before it.
  claim any chosen in @entries {
    @content(chosen.key) == :child(result)
      and chosen.key <= key
      and every other in @entries { other.key <= chosen.key or key < other.key }
  }

  @child(@find(key) else (@position(key) - 1))
}

// Adds an entry, or replaces the one that has its key.
pub fn Page.put(edit self, take entry: Entry) {
  claim @entries.has(old entry)
  claim every kept in old @entries { kept.key == (old entry).key or @entries.has(kept) }
  claim every now in @entries { now == old entry or (old @entries).has(now) }
  claim @is_placed_as(old self) and @state == old @state
  claim every key: Text {
    @content(key) == if key == entry.key { some(entry.content) } else { (old self).content(key) }
  }

  if not @covers(entry.key) { panic("a key goes in the page whose range has it") }
  if @find(entry.key) is some(at) {
    @entries[at] = entry
  } else {
    @entries.insert(@position(entry.key), entry)
  }
}

pub fn Page.delete(edit self, key: Str) {
  claim every kept in old @entries { kept.key == key or @entries.has(kept) }
  claim every now in @entries { now.key != key and (old @entries).has(now) }
  claim @is_placed_as(old self) and @state == old @state
  claim every other: Text {
    @content(other) == if other == key { none } else { (old self).content(other) }
  }

  if @find(key) is some(at) { _ = @entries.remove(at) }
}

// Moves the upper half to a new page, which it returns. Only this page's link leads to it.
pub fn Page.split(edit self, new_id: PageId) -> Page {
  require @state == :settled and @entries.size >= 2
  claim @entries + result.entries == old @entries
  claim @low == old @low and result.right == old @right
  claim @right == Link { limit: result.low, page: new_id }
  claim @state == :splitting and result.state == :settled
  claim @level == old @level and result.level == @level
  claim @entries.size > 0 and result.entries.size > 0 and result.entries[0].key == result.low
  claim every key: Text {
    (old self).content(key) == if key < result.low { @content(key) } else { result.content(key) }
  }

  entries = @entries.split_off(@entries.size / 2)
  low = copy entries[0].key
  right = replace(edit @right, Link { limit: low, page: new_id })
  @state = :splitting
  Page { level: @level, low, right, entries, state: :settled }
}

// Tells this branch of the page that `child` split off.
pub fn Page.post(edit self, edit child: Page) {
  // A split that has been posted can't be posted again.
  require child.state == :splitting
  claim child.state == :settled and child.entries == old child.entries
  claim child.right is some(link)
    and @entries.has(Entry { key: link.limit, content: :child(link.page) })
  claim @entries.size == old @entries.size + 1
  claim every kept in old @entries { @entries.has(kept) }
  claim every now in @entries { now.key == child.right?.limit or (old @entries).has(now) }
  claim @is_placed_as(old self) and @state == old @state and child.is_placed_as(old child)
  claim child.right is some(link) and every key: Text {
    @content(key)
      == if key == link.limit { some(:child(link.page)) } else { (old self).content(key) }
  }

  link = child.link()
  if @find(link.limit) is not none { panic("the parent already knows of this split") }

  @put(Entry { key: link.limit, content: :child(link.page) })
  child.state = :settled
}

// The first half of a removal: this branch forgets `right`, so that only `left` leads to it.
pub fn Page.detach(edit self, edit left: Page, edit right: Page) {
  require left.state == :settled and right.state == :settled
  claim left.state == :absorbing and left.entries == old left.entries
  claim right.state == :leaving and right.entries == old right.entries
  claim every kept in old @entries { @entries.has(kept) == (kept.key != right.low) }
  claim every now in @entries { (old @entries).has(now) }
  claim @is_placed_as(old self) and @state == old @state
  claim left.is_placed_as(old left) and right.is_placed_as(old right)
  claim every key: Text {
    @content(key) == if key == right.low { none } else { (old self).content(key) }
  }

  @delete(right.low)
  left.state = :absorbing
  right.state = :leaving
}

// The second half: this page takes over its neighbor's range, along with any keys in it.
pub fn Page.absorb(edit self, own_id: PageId, edit right: Page) {
  require @state == :absorbing and right.state == :leaving
  claim @entries == old @entries + old right.entries
  claim @low == old @low and @right == old right.right
  claim @state == :settled and right.state == :removed(own_id)
  claim @level == old @level and right.low == old right.low and right.entries.is_empty()
  claim every key: Text {
    @content(key)
      == if key < right.low { (old self).content(key) } else { (old right).content(key) }
  }

  if @link().limit != right.low or right.low < @low { panic("the two pages are neighbors") }
  @entries.append(replace(edit right.entries, []))
  @right = right.right.take()
  @state = :settled
  right.state = :removed(own_id)
}
