// The writes that batches have committed, and that aren't in their leaves yet. What's here for a
// key is newer than what its leaf has, so every read looks here first.
import bytes { Bytes }
import sorted { Iter, SortedMap }
import ./batch { Write, last_write }
import ./conduct { is_within }
import ./page { Content, Entry, Page }

// As in a Write, a key with no value is to be deleted.
pub type Backlog { writes: SortedMap<Text, Text?> = SortedMap() }
  claim @writes.is_valid()

pub Backlog is Bytes { is_saved = true }

pub data Range { from: Text, before: Text? }

pub spec fn Range.has(self, key: Str) -> Bool { is_within(key, @from, @before) }

// The write that's waiting for a key.
pub spec fn Backlog.get(self, key: Str) -> Write? {
  if @writes.get(key) is some(value) { Write { key, value } } else { none }
}

// What the leaf will have for a key, once nothing is waiting.
pub spec fn Backlog.content(self, leaf: Page, key: Str) -> Content? {
  write = @get(key) else return leaf.content(key)
  if write.value is some(value) { :value(value) } else { none }
}

// The leaf has been given the writes that are waiting in this range, and is otherwise as it was.
pub spec fn Backlog.is_written(self, was: Page, range: Range, now: Page) -> Bool {
  now.is_placed_as(was) and now.state == was.state and every key: Text {
    now.content(key) == if range.has(key) { @content(was, key) } else { was.content(key) }
  }
}

pub fn Backlog.new() -> Backlog { Backlog {} }

pub fn Backlog.size(self) -> Size { @writes.size }

fn Backlog.within(self, from: Str, before: Text?) -> Iter<Text, Text?> {
  rest = @writes.iter().at_least(from)
  if before is some(limit) { rest.less_than(limit) } else { rest }
}

// Returns the first key from this one on that has a write waiting.
pub fn Backlog.next_key(self, from: Str) -> Text? {
  (@within(from, none).first()).map(entry => copy entry.key)
}

pub fn Backlog.last_key(self) -> Text? { @writes.last().map(entry => copy entry.key) }

// A write takes the place of any that's waiting for its key.
pub fn Backlog.add(edit self, writes: [Write]) {
  for write in writes { _ = @writes.put(write.key, write.value) }
}

pub fn Backlog.remove(edit self, range: Range) {
  for key in @within(range.from, range.before).map((key, _) => copy key) { _ = @writes.remove(key) }
}

// Returns the key's latest value, given the leaf whose range has it.
pub fn Backlog.value(self, leaf: Page, key: Str) -> Text? {
  if @writes.get(key) is some(value) { return value }

  leaf.find(key).map(at => Text(leaf.value(at)))
}

// Makes the writes that are waiting in this part of the leaf's range.
pub fn Backlog.write_to(self, edit leaf: Page, range: Range) {
  for entry in @within(range.from, range.before) {
    if entry.value is some(value) {
      leaf.put(Entry { key: entry.key, content: :value(value) })
    } else {
      leaf.delete(entry.key)
    }
  }
}

pub fn Backlog.waits_for(self, leaf: Page) -> Bool {
  @within(leaf.low, leaf.right?.limit).first() is not none
}

// Returns the leaf as a scan from one of its keys sees it. That may have more keys than a page in
// the tree can.
pub fn Backlog.up_to_date(self, take leaf: Page, from: Str, before: Text?) -> Page {
  ends_here = before is some(limit) and leaf.sideways(limit) is none
  @write_to(edit leaf, Range { from, before: if ends_here { before } else { leaf.right?.limit } })
  leaf
}

// Returns a range of the leaf whose waiting writes it has room for, or none if it has to be split.
// It takes those nearest to the key, so a few splits give that key a leaf with nothing waiting,
// however large the batch was.
pub fn Backlog.next_delivery(self, leaf: Page, key: Str, capacity: Int) -> Range? {
  above = @within(key, leaf.right?.limit)
  if above.first() is some(first) {
    stop = first_without_room(above, leaf, capacity)
    if stop == first.key { return none }
    return Range { from: key, before: stop else leaf.right?.limit }
  }

  below = @within(leaf.low, key)
  stop = first_without_room(below.descending(), leaf, capacity)
    else return Range { from: leaf.low, before: key }
  Range { from: (try below.greater_than(stop).first()).key, before: key }
}

fn first_without_room(waiting: Iter<Text, Text?>, leaf: Page, capacity: Int) -> Text? {
  var size = leaf.entries.size
  for entry in waiting {
    if entry.value is not none { size += 1 }
    if leaf.find(entry.key) is not none { size -= 1 }
    if size > capacity { return entry.key }
  }

  none
}
