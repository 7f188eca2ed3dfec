// The writes that batches have committed, and that aren't in their leaves yet. What's here for a
// key is newer than what its leaf has, so every read looks here first.
import bytes { Bytes }
import sorted { Iter, SortedMap }
import ./batch { Write, last_write }
import ./conduct { is_within }
import ./page { Content, Entry, Page }

// As in a Write, a key with no value is to be deleted.
pub type Backlog { writes: SortedMap<Text, Text?> = SortedMap() }
  claim @writes.is_valid()

pub Backlog is Bytes { is_saved = true }

pub Backlog is StandIn {
  fn stand_in(self) -> List<Write> { @writes.iter().map((key, value) => Write { key, value }) }

  fn from_stand_in(take saved: List<Write>) -> Backlog? {
    var backlog = Backlog.new()
    backlog.add(saved)
    backlog
  }
}

pub data Range { from: Text, before: Text? }

pub spec fn Range.has(self, key: Str) -> Bool { is_within(key, @from, @before) }

// The write that's waiting for a key.
pub spec fn Backlog.get(self, key: Str) -> Write? {
  opaque

  if @writes.get(key) is some(value) { Write { key, value } } else { none }
}

// What the leaf will have for a key, once nothing is waiting.
pub spec fn Backlog.content(self, leaf: Page, key: Str) -> Content? {
  write = @get(key) else return leaf.content(key)
  if write.value is some(value) { :value(value) } else { none }
}

// The leaf has been given the writes that are waiting in this range, and is otherwise as it was.
pub spec fn Backlog.is_written(self, was: Page, range: Range, now: Page) -> Bool {
  now.is_placed_as(was) and now.state == was.state and every key: Text {
    now.content(key) == if range.has(key) { @content(was, key) } else { was.content(key) }
  }
}

pub fn Backlog.new() -> Backlog {
  claim every key: Text { result.get(key) is none }

  Backlog {}
}

pub fn Backlog.size(self) -> Size { @writes.size }

// The size of its keys and values.
pub fn Backlog.byte_count(self) -> Size {
  var count = 0
  for entry in @writes.iter() { count += entry.key.size + (entry.value?.size else 0) }
  count
}

fn Backlog.within(self, from: Str, before: Text?) -> Iter<Text, Text?> {
  claim result.is_valid() and not result.is_reversed()
  claim every entry in result.entries() {
    is_within(entry.key, from, before)
      and @get(entry.key) == Write { key: entry.key, value: entry.value }
  }

  claim every key: Text {
    if is_within(key, from, before) and @get(key) is not none {
      any entry in result.entries() { entry.key == key }
    }
  }

  rest = @writes.iter().at_least(from)
  if before is some(limit) { rest.less_than(limit) } else { rest }
}

// Returns the first key from this one on that has a write waiting.
pub fn Backlog.next_key(self, from: Str) -> Text? {
  (@within(from, none).first()).map(entry => copy entry.key)
}

pub fn Backlog.last_key(self) -> Text? { @writes.last().map(entry => copy entry.key) }

// A write takes the place of any that's waiting for its key.
pub fn Backlog.add(edit self, writes: [Write]) {
  claim every key: Text {
    @get(key) == (last_write(writes, key) else (old self).get(key))
  }

  for at, write in writes {
    invariant every key: Text {
      @get(key) == (last_write(writes[..at], key) else (old self).get(key))
    }

    _ = @writes.put(write.key, write.value)
  }
}

pub fn Backlog.remove(edit self, range: Range) {
  claim every key: Text {
    @get(key) == if range.has(key) { none } else { (old self).get(key) }
  }

  keys = @within(range.from, range.before).map((key, _) => copy key)
  prove every key: Text { keys.has(key) == (range.has(key) and @get(key) is not none) }
  for at, key in keys {
    invariant every other: Text {
      @get(other) == if keys[..at].has(other) { none } else { (old self).get(other) }
    }

    _ = @writes.remove(key)
  }
}

// Returns the key's latest value, given the leaf whose range has it.
pub fn Backlog.value(self, leaf: Page, key: Str) -> Text? {
  claim if result is some(value) {
    @content(leaf, key) == :value(value)
  } else {
    @content(leaf, key) is none
  }

  if @writes.get(key) is some(value) { return value }

  leaf.find(key).map(at => Text(leaf.value(at)))
}

// Makes the writes that are waiting in this part of the leaf's range.
pub fn Backlog.write_to(self, edit leaf: Page, range: Range) {
  claim @is_written(old leaf, range, leaf)

  for entry in @within(range.from, range.before) {
    invariant every left in _rest.entries() {
      range.has(left.key) and @get(left.key) == Write { key: left.key, value: left.value }
    }

    invariant every key: Text {
      range.has(key) or leaf.content(key) == (old leaf).content(key)
    }

    invariant every key: Text {
      not range.has(key)
        or leaf.content(key) == @content(old leaf, key)
        or any left in _rest.entries() { left.key == key }
    }

    if entry.value is some(value) {
      leaf.put(Entry { key: entry.key, content: :value(value) })
    } else {
      leaf.delete(entry.key)
    }
  }
}

pub fn Backlog.waits_for(self, leaf: Page) -> Bool {
  claim result or every key: Text { not leaf.spans(key) or @get(key) is none }

  @within(leaf.low, leaf.right?.limit).first() is not none
}

// Returns the leaf as a scan from one of its keys sees it. That may have more keys than a page in
// the tree can.
pub fn Backlog.up_to_date(self, take leaf: Page, from: Str, before: Text?) -> Page {
  claim result.is_placed_as(old leaf)
  claim every key: Text {
    if is_within(key, from, before) and (old leaf).spans(key) {
      result.content(key) == @content(old leaf, key)
    }
  }

  ends_here = before is some(limit) and leaf.sideways(limit) is none
  @write_to(edit leaf, Range { from, before: if ends_here { before } else { leaf.right?.limit } })
  leaf
}

// Returns a range of the leaf whose waiting writes it has room for, or none if it has to be split.
// It takes those nearest to the key, so a few splits give that key a leaf with nothing waiting,
// however large the batch was.
pub fn Backlog.next_delivery(self, leaf: Page, key: Str, capacity: Int) -> Range? {
  claim if leaf.spans(key) and result is some(range) {
    every other: Text { not range.has(other) or leaf.spans(other) }
  }

  above = @within(key, leaf.right?.limit)
  if above.first() is some(first) {
    stop = first_without_room(above, leaf, capacity)
    if stop == first.key { return none }
    return Range { from: key, before: stop else leaf.right?.limit }
  }

  below = @within(leaf.low, key)
  stop = first_without_room(below.descending(), leaf, capacity)
    else return Range { from: leaf.low, before: key }
  Range { from: (try below.greater_than(stop).first()).key, before: key }
}

fn first_without_room(waiting: Iter<Text, Text?>, leaf: Page, capacity: Int) -> Text? {
  claim if waiting.is_valid() and result is some(key) {
    any entry in waiting.entries() { entry.key == key }
  }

  var size = leaf.entries.size
  for entry in waiting {
    if entry.value is not none { size += 1 }
    if leaf.find(entry.key) is not none { size -= 1 }
    if size > capacity { return entry.key }
  }

  none
}
