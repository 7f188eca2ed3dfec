// Several writes that are committed together, if some conditions hold.
import ./rows

// With no value, the key has to be absent.
pub data Condition { key: Text, value: Text? }

// With no value, it's a delete.
pub data Write { key: Text, value: Text? }

// Each list is in the order that it was given in.
pub data Batch { conditions: List<Condition> = [], writes: List<Write> = [] }

// Of several writes to one key, the last wins.
pub spec fn last_write(writes: [Write], key: Str) -> Write? {
  claim result is none or result?.key == key

  last = writes.last() else return none
  if last.key == key { last } else { last_write(writes[..writes.size - 1], key) }
}

// Returns the least and the greatest key that's written.
pub fn extent(writes: [Write]) -> (Text, Text)? {
  first = try writes.min_by(write => write.key[..])
  last = try writes.max_by(write => write.key[..])
  (first.key, last.key)
}

// Adds the write or the condition that these words begin with, and returns how many it took.
pub fn Batch.add(edit self, words: [Text]) -> Size? {
  match words {
    ["put", key, value, ..] => @writes.push(Write { key, value })
    ["delete", key, ..] => @writes.push(Write { key, value: none })
    ["expect", key, value, ..] => @conditions.push(Condition { key, value })
    ["absent", key, ..] => @conditions.push(Condition { key, value: none })
    else => return none
  }

  if words[0] is "put" | "expect" { 3 } else { 2 }
}

// The line that the batch command would read as this condition.
pub fn Condition.line(self) -> Text {
  value = @value else return "absent\t{rows.escape(@key)}\n"
  "expect\t{rows.format(@key, value)}"
}
