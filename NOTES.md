# Notes

## Rules that must always hold
1. Every key that I committed can be found between any two steps, with its latest value, and a key
   that I deleted stays deleted.
2. An unfinished split is posted to its parent exactly once, however many writers come across it.
3. An emptied page isn't reused while a paused search could still land on it.
4. A killed worker holds nobody up. The next writer to pass completes what it left unfinished.
5. A crash or a power cut loses no step that was reported or read, and leaves no step half done.
   - *The exception.* A step whose sync fails is taken back. If that fails too, or the writer is
     killed just then, the step can be read and then lost in a power cut. The store is then reported
     as damaged, if the reader noted that step in the log's head.
6. A damaged file is reported, and never read as if it were my data.
   - *The exception.* After a writer is killed or fails, or a power cut, and until the next command
     that may write the log, damage to the last step may look like a write that was cut short. That
     one step is dropped. It can only have been read by someone who may not write the log, or
     reported before a power cut.
7. A batch is all or nothing, under any interleaving, kill, crash or power cut, and under both of
   those exceptions. Completing it never undoes a write that was committed later.
8. A batch commits only if all its conditions are true at that step, and is refused only if one is
   false. Of two that expect the same value and each change it, only one commits.
9. A worker commits its write or its batch at most once, however often it's killed and revived.
10. A command never changes any store but the one whose turn it holds.
11. Commands that come later can't keep one waiting without end.
12. A scan shows all of another process's batch or none.

## Other rules

### Keys and input
- Keys and values are UTF-8 text of any size, and may be empty. Other bytes are refused. Keys are
  ordered by their bytes.
- `get` prints a value as it is, with no escapes.
- `load`, `batch` and `run` take LF or CR LF, and skip empty lines. A carriage return alone doesn't
  end a line. Only `batch` needs a line feed after the last one.
- A line that can't be read stops `load`, `batch` or `run` before anything is written.

### Writes
- A put or a delete is committed at the step that changes its leaf. A worker that's killed before
  its commit writes nothing unless it's revived, though it may have done others' unfinished work or
  split a page. A command that fails or is killed may have committed its write or its batch.
- Deleting a key that isn't there succeeds.
- `load` doesn't sync each step. If it's cut off, some of its first rows are there.
- A batch's commit is synced at once. Its later steps change no key, and several may share a sync,
  which comes before any of them is reported. For the two exceptions, those count as one step.
- A later writer completes a killed batch for the leaf that it comes to, and no further. A later
  batch completes what's waiting between its own first and last keys.
- A refused `batch` prints a line for each failed condition, even a repeated one, and nothing on
  standard error.
- `check` counts a batch's keys from its commit on. `show` lists them once they're in their pages.
- A batch's time and writes grow in proportion to its size and to the pages that it changes. For
  that, the cache grows by the batch's size while it's delivered, and the page file may grow by as
  much.

### Workers and scripts
- Workers aren't threads. The command chooses which one takes the next step, so any interleaving can
  be repeated. A step stands for the time during which a threaded tree would hold its page latches.
- Searches and recovery never complete unfinished work. Only writers and `finish` do.
- A paused scan sees each leaf as it is when the scan gets there, and not a snapshot of the tree.
- A script that names the wrong worker stops there, and keeps what it did. Workers that are still
  paused at its end are killed.
- `revive` names the wrong worker unless one was killed under that name earlier in the same script,
  and none has been revived or started under it since. It takes no step.
- A revived worker holds removed pages again, as if it had only been paused. If only the branch that
  it came down from was reused, it goes back to the root when it needs a parent.
- Into a pipe or a file, `run` and `stress` don't print each line at once. So after `kill -9` the
  store may be ahead of what was printed, though never behind it.

### Pages
- A page is full at a number of keys, which is chosen when the store is created.
- A branch with one child counts as empty. An empty page stays, and isn't listed as unfinished,
  while it's an only child or its neighbors under the same parent are too full to join it. Pages
  that are merely sparse aren't joined.
- Removing a page takes two steps, and it's always the right one of two neighbors that goes. So when
  a parent's first child is empty, it takes its neighbor's keys.
- Free pages are reused, but the page file only shrinks when its last blocks are unused.

### The folder
- A command stays with the folder that its path led to when it began to wait for its turn, even if
  that's moved or a link is switched. If the folder is removed, one that writes exits with 2.
- A command that's suspended keeps its place in line, so others may have to wait for it. One that
  has waited for 10 s says so on standard error.
- Writers don't reuse blocks that a reader who went ahead of them may want, so the page file can
  grow by as much as they rewrite. The file `held` stays until a writer finds no such reader. A
  backup doesn't need it.
- A command that only reads syncs the log first. If it may write the log, and yet fails to note a
  stopped writer's last step there, it exits with 2.
- Every older store opens, but don't go back to an older build. The first write brings a store up to
  today's format, `blink 2` with batches, which builds from before that refuse as damaged. Until
  then, a `blink 1` log's lost end isn't noticed. Older builds may not stand in line either. If such
  a build writes beside a reader that went ahead of a writer, that reader may call the store
  damaged.
