# Notes

## Open questions about the spec
- **Are workers threads?** Taken as no. A worker is one request that runs a step at a time, and the
  command chooses who goes next, so any interleaving can be repeated. A step stands for the time
  during which a threaded tree would hold its page latches. Separate processes take turns.
- **Is "removing an empty page" one step or several?** Taken as two, which mirror a split's: the
  parent forgets the page, and then its left neighbor takes over its range.
- **When is a page full?** Taken as a number of keys, which is chosen when the store is created. So
  keys and values have no limit on their size. But a page is read and saved whole, so large values
  need a small `--page-keys`.

## Rules that must always hold
1. Every key that I committed can be found between any two steps, with its latest value, and a key
   that I deleted stays deleted.
2. An unfinished split is posted to its parent exactly once, however many writers come across it.
3. An emptied page isn't reused while a paused search could still land on it.
4. A killed worker holds nobody up. The next writer to pass completes what it left unfinished.
5. A crash or a power cut loses no step that was reported or read, and leaves no step half done.
6. A damaged file is reported, and never read as if it were my data.
7. A batch is all or nothing, under any interleaving, kill, crash or power cut. Completing it never
   undoes a write that was committed later.
8. A batch commits only if all its conditions are true at that step, and is refused only if one is
   false. Of two that expect the same value and each change it, only one commits.
9. A worker commits its write or its batch at most once, however often it's killed and revived.
10. A command never changes any store but the one whose turn it holds.
11. Commands that come later can't keep one waiting without end.
12. A scan shows all of another process's batch or none.

## Other rules
- Keys and values are UTF-8 text, and may be empty. Other bytes are refused. Keys are ordered by
  their bytes. On the command line, put `--` before one that begins with a dash.
- `scan`, `load` and `batch` write a tab, a line feed, a carriage return and a backslash as `\t`,
  `\n`, `\r` and `\\`. `get` prints the value as it is. `load` and `batch` take LF or CR LF, and skip
  empty lines. `load` and `run` take a last line without a line feed, and `batch` doesn't. A carriage
  return alone doesn't end a line.
- Deleting a key that isn't there succeeds.
- A put or a delete is committed at the step that changes its leaf, and a batch at one step before
  any of its leaves change. A worker that's killed before that writes nothing unless it's revived,
  though it may have done others' unfinished work or split a page. A command that fails or is killed
  may have committed its write or its batch.
- `load` doesn't sort its rows or sync each step. If it's cut off, some of its first rows are there.
  It holds its input in memory, and a bad row stops it before anything is written.
- A batch's commit is synced at once. Its later steps change no key, and several may share a sync,
  which comes before any of them is reported. For the exceptions below, those count as one step.
- A later writer completes a killed batch for the leaf that it comes to, and no further. A later
  batch completes what's waiting between its own first and last keys.
- A batch is held in memory, and while it's judged, so is every page that its conditions lead to.
- A batch's time and writes grow in proportion to its size and to the pages that it changes. For that,
  the cache grows by the batch's size while it's delivered, and the page file may grow by as much.
- A refused `batch` prints a line for each failed condition, even a repeated one, and nothing on
  standard error.
- `check` counts a batch's keys from its commit on. `show` lists them once they're in their pages.
- Into a pipe or a file, `run` and `stress` don't print each line at once. So after `kill -9` the
  store may be ahead of what was printed, though never behind it.
- A script with a line that can't be read doesn't begin. One that names the wrong worker stops there,
  and keeps what it did. Workers that are still paused at its end are killed.
- `revive` names the wrong worker unless one was killed under that name earlier in the same script,
  and none has been revived or started under it since. It takes no step, and changes no key.
- A revived worker holds removed pages again, as if it had only been paused. If its page was reused
  while it was killed, it goes on from the root, with its request as it stood. If only the branch that
  it came down from was, it keeps its place, and goes back to the root if it needs a parent.
- Searches and recovery never complete unfinished work. Only writers and `finish` do.
- A paused scan sees each leaf as it is when the scan gets there, and not a snapshot of the tree.
- A branch with one child counts as empty. An empty page stays, and isn't listed as unfinished, while
  it's an only child or its neighbors under the same parent are too full to join it. Pages that are
  merely sparse aren't joined.
- When a parent's first child is empty, it takes its right neighbor's keys, and that neighbor is the
  page that's removed.
- Free pages are reused, but the page file only shrinks when its last blocks are unused.
- A command stays with the folder that its path led to when it began to wait for its turn, even if
  that's moved or a link is switched. If the folder is removed, one that writes exits with 2. The
  `log` and `pages` in it can't be symbolic links.
- A command that's suspended keeps its place in line, so others may have to wait for it. One that
  has waited for 10 s says so on standard error.
- Writers don't reuse blocks that a reader who went ahead of them may want, so the page file can grow
  by as much as they rewrite. The file `held` stays until a writer finds no such reader. A backup
  doesn't need it.
- Older builds don't stand in line, and don't know of a reader that went ahead of a writer. That
  reader may call the store damaged if one of them writes meanwhile.
- A command that only reads syncs the log first. If a writer was stopped before it noted its last
  step in the log's head, the reader notes it, unless it may not write the log. If that write fails
  for another reason, it exits with 2.
- A step whose sync fails is taken back. If that fails too, or the writer is killed just then, the
  step can be read and then lost in a power cut. The store is then reported as damaged, if the reader
  noted that step. This is the exception to rule 5.
- After a writer is killed or fails, or a power cut, and until the next command that may write the
  log, damage to the last step may look like a write that was cut short. That one step is dropped.
  It can only have been read by someone who may not write the log, or reported before a power cut.
  This is the exception to rule 6. Neither exception leaves part of a batch.
- A store whose log begins with `blink 1` can be read, and the first command that writes makes it
  `blink 2`, which older builds refuse as damaged. Until then, a lost end of its log isn't noticed.
- Stores from before batches open as they are. Once this build has written to one, older builds
  refuse it as damaged.
