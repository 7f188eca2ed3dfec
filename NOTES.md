# Notes

## Open questions about the spec
- **Are workers threads?** Taken as no. A worker is one request that runs a step at a time, and the
  command chooses who goes next, so any interleaving can be repeated. A step stands for the time
  during which a threaded tree would hold its page latches. Separate processes take turns.
- **Is "removing an empty page" one step or several?** Taken as two, which mirror a split's: the
  parent forgets the page, and then its left neighbor takes over its range.
- **When is a page full?** Taken as a number of keys, which is chosen when the store is created. So
  keys and values have no limit on their size. But a page is read and saved whole, so large values
  need a small `--page-keys`.
- **Should `load` sort its rows?** It doesn't, so that one that's cut off leaves its first rows. Once
  the store outgrows its 64 MB cache, each row in random order costs about a page's read and write:
  a million short rows take 6 s, and four million take two minutes.
- **Should `run` and `stress` print each line at once?** Into a pipe or a file they don't. So after
  `kill -9` the store may be ahead of what was printed, though never behind it. Flushing each line
  would narrow that to one step, for one more write per step.

## Rules that must always hold
1. Every key that I committed can be found between any two steps, with its latest value, and a key
   that I deleted stays deleted.
2. An unfinished split is posted to its parent exactly once, however many writers come across it.
3. An emptied page isn't reused while a paused search could still land on it.
4. A killed worker holds nobody up. The next writer to pass completes what it left unfinished.
5. A crash or a power cut loses no step that was reported or read, and leaves no step half done.
6. A damaged file is reported, and never read as if it were my data.

## Other rules
- Keys and values are UTF-8 text, and may be empty. Other bytes are refused. Keys are ordered by
  their bytes. On the command line, put `--` before one that begins with a dash.
- `scan` and `load` write a tab, a line feed, a carriage return and a backslash as `\t`, `\n`, `\r`
  and `\\`. `get` prints the value as it is. `load` takes LF or CR LF, and skips empty lines.
- Deleting a key that isn't there succeeds.
- A write is committed at the step that changes its leaf. A worker that's killed before that has
  written nothing, though it may have split a page. A command that fails or is killed may have
  committed its write.
- `load` is the one command that doesn't sync each step. If it's cut off, some of its first rows are
  there. It holds its input in memory, and a bad row stops it before anything is written.
- A script with a line that can't be read doesn't begin. One that names the wrong worker stops there,
  and keeps what it did. Workers that are still paused at its end are killed.
- Searches and recovery never complete unfinished work. Only writers and `finish` do.
- A paused scan sees each leaf as it is when the scan gets there, and not a snapshot of the tree.
- A branch with one child counts as empty. An empty page stays, and isn't listed as unfinished, while
  it's an only child or its neighbors under the same parent are too full to join it. Pages that are
  merely sparse aren't joined.
- When a parent's first child is empty, it takes its right neighbor's keys, and that neighbor is the
  page that's removed.
- Free pages are reused, but the page file only shrinks when its last blocks are unused.
- A command that writes waits for all others on the same store, and those that read wait for it.
- A command that only reads syncs the log first. A step whose sync fails is taken back. If that
  fails too, or the writer is killed just then, the step can be read and then lost in a power cut.
  This is the exception to rule 5.
- After a power cut, and until the next command that writes, damage to the last step that was
  reported may look like a write that was cut short, and that one step is dropped. This is the
  exception to rule 6.
- A store whose log begins with `blink 1` can be read, and the first command that writes makes it
  `blink 2`, which older builds refuse as damaged. Until then, a lost end of its log isn't noticed.
