# Reviews

## 2027-01-07, of 29f1bff

Two bugs, both in how commands share a store's folder. None was found in the tree itself.

### Bug 1. Switching a link to a store, or replacing its folder, during a write destroys another store

    blink v1 create; blink v2 create; blink v2 put precious 1; ln -s v1 cur
    { echo 'put a 1'; yes 'get a' | head -n 99999; } | blink cur run |
      { sleep 1; ln -sfn v2 cur; tail -n 1; }
    blink v2 get precious

The gets only keep `run` going until the link is switched.

**Right:** `1`. That key was committed, and nobody deleted it (SPEC.md, and rule 1 in NOTES.md). The
command under way should finish on the store that it opened, or fail and leave both stores whole.

**Seen,** three times in three: `run` exits with 0. The `get` then says `the store is damaged: page 0
can't be read`, with exit code 3, and so does a put. Three more ways to it:
- **With no warning.** Make the stores by `blink v1 create; blink v1 put a 1; cp -r v1 v2; blink v2
  put precious 1`, and put the lines `start w batch put b 2` and `step w` in place of `put a 1`.
  Afterward v2 says `no such key` for `precious`, and `check` says `ok`.
- **Both stores lost.** Give each store a key, and switch the link 0.7 s into a `load` of a million
  rows with 60-byte values. `load` exits with 0, and neither store can give its key: one says `page 0
  can't be read`, and the other `page 8388 is missing`. The same happens with no link, by
  `mv v1 old; mv v2 v1`, as when a backup is put in place.
- **Plain puts.** Switching the link during a loop of `blink cur put` damaged v2 in one try of ten.

### Bug 2. Readers that come later keep a writer out for minutes

Load a million rows with 60-byte values into `db`. Start three loops of
`while :; do blink db scan > /dev/null; done`, a moment apart, and then run `blink db put x 2`.

**Right:** the put waits for the scans that are under way, and ends in about a second. Alone, a scan
takes 0.4 s and the put 0.01 s. README.md says that processes take turns, and NOTES.md that commands
that read wait for one that writes.

**Seen,** on four cores: the put was still waiting when it was stopped at 120 s, in both tries, while
new scans kept starting and ending. With two loops it waited 9 s once, and over 120 s once. With eight
loops of `get` it waited 104 s, and over 120 s. After 10 s it advises ending the run that has the
lock, though no one run keeps it.

### For the owner to decide
- **A loop that writes what it scans hangs.** On 100,000 keys,
  `blink db scan | cut -f 1 | while read k; do blink db delete "$k"; done` never gets past its first
  delete, which waits for the scan, which waits for the pipe. It follows from NOTES.md, but works on
  a store that's small enough to fit in the pipe. Piping `scan` into `load` or `batch` is fine.
- **A step costs more for each paused worker.** A script that starts N gets and then finishes them
  takes 0.5 s for 25,000, 19 s for 100,000 and 87 s for 200,000.
- **An unsorted `load` is slow,** as README.md warns. 200,000 rows of 1 KB took 17 s shuffled and 1 s
  sorted, on a RAM disk.
- **`blink db put a -h` prints the help, writes nothing and exits with 0.** NOTES.md asks for `--`
  there, but `-5` works without it, so a script may well leave it out.
- The two exceptions in NOTES.md that need a power cut weren't tried.

### What held
- 1,853 stores with 4 to 7 keys a page, each given five random scripts, against a model written for
  this review. They had batches, kills after each kind of step, and 31,000 revivals. No key was wrong
  and no worker committed twice. `finish` always ended, and left nothing unfinished.
- 300 batches of 3,000 writes under `kill -9` were each all or nothing. README.md's counter added up
  under six processes. A batch of a million puts, and one of a million deletes, each took under 2 s.
- A cut or a flipped bit at each byte of a log with steps in it, and at the first 60 bytes of each
  block of its pages, was either reported or changed no answer.
- Empty keys, keys like options, NUL and control characters, a shell's quoting in scripts, closed
  and full outputs, a store inside another, one behind a link that stays put, and `stress` at the
  edges of its options.
