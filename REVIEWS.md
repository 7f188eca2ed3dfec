# Reviews

Each review is as it was written. Bugs 1 to 4 have since been fixed, as have the batch that's cut
short, and README.md's counter and its advice to sort.

## 2027-01-07, of 29f1bff

Two bugs, both in how commands share a store's folder. None was found in the tree itself.

### Bug 1. Switching a link to a store, or replacing its folder, during a write destroys another store

    blink v1 create; blink v2 create; blink v2 put precious 1; ln -s v1 cur
    { echo 'put a 1'; yes 'get a' | head -n 99999; } | blink cur run |
      { sleep 1; ln -sfn v2 cur; tail -n 1; }
    blink v2 get precious

The gets only keep `run` going until the link is switched.

**Right:** `1`. That key was committed, and nobody deleted it (SPEC.md, and rule 1 in NOTES.md). The
command under way should finish on the store that it opened, or fail and leave both stores whole.

**Seen,** three times in three: `run` exits with 0. The `get` then says `the store is damaged: page 0
can't be read`, with exit code 3, and so does a put. Three more ways to it:
- **With no warning.** Make the stores by `blink v1 create; blink v1 put a 1; cp -r v1 v2; blink v2
  put precious 1`, and put the lines `start w batch put b 2` and `step w` in place of `put a 1`.
  Afterward v2 says `no such key` for `precious`, and `check` says `ok`.
- **Both stores lost.** Give each store a key, and switch the link 0.7 s into a `load` of a million
  rows with 60-byte values. `load` exits with 0, and neither store can give its key: one says `page 0
  can't be read`, and the other `page 8388 is missing`. The same happens with no link, by
  `mv v1 old; mv v2 v1`, as when a backup is put in place.
- **Plain puts.** Switching the link during a loop of `blink cur put` damaged v2 in one try of ten.

### Bug 2. Readers that come later keep a writer out for minutes

Load a million rows with 60-byte values into `db`. Start three loops of
`while :; do blink db scan > /dev/null; done`, a moment apart, and then run `blink db put x 2`.

**Right:** the put waits for the scans that are under way, and ends in about a second. Alone, a scan
takes 0.4 s and the put 0.01 s. README.md says that processes take turns, and NOTES.md that commands
that read wait for one that writes.

**Seen,** on four cores: the put was still waiting when it was stopped at 120 s, in both tries, while
new scans kept starting and ending. With two loops it waited 9 s once, and over 120 s once. With eight
loops of `get` it waited 104 s, and over 120 s. After 10 s it advises ending the run that has the
lock, though no one run keeps it.

### For the owner to decide
- **A loop that writes what it scans hangs.** On 100,000 keys,
  `blink db scan | cut -f 1 | while read k; do blink db delete "$k"; done` never gets past its first
  delete, which waits for the scan, which waits for the pipe. It follows from NOTES.md, but works on
  a store that's small enough to fit in the pipe. Piping `scan` into `load` or `batch` is fine.
- **A step costs more for each paused worker.** A script that starts N gets and then finishes them
  takes 0.5 s for 25,000, 19 s for 100,000 and 87 s for 200,000.
- **An unsorted `load` is slow,** as README.md warns. 200,000 rows of 1 KB took 17 s shuffled and 1 s
  sorted, on a RAM disk.
- **`blink db put a -h` prints the help, writes nothing and exits with 0.** NOTES.md asks for `--`
  there, but `-5` works without it, so a script may well leave it out.
- The two exceptions in NOTES.md that need a power cut weren't tried.

### What held
- 1,853 stores with 4 to 7 keys a page, each given five random scripts, against a model written for
  this review. They had batches, kills after each kind of step, and 31,000 revivals. No key was wrong
  and no worker committed twice. `finish` always ended, and left nothing unfinished.
- 300 batches of 3,000 writes under `kill -9` were each all or nothing. README.md's counter added up
  under six processes. A batch of a million puts, and one of a million deletes, each took under 2 s.
- A cut or a flipped bit at each byte of a log with steps in it, and at the first 60 bytes of each
  block of its pages, was either reported or changed no answer.
- Empty keys, keys like options, NUL and control characters, a shell's quoting in scripts, closed
  and full outputs, a store inside another, one behind a link that stays put, and `stress` at the
  edges of its options.

## 2027-01-07, a second review, of 0ca9a34

Two more bugs, both milder than those above, which are still open. Again none is in the tree itself.

### Bug 3. After `kill -9`, damage to the log's last step gives an old value, with no warning

    blink db create; blink db put a 100
    strace -f -o /dev/null -e inject=fsync:signal=KILL:when=3 blink db put a 200
    blink db get a          # 200
    truncate -s -1 db/log   # or flip a bit of its last byte
    blink db get a

The `strace` only times the kill, to the put's sync.

**Right:** `200` again, or `the store is damaged` with exit code 3, which is what the same cut gives
after a script that stopped at a wrong name. A get had given 200 (rule 5 in NOTES.md), and a damaged
file is reported (rule 6). The exception to rule 6 needs a power cut, and there was none.

**Seen,** three times in three: `100`, with exit code 0, and `check` says `ok`. It takes a kill and
then damage, before the next write. But the kill needs no timing: after a plain `kill -9` of a `run`
of puts, the same cut silently undid a value that had been read in 28 tries of 30.

### Bug 4. A large batch on a large store takes time in the square of its size

    rows() { awk -v p="$1" -v c=$2 'BEGIN {
      for (i = 0; i < 3000000; i++) printf "%sk%08d\t%01000d\n", p, i, c }'; }
    blink db create; rows '' 1 | blink db load
    rows 'put\t' 2 > lines; blink db batch < lines

It needs 15 GB of memory, and a third of that for a million rows.

**Right:** about half a minute, and writes in proportion to the batch. The same batch takes 32 s on
an empty store and writes 9 GB, and `load` replaces the same rows in 11 s. No limit is given for a
batch, except that it's held in memory.

**Seen:** the answers are right, but every other command has to wait for this long.

| Rows of 1 KB, all replaced | By `load` | By `batch` | Written by `batch` |
|-|-|-|-|
| 500,000 | 1 s | 6 s | 3 GB |
| 1,000,000 | 2 s | 16 s | 10 GB |
| 2,000,000 | 6 s | 52 s | 36 GB |
| 3,000,000 | 11 s | 136 s | 77 GB |

### For the owner to decide
- **README.md's advice to sort can change what's loaded.** With the rows `k 9` and then `k 10`, `load`
  leaves 10, but after `LC_ALL=C sort` it leaves 9. `LC_ALL=C sort -s -t "$(printf '\t')" -k1,1`
  leaves 10.
- **A batch whose input is cut short commits what arrived.** `put ann 70` and `put jon 130`, less the
  last three bytes, sets jon to 1 and exits with 0. So a producer that dies commits half a transfer.
- **A copy made of hard links isn't a copy.** After `cp -al db snap`, one put to either shows in the
  other, and a second leaves the other with `page 0 can't be read`. Both puts exit with 0.
- **A killed batch slows every command until `finish`.** With 1 GB waiting, a get of any key takes
  0.7 s and 3 GB of memory, against 0.01 s and 13 MB. Each put writes that gigabyte again.
- **A very large `--page-keys` is slow.** At 1,000,000, loading 300,000 small rows takes 0.1 s in
  order and 26 s in reverse. A batch that deletes them takes 24 s.
- **README.md's counter spins for ever** if `count` was never set, or is deleted.
- **A script doubles the backslashes that it prints,** but doesn't halve those that it reads. So the
  key that `get 'C:\dir'` prints isn't found when it's pasted back. No page says so.
- The two exceptions in NOTES.md were tried, as far as the files go. A step whose sync and undoing
  both failed could be read. With the last receipt and the last record damaged, one whole batch was
  silently dropped.

### What held
- 66,779 disks as a power cut could leave them, rebuilt from the built program's system calls, with
  torn and lost sectors, and often after an earlier `kill -9`. None lost a command that had ended,
  had part of a batch, or was called damaged.
- 1,881 runs of `put`, `batch`, `get`, `scan` and `check` with a failed system call, such as a full
  disk or a failed sync. None exited with 0 and a wrong answer, or left a store unusable.
- 200 random scripts, most with revivals, printed and stored the same with tiny values as with
  500 KB ones, which outgrow the cache under paused workers. The 50 without `revive` printed the
  same as on the build from before it.
- Stores made by two older builds, with steps in their logs, read the same and took each kind of
  write. 3,200 runs of `stress`, four to a store, found nothing.
- README.md's counter added up under 100 processes, and eight loops of puts didn't keep a get out.
  A queue of 500 keys stayed small through 300,000 puts and deletes.
- A million keys at 4 a page, 1 MB values, odd folder names, closed or unreadable input, and the
  files' modes after a write. A `log` or `pages` that's a link out of the folder is refused.
