#!/bin/sh
# Runs batches through the built program: from several processes, under kill -9, and large ones.
set -eu
. "$(dirname "$0")/helpers.sh"

# README.md's counter, just as it's written there, starts from 0 and loses no update.
ln -s "$PROGRAM" blink
sed -n '/^    add_one() {/,/^    }/p' "$(dirname "$0")/../README.md" > counter
add() { timeout 60 sh -c ". ./counter; for _ in \$(seq $1); do add_one || exit; done"; }

"$PROGRAM" db create --page-keys 4
for _ in 1 2 3 4; do add 50 & done
wait
test "$("$PROGRAM" db get count)" = 200
"$PROGRAM" db put count 7
add 1
test "$("$PROGRAM" db get count)" = 8

# Each batch gives the same 300 keys a new value, and moves 300 others. A kill leaves whole batches.
"$PROGRAM" killed create --page-keys 4
for round in 1 2 3; do
  awk -v round="$round" 'BEGIN {
    for (n = 1; n <= 100; n++) {
      printf "start w batch"
      for (i = 0; i < 300; i++) {
        printf " put same%d %d-%d delete %d-%d put %d-%d %d-%d", i, round, n, (n + 1) % 2, i, n % 2, i, round, n
      }
      print "\nfinish w"
    }
  }' > script

  kill_during_run killed head -c $((round * 300000))
  "$PROGRAM" killed check | grep -q '^ok: 600 keys'
  value=$("$PROGRAM" killed get same0)
  test "${value%-*}" = "$round"
  test "${value#*-}" -ge "$(grep -c '^w commits a batch' trace)"
  test "$("$PROGRAM" killed scan | cut -f 2 | uniq)" = "$value"
done

# A batch of 50,000 writes takes about a second on the smallest pages. Singly they take over 100,000
# syncs.
awk 'BEGIN { for (i = 0; i < 50000; i++) printf "put\tkey%05d\t%d\n", (i * 7919) % 50000, i }' > lines
"$PROGRAM" large create --page-keys 4
timeout 30 "$PROGRAM" large batch < lines
cut -f 2,3 lines | LC_ALL=C sort > rows
"$PROGRAM" large scan | cmp - rows
test "$("$PROGRAM" large pending)" = "nothing is unfinished"

# One that's killed after its commit is all there, and finish removes the pages that it empties.
{ printf 'start w batch'; cut -f 1 rows | sed 's/^/ delete /' | tr -d '\n'; printf '\nuntil w batch\n'; } |
  "$PROGRAM" large run > /dev/null
test "$("$PROGRAM" large scan)" = ""
timeout 30 "$PROGRAM" large finish > /dev/null
"$PROGRAM" large check | grep -q '^ok: 0 keys, 1 level, 1 page, .* 0 unfinished'
