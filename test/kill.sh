#!/bin/sh
# Kills the built program as it writes, and checks that no step that it reported is lost.
set -eu

"$PROGRAM" db create --page-keys 4
for round in 1 2 3 4 5; do
  awk -v round="$round" 'BEGIN {
    for (i = 0; i < 30000; i++) printf "start w put %d-%d v\nfinish w\n", (i * 7919) % 30000, round
  }' > script

  # The program can't run far ahead of the pipe, so it's still at work when it's killed.
  rm -f pipe
  mkfifo pipe
  "$PROGRAM" db run < script > pipe &
  writer=$!
  { head -n $((round * 700)) > trace; kill -9 "$writer"; cat > rest; } < pipe
  code=0
  wait "$writer" 2> /dev/null || code=$?
  test "$code" = 137

  awk '$2 == "commits" && $4 == "=" { print $3 }' trace rest >> reported
  "$PROGRAM" db check | grep -q '^ok: '
  "$PROGRAM" db scan | cut -f 1 > found
  LC_ALL=C sort reported | LC_ALL=C comm -23 - found > lost
  test -s reported
  test ! -s lost
done

"$PROGRAM" db finish > /dev/null
test "$("$PROGRAM" db pending)" = "nothing is unfinished"
