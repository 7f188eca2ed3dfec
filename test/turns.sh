#!/bin/sh
# Runs the built program from several processes, none of which may be kept waiting by later ones.
set -eu

# These are several times what a pipe holds.
awk 'BEGIN { for (i = 0; i < 2000; i++) printf "key%04d\t%0200d\n", i, i }' > rows
"$PROGRAM" db create
"$PROGRAM" db load < rows

# Runs the second command while three loops keep running the first.
beside_loops() {
  rm -f stop
  for _ in 1 2 3; do
    (while [ ! -e stop ]; do eval "$1" || touch failed; done) &
    sleep 0.1
  done

  timeout 20 sh -c "$2" || touch failed
  touch stop
  wait
  test ! -e failed
}

# Each scan waits on its pipe for a moment, so there's always one under way.
beside_loops '"$PROGRAM" db scan | { sleep 0.3; cat; } > /dev/null' '"$PROGRAM" db put x 2'
test "$("$PROGRAM" db get x)" = 2

# Nor do loops of gets, or of pipelines that can only end if later readers get in.
beside_loops '"$PROGRAM" db get x > /dev/null' '"$PROGRAM" db put x 3'
look_up='while read -r key _; do "$PROGRAM" db get "$key" || touch failed; done'
beside_loops '"$PROGRAM" db scan | { head -n 100 | eval "$look_up"; cat; } > /dev/null' \
  'for value in 4 5 6; do "$PROGRAM" db put x $value; done'

# Writers keep out neither a reader nor another writer.
beside_loops '"$PROGRAM" db load < rows' 'test "$("$PROGRAM" db get x)" = 6 && "$PROGRAM" db delete x'

# A get for each key that a scan prints comes to an end, though a put arrives meanwhile.
"$PROGRAM" db scan | {
  read -r _ value
  echo "$value"
  "$PROGRAM" db put x 7 &
  eval "$look_up"
  wait
} > values
test ! -e failed
cut -f 2 rows | cmp - values
test "$("$PROGRAM" db get x)" = 7
