#!/bin/sh
# Runs the built program from several processes, none of which may be kept waiting by later ones.
set -eu

seq -w 20000 | sed 's/.*/&\t&/' > rows
"$PROGRAM" db create
"$PROGRAM" db load < rows

# Runs the second command while three loops keep running the first.
beside_loops() {
  rm -f stop
  for _ in 1 2 3; do
    (while [ ! -e stop ]; do eval "$1" || touch failed; done) &
    sleep 0.1
  done

  timeout 20 sh -c "$2" || touch failed
  touch stop
  wait
  test ! -e failed
}

# Each scan waits on its pipe for a moment, so there's always one under way.
beside_loops '"$PROGRAM" db scan | { sleep 0.3; cat; } > /dev/null' '"$PROGRAM" db put x 2'
test "$("$PROGRAM" db get x)" = 2
