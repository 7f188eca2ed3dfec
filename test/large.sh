#!/bin/sh
# Runs each command of the built program on a million keys, which don't all fit in its cache.
set -eu

awk 'BEGIN {
  for (i = 0; i < 1000000; i++) printf "key%07d\t%060d\n", (i * 7919) % 1000000, i
}' > rows

"$PROGRAM" db create
"$PROGRAM" db load < rows
"$PROGRAM" db scan > scanned
LC_ALL=C sort rows | cmp - scanned
"$PROGRAM" db check | grep -q '^ok: 1,000,000 keys'
"$PROGRAM" db show | grep -q '^level 0 page 0 \[key0000000 '

"$PROGRAM" db put key0500000 changed
test "$("$PROGRAM" db get key0500000)" = changed
"$PROGRAM" db delete key0500000
test "$(echo 'get key0500000' | "$PROGRAM" db run)" = "finds no key0500000"

"$PROGRAM" db stress --requests 1000 --keys 500 | grep -q '^ok: '
"$PROGRAM" db finish > /dev/null
test "$("$PROGRAM" db pending)" = "nothing is unfinished"

# One batch changes a key in each twenty of the million, if all of those are as they were.
awk -F '\t' '$1 ~ /[02468]1$/ { print "expect\t" $0 "\nput\t" $1 "\tnew" }' scanned > lines
timeout 60 "$PROGRAM" db batch < lines
test "$("$PROGRAM" db scan | grep -c 'new$')" = 50000
code=0
timeout 60 "$PROGRAM" db batch < lines > retry || code=$?
test "$code" = 1
test "$(grep -c '^expect.key.*new$' retry)" = 50000
