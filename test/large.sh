#!/bin/sh
# Runs each command of the built program on a million keys, which don't all fit in its cache.
set -eu

awk 'BEGIN {
  for (i = 0; i < 1000000; i++) printf "key%07d\t%060d\n", (i * 7919) % 1000000, i
}' > rows

"$PROGRAM" db create
"$PROGRAM" db load < rows
"$PROGRAM" db scan > scanned
LC_ALL=C sort rows | cmp - scanned
"$PROGRAM" db check | grep -q '^ok: 1,000,000 keys'
"$PROGRAM" db show | grep -q '^level 0 page 0 \[key0000000 '

"$PROGRAM" db put key0500000 changed
test "$("$PROGRAM" db get key0500000)" = changed
"$PROGRAM" db delete key0500000
test "$(echo 'get key0500000' | "$PROGRAM" db run)" = "finds no key0500000"

"$PROGRAM" db stress --requests 1000 --keys 500 | grep -q '^ok: '
"$PROGRAM" db finish > /dev/null
test "$("$PROGRAM" db pending)" = "nothing is unfinished"

# A page that's larger than the whole cache isn't saved and read again for each row that it's given.
"$PROGRAM" wide create --page-keys 2000
{ printf 'a\t'; head -c 70000000 /dev/zero | tr '\0' x; echo; seq 1000 1999 | sed 's/.*/b&\t&/'; } > rows
timeout 60 "$PROGRAM" wide load < rows
"$PROGRAM" wide scan | cmp - rows

# One batch changes a key in each twenty of the million, if all of those are as they were.
awk -F '\t' '$1 ~ /[02468]1$/ { print "expect\t" $0 "\nput\t" $1 "\tnew" }' scanned > lines
timeout 60 "$PROGRAM" db batch < lines
test "$("$PROGRAM" db scan | grep -c 'new$')" = 50000
code=0
timeout 60 "$PROGRAM" db batch < lines > retry || code=$?
test "$code" = 1
test "$(grep -c '^expect.key.*new$' retry)" = 50000

# 50,000 workers are killed on their way to a page, which is removed and reused before they wake.
"$PROGRAM" small create --page-keys 4
{
  for key in a b c d e f g h; do echo "put $key 1"; done
  seq 50000 | sed 's/.*/start w& get c\nstep w&\nkill w&/'
  printf 'delete c\ndelete d\nput i 1\nput c 2\n'
  seq 50000 | sed 's/.*/revive w&\nfinish w&/'
} > lines
timeout 60 "$PROGRAM" small run < lines > printed
test "$(grep -c ' finds c = 2$' printed)" = 50000
