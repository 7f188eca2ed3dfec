#!/bin/sh
# Replaces every row of a store that's eight times the cache, in one batch, and counts what's written.
set -eu

test -r /proc/$$/io || { echo "this system doesn't count a process's writes" > "$SKIP_FILE"; exit 0; }

rows() {
  awk -v prefix="$1" -v value="$2" 'BEGIN {
    for (i = 0; i < 500000; i++) printf "%sk%08d\t%01000d\n", prefix, i, value
  }'
}

# This counts the shell's children too, once they've ended.
written() { sed -n 's/^wchar: //p' /proc/$$/io; }

"$PROGRAM" db create
rows '' 1 | "$PROGRAM" db load
rows 'put\t' 2 > lines
before=$(written)
"$PROGRAM" db batch < lines
test $(($(written) - before)) -lt $((4 * $(wc -c < lines)))
test "$("$PROGRAM" db scan | cksum)" = "$(rows '' 2 | cksum)"
