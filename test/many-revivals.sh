#!/bin/sh
# 50,000 workers are killed on their way to a page, which is removed and reused before they wake.
set -eu

"$PROGRAM" db create --page-keys 4
{
  for key in a b c d e f g h; do echo "put $key 1"; done
  seq 50000 | sed 's/.*/start w& get c\nstep w&\nkill w&/'
  printf 'delete c\ndelete d\nput i 1\nput c 2\n'
  seq 50000 | sed 's/.*/revive w&\nfinish w&/'
} > lines
timeout 60 "$PROGRAM" db run < lines > printed
test "$(grep -c ' finds c = 2$' printed)" = 50000
