#!/bin/sh
# Kills the built program as it writes, and checks that no step that it reported is lost: no key is
# missing, no old value comes back, and nor does a deleted key, even if the log is then cut.
set -eu
. "$(dirname "$0")/helpers.sh"

# Prints what a scan should, after the writes in these files.
rows_after() {
  awk '$1 == "put" { rows[$2] = $3 } $1 == "delete" { delete rows[$2] }
    END { for (key in rows) printf "%s\t%s\n", key, rows[key] }' "$@" | LC_ALL=C sort
}

"$PROGRAM" db create --page-keys 4
for round in 1 2 3 4 5; do
  # Every other write adds a key. The rest go round 29 keys, three times to put and once to delete.
  awk -v round="$round" 'BEGIN {
    for (i = 0; i < 15000; i++) {
      printf "put %d-%d v\n", (i * 7919) % 30000, round
      if (int(i / 29) % 4 == 3) printf "delete again%d\n", i % 29
      else printf "put again%d %d-%d\n", i % 29, round, i
    }
  }' > writes
  awk '{ print "start w " $0 "\nfinish w" }' writes > script

  kill_during_run db dd bs=1 count=$((40000 + round * 23000)) status=none
  grep -q '^w deletes ' trace
  "$PROGRAM" db check | grep -q '^ok: '
  "$PROGRAM" db scan > found

  # Its output is buffered, so it may have done more than it reported. The keys that it added show
  # how far it got, to within one write.
  made=$(($(grep -c "^[0-9]*-$round" found) * 2 - 1))
  head -n "$made" writes >> committed
  if ! rows_after committed | cmp -s - found; then
    made=$((made + 1))
    sed -n "${made}p" writes >> committed
    rows_after committed | diff - found
  fi

  test "$made" -ge "$(grep -c -E '^w (commits|deletes) ' trace)"
done

"$PROGRAM" db finish > /dev/null
test "$("$PROGRAM" db pending)" = "nothing is unfinished"
"$PROGRAM" db scan | cmp - found

# Once a killed writer's last step has been read, a cut in it is reported.
seq 100000 | sed 's/.*/start w put last &\nfinish w/' > script
for _ in 1 2 3 4 5 6; do
  rm -rf cut
  "$PROGRAM" cut create
  kill_during_run cut sh -c 'head -c 1; sleep 0.01'

  value=$("$PROGRAM" cut get last)
  truncate -s -1 cut/log
  code=0
  again=$("$PROGRAM" cut get last 2> /dev/null) || code=$?
  test "$code" = 3 || test "$again" = "$value"
done
