#!/bin/sh
# Puts another store at a command's path while the built program is at work there.
set -eu

# The gets keep `run` waiting on its pipe until the path has been switched.
{ echo 'put before 1'; yes 'get before' | head -n 99999; echo 'put after 2'; } > script
switch_during_run() {
  "$PROGRAM" v1 create
  "$PROGRAM" v2 create
  "$PROGRAM" v2 put precious 1
  cat v2/log v2/pages > files
  { code=0; "$PROGRAM" "$1" run < script || code=$?; echo "$code" > code; } |
    { read -r _; eval "$2"; cat > /dev/null; }
}

expect_both_whole() {
  test "$(cat code)" = 0
  test "$("$PROGRAM" "$1" scan | cut -f 1 | xargs)" = "after before"
  cat "$2/log" "$2/pages" | cmp - files
  rm -r "$1" "$2"
}

switch_during_run v1 'mv v1 old; mv v2 v1'
expect_both_whole old v1

ln -s v1 current
switch_during_run current 'ln -sfn v2 current'
expect_both_whole v1 v2

# With its own store gone, it can only fail.
switch_during_run v1 'rm -r v1; mv v2 v1' 2> /dev/null
test "$(cat code)" = 2
cat v1/log v1/pages | cmp - files
