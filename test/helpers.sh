# The scripts that kill the built program include this.

# Usage: kill_during_run STORE COMMAND...
# Runs the file `script` on the store, and kills the program once COMMAND has read some of its output
# and ended. It can't run far ahead of the pipe, so it's still at work then. What it printed is left
# in the file `trace`.
kill_during_run() {
  store=$1
  shift
  rm -f pipe
  mkfifo pipe
  "$PROGRAM" "$store" run < script > pipe &
  writer=$!
  { "$@"; kill -9 "$writer"; cat; } < pipe > trace
  code=0
  wait "$writer" 2> /dev/null || code=$?
  test "$code" = 137
}
