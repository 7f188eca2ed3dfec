#!/bin/sh
# Runs the commands in README.md's examples, which have to print just what it shows.
set -eu

project=$(dirname "$0")/..
ln -s "$PROGRAM" blink
ln -s "$project/examples" examples

# An example is an indented block that begins with a prompt.
sed -n '/^    \$ /,/^$/s/^    //p' "$project/README.md" > shown
sed -n 's/^\$ //p' shown > commands
test -s commands

while IFS= read -r command; do
  printf '$ %s\n' "$command"
  sh -c "$command" < /dev/null 2>&1
done < commands > printed
diff shown printed
