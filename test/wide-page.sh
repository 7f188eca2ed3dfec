#!/bin/sh
# A page that's larger than the whole cache isn't saved and read again for each row that it's given.
set -eu

"$PROGRAM" db create --page-keys 2000
{ printf 'a\t'; head -c 70000000 /dev/zero | tr '\0' x; echo; seq 1000 1999 | sed 's/.*/b&\t&/'; } > rows
timeout 60 "$PROGRAM" db load < rows
"$PROGRAM" db scan | cmp - rows
