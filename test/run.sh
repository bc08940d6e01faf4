#!/bin/sh
# Runs the built program, $PROGRAM, on the example gown.
set -eu
here=$(dirname "$0")
example=$here/../example

# Blends the gown for a client, and checks the exit code.
blend() {
  code=0
  "$PROGRAM" "$example/gown.outlines" "$example/gown.rules" "$1" -o new > table || code=$?
  [ "$code" = "$2" ] || { echo "$1: expected exit code $2, but got $code"; exit 1; }
}

blend "$example/base.measurements" 0
cmp "$example/gown.outlines" new

blend "$example/bride.measurements" 1
diff "$here/expected/bride.table" table
sh "$here/record_of.sh" table | cat "$here/expected/bride.outlines" - | diff - new

blend missing 2

# A table that can't be printed is a failure, or a flagged seam could go unseen.
code=0
"$PROGRAM" "$example/gown.outlines" "$example/gown.rules" "$example/bride.measurements" -o new \
  > /dev/full || code=$?
[ "$code" = 4 ]

# The outlines may come from a pipe, and go to a link or a device.
to() {
  cat "$example/gown.outlines" |
    "$PROGRAM" /dev/stdin "$example/gown.rules" "$example/base.measurements" -o "$1" > table
}

ln -s new link
to link
[ -L link ]
cmp "$example/gown.outlines" new
to /dev/null

# A file that's replaced keeps its permissions, and no draft is left beside it.
chmod 640 new
to new
[ "$(ls -l new | cut -c 1-10)" = -rw-r----- ]
[ "$(ls -A | grep -c new)" = 1 ]

# README.md's example of truing, with the outlines read from a file and from a pipe.
grep -v 'allowance 25' "$example/gown.rules" > rules
printf 'ease 20\ntrue sleeve top 0,15\n' >> rules
"$PROGRAM" "$example/gown.outlines" rules "$example/bride.measurements" -o trued > table
diff "$here/expected/trued.table" table
cat "$example/gown.outlines" | "$PROGRAM" /dev/stdin rules "$example/bride.measurements" -o link > table
diff "$here/expected/trued.table" table
cmp trued new

# The trued gown has one record, and on standard output the table follows that.
sh "$here/record_of.sh" table > record
sed "1,$(wc -l < "$example/gown.outlines")d" trued | diff record -
cat trued table > both
"$PROGRAM" "$example/gown.outlines" rules "$example/bride.measurements" -o /dev/stdout > shown
diff both shown
"$PROGRAM" "$example/gown.outlines" rules "$example/bride.measurements" -o /dev/stdout | diff both -
