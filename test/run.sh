#!/bin/sh
# Runs the built program, $PROGRAM, on the example gown.
set -eu
here=$(dirname "$0")
example=$here/../example

# Blends the gown for a client, and checks the exit code.
blend() {
  code=0
  "$PROGRAM" "$example/gown.outlines" "$example/gown.rules" "$1" -o new > table || code=$?
  [ "$code" = "$2" ] || { echo "$1: expected exit code $2, but got $code"; exit 1; }
}

blend "$example/base.measurements" 0
cmp "$example/gown.outlines" new

blend "$example/bride.measurements" 1
diff "$here/expected/bride.outlines" new
diff "$here/expected/bride.table" table

blend missing 2
