#!/bin/sh
# Tries the built program, $PROGRAM, in an empty folder.
set -eu

printf 'piece gusset\n0 0\n10 0\n0 10\n' > traced
"$PROGRAM" traced -o new
cmp traced new
