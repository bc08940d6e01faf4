#!/bin/sh
# Tries the built program, $PROGRAM, in an empty folder.
set -eu

printf 'piece gusset\n0 0 landmark tip\n10 0\n0 10\n' > traced
printf 'sizes 12\nbase 12\nbust 880\nwaist 700\nhips 940\n' > rules
printf 'piece gusset\nlevel bust 0\nmove tip 0,0\n' >> rules
printf 'bust 880\nwaist 700\nhips 940\n' > client
"$PROGRAM" traced rules client -o new
cmp traced new
