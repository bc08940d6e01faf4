#!/bin/sh
# Trues ten seams of a gown with 40 pieces and 2 million points, where every share reshapes them all.
set -eu
here=$(dirname "$0")
trap 'rm -f gown.outlines new' EXIT
python3 "$here/../bench/make_truing_load.py" .

# This takes 1 s of CPU time, or 13 s in the quick build that scripts may get, which has no vector
# code. Fitting the whole gown for every share would take ten times as long.
(ulimit -t 60 && "$PROGRAM" gown.outlines gown.rules bride.measurements -o new > table)

# Each tier needs 3.1 mm, and the last seam only has room for 29 mm in all.
[ "$(grep -c ' trued$' table)" = 10 ]
[ "$(grep -c 'moved 0,-3.1$' table)" = 9 ]
[ "$(tail -n 1 table)" = "tier9: gore9 right10 moved 0,-1.1" ]

# The original's lines are followed by the record, and by nothing else.
sh "$here/record_of.sh" table > record
sed "1,$(wc -l < gown.outlines)d" new | cmp record -

# Every gore took the length that was made up, and each tier is still her 100 mm on its own gore.
[ "$(grep -c '^0.000 1029.000 landmark left10$' new)" = 40 ]
grep '[a-z]' new | awk '
  $1 == "piece" { piece = $2 }
  $3 == "landmark" { y[piece, $4] = $2 }
  END {
    for (tier = 0; tier < 10; tier++) {
      height = y["gore" tier, "right" (tier + 1)] - y["gore" tier, "right" tier]
      if (sprintf("%.3f", height) != "100.000") { print "tier", tier, "is", height; exit 1 }
    }
  }
'
