#!/bin/sh
# Runs the built program on the example gown, with each step of its outlines cut into many, so that
# the processor's real vector instructions do the work. The shape is the same, so each of the
# original points has to land where it did before, which a test compares with the model.
set -eu
here=$(dirname "$0")
example=$here/../example
cuts=1001 # This makes about 240,000 points. It's odd, so that they fall in every lane.

awk -v cuts=$cuts '
  function fill(to_x, to_y,  i) {
    for (i = 1; i < cuts; i++) printf "%.4f %.4f\n", x + (to_x - x) * i / cuts, y + (to_y - y) * i / cuts
  }
  /^#/ || NF == 0 { next }
  $1 == "piece" { if (started) fill(first_x, first_y); started = 0; print; next }
  { if (started) fill($1, $2); else { first_x = $1; first_y = $2 }
    started = 1; x = $1; y = $2; print $0, "# original" }
  END { fill(first_x, first_y) }
' "$example/gown.outlines" > dense

"$PROGRAM" dense "$example/gown.rules" "$example/base.measurements" -o new > table
cmp dense new

code=0
"$PROGRAM" dense "$example/gown.rules" "$example/bride.measurements" -o new > table || code=$?
[ "$code" = 1 ]
[ "$(awk '/FLAGGED/ { print $1 }' table)" = armhole ]
paste table "$here/expected/bride.table" | awk '
  /ok|FLAGGED/ && (($2 - $9) ^ 2 > 0.1 ^ 2 || ($3 - $10) ^ 2 > 0.1 ^ 2) { print "differs:", $0; bad = 1 }
  END { exit bad }
'

# The original's lines are followed by the record, and by nothing else.
sh "$here/record_of.sh" table > record
sed "1,$(wc -l < dense)d" new | cmp record -

awk '/# original/ { print $1, $2 }' new > actual
awk '/^[-0-9]/ { print $1, $2 }' "$here/expected/bride.outlines" > expected
paste actual expected | awk '
  NF != 4 || ($1 - $3) ^ 2 > 0.01 ^ 2 || ($2 - $4) ^ 2 > 0.01 ^ 2 { print "too far apart:", $0; bad = 1 }
  END { exit bad || NR == 0 }
'
