#!/bin/sh
# Runs the built program on the load that it's tuned for: 25 gowns, with 46 million points.
set -eu
here=$(dirname "$0")
mkdir one all
trap 'rm -r one all' EXIT
python3 "$here/../bench/make_load.py" one 1
python3 "$here/../bench/make_load.py" all 25

# Blends a folder's gowns for a client. Their seams were paired at random, so some are flagged.
blend() {
  code=0
  "$PROGRAM" "$1/gown.outlines" "$1/gown.rules" "$1/$2.measurements" -o "$1/new" > "$1/table" || code=$?
  [ "$code" = 1 ]
}

blend all base
cmp all/gown.outlines all/new

# Wherever a copy falls in the file, it has to come out as it does alone.
blend one bride
blend all bride
for load in one all; do sh "$here/record_of.sh" $load/table > $load/record; done
python3 - <<'END'
gown, record, rest = open("one/new", "rb").read().partition(open("one/record", "rb").read())
assert record and not rest
assert gown != open("one/gown.outlines", "rb").read()
seams = [line.split() for line in open("one/table") if line.startswith("join")]
assert len(seams) == 60
with open("all/new", "rb") as new:
    for copy in range(25):
        expected = gown.replace(b"-0\n", b"-%d\n" % copy)
        assert new.read(len(expected)) == expected, f"copy {copy} differs"
    assert new.read() == open("all/record", "rb").read()
assert [line.split() for line in open("all/table") if line.startswith("join")] == [
    [f"{name[:-1]}{copy}", *rest] for copy in range(25) for name, *rest in seams
]
END
