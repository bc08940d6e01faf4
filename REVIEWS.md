# Reviews

Bugs 1, 2, 3 and 5 below have been fixed. The owner has accepted bug 4 as a limit, which README.md gives.

## 2027-01-07, of commit e706a19
There are two bugs. Run each case as `gown-blend o r c -o out`, after:

```sh
printf 'sizes 12 14\nbase 12\nbust 880 920\nwaist 700 740\nhips 940 980\nallowance 3\n' > chart
printf 'bust 880\nwaist 740\nhips 940\n' > c
```

### Bug 1. A closed dart turns inside out if its ends were traced a hair apart
```sh
printf '%s\n' 'piece p' '0 0 landmark a' '80 0 notch inner' '80 150 landmark tip' \
  '80 0.1 notch outer' '200 0 landmark b' '200 300' '0 300' > o
{ cat chart; printf '%s\n' 'piece p' 'level waist 0' 'move a 0,0 0,0' 'move b 0,0 0,0' \
  'move tip 0,0 0,0' 'move inner 0,0 5,0' 'move outer 0,0 -5,0'; } > r
```

- **The right answer** is exit code 3 and nothing written, as it is with `outer` at `80 0`. SPEC.md keeps notches in order, and NOTES.md adds "at a closed dart too". README.md's limit is for legs "of clearly different lengths", and these are 150 and 149.9 mm. A real tracing will seldom come back to the same micrometre.
- **The program** exits with 0, and writes `inner` at x = 85 and `outer` at 75, so they've passed by 10 mm. It's the same with `outer` at `80 0.001`, or at `80 0.254`, which is one dot at 100 dpi.
- **Truing does this unasked.** Make both of those moves 0,0, sew `p a inner` and `p outer b` onto an edge of 210 mm, and add `true p inner 10,0` and `true p outer -10,0`. The notches end at 85 and 75, and the seam says `trued`. With `outer` at `80 0`, it rightly stays flagged.
- **A good dart is refused too.** With moves of `-5,0` for `inner` and `5,-0.5` for `outer`, the dart opens by 10 mm. That gives exit code 3, "inner and outer would meet or pass each other". With `outer` at `80 0`, it fits.

### Bug 2. A step that's a little longer than the stride reads short, so flags are wrong
```sh
{ printf '%s\n' 'piece p' '0 0 landmark a'
  seq -f '%g 0' 109; seq -f '109 %g' 12; seq -f '%g 12' 110 208
  printf '%s\n' '209 12 landmark b' '209 300' '0 300'
  printf '%s\n' 'piece q' '0 0 landmark a' '215 0 landmark b' '0 50'; } > o
{ cat chart; echo 'stride 10'
  printf 'piece %s\nlevel waist 0\nmove a 0,0 0,0\nmove b 0,0 0,0\n' p q
  printf '%s\n' 'seam s' 'sew p a b' 'onto q a b'; } > r
```

- **The right answer** is 221 against 215, `FLAGGED`. The edge is 109 + 12 + 100 mm, as at a placket, in whole millimetres and with the stride that README.md advises. Its two right angles are 12 mm apart, and README.md says that "sharper corners count in full, if they're more than a stride apart".
- **The program** reads 216.630, says `ok` and exits with 0.
- **A good seam is flagged, and truing then spoils it.** With q's `b` at `221 0`, the sides are equal, but the seam is flagged. Add `true q b 10,0`, and q is cut to 216.6 mm and called `trued`, though it's now 4.4 mm short.
- Steps of 11 to 13 mm lost about 4 mm at one place in the ten that I tried along the edge. Those of 14 mm or more lost nothing. With `stride 20`, a 25 mm step at x = 118 loses 8 mm.

### For the owner to decide
README.md or NOTES.md names each of these gaps. I tried them, and none gives a warning in the file.
- **A base-size file can end with a record that's wrong for it.** I fed a file with a record back in, for the base size and with a tighter allowance. The terminal said `1 of 1 seam flagged`, and the file that goes to the cutter ended `# 0 of 1 seam flagged.` This is the open question in NOTES.md.
- **Truing can choose to turn an uneven dart inside out.** That limit was accepted before there was truing. In bug 1's truing case, with `outer` at `84 10`, the notches end at x = 86.8 and 77.2, and the seam says `trued`.
- **A detail smaller than the stride can cost more than the allowance.** Bug 2's edge with an 8 mm step reads 6.3 mm short.
- **A band whose edges all slant can turn over** (accepted earlier). A parallelogram 100 mm high, which loses 30 mm to its size and 80 mm to a length, is written with its top 10 mm below its bottom.
- **A file that's cut short loses its last curve** (accepted earlier). With the example's skirt-back listed last, from side-hem, and cut after centre-hem, the train's hem is straight and the table is unchanged.

### What else I tried, and found nothing in
- 500 random brides on new tracings of the example, 399 of them trued, against a model of my own. No point was over 0.002 mm out, and no seam over 0.09 mm. Flags, marks and records were right, and truing flagged no seam that had met. The tracings varied in density, first point, number format, line endings, byte-order mark, and comments that look like titles or records.
- 100 brides on each of seven rough or finely traced versions of the example. None was refused.
- 6,000 damaged inputs, with extreme numbers, control characters, odd names, and lines lost or repeated. None panicked, and no refused run wrote anything.
- Links, an input as the output, pipes, the program piped into itself, `/dev/stdout` sent to a file, a full device, and twelve runs to one output at once. A named pipe is refused, as README.md says.
- 80 runs of the truing load that were killed, or had their outlines cut, replaced or overwritten. The old output always stayed.
- 5.6 million points took 0.1 s, and the truing load 0.5 s, or 13 s with all of its points in two pieces.

## 2027-01-07, second review, of commit c6d388e
There are three more bugs. The code hasn't changed, so bugs 1 and 2 are still open. Bugs 3 and 4 use the files `chart` and `c` from above, and are run in the same way.

### Bug 3. On a rough tracing, a slanting closed dart can be judged backward
```sh
printf '%s\n' 'piece p' '0 0 landmark a' '79 0' '80 0 notch inner' '200 90 landmark tip' \
  '80 0 notch outer' '80 1' '81 1' '300 1 landmark b' '300 300' '0 300' > o
{ cat chart; printf '%s\n' 'stride 10' 'piece p' 'level waist 0' 'move a 0,0 0,0' 'move b 0,0 0,0' \
  'move tip 0,0 0,0' 'move inner 0,0 3,-4' 'move outer 0,0 -3,4'; } > r
```

This is a French dart in whole millimetres, on an edge that rises 1 mm in 300. Unlike bug 1's, its ends are on exactly one spot. Its legs stay equal, and swing 10 mm through each other.

- **The right answer** is exit code 3 and nothing written, as it is with `81 0` in place of `80 1`. The ends part against the way that the edge runs, and NOTES.md keeps notches in order "at a closed dart too". Where the tracing takes its one step up shouldn't matter.
- **The program** exits with 0, and writes `inner` at x = 83 and `outer` at 77.
- **The good dart is refused.** Swap those two moves, so that it opens by 10 mm, and the exit code is 3. With `81 0`, it fits.
- It's rare, and took a steep slant. Of 150 random darts that lean 60° from square, 7 were judged backward in whole millimetres with a point every 0.3 mm, 1 with a point every millimetre, and 1 at 100 dpi. None was at 50° or less.

### Bug 4. A straight bias seam in whole millimetres reads long, so flags are wrong
```sh
{ printf '%s\n' 'piece p' '0 0 landmark a'
  awk 'BEGIN { for (i = 1; i < 2200; i++) print int(751*i/2200 + .5), int(804*i/2200 + .5) }'
  printf '%s\n' '751 804 landmark b' '0 804'
  printf '%s\n' 'piece q' '0 0 landmark a' '1100 0 landmark b' '0 50'; } > o
{ cat chart; echo 'stride 10'
  printf 'piece %s\nlevel waist 0\nmove a 0,0 0,0\nmove b 0,0 0,0\n' p q
  printf '%s\n' 'seam s' 'sew p a b' 'onto q a b'; } > r
```

- **The right answer** is 1100.2 against 1100, `ok`. It's a straight, floor-length edge, with the stride that README.md advises for whole millimetres. The worst error that README.md gives for those is 2.8 mm, though that's only of the example gown.
- **The program** reads 1104.9, flags the seam and exits with 1.
- **A bad seam passes.** With q's `b` at `1107 0`, the sides are 6.8 mm apart, and the seam says `ok`.
- **Truing spoils the good seam.** With `true q b 10,0`, q is made 4.9 mm longer, and called `trued`.
- Of 1,099 slants of this edge, 20 read over 3 mm long. With a point every 0.2 mm, 71 did, by up to 6.1 mm. With one every millimetre, just the edge to `768 788` did, by 3.4 mm. With `stride 20`, none was over 2.1 mm.

### Bug 5. Truing changes a length that the table says was left alone
```sh
sed 's/allowance 25.*/ease 20\nallowance 3\ntrue sleeve top 0,15/' example/gown.rules > r
grep -v '^arm' example/bride.measurements > c
gown-blend example/gown.outlines r c -o out
```

This is README.md's own example of truing, for a bride who doesn't give her arm.

- **The right answer** is a table that's true of the sleeve. NOTES.md says that "a length that the client doesn't give is left as the sizes make it", and they make it 595.5 mm from `top` to `front-wrist`. The truing ticket only promised the lengths that she gives, so the owner may want the shorter sleeve, but then the table and NOTES.md have to say so.
- **The program** writes a sleeve of 588 mm, 7.5 mm shorter. The table and the cutter's record both say `arm  -  not given, so left as the sizes make it`. The line for the trued mark is the only clue.

### For the owner to decide
- **A slanting closed dart can turn inside out by parting "squarely".** NOTES.md allows that parting, which is only harmless if the dart is square to its edge. In bug 3, with `81 0` in place of `80 1` and moves of `0,-5` for `inner` and `0,5` for `outer`, the legs pass by 8 mm, with exit code 0. Moves along just one axis are usual in grading.

### What else I tried, and found nothing in
- Truing on 600 random gowns, 303 of them trued, against writing each of the 201 shares into the `move` lines by hand. Every output was the same. They had sides of several edges, an edge listed twice or on both sides, closed darts, lengths given or not, and one seam trued after another.
- 300 random brides on nine rough tracings of the example, against a fine one. None was refused. No side was over 1.6 mm out, apart from 3.3 mm in whole millimetres with a point every 0.3 mm, as in bug 4.
- Outputs that are private, hard-linked, a dangling link, a folder, appended to, or over a size limit, or whose names are 255 bytes or aren't UTF-8. Closed standard streams, all three inputs as streams, UTF-16, no-break spaces, and lines that end in a carriage return alone.
- 3.7 million points on one to four cores gave the same bytes. A mistake early, midway or last in them was reported on its own line, with no hang and no draft left.
- 50,000 pieces and seams took 0.1 s, 999 seams to true 0.2 s, and a 50 MB line 0.1 s. Truing a piece of 5,000 marks took 1.3 s, and one of 20,000 took 22 s, which no real piece has.
