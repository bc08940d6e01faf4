# Reviews

## 2027-01-07, of commit e706a19
There are two bugs. Run each case as `gown-blend o r c -o out`, after:

```sh
printf 'sizes 12 14\nbase 12\nbust 880 920\nwaist 700 740\nhips 940 980\nallowance 3\n' > chart
printf 'bust 880\nwaist 740\nhips 940\n' > c
```

### Bug 1. A closed dart turns inside out if its ends were traced a hair apart
```sh
printf '%s\n' 'piece p' '0 0 landmark a' '80 0 notch inner' '80 150 landmark tip' \
  '80 0.1 notch outer' '200 0 landmark b' '200 300' '0 300' > o
{ cat chart; printf '%s\n' 'piece p' 'level waist 0' 'move a 0,0 0,0' 'move b 0,0 0,0' \
  'move tip 0,0 0,0' 'move inner 0,0 5,0' 'move outer 0,0 -5,0'; } > r
```

- **The right answer** is exit code 3 and nothing written, as it is with `outer` at `80 0`. SPEC.md keeps notches in order, and NOTES.md adds "at a closed dart too". README.md's limit is for legs "of clearly different lengths", and these are 150 and 149.9 mm. A real tracing will seldom come back to the same micrometre.
- **The program** exits with 0, and writes `inner` at x = 85 and `outer` at 75, so they've passed by 10 mm. It's the same with `outer` at `80 0.001`, or at `80 0.254`, which is one dot at 100 dpi.
- **Truing does this unasked.** Make both of those moves 0,0, sew `p a inner` and `p outer b` onto an edge of 210 mm, and add `true p inner 10,0` and `true p outer -10,0`. The notches end at 85 and 75, and the seam says `trued`. With `outer` at `80 0`, it rightly stays flagged.
- **A good dart is refused too.** With moves of `-5,0` for `inner` and `5,-0.5` for `outer`, the dart opens by 10 mm. That gives exit code 3, "inner and outer would meet or pass each other". With `outer` at `80 0`, it fits.

### Bug 2. A step that's a little longer than the stride reads short, so flags are wrong
```sh
{ printf '%s\n' 'piece p' '0 0 landmark a'
  seq -f '%g 0' 109; seq -f '109 %g' 12; seq -f '%g 12' 110 208
  printf '%s\n' '209 12 landmark b' '209 300' '0 300'
  printf '%s\n' 'piece q' '0 0 landmark a' '215 0 landmark b' '0 50'; } > o
{ cat chart; echo 'stride 10'
  printf 'piece %s\nlevel waist 0\nmove a 0,0 0,0\nmove b 0,0 0,0\n' p q
  printf '%s\n' 'seam s' 'sew p a b' 'onto q a b'; } > r
```

- **The right answer** is 221 against 215, `FLAGGED`. The edge is 109 + 12 + 100 mm, as at a placket, in whole millimetres and with the stride that README.md advises. Its two right angles are 12 mm apart, and README.md says that "sharper corners count in full, if they're more than a stride apart".
- **The program** reads 216.630, says `ok` and exits with 0.
- **A good seam is flagged, and truing then spoils it.** With q's `b` at `221 0`, the sides are equal, but the seam is flagged. Add `true q b 10,0`, and q is cut to 216.6 mm and called `trued`, though it's now 4.4 mm short.
- Steps of 11 to 13 mm lost about 4 mm at one place in the ten that I tried along the edge. Those of 14 mm or more lost nothing. With `stride 20`, a 25 mm step at x = 118 loses 8 mm.

### For the owner to decide
README.md or NOTES.md names each of these gaps. I tried them, and none gives a warning in the file.
- **A base-size file can end with a record that's wrong for it.** I fed a file with a record back in, for the base size and with a tighter allowance. The terminal said `1 of 1 seam flagged`, and the file that goes to the cutter ended `# 0 of 1 seam flagged.` This is the open question in NOTES.md.
- **Truing can choose to turn an uneven dart inside out.** That limit was accepted before there was truing. In bug 1's truing case, with `outer` at `84 10`, the notches end at x = 86.8 and 77.2, and the seam says `trued`.
- **A detail smaller than the stride can cost more than the allowance.** Bug 2's edge with an 8 mm step reads 6.3 mm short.
- **A band whose edges all slant can turn over** (accepted earlier). A parallelogram 100 mm high, which loses 30 mm to its size and 80 mm to a length, is written with its top 10 mm below its bottom.
- **A file that's cut short loses its last curve** (accepted earlier). With the example's skirt-back listed last, from side-hem, and cut after centre-hem, the train's hem is straight and the table is unchanged.

### What else I tried, and found nothing in
- 500 random brides on new tracings of the example, 399 of them trued, against a model of my own. No point was over 0.002 mm out, and no seam over 0.09 mm. Flags, marks and records were right, and truing flagged no seam that had met. The tracings varied in density, first point, number format, line endings, byte-order mark, and comments that look like titles or records.
- 100 brides on each of seven rough or finely traced versions of the example. None was refused.
- 6,000 damaged inputs, with extreme numbers, control characters, odd names, and lines lost or repeated. None panicked, and no refused run wrote anything.
- Links, an input as the output, pipes, the program piped into itself, `/dev/stdout` sent to a file, a full device, and twelve runs to one output at once. A named pipe is refused, as README.md says.
- 80 runs of the truing load that were killed, or had their outlines cut, replaced or overwritten. The old output always stayed.
- 5.6 million points took 0.1 s, and the truing load 0.5 s, or 13 s with all of its points in two pieces.
