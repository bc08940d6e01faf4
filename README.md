# Gown Pattern Size Blender

`gown-blend` is a command for a bridal workroom. It reshapes a gown's pattern pieces for a bride whose bust, waist and hips fall in different sizes, and then checks that the seams still meet.

You give it three text files: the pieces' traced outlines, the rules for how they change between sizes, and the client's measurements. It writes the new outlines, and prints a table that compares the edges that get sewn together. A seam that doesn't meet is flagged. If the rules allow it, the command trues that seam, by moving a mark until it does meet.

Much of what it promises is proved, and the rest is tested. "How sure each rule is" says which.

## Running the example
Run these from the top of the project, to build the command and fit the example gown to its bride.

    stet build -o tmp/gown-blend
    tmp/gown-blend example/gown.outlines example/gown.rules example/bride.measurements -o tmp/bride.outlines

```text
bust             970 mm  size 16
waist            690 mm  75% of the way from size 10 to 12
hips            1000 mm  40% of the way from size 14 to 16
nape-to-waist    425 mm  1.5 mm added
waist-to-floor  1130 mm  74 mm added
arm              570 mm  23.5 mm taken out

seam              sew      onto  difference  as traced  allowance
shoulder      127.942   127.942       0.000      0.000          3  ok
bodice-side   210.478   210.478       0.000      0.000          3  ok
front-waist   179.500   179.419       0.081      0.087          3  ok
back-waist    173.500   173.434       0.066      0.073          3  ok
skirt-side   1141.848  1141.848       0.000      0.000          3  ok
underarm      425.497   425.497       0.000      0.000          3  ok
armhole       483.841   454.634      29.207     20.304         25  FLAGGED

1 of 7 seams flagged.
```

The first part of the table says how each of her measurements was met. The second has the lengths of each seam's two sides, in millimetres, and "as traced" is their difference in the original pattern.

**This example exits with 1,** because its armhole is flagged. Her outlines are still written, to tmp/bride.outlines, and "Truing a seam" shows how to make that armhole meet.

| Exit code | Meaning |
|-|-|
| 0 | The outlines were written, and every seam meets. |
| 1 | The outlines were written, and a seam is flagged. |
| 2 | An input is wrong, or the client is off the size chart. Nothing was written. |
| 3 | A piece can't be made to fit, as when its notches would cross. Nothing was written. |
| 4 | The outlines or the table couldn't be written. |

## The three files
They're plain text, every number is in millimetres, and `#` starts a comment. example/ has one of each to start from.

**Outlines** has each piece in the base size: `piece NAME`, and then a line `X Y` for each point around it, with y running along the body. To make a point a mark, which the rules can name, add `landmark NAME` or `notch NAME` to its line. The output is the same file with new numbers, and then a record of the table. No points are added, so trace even a straight edge densely if it should take on a curve.

**Rules** begins with the size chart, and then has a block for each piece and each seam. A piece's *levels* are the heights at which it lies on the bust, the waist or the hips. Its *bands* are the ranges of height in which it's made longer or shorter.

| Line | Meaning |
|-|-|
| `sizes 10 12 14` and `base 12` | The sizes from smallest to largest, and the one that was traced. |
| `bust 840 880 920`, and `waist` and `hips` | The body's girth in each size. |
| `length NAME 410 PIECE MARK MARK` | A length that's 410 on a body of the base size. On the pattern it's the height between two marks. |
| `allowance 3` | How far a seam's difference may be from its ease. It isn't the cloth that's left outside the stitching line. |
| `stride 10` | The shortest step in which seams are measured, from 1 to 20. It's 1 if it's left out. See "Choosing a stride". |
| **`piece NAME`** | |
| `level bust 180` | The y at which this piece takes the client's bust size, or `waist` or `hips`. A piece has one to three. |
| `move MARK -10,-2 0,0 10,2` | How far a mark is from its traced place in each size. Every landmark needs one, and a notch may have one. |
| `lengthen NAME 20 140` | The band of y where that length is added or taken out. The first y stays put, and the second moves. |
| **`seam NAME`** | |
| `sew PIECE MARK MARK` and `onto PIECE MARK MARK` | The two sides. An edge runs from its first mark to its second, in the order that the points are listed. Repeat a line for a side of several edges. |
| `allowance 25` | This seam's own allowance, if it needs one. |
| `ease 20` | How much longer the `sew` side should be than the `onto` side. It may be negative, and is 0 if it's left out. If any seam has this line, the table has an `ease` column. |
| `true PIECE MARK 0,15` | That mark may be moved by up to this much, either way, to make this seam meet. See "Truing a seam". |

**Client** has `bust 970`, `waist 690` and `hips 1000`, and any of the rules' lengths, such as `arm 570`. If no piece has a level for a girth, the table says `not used, as no piece has a level for it` in place of its size. She still has to give that girth, within the chart, and the exit code is the same.

## The record
The new outlines end with the table, so that it goes to the cutter with the pattern. This record begins with the line `# Fitted by gown-blend`, and then has each line of the table as a comment.

- **A client of the base size gets no record,** since she gets the original file exactly. If one of her seams is flagged, only the terminal and the exit code say so. **Any record in her file is an earlier run's,** and may not be true of this one.
- An earlier record in the outlines is a comment like any other. It stays, and the new one follows it.

## Truing a seam
The example's sleeve cap should be 20 mm longer than its armhole, which is the last seam in its rules. These commands give that seam an `ease` and a `true` line in place of its wide allowance, fit the gown again, and show the lines of the table that matter.

    grep -v 'allowance 25' example/gown.rules > tmp/trued.rules
    printf 'ease 20\ntrue sleeve top 0,15\n' >> tmp/trued.rules
    tmp/gown-blend example/gown.outlines tmp/trued.rules example/bride.measurements -o tmp/bride.outlines > tmp/table
    grep -e arm -e seam tmp/table

```text
arm              570 mm  16 mm taken out
seam              sew      onto  difference  as traced  ease  allowance
underarm      432.919   432.919       0.000      0.000     0          3  ok
armhole       474.605   454.634      19.971     20.304    20          3  trued
0 of 7 seams flagged.
armhole: sleeve top moved 0,-7.5
```

This time the command exits with 0. Her cap is 7.5 mm lower, and her arm is still 570 mm, since 7.5 mm less is taken out of its band. Truing changes no body length, given or not. If she gives no `arm`, her sleeve stays the 595.5 mm that the sizes make it, and the table's line for the arm doesn't change.

- A seam may have several `true` lines, as for a dart's two legs. They all take one share, a whole percentage from -100 to 100, and each move is rounded to 0.001 mm.
- The move is added to the mark's own `move`, in every size, and the outline follows as it does for that. So choose the marks with care, since this can change a width.
- The seams are taken once each, in the rules' order, with earlier truing in place. One that isn't flagged when its turn comes is left alone.
- A share is allowed if this seam then meets, every piece still fits, and no seam that met at the start of this turn is flagged. If none is, nothing moves for this seam.
- The allowed share that leaves the seam nearest its ease is used. A tie goes to the share nearer 0, and then to the positive one.
- A client of the base size isn't trued, and a gown that's refused without truing is still refused.

A mark needs a `move` to have a `true`, and can have only one in the whole file. It can't be 0,0, or be able to take the mark's move past 1 m in any size.

## Choosing a stride
A tracing zigzags by its last digit, and a tape that followed every point would count that as length. So each seam is measured in straight strides, which bend only at a corner of more than 30°. The stride moves no point, but truing goes by the lengths that it gives. Make it about ten times the tracing's grid.

| Tracing | Stride | The example gown's worst error, with that stride | With a stride of 1 |
|-|-|-|-|
| True to 0.1 mm or better | 1 | 0.8 mm | 0.8 mm |
| Scanned at 100 dpi (0.254 mm) | 3 to 10 | 0.9 mm | 5 mm |
| In half millimetres | 5 to 10 | 1.6 mm | 26 mm |
| In whole millimetres | 10 | 0.7 mm, or up to 2.8 mm if the grid is shifted | 90 mm or more |

**In whole millimetres, use `stride 20` for long slanting seams.** A straight bias edge still reads long with a stride of 10, by enough to flag a good seam or pass a bad one. One from `0 0` to `751 804`, in 2,200 steps, is 1100.2 mm. It reads 1104.9 with a stride of 10, and 1100.6 with 20. Over 1,099 slants of that edge, with a point every 0.2 mm, the worst error was 6.1 mm with a stride of 10, and 2.0 mm with 20.

A long stride reads short, because it cuts across:
- **Curves.** A quarter circle of radius 100 mm loses 0.06 mm with a stride of 10, and 0.2 mm with 20. The example gown's armhole loses about 0.5 mm and 0.9 mm.
- **Blunt corners.** One of 30° that's traced densely loses up to 0.35 mm with a stride of 10, and 0.7 mm with 20. However it's traced, it loses at most 14% of the stride. A sharper corner between long sides counts in full. So does a square step that's at least a tenth longer than the stride, wherever it lies along a straight edge.
- **Small details.** A step, a scallop or a slit that's smaller than the stride may be partly or wholly missed. So may other corners that are only a stride or two apart, as at a step that slants or is undercut.

A new tracing moves the marks a little too, so check that each band still lies between its length's marks. At 100 dpi the example's wrist is at -439.928, and its `lengthen arm 0 -440` has to end there.

## How a point moves
It takes its move from the landmarks on either side, by how far along the outline it is. At each level, that's their move in the client's size for that girth, which may lie between two sizes. From one level to the next the sizes blend along an S-curve, and beyond the last level the size stays the same. Then each band is stretched or shortened by whatever the client's length still needs. A length that she doesn't give is left as the sizes make it.

## Closed darts
A closed dart's ends are two marks traced at most 2 mm apart, between which the outline goes at least 10 mm into the piece and back. It's judged by its legs, however it slants. It may open, but if its ends pass each other by over 0.1 mm, beyond any passing as traced, the piece doesn't fit. That's exit code 3, or a share that truing can't use. NOTES.md says just how that's measured.

## Limits
- **Other crossing edges aren't looked for.** A piece is refused if its marks meet or pass, or an edge folds back. But a dart whose ends were traced over 2 mm apart, and whose legs are uneven, can still turn inside out with no warning, by its sizes or by truing. So can a closed dart that lacks a mark at each end.
- **A band is judged by its traced height.** If the sizes shorten it too, they and a length can use it up together. That's refused where an edge folds back, but not if every edge slants through the band.
- **The outlines have no end mark.** A file that's cut short after its last mark is taken to be whole, and its last piece is closed with a straight edge.
- **A named pipe isn't an output,** and gives exit code 4. `-o /dev/stdout` works, and the table then follows the outlines and their record.

## Speed
The outlines are read, fitted and written a piece at a time, on every core, while the disk takes what's done (src/alteration.stet). These times are on four cores, and include making the output durable.

| Load | Time | Memory |
|-|-|-|
| The example gown | 4 ms | 3 MB |
| A whole gown: 40 pieces, 1.9 million points, 31 MB | 0.04 s | 20 MB |
| 25 of those: 1,000 pieces, 46 million points, 773 MB | 0.46 s | 26 MB |

The last is as long as that machine took just to write and sync as many bytes. `python3 bench/make_load.py FOLDER 25` writes that load.

- Memory depends on the largest pieces and the number of cores. But outlines that come from a pipe are held in memory whole, and so is output that goes to a link or a device.
- The file is first read as far as the pieces that the client's lengths are measured on, so it's a little quicker to list those early.
- Rules with no `ease` or `true` line pay nothing for those, in time or in memory. Truing only costs anything if a seam with a `true` line is flagged. Then the gown is fitted twice, and the pieces that might change are held in memory, at 8 bytes a point. Ten seams on a gown of 40 pieces and 2 million points take 0.4 s and 25 MB (`python3 bench/make_truing_load.py FOLDER`). Each seam's own pieces are fitted for all 201 shares, so that load takes 10 s if just two pieces have all of its points.
- Points that are indented, have comments, or lie 10 m or more from the origin take a slower path.

## How sure each rule is
A rule that's *proved* holds for every input. One that's *checked on every run* is tested by the command itself, which saves nothing if it fails. One that's *only tested* has held on the tests' examples and random inputs. Here is the short answer for each rule that NOTES.md says must always hold.

| Rule | How sure it is |
|-|-|
| 1. A client of the base size gets the original outlines, exactly. | It's proved. |
| 2. Every piece keeps its notches in order, and no closed dart is inside out. | It's proved that every mark is kept, and their order is checked on every run. Finding the darts, and accepting one that opens, are only tested. |
| 3. Just the seams that are out of their allowance are flagged. | It's proved, for the lengths that the strides give. How near those are to the true lengths is only tested. |
| 4. Every point is within 0.01 mm of where the plain formulas put it. | It's proved for the blend of sizes. With lengthening too, it's only tested, and a slightly wider bound is proved. |
| 5. The gown has her size at the bust, the waist and the hips. | It's only tested, though it's proved that each measurement is placed at the right size. |
| 6. The gown has each length that she gave, and truing changes no length. | It's only tested. |
| 7. Truing never harms a seam. | It's checked on every run. |
| 8. No input is changed, and no half of a pattern is left behind. | It's only tested, though it's proved that only a whole gown is handed over to be saved. |
| 9. The outlines end with just one new record, which matches the table. | It's proved. That the file then reads as the same pieces is only tested. |
| 10. A square step that's a tenth longer than the stride counts in full. | It's only tested. |

The proofs are about runs that don't panic, on an outlines file that stays as it is. They follow the new outlines as far as the calls that write them, and they assume that Stet hands the cores' results on in order. They start from the rules and measurements as they were read.

### Proved
- **The base size.** If a client's girths and lengths are the base size's, no piece is refused as a misfit, and what's saved is the original file, byte for byte. For any other client, if no point moves, it's the original file and then the record.
- **Lines and marks.** The output has every line of the original, in order. Only the numbers and spaces that a line begins with can differ, so every title, mark and comment is kept.
- **The record.** For any client but one of the base size, what's saved is the fitted outlines, a line feed if they end without one, and exactly one record, trued or not. After its first line, that has just the lines of the table that the run prints. Every line that it adds is a whole comment.
- **Reading.** A line that the vector code reads has just two plain numbers, and its point gets exactly their values. That code passes over no line.
- **Sizes.** A measurement that equals a size's is placed at that size, and one between two sizes is placed between them. There, a landmark's move is that share of the way between the two sizes' moves, to within 0.001 mm.
- **Blending.** The blend of sizes puts every point within 0.01 mm of where the plain formulas do, on each axis. Lengthening is within a further 0.003 mm for each of the piece's bands, plus 0.0011 mm for each metre that they change. The arithmetic that moves and compares points never overflows.
- **Writing.** Each point that was read and has moved gets its new numbers in place of its old ones, with three places, and no other byte changes.
- **Seams.** Every seam that was read is compared, and is flagged exactly when its difference is further from its ease than its allowance. Each side is measured between the marks that it names, on the outlines that are written, trued or not, in just the strides that the plain formulas take.
- **Choosing a share.** Every share from -100 to 100 is tried. Of those that are found to make the seam meet and to spoil nothing, the one that leaves it nearest its ease is always chosen, with ties as in "Truing a seam". A share of a move is rounded to the nearest 0.001 mm, and is never more than the whole.

### Checked on every run
For each of these, it's proved that nothing is saved unless the check has passed, trued or not.

- **Truing flags no seam.** By the table's lengths, every seam that met without it still meets, and so does every seam that was trued. A gown that fails this gets no table either, and is reported as a change to the outlines file.
- **Marks that were traced apart stay in order.** No two of them meet, and the line from one to the other turns by less than a right angle. This leaves out a closed dart's ends, and marks that face each other on its legs, within 2 mm.
- **Other marks that were traced on exactly the same spot don't change places.** Every pair of them is judged.
- **No closed dart that was found is inside out.** It's proved that a dart fails this just if its ends have passed by over 0.1 mm, beyond any passing as traced.
- **No edge folds back by 0.1 mm or more,** anywhere on a piece, including the step from the last point to the first. It's proved that the check finds a fold just if there is one. A fold here is a turn of more than a right angle from the way that the edge was traced, judged in single precision, so a slanting edge can turn over without one (see "Limits").
- **The outlines file hasn't changed.** After it has been read, it has the size and the times that it had when it was opened.

### Only tested
- **Reading.** The rules and the client's file are read correctly, so that every seam is found, and mistakes are refused with the right message and exit code. The outlines' other lines, such as those with marks, are read correctly, so that every point and mark is found. A file with a record reads as the same pieces, points and marks.
- **Sizes and lengths.** Each piece gets its own rules, any truing, and as much length as the client needs. Untrued, the pattern changes by just what her girths and lengths differ from the base size's. Trued, it has each length that it had untrued, given or not.
- **Accuracy.** With blending and lengthening together, the vector code agrees with the model to within 0.01 mm on each axis, on random pieces up to the limits in NOTES.md. The built program is also held to that on the example gown, traced densely.
- **Pages and cores.** The whole program gives exactly what the stepwise version does, wherever the file is cut and in whatever order the cores finish.
- **Order.** Closed darts are found, with their tips and which way they open, and two marks on one spot are judged rightly. Good patterns are accepted for clients who aren't of the base size.
- **True lengths.** An edge whose straight sides are each five strides or more measures as long as its sides, however densely it's traced, apart from up to 14% of the stride at each blunt corner. So does a straight edge with a square step that's at least a tenth longer than the stride. With `stride 10`, each side of each of the example gown's seams reads within 2 mm of its true length, traced in whole millimetres or scanned at 100 dpi. But at a small detail, or on a rough tracing, strides can be out by enough to make a flag wrong (see "Choosing a stride").
- **Truing.** What a share would do to the gown is found rightly, and the seams are taken in turn. On random gowns, truing moves just the marks that slow truing does, and as far. If the outlines file is unchanged, the trued gown passes its check.
- **Files.** The table is printed correctly, and a change to the outlines file's size or times is noticed. An input is never overwritten, and a crash leaves the old output or the whole new one.

## Working on the program
To check a change, run `stet prove --thorough` and then `stet test --thorough --scripts`.

src/main.stet has the command line, the files and the exit codes. src/job.stet has the course of a gown, src/alteration.stet takes each piece through it, and src/lanes.stet moves the points in vector lanes. The claims about the whole gown are in the first three of those and in src/record.stet, and the lemmas are in src/proofs/. Each module's tests are beside it, including those that try its subject through the whole command.

Five simpler versions are checks on the program. Each has to stay apart from the code that it checks, and from the others.

| Name | File in src/ | What it's a check on |
|-|-|-|
| The plain formulas | formulas.stet | Blending, lengthening and the tape's strides are proved against them. |
| The spelling | spelling.stet | Reading and rewriting the outlines' text are proved against it. |
| The model | model.tests | The accuracy of points and of edges' lengths is tested against it, within a tolerance. |
| The stepwise version | stepwise.tests | The lanes, the pages and the cores are tested against it, byte for byte. |
| Slow truing | slow_truing.tests | The shares that truing chooses are tested against it. It fits the whole gown for every share. |
