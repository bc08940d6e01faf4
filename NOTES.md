# Notes

## Open questions about the spec
None.

## Rules that must always hold
1. A client who measures the same as the base size gets the original outlines back, exactly: untrued, and with no record added.
2. Every piece keeps all of its notches, in order. A closed dart is never written inside out, trued or not, and isn't refused for opening, however it slants and wherever its list of points begins.
3. Every seam whose difference is further from its ease than its allowance is flagged, and no other is. The table gives the lengths of the outlines that are written.
4. Every point lands within 0.01 mm of where the plain formulas put it, on each axis.
5. The gown has the client's own size at her bust, waist and hips, apart from a width that a `true` line lets change. The table never gives a size that no piece has a level for.
6. The gown has each length that she gave, and truing changes no body length, given or not.
7. Truing never harms a seam. Every seam that met without it still meets, and so does one that says `trued`.
8. A run never changes the workroom's input files, and never leaves half of a pattern behind.
9. For any client but one of the base size, a run ends the outlines with just one new record, trued or not. It says exactly what that run's table said, and the file still reads as the same pieces, points and marks.
10. A square step that's at least a tenth longer than the stride counts in full, wherever it lies along a straight edge.

## Other rules
These are the ones that neither SPEC.md nor README.md gives.

### Reading the files
- Numbers are rounded to 0.001 mm as they're read, however many digits they have, and a tie goes away from zero.
- So that points fit in 32-bit lanes within the tolerance, a coordinate has to be within 100 m of the origin, a move at most 1 m on each axis, a body measurement at most 10 m, and the changes to one piece's length at most 100 m in all. An ease has no limit of its own.
- A piece needs at least three points, and a mark with a `move`. The base size's move has to be 0,0.
- A line with an unknown keyword is refused, and so is a measurement, level or move that's given twice.
- If several things are wrong, the one that's reported is in the outlines, or else in the rules, the client's file, the fit or the output, in that order.
- An outlines file that changes during a run is refused, with exit code 2. A change is told by the file's size and its times of modification and change, so renaming it, replacing it or changing its permissions counts too. One that keeps the size, and comes within a tick of the disk's clock after the last, can be missed.

### Sizes and lengths
- A client is of the base size just if all three of her girths and every length that she gives are the base size's. A girth that no piece has a level for counts too.
- Levels and bands go by where a point was traced, and not by where it ends up.
- A piece has at most one band for each length, and its bands can't overlap. A length's two marks have to have its whole band between them, and no part of another.
- Every piece that has a band for a length takes the same change, whether that's for the client or makes up for truing. A piece with no band for it doesn't change for it.
- A band can't lose its whole traced height, and a client who needs that is refused.

### The order of marks
- A closed dart's tip is its point that was traced furthest from the first end, or the last of those that tie. Its depth, which has to be at least 10 mm, is from the first end to the tip. It's in the piece if the rest of the outline goes around the middle of its first leg.
- How far its ends have passed each other is measured squarely across the fitted line from the first end to the tip, and the traced ends are measured across that same line. Unless that makes it inside out, those two marks are in order, even if they meet.
- Two marks that face each other partway up its legs, and were traced at most 2 mm apart, may part in any direction. Partway is over 2 mm from its ends. If its mouth lacks a mark on either side, the facing marks that are nearest the mouth are its ends.
- Any other two marks on one spot may stay together, open or part squarely, but may not part against the way that the outline runs into the first and on from the second. At a corner, that's midway between the two ways.
- If the outline leaves the spot between them, the part that encloses less is a spur, such as a nick or a tie, and its start is the first mark, wherever the list of points begins. Where the outline goes back the way that it came, to within 10°, as it does partway up a nick, such marks may part in any direction.

### Seams and truing
- A seam is measured along the outline as given, in the same stride as traced and as fitted. The stride is never guessed from the points.
- The mark of a `true` line needn't be on one of its seam's own pieces.
- Every mark of a trued seam gets its line after the table, even if its move rounds to 0,0. A seam that only meets because another was trued says `ok`.

### Writing
- Each line of a record ends in a line feed, whatever the file's other lines end in. It starts straight after the outlines' last line, which first gets a line feed if it has none. A carriage return alone isn't one.
- A run that's killed may leave a hidden, unfinished file beside the output. The next run to that output removes it.
