# Notes

## Open questions about the spec
There are none.

## Rules that must always hold
1. A client who measures the same as the base size gets the original outlines back, exactly.
2. Every piece keeps all of its notches, in order, at a closed dart too.
3. Every seam whose two edges differ by more than the allowance is flagged, and no other is.
4. Every point lands within 0.01 mm of where the plain version puts it, on each axis.
5. The gown has the client's own size at her bust, waist and hips, and her own lengths. The table never gives a size that no piece has a level for.
6. A run never changes the workroom's input files, and never leaves half of a pattern behind.

## Other rules
- The allowance is how far two sewn edges may differ in length, and not the cloth that's left outside the stitching line. A seam may have its own, as a sleeve cap that's eased in does.
- Length is added wherever the client's own, such as nape to waist, differs from what the blend of sizes already gives her. It goes in the band that each piece has for it, and a shorter client has length taken out.
- A client who is off the size chart is refused, since the rules don't say how landmarks move there.
- If a piece's notches can't stay in order, the run is refused and no outlines are written. If a seam is flagged, they are written, so that the cutter can true them.
- Numbers are rounded to 0.001 mm as they're read, however many digits they have, and a tie goes away from zero. A point that moves is written with three places, and one that doesn't keeps its text.
- So that points fit in 32-bit lanes within the tolerance, a coordinate has to be within 100 m of the origin, a move at most 1 m on each axis, a body measurement at most 10 m, and the changes to one piece's length at most 100 m in all.
- A piece needs at least three points, a level, and a mark with a `move`. The base size's move has to be 0,0.
- Two marks are in order if the way from one to the other has turned by less than a right angle. An outline folds if it runs backward in the same sense, for 0.1 mm or more.
- Two marks on one spot may stay together, open or part squarely, but may not part against the way that the outline runs into the first and on from the second. At a corner, that's midway between the two ways.
- If the outline leaves the spot between them, the part that encloses less is the dart, and its start is the first mark, wherever the list of points begins. Where the outline goes back the way that it came, to within 10°, as it does partway up a closed dart's legs, such marks may part in any direction.
- A seam is measured along the outline as given, in the same stride as traced and as fitted. The stride is never guessed from the points. A difference that equals the allowance isn't flagged.
- A length that the client doesn't give is left as the sizes make it. A piece with no band for a length doesn't change for it.
- A piece has at most one band for each length, and its bands can't overlap. A length's two marks have to have its whole band between them, and no part of another.
- A band can't lose its whole traced height, and a client who needs that is refused.
- Levels and bands go by where a point was traced, and not by where it ends up.
- A line with an unknown keyword is refused, and so is a measurement, level or move that's given twice.
- If several things are wrong, the one that's reported is in the outlines, or else in the rules, the client's file, the fit or the output, in that order.
- An outlines file that changes during a run is refused, with exit code 2. A change is told by the file's size and its times of modification and change, so renaming it, replacing it or changing its permissions counts too. One that keeps the size, and comes within a tick of the disk's clock after the last, can be missed.
- A run that's killed may leave a hidden, unfinished file beside the output. The next run to that output removes it.
