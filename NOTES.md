# Notes

## Open questions about the spec
- **What is "the allowance"?** It's taken to be how far two sewn edges may differ in length, and not the cloth that's left outside the stitching line. The workroom sets it, and may set another for one seam, such as a sleeve cap that's eased in.
- **Where is extra length "needed"?** Wherever the client's own length, such as nape to waist, differs from what the blend of sizes already gives her. The pattern says in which band of each piece it goes. A shorter client has length taken out.
- **What about a client who is off the size chart?** She is refused, since the rules don't say how landmarks move there. The workroom can add a size.
- **What if the notches can't stay in order?** The run is refused, and no outlines are written. A flagged seam is different: the outlines are written, so that the cutter can true them.
- **What is the tolerance between the SIMD and plain versions?** 0.01 mm on each axis.

## Rules that must always hold
1. A client who measures the same as the base size gets the original outlines back, exactly.
2. Every piece keeps all of its notches, in order.
3. Every seam whose two edges differ by more than the allowance is flagged, and no other is.
4. Every point lands within 0.01 mm of where the plain version puts it.
5. The gown has the client's own size at her bust, waist and hips, and her own lengths.
6. A run never changes the workroom's input files, and never leaves half of a pattern behind.
