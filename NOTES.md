# Notes

## Open questions
- SPEC.md names no file format. The checker reads a plain text format of its own, in millimetres.
  Should it read a CAD export, such as DXF-AAMA, directly?
- SPEC.md gives no tolerances. Unless a file says otherwise, lengths and notches may be 2 mm out, and
  an edge may shrink by 0.5 mm. Are those the factory's figures?

## Rules that must always hold
1. Lengths are taken along the sewing line, never along the cut edge.
2. A seam is faulted exactly when its sides differ by more than the tolerance, after the gathering or
   stretching that I asked for is allowed for.
3. A notch that has nothing to line up with is always reported.
4. An opening that won't stretch far enough is never passed.
5. An edge that's shorter than in a smaller size is reported, unless I said that it may be.
6. Every edge is joined or declared finished exactly once, or I'm told which isn't.
7. Drawing an outline the other way round never changes the findings.
