# Reviews

## 2027-01-09, at 7c09dd7

I found three bugs, all in measuring the sewing line, which is only tested. I found none in `ungraded` or in
reading exports. To see an edge's length below, run the file with `--measurements`.

### Bugs, worst first

**1. A notch just past a step between two allowances is put in the wrong place.** This piece has a 40 mm vent.

```
sizes M
fabric f
piece p f allowance 10
piece q f allowance 10
allowance 40 p:top-c
outline p M a=-10,-10 top=300,-10 300,-40 notch=315,-40 c=610,-40 d=610,200 e=-10,200
outline q M a=-10,-10 notch=330,-10 c=610,-10 d=610,200 e=-10,200
seam s p:a-top-c to q:a-c
finished p:c-d-e-a q:c-d-e-a
```

- Right: a fault. Both sides are sewn straight along y=0, and the notches are at x=315 and x=330. Rule 3 in
  NOTES.md says that such a notch is always reported. Naming the step's other end, `300,-10 top=300,-40`, does
  report it.
- Seen: `No faults in 1 seam and 1 size.`, with exit code 0.
- Move q's notch to `315,-10`, where it lines up, and there's a false fault: `the notch 30.00 mm along p:top-c is
  15.00 mm from the nearest mark opposite`. It's really 15 mm along. That also happens with a nick, with an
  export's POINT, and with a slanted step. A notch on the step's outer end, `notch=300,-40`, is 30 mm out.

**2. Marking a notch near a blunt corner changes the lengths of both its edges, and can pass a tight opening.**

```
sizes M
fabric f along 20% across 20%
piece p f allowance 10
outline p M a=-300,0 b=0,0 notch=1,0.1 c=299.6,15.7 d=299.6,700 e=-300,700
fold p:a-b
finished p:b-c-d-e-a
opening o needs 400 around p:b-c
```

- Right: `p:b-c` is 290.26 mm, and the opening is 51.70 mm too tight (rule 4). That's the answer without the
  notch, and also with the same point left unmarked. The outline turns by 3 degrees at `b`, and the point is on
  the edge, to the nearest 0.1 mm. README.md warns of blunt corners, but a mark shouldn't change a length.
- Seen: `p:b-c` is 391.00 mm, and there are `No faults`. An export's POINT on that vertex gives the same length.
- It goes the other way too. With `notch=0.25,0.02 c=295.4,52.1 d=295.4,700`, a corner of 10 degrees, the edge is
  290.70 mm, against 348.27 mm with that point unmarked. I saw it with notches up to 1 mm from the corner, most
  often with coordinates in tenths of a millimetre.

**3. A shallow nick is sewn round if it has a point on its wall, just below a lip.**

```
sizes M
fabric f along 20% across 20%
piece p f allowance 10
outline p M a=0,0 199.8,0 200,2 notch=200.198,0.02 200.2,0 b=420,0 c=420,280 d=0,280
finished p:a-b-c-d-a
opening head needs 520 around p:a-b
```

- Right: `p:a-b` is 400.00 mm, and the opening is 40.00 mm too tight, as it is without that point. The cut is
  2 mm deep and 0.4 mm wide, so README.md makes it a nick "whether or not any of the nick's points is marked".
- Seen: `p:a-b` is 567.40 mm, and there are `No faults`. It's the same if the point isn't marked.
- `199,0 200,2 200.955,0.089 201,0` gives 417.71 mm. I saw it only with the point within 0.2 mm of a lip, and in
  nicks about 2 mm deep, so it should be rare.

### Known gaps, for the owner to decide

README.md or NOTES.md names each of these, or the rule behind it. I tried them, and each could hurt a user.

These give a wrong answer with no warning:
- **A size that's turned round in an export** gets the wrong corner names. With size M upside down, and
  `may_shrink` on the edges that swapped, an opening that's 56.63 mm too tight passed.
- **A cut just outside a nick's limits** is sewn round. A V that's 6 mm wide and 11 mm deep makes a 400 mm edge
  459.59 mm, and passes an opening that's 40 mm too tight.
- **Notches that are drawn as LINEs** are ignored, so two that were 30 mm apart passed.
- **An opening can still count a band twice.** `around band:a-b back band:c-d` reaches 1032 mm for a band that
  reaches 480 mm.
- **Blunt and clipped corners.** Between allowances of 10 and 25 mm, an edge is 288 mm if the corner turns by
  19 degrees, and 246 mm at 21. Naming the wrong end of a clipped corner took 14 mm off an edge.
- **Coarse coordinates lengthen a curve.** One of 325.58 mm, with a point every 2 mm in whole millimetres,
  measured 333.07 mm. Tenths of a millimetre were fine.
- **`skip 10` skips both a piece and a size** of that name, so a size can go unreported. A piece that's drawn
  outside any block isn't reported either.

These stop a good garment from passing:
- **An ungraded piece that's in each size's export** is refused for having two outlines, though the blocks are
  the same. README.md suggests a file for each size, and `skip` can't leave out just one.
- **A left-over block can't be cleared** (the open question in NOTES.md). With `sizes S M` and `ungraded label XL`,
  another piece's XL block is a fault, and `skip XL` gets the file refused.

### What else I tried

- `ungraded` on each piece and size of the tee, against copied outlines, and its refusals.
- 2,500 generated curved panels: mirrored, rounded, imported as shuffled and reversed polylines, and notched near
  their corners. The polylines never changed a length. Two mirror images differed by over 2 mm, both with mixed
  allowances and coordinates in tenths.
- About 40,000 nicks in straight and curved edges, 12,000 points beside corners, and 5,000 notched steps.
- 80,000 scribbled outlines and damaged exports and pattern files. None caused a panic.
- The same export twice, names in other scripts or with invisible characters, folders and wrong options.
- The two scripts of large garments, and an export with 2,000 notches. None took over two seconds.

I had no export from a real pattern system.
