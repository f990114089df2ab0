# Reviews

## 2027-01-09, at 7c09dd7

I found three bugs, all in measuring the sewing line, which is only tested. I found none in `ungraded` or in
reading exports. To see an edge's length below, run the file with `--measurements`.

### Bugs, worst first

**1. A notch just past a step between two allowances is put in the wrong place.** This piece has a 40 mm vent.

```
sizes M
fabric f
piece p f allowance 10
piece q f allowance 10
allowance 40 p:top-c
outline p M a=-10,-10 top=300,-10 300,-40 notch=315,-40 c=610,-40 d=610,200 e=-10,200
outline q M a=-10,-10 notch=330,-10 c=610,-10 d=610,200 e=-10,200
seam s p:a-top-c to q:a-c
finished p:c-d-e-a q:c-d-e-a
```

- Right: a fault. Both sides are sewn straight along y=0, and the notches are at x=315 and x=330. Rule 3 in
  NOTES.md says that such a notch is always reported. Naming the step's other end, `300,-10 top=300,-40`, does
  report it.
- Seen: `No faults in 1 seam and 1 size.`, with exit code 0.
- Move q's notch to `315,-10`, where it lines up, and there's a false fault: `the notch 30.00 mm along p:top-c is
  15.00 mm from the nearest mark opposite`. It's really 15 mm along. That also happens with a nick, with an
  export's POINT, and with a slanted step. A notch on the step's outer end, `notch=300,-40`, is 30 mm out.

**2. Marking a notch near a blunt corner changes the lengths of both its edges, and can pass a tight opening.**

```
sizes M
fabric f along 20% across 20%
piece p f allowance 10
outline p M a=-300,0 b=0,0 notch=1,0.1 c=299.6,15.7 d=299.6,700 e=-300,700
fold p:a-b
finished p:b-c-d-e-a
opening o needs 400 around p:b-c
```

- Right: `p:b-c` is 290.26 mm, and the opening is 51.70 mm too tight (rule 4). That's the answer without the
  notch, and also with the same point left unmarked. The outline turns by 3 degrees at `b`, and the point is on
  the edge, to the nearest 0.1 mm. README.md warns of blunt corners, but a mark shouldn't change a length.
- Seen: `p:b-c` is 391.00 mm, and there are `No faults`. An export's POINT on that vertex gives the same length.
- It goes the other way too. With `notch=0.25,0.02 c=295.4,52.1 d=295.4,700`, a corner of 10 degrees, the edge is
  290.70 mm, against 348.27 mm with that point unmarked. I saw it with notches up to 1 mm from the corner, most
  often with coordinates in tenths of a millimetre.

**3. A shallow nick is sewn round if it has a point on its wall, just below a lip.**

```
sizes M
fabric f along 20% across 20%
piece p f allowance 10
outline p M a=0,0 199.8,0 200,2 notch=200.198,0.02 200.2,0 b=420,0 c=420,280 d=0,280
finished p:a-b-c-d-a
opening head needs 520 around p:a-b
```

- Right: `p:a-b` is 400.00 mm, and the opening is 40.00 mm too tight, as it is without that point. The cut is
  2 mm deep and 0.4 mm wide, so README.md makes it a nick "whether or not any of the nick's points is marked".
- Seen: `p:a-b` is 567.40 mm, and there are `No faults`. It's the same if the point isn't marked.
- `199,0 200,2 200.955,0.089 201,0` gives 417.71 mm. I saw it only with the point within 0.2 mm of a lip, and in
  nicks about 2 mm deep, so it should be rare.

### Known gaps, for the owner to decide

README.md or NOTES.md names each of these, or the rule behind it. I tried them, and each could hurt a user.

These give a wrong answer with no warning:
- **A size that's turned round in an export** gets the wrong corner names. With size M upside down, and
  `may_shrink` on the edges that swapped, an opening that's 56.63 mm too tight passed.
- **A cut just outside a nick's limits** is sewn round. A V that's 6 mm wide and 11 mm deep makes a 400 mm edge
  459.59 mm, and passes an opening that's 40 mm too tight.
- **Notches that are drawn as LINEs** are ignored, so two that were 30 mm apart passed.
- **An opening can still count a band twice.** `around band:a-b back band:c-d` reaches 1032 mm for a band that
  reaches 480 mm.
- **Blunt and clipped corners.** Between allowances of 10 and 25 mm, an edge is 288 mm if the corner turns by
  19 degrees, and 246 mm at 21. Naming the wrong end of a clipped corner took 14 mm off an edge.
- **Coarse coordinates lengthen a curve.** One of 325.58 mm, with a point every 2 mm in whole millimetres,
  measured 333.07 mm. Tenths of a millimetre were fine.
- **`skip 10` skips both a piece and a size** of that name, so a size can go unreported. A piece that's drawn
  outside any block isn't reported either.

These stop a good garment from passing:
- **An ungraded piece that's in each size's export** is refused for having two outlines, though the blocks are
  the same. README.md suggests a file for each size, and `skip` can't leave out just one.
- **A left-over block can't be cleared** (the open question in NOTES.md). With `sizes S M` and `ungraded label XL`,
  another piece's XL block is a fault, and `skip XL` gets the file refused.

### What else I tried

- `ungraded` on each piece and size of the tee, against copied outlines, and its refusals.
- 2,500 generated curved panels: mirrored, rounded, imported as shuffled and reversed polylines, and notched near
  their corners. The polylines never changed a length. Two mirror images differed by over 2 mm, both with mixed
  allowances and coordinates in tenths.
- About 40,000 nicks in straight and curved edges, 12,000 points beside corners, and 5,000 notched steps.
- 80,000 scribbled outlines and damaged exports and pattern files. None caused a panic.
- The same export twice, names in other scripts or with invisible characters, folders and wrong options.
- The two scripts of large garments, and an export with 2,000 notches. None took over two seconds.

I had no export from a real pattern system.

## 2027-01-09, at 24d905e

A second look at the same code. I found three more bugs, again all in measuring the sewing line. They're numbered on
from the three above, which are still open.

### Bugs, worst first

**4. A real step isn't counted if its inner end is a named corner, and it's no deeper than the allowance.**

```
sizes M
fabric f
piece p f allowance 15
piece q f allowance 15
outline p M a=0,0 b=200,0 200,-15 c=430,-15 d=430,200 e=0,200
outline q M a=0,0 c=430,0 d=430,200 e=0,200
seam s p:a-b-c to q:a-c
finished p:c-d-e-a q:c-d-e-a
```

- Right: `the first side (p) is 15.00 mm too long`. It's sewn through 15,15 215,15 215,0 415,0, which is 415 mm
  against 400 mm. The allowances are equal, so NOTES.md makes any step of over 2 mm "a real step in the sewing line".
  That's the answer if `b` names the step's other end, or if both ends are named. A step of 15.1 mm is counted too.
- Seen: `p:a-b-c` is 400.00 mm, and there are `No faults`, with exit code 0. Make q 15 mm longer, so that the two
  match, and there's a false fault.
- The whole step is lost, so it's up to 25 mm with an allowance of 25 mm. It also happens between different
  allowances: from 10 to 25 mm, a cut step of 24 mm should add 9 mm, and adds nothing.

**5. A notch that's marked on the tip of an outward V is moved sideways,** one way or the other by the corners' names.

```
sizes M
fabric f
piece p f allowance 10
piece q f allowance 10
outline p M a=0,0 97,0 notch=100,-5 103,0 b=420,0 c=420,280 d=0,280
outline q M b=0,0 97,0 notch=100,-5 103,0 a=420,0 d=420,280 c=0,280
seam s p:a-b to q:b-a
finished p:b-c-d-a q:a-d-c-b
```

- Right: no faults. The two pieces have the very same points, and each notch is 90.00 mm along. README.md says to
  mark any notch that isn't a nick with a point.
- Seen: `the notch 87.34 mm along p:a-b is 5.32 mm from the nearest mark opposite, the notch 92.66 mm along q:b-a`.
- It hides faults too. Put `notch=96,0` in place of q's V, 4 mm from p's notch, and there are `No faults` (rule 3).
- With allowances of 15 mm, each notch is 5.49 mm out. With 6 mm, it's 0.40 mm.

**6. Two points that are exactly 0.2 mm apart can move a sewn corner by 10 to 44 mm, or get a good export refused.**
Coordinates in tenths of a millimetre can give that gap.

```
sizes M
fabric f along 20% across 20%
piece p f allowance 10
outline p M a=0,0 200,60.2 b=200,60 c=400,0 d=400,280 e=0,280
finished p:a-b-c-d-e-a
opening o needs 250 around p:a-b
```

- Right: `p:a-b` is 198.37 mm, and the opening is 11.97 mm too tight (rule 4). NOTES.md says that points within
  0.2 mm are one point. That's the answer with `200,60.19`, and also if the whole piece is just moved up by 100 mm.
- Seen: `p:a-b` is 215.08 mm, and there are `No faults`. With `200.12,60.16`, it's 242.23 mm.
- An export gives the same lengths if one polyline ends at that point and the next starts at `b`, though README.md
  lets their ends "join within 0.2 mm". A rectangle of the polylines `0,0 420,0.2` and `420,0 420,280 0,280 0,0`
  is joined, and then refused: `it crosses or touches itself near 420,0`.

### More known gaps, for the owner to decide

Each follows from a rule in README.md or NOTES.md. These give a wrong answer with no warning:
- **A statement that's indented by mistake under `skip` vanishes,** since its words are taken as names to skip.
  With one space before `opening` there, a headband that's 260 mm too tight passed.
- **A stretched side is judged as a whole,** though its stretching is spread evenly. 200 mm of rib and 200 mm of
  a woven with no stretch passed with `stretch 20%` onto 500 mm, where each would have to reach 250 mm.
- **An outward V that isn't marked is no notch.** Two that were 50 mm apart passed. Two that touch, as in a double
  notch, added 10.69 mm to their edge, and one that was 6 mm from an inside corner added 25 mm.
- **A hem whose end is mirrored to turn up,** on a flared piece, is 15 mm short if the corner is named at the
  hem's fold (allowances of 10 and 25 mm, and a flare of 5 degrees). Naming the cut edge's lowest corner is right.

These stop a good garment from passing:
- **A square outward notch,** 6 mm wide and 4 mm high, gets the file refused as a tab that's too narrow.
- **A hem's sharp corner that's rounded off** can be refused, even if it's named as README.md advises for a clipped
  one. I saw it with a corner of 60 degrees, a radius of 10 mm, and allowances of 10 and 25 mm.

### What else I tried

- 190,000 pieces with inside corners and unnamed bends, built from known sewing lines. With allowances of up to
  25 mm that changed only at turns of 65 degrees or more, all 165,000 were within 1 mm. The rest also had blunter
  changes and allowances of 40 mm, and under 1% of those were out, by up to 214 mm. The ones that I read all had a
  blunt corner between two allowances, which README.md warns of.
- 15,000 nicks beside corners and steps, against marked notches. No length or notch was over 2 mm out.
- 9,000 rounded corners, and 13,000 outward Vs beside corners. What I found is in the gaps above.
- Exports with repeated or spline-fitted polylines, with CRLF, through a link or a pipe, and with names in
  Shift JIS or GBK or with odd spaces, copied back from `--corners`.
- Pinked, scalloped and jagged edges of up to 60,000 points, a slanted one of 200,000, and 200 notched pieces in
  30 sizes. None took a second, and nothing that I tried caused a panic.

I had no export from a real pattern system either.
