# Notes

README.md defines the words that are used here.

## Rules that must always hold
1. Lengths are taken along the sewing line, never along the cut edge.
2. A seam is faulted exactly when its sides differ by more than the tolerance, after the gathering or
   stretching that I asked for is allowed for.
3. A notch in a seam that has nothing to line up with is always reported, unless it's at an end or a join
   of its own side. So are two loose joins that are within 25 mm of each other.
4. An opening that won't stretch far enough is never passed.
5. An edge that's shorter than in a smaller size is reported, unless I said that it may be.
6. Every edge is joined or declared finished exactly once, or I'm told which isn't.
7. An outline gives the same report whether it's typed or imported, whichever way round it's drawn, and from
   wherever.
8. Cutting a notch into an outline gives the same report as marking it with a point, and marking a point
   never changes an edge's length.
9. Every piece and size in an export is checked, skipped by name or reported.
10. An ungraded piece is measured and faulted just as if its outline had been copied into every size.
11. A real, square step adds the same to its side of a seam, whichever of its ends is named. The exception is
    a real step between two different allowances, which keeps its own edge's allowance.
12. Where a notch is along a seam doesn't depend on what the corners are called, or on which end of a square
    step between two allowances is named. The exception is again a real step between two different allowances.

## Other rules

### Numbers and names
- Lengths are rounded to 0.01 mm. A notch's place is rounded from one end of its edge, so renaming the corners
  can move it by 0.01 mm.
- A difference that equals the tolerance passes.
- Coordinates are rounded to 0.001 mm before anything is compared, whether they're typed or imported.
- Coordinates and lengths are within 100 m, and percentages are up to 10,000%.
- A name can't contain `:`, `-`, `=` or a comma, apart from a size's. No corner is named `notch`.

### The sewing line
- When an outline is measured, points that are less than 0.2 mm apart are one point. Points within 2 mm of each
  other are thinned out where that moves the line by no more than 0.15 mm.
- Sewing lines meet in a sharp point at every corner, inside or outside, apart from the blunt ones in README.md.
  At those, both stop opposite the corner even if their allowances are equal.
- A step may be square or slanted, with a corner named on it or just beside it. An outline that turns by
  45 degrees or more in all has a corner there, and not a step.
- A real step counts in full, in the edge that it's drawn in. If the wider allowance is on its inner side, the
  difference is added to its depth.
- Between equal allowances, a step of 2 mm or less is sewn round too, unless only its inner end is named and
  it's no deeper than the allowance.
- An edge with no allowance that slants in from a blunt corner, and levels off again no more than 2 mm
  past its neighbour's sewing line, is a step and not a point.
- A waist that's too narrow for its allowances gets the file refused. So does a named edge that the allowances
  swallow. A tab that's too narrow is either refused or left out of the sewing line.

### Notches and joins
- A nick's depth is square to its mouth, or to the outline if it's a slit. It may lean or widen inside,
  but a cut that reaches over 18 mm from either side of its mouth is no nick, nor is one whose walls cross.
- Nicks that touch, as in a W, are a notch each. If a nick's lips are rounded off, its mouth is taken
  a little way down them, which can move its notch by a millimetre or two.
- An outward V has walls that slant by 20 degrees or more and no named corner at a lip, and is at most 10 mm
  taller than the allowance. A notch on any other bend is at that bend in the sewing line, or straight in from
  it if the allowance leaves no trace of it.
- A notch that's on a named corner, or in the next edge's allowance, counts as being at its own edge's end.
- Notches are compared from the seam's start, as the second side lies flat. The first side is scaled by
  the declared ease, and not by its actual length, so a wrong length doesn't move the notches before it.
- Two notches that miss only share a fault if each is the other's nearest mark. One mark can serve several
  notches that are all within tolerance of it.
- Whether a join is notched is judged after the ease too. A loose join that's near two others is in two
  faults.

### Openings and stretch
- At an angle to the grain, stretch is `along` times the cosine squared plus `across` times the sine
  squared. A woven piece that's cut on the bias for its stretch needs a `fabric` of its own.
- An opening is cut into sections wherever an edge of either side ends or bends. Each section stretches
  as far as the tightest of its sides and its stitching. Bends within 5 mm may be taken together.
- An opening has no tolerance, and none of its parts may be listed twice.
- At a join, the two corners on its own side are sewn together. So are those of a join opposite, if the
  two line up within the notch tolerance in every size.
- An opening whose parts aren't linked is refused at the line where its statement starts.

### The report
- A size that shrinks is reported against the largest of all the sizes below it. A piece's area may fall by the
  shrink tolerance times half its perimeter.
- Faults are listed in this order: an export's pieces, sizes and single blocks that aren't checked, edges that
  are missed or repeated, seams, openings, and shrinking.
- An ungraded piece's `outline` spells its size as `ungraded` does. Its `outline` or `corners` in any other size
  is refused. A mistake in its outline is put down to that one size, and a missing outline to the `ungraded` line.

### Exports
- A malformed export, or a block without a name or a size, is refused whatever is skipped. A block with two
  different names or sizes is malformed, and so is an export with two kinds of units or a block after its end.
- In an export's names, a tab is read as `_`, and any other control character is spelt like `%1b`.
- `corners` and `skip` match names as an export's are matched. A block that matches two pieces or two sizes
  is refused. A name in `skip` needn't match anything.
- A polyline that's marked as closed has to be the whole cut edge.
- Vertices in a row that are 0.2 mm apart or less are one turn point, and notches whose places on the cut edge
  are that close are one notch. So are a nick and any notch that's that close to it.
- A notch between two of an export's vertices adds no point to the outline. Typing one there does add a
  point, which can change how crowded points are thinned, so that isn't quite the same outline.
- Several grain lines in a block are refused unless they're parallel, or the piece gives its own grain.
- `--corners` refuses only what's wrong with a whole export. For a block whose cut edge can't be followed,
  it prints the reason as a comment in place of the turn points. It takes no other option.
