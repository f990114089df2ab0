import vectors { vec2 }
import ./garment { Measured, Tolerances }
import ./plane { Vector }
import ./samples { Quarter, heading, panel }
import ./sketches { Allowance, Dot, direction, dot_at, is_near, mirrored_if, typed }

fn one_panel() -> Text { heading("M", ["a"]) + panel("a", "M", 200.0, 100.0, [30.0]) }

fn mistake_in(source: Str) -> Text {
  _ = read_garment(source) catch e { return "{e}" }
  "none"
}

test "edges are named and measured from the corner that sorts first" {
  garment = read_garment("allowance 25 a:ne-nw-sw\n" + one_panel())
  expect garment.edges.map(edge => "{edge.name} {edge.by_size[0].length}")
    == ["a:ne-nw 185.00", "a:ne-se 85.00", "a:nw-sw 85.00", "a:se-sw 185.00"]
  expect garment.edges[3].by_size[0].notches == [170]
}

test "several notches are in order from either end of an edge" {
  outline = panel("a", "M", 200.0, 100.0, [30.0, 70.0, 190.0])

  // Renaming a corner changes the direction in which the outline is measured.
  source = heading("M", ["a"]) + outline.replace("nw=", each("nw=", "x="))
  edge =
    read_garment(source).edges.first_where(edge => edge.name == "a:se-sw") else panic("it's there")
  expect edge.by_size[0].notches_toward("sw", "se") == [30, 70, 190]
  expect edge.by_size[0].notches_toward("se", "sw") == [10, 130, 170]
}

test "each piece has its own allowance and grain" {
  source = one_panel() + "piece b knit allowance 5 grain 0\n" + panel("b", "M", 200.0, 100.0)
  edges = read_garment(source).edges
  expect edges[0].by_size == [Measured { length: 200, with_grain: 0, notches: [] }]
  expect edges[4].by_size == [Measured { length: 210, with_grain: 210, notches: [] }]
}

test "a fabric has no stretch that isn't declared" {
  (options, along, across) = each(("", 0, 0), ("along 5%", 5, 0), ("across 5%", 0, 5))
  fabric = read_garment(one_panel().replace("along 20% across 50%", options)).pieces[0].fabric
  expect (fabric.along, fabric.across) == (Percent(along), Percent(across))
}

test "setting one tolerance leaves the others alone" {
  (added, tolerances) = each(
    ("", Tolerances { length: 2, notch: 2, shrink: 0.5 }),
    ("tolerance length 7", Tolerances { length: 7, notch: 2, shrink: 0.5 }),
    ("tolerance notch 7", Tolerances { length: 2, notch: 7, shrink: 0.5 }),
    ("tolerance shrink 7", Tolerances { length: 2, notch: 2, shrink: 7 }),
  )
  seams = "seam s a:sw-se to a:nw-ne tolerance 9\nseam t a:sw-nw to a:se-ne\n"
  garment = read_garment(one_panel() + seams + added)
  expect garment.tolerances == tolerances
  expect garment.seams.map(seam => seam.tolerance) == [9, tolerances.length]
}

test "folds, finishes and leave to shrink add up, and cover whole paths" {
  garment = read_garment(
    one_panel()
      + "fold a:ne-nw\nfold a:se-sw\nfinished a:ne-se\nfinished a:sw-nw-ne\nmay_shrink a:ne-nw-sw"
  )
  expect garment.finished.map(directed => directed.edge).sorted() == [0, 0, 1, 2, 3]
  expect garment.edges.map(edge => edge.may_shrink) == [true, false, true, false]
  expect not garment.pieces[0].may_shrink
}

test "the grain runs along y, unless the piece says otherwise" {
  expect read_garment(one_panel()).edges[0].by_size[0].with_grain == 0
  turned = one_panel().replace("allowance 10", "grain 0 allowance 10")
  expect read_garment(turned).edges[0].by_size[0].with_grain == 200
}

test "the grain's angle turns from x toward y" {
  // The edge a-b rises at 30 degrees, and is 200 mm long.
  (grain, with_grain) = each((30, 200.0), (-150, 200.0), (-30, 50.0), (60, 150.0), (120, 0.0))
  source = heading("M", [])
    + "piece p knit allowance 0 grain {grain}\noutline p M a=0,0 b=173.205,100 c=0,100"
  expect F64(read_garment(source).edges[0].by_size[0].with_grain) == with_grain
}

// One corner of a six-sided sewing line, and the edge that leaves it. Its notch is in quarters,
// and it may have others on its two corners.
data Spoke { radius: u8, allowance: Allowance, notch: Quarter?, marks_start: Bool, marks_end: Bool }
type Degrees = Int where -360 <= it <= 360

fn outward(heading: Vector) -> Vector { vec2(heading.y, -heading.x) }

// The way from a sewn corner to the cut one, which is outside each edge by that edge's allowance.
fn mitre(before: Vector, before_depth: F64, after: Vector, after_depth: F64) -> Vector {
  if before_depth == after_depth {
    return outward(before + after).scale(after_depth / (1.0 + before.dot(after)))
  }

  (after.scale(before_depth) - before.scale(after_depth)).scale(-1.0 / before.cross(after))
}

// This works as a pattern maker does, from the sewing line outward, and so the other way to the
// code.
test "adding any allowances to a sewing line leaves its measurements as they were" (
  spokes: [Spoke; 6],
  turn: Degrees,
  grain: Degrees,
  is_reversed: Bool,
) {
  names = ["a", "e", "c", "d", "b", "f"]
  sewn = List.filled_by(6, at => {
    direction(F64(turn + 60 * at)).scale(600.0 + 4.0 * F64(spokes[at].radius))
  })

  sides = List.filled_by(6, at => sewn[(at + 1) % 6] - sewn[at])
  headings = sides.map(side => side.normalize_or_zero())

  // Two allowances make a step at a corner that runs straight on, which another test looks at.
  is_even = List.filled_by(6, at => headings[at].dot(headings[(at + 1) % 6])).any(cos => cos > 0.93)
  depths = List.filled_by(6, at => F64(spokes[if is_even { 0 } else { at }].allowance))

  var source = heading("M", []) + "piece p knit allowance 99 grain {grain}\n", points = List<Dot>()
  for at, spoke in spokes {
    source += "allowance {depths[at]} p:{names[at]}-{names[(at + 1) % 6]}\n"
    before = (at + 5) % 6
    cut = sewn[at] + mitre(headings[before], depths[before], headings[at], depths[at])
    if spokes[before].marks_end { points.push(dot_at(cut, "notch")) }
    points.push(dot_at(cut, names[at]))
    if spoke.marks_start { points.push(dot_at(cut, "notch")) }
    quarter = spoke.notch else continue
    notch = sewn[at] + sides[at].scale(F64(quarter) / 4.0) + outward(headings[at]).scale(depths[at])
    points.push(dot_at(notch, "notch"))
  }

  if is_reversed { points.reverse() }
  garment = read_garment(source + "outline p M {typed(points)}")

  // The file's coordinates are rounded to 0.001 mm, and each measurement to 0.01 mm.
  var area = 0.0
  for at, spoke in spokes {
    (from, to, length) = (names[at], names[(at + 1) % 6], sides[at].length())
    edge = garment.edges.first_where(edge => edge.name == edge_name("p", from, to))
      else panic("each edge is listed")
    measured = edge.by_size[0]
    expect is_near(F64(measured.length), length, 0.02)
    expect is_near(
      F64(measured.with_grain),
      length * headings[at].dot(direction(F64(grain))).powi(2),
      0.02,
    )

    var quarters = List<Int>()
    if spoke.marks_start { quarters.push(0) }
    if spoke.notch is some(quarter) { quarters.push(quarter) }
    if spoke.marks_end { quarters.push(4) }
    notches = measured.notches_toward(from, to)
    expect notches.size == quarters.size
    for index, quarter in quarters {
      expect is_near(F64(notches[index]), length * F64(quarter) / 4.0, 0.02)
    }

    area += sewn[at].cross(sides[at]) / 2.0
  }

  expect is_near(F64(garment.pieces[0].area_by_size[0]), area, 10.0)
}

type Sharpness = Int where 25 <= it <= 90
type ShortLength = Int where 1 <= it <= 30

test "an edge of any length between an inside and an outside corner is measured as it's sewn" (
  length: ShortLength,
  sharpness: Sharpness,
  allowances: [Allowance; 3],
  turn: Degrees,
  is_inside_first: Bool,
) {
  // The sewing line jogs to one side from b to c, between two edges of 300 mm.
  onward = direction(F64(turn))
  jog = direction(F64(turn + if is_inside_first { -sharpness } else { sharpness }))
  (first, middle, last) = (F64(allowances[0]), F64(allowances[1]), F64(allowances[2]))
  sewn_c = jog.scale(F64(length))
  a = onward.scale(-300.0) + outward(onward).scale(first)
  b = mitre(onward, first, jog, middle)
  c = sewn_c + mitre(jog, middle, onward, last)
  d = sewn_c + onward.scale(300.0) + outward(onward).scale(last)

  // Some allowances leave no cut edge to draw.
  if (c - b).dot(jog) < 1.0 { return }

  back = outward(onward).scale(-300.0)
  points = [
    dot_at(a, "a"),
    dot_at(b, "b"),
    dot_at(c, "c"),
    dot_at(d, "d"),
    dot_at(d + back),
    dot_at(a + back),
  ]
  garment = read_garment(
    heading("M", [])
      + "piece p knit allowance 0\noutline p M {typed(points)}\n"
      + "allowance {first} p:a-b\nallowance {middle} p:b-c\nallowance {last} p:c-d"
  )

  // The edges are a-b, a-d, b-c and c-d. Rounding a short edge's ends turns it a little.
  for (index, expected) in [(0, 300.0), (2, F64(length)), (3, 300.0)] {
    expect is_near(F64(garment.edges[index].by_size[0].length), expected, 0.3)
  }
}

// In tenths of a degree.
type OutsideTurn = Int where 50 <= it <= 450
type NonzeroAllowance = Int where 1 <= it <= 25

test "an edge with an allowance is measured up to where it's sewn into one with none" (
  tenths: OutsideTurn,
  allowance: NonzeroAllowance,
  turn: Degrees,
  is_bare_first: Bool,
  is_mirrored: Bool,
) {
  // The sewing line runs 600 mm from a to v, and turns toward the piece for 600 mm more.
  (before, after) = (direction(F64(turn)), direction(F64(turn) + F64(tenths) / 10.0))
  (first, second) = if is_bare_first { (0.0, F64(allowance)) } else { (F64(allowance), 0.0) }
  a = before.scale(-600.0) + outward(before).scale(first)
  b = after.scale(600.0) + outward(after).scale(second)
  (c, d) = (b - outward(after).scale(200.0), a - outward(before).scale(200.0))
  v = mitre(before, first, after, second)
  points =
    mirrored_if(is_mirrored, [dot_at(a, "a"), dot_at(v, "v"), dot_at(b, "b"), dot_at(c), dot_at(d)])
  garment = read_garment(
    heading("M", [])
      + "piece p knit allowance 0\noutline p M {typed(points)}\n"
      + "allowance {first} p:a-v\nallowance {second} p:v-b"
  )

  // The edges are a-b, a-v and b-v.
  for edge in garment.edges[1..] { expect is_near(F64(edge.by_size[0].length), 600.0, 0.02) }
}

test "a mistake in a statement is reported with its line" {
  (added, message) = each(
    ("sizes L", "the sizes are listed twice"),
    ("fabric knit", "there are two fabrics named knit"),
    ("fabric rib across 80", "expected 0% to 10000%, but found `80`"),
    ("piece a knit allowance 5", "there are two pieces named a"),
    ("piece b silk allowance 5", "there's no fabric named silk"),
    ("piece b knit", "piece b needs an `allowance`"),
    ("piece b-c knit", "a name such as `b-c` can't contain : - = or a comma"),
    ("piece b knit allowance 5", "b has no outline in size M"),
    ("piece b knit grain 361", "expected -360 to 360 degrees, but found `361`"),
    ("outline b M", "there's no piece named b"),
    ("outline a L", "there's no size L"),
    ("outline a M", "a has two outlines in size M"),
    ("allowance 5", "expected an edge after `5`"),
    ("allowance 5 a", "expected PIECE:CORNER-CORNER, but found `a`"),
    ("allowance 5 a:sw-ne", "a has no edge from `sw` to `ne`"),
    ("tolerance length 1 length 2", "`length` is given twice"),
    ("finished a:sw-se nw-ne", "expected PIECE:CORNER-CORNER, but found `nw-ne`"),
    ("seam s a:sw-se and a:nw-ne", "expected `to`, but found `and`"),
    (
      "opening o needs 1 2 around a:sw-se",
      "expected one length, or one for each size, but found 2",
    ),
    (
      "opening o needs 1 a:sw-se",
      "expected `stitching` or `doubled` or `around`, but found `a:sw-se`",
    ),
    (
      "opening o needs 1 doubled",
      "expected `around` and the opening's seams or edges after `doubled`",
    ),
    ("opening o needs 1 around neck", "there's no seam named neck"),
    ("opening o needs 1 around a:sw-se a:se-sw", "`a:se-sw` repeats a part of the opening"),
    (
      "opening o needs 1 around a:se-sw\nseam s a:sw-se to a:nw-ne",
      "a:se-sw is in seam s, so list that seam instead",
    ),
    ("opening o needs 1 around a:sw-se-ne a:se-sw", "`a:se-sw` repeats a part of the opening"),
    ("seam s a:sw-se to", "expected an edge after `to`"),
    ("seam s a:sw-se to a:nw-ne gather 1 stretch 1", "a seam can't both gather and stretch"),
    (
      "seam s a:sw-se to a:nw-ne stretch 100%",
      "the stretch is as long as the whole seam in size M",
    ),
    ("seam s a:sw-se to a:nw-ne stretch 200", "the stretch is as long as the whole seam in size M"),
  )
  expect mistake_in(one_panel() + added) == "line 5: {message}"
  expect mistake_in(one_panel() + "stitch").starts_with("line 5: expected one of sizes, ")
}

test "no kind of statement goes unread" {
  keyword = each(Keyword.all)
  unfinished = if keyword is :tolerance { "tolerance notch" } else { keyword.name }
  expect mistake_in(one_panel() + unfinished).starts_with("line 5: ")
}

// One statement of each kind that a file of typed and graded outlines can have.
fn every_statement() -> List<Text> {
  source = heading("M", ["a"]) + panel("a", "M", 200.0, 100.0)
  source.lines().map(line => Text(line)) + [
    "tolerance notch 1",
    "skip label",
    "fold a:ne-nw",
    "allowance 25 a:sw-se",
    "finished a:sw-se",
    "seam s a:sw-nw to a:se-ne",
    "opening o needs 1 around s",
    "may_shrink a",
  ]
}

test "a statement that's indented by mistake is refused, whichever it's under" {
  statements = every_statement()
  expect mistake_in(statements.join("\n")) == "none"

  for above in statements {
    for slipped in statements.filter(other => other != above) {
      others = statements.filter(other => other != above and other != slipped)
      expect mistake_in("{above}\n {slipped}\n{others.join("\n")}") != "none"
    }
  }
}

test "under `skip`, its line is named, even if the statement is needed before `skip` is read" {
  keyword = each(Keyword.all).name
  indent = each(" ", "\t", "  M\n\n# note\n  ")
  expect mistake_in("piece a knit allowance 5\nskip label\n{indent}{keyword} x")
    == "line {3 + indent.count("\n")}: it's indented under `skip`, but `{keyword}` starts a statement"
  expect mistake_in(one_panel() + "skip {keyword}\n {keyword.upper_ascii()} {keyword}") == "none"
}

test "a file needs sizes and pieces, and one allowance for an edge" {
  expect mistake_in("") == "there are no sizes"
  expect mistake_in("sizes S") == "there are no pieces"
  expect mistake_in("sizes S S") == "line 1: size S is listed twice"
  expect mistake_in(one_panel() + "allowance 5 a:sw-se\nallowance 6 a:se-sw")
    == "line 6: a:se-sw has two different allowances"
}

test "a mistake is still found in a later size or statement" {
  source = heading("S M L", ["a"])
    + panel("a", "S", 200.0, 100.0)
    + panel("a", "M", 200.0, 100.0)
    + panel("a", "L", 150.0, 100.0)
    + "tolerance notch 1\nseam s a:sw-nw to a:se-ne\nopening o needs 1 around s\n"
  (added, message) = each(
    ("tolerance notch 3", "`notch` is given twice"),
    ("seam s a:sw-se to a:nw-ne", "there are two seams named s"),
    ("opening o needs 1 around s", "there are two openings named o"),
    ("opening p needs 1 2 around s", "expected one length, or one for each size, but found 2"),
    ("seam t a:sw-se to a:nw-ne stretch 150", "the stretch is as long as the whole seam in size L"),
    (
      "opening p needs 1 around a:nw-ne\nseam t a:sw-se to a:nw-ne",
      "a:ne-nw is in seam t, so list that seam instead",
    ),
  )
  expect mistake_in(source + added) == "line 10: {message}"
  expect mistake_in(source.replace("L sw=", "L corner="))
    == "line 6: a in size L: it needs the same corners, in the same order, as size S"
  expect mistake_in(source.replace("L sw=", "L s-w=")).starts_with("line 6: expected X,Y or ")
}

test "an outline that can't be measured is refused" {
  (points, message) = each(
    ("sw=0,0 se=99,0 99,99", "it needs at least three named corners"),
    ("sw=0,0 ne=99,0 se=99,99 nw=0,99", "it needs the same corners, in the same order, as size S"),
    ("sw=0,0 se=99,99 ne=99,0 nw=0,99", "it crosses or touches itself near 0,0"),
    ("sw=0,0 se=99,0 ne=99,15 nw=0,15", "its allowances leave no sewing line from nw to sw"),
  )
  source = heading("S M", ["a"]) + panel("a", "S", 50.0, 50.0) + "outline a M {points}"
  expect mistake_in(source) == "line 5: a in size M: {message}"
}
