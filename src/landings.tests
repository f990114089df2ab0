// A notch has a place along its edge, and changes nothing else.
import vectors { vec2 }
import server/scenarios
import ./commands { printed, run_on }
import ./dxf
import ./exports { block, export, points, polyline }
import ./garment { Garment, Measured }
import ./plane { Vector }
import ./reader
import ./samples { heading, panel }
import ./sketches { Allowance, Dot, Laying, direction, dot, dot_at, is_near, typed }

// All that's measured apart from the notches, or none if the outline is too jagged to be sewn.
fn without_notches(source: Str, blocks: Str = "") -> Garment? {
  var garment = reader.read_garment(source, dxf.read_blocks("x.dxf", export(blocks))) catch e {
    expect e.message.contains("no sewing line")
    return none
  }

  for edit edge in garment.edges {
    edge.by_size = edge.by_size.map(measured => Measured { ..measured, notches: [] })
  }

  garment
}

test "several notches are in order from either end of an edge" {
  outline = panel("a", "M", 200.0, 100.0, [30.0, 70.0, 190.0])

  // Renaming a corner changes the direction in which the outline is measured.
  source = heading("M", ["a"]) + outline.replace("nw=", each("nw=", "x="))
  edge = reader.read_garment(source).edges.first_where(edge => edge.name == "a:se-sw")
    else panic("it's there")
  expect edge.by_size[0].notches_toward("sw", "se") == [30, 70, 190]
  expect edge.by_size[0].notches_toward("se", "sw") == [10, 130, 170]
}

test "a notch in the next allowance marks the end" {
  notched = [dot(0.0, 0.0, "notch"), dot(4.0, 0.0, "notch"), dot(50.0, 0.0, "notch")]
  drawing = box(200.0, 100.0)[..1] + notched + [dot(200.0, 0.0, "notch")] + box(200.0, 100.0)[1..]
  expect sewn(drawing).edges[0].measured.notches == [0, 0, 40, 180]
}

// A point is this many tenths of a millimetre after the last, and this many hundredths out of line.
data Wobble { gap: Gap, aside: Aside, is_marked: Bool }
type Gap = Int where 1 <= it <= 30
type Aside = Int where -20 <= it <= 20
type BluntTurn = Int where 0 <= it <= 25

// The edge from b to c starts with crowded points, at a blunt corner where the allowance may
// change. A length there is at its most sensitive.
data CrowdedEdge { wobbles: [Wobble; 8], turn: BluntTurn, allowance_before: Allowance }

fn CrowdedEdge.places(self) -> List<Vector> {
  onward = direction(F64(@turn))
  var places = List<Vector>(), along = 0.0
  for wobble in @wobbles {
    along += F64(wobble.gap) / 10.0
    places.push(vec2(along, F64(wobble.aside) / 100.0).rotate(onward))
  }

  places
}

fn CrowdedEdge.statements(self) -> Text {
  heading("M", []) + "piece p knit allowance 10 grain 90\nallowance {@allowance_before} p:a-b\n"
}

fn CrowdedEdge.c(self) -> Text { "300,{300.0 * F64(@turn).to_radians().tan()}" }

test "marking any of an outline's points changes nothing but its notches" (edge: CrowdedEdge) {
  places = edge.places()
  drawn = List.filled_by(places.size, at => {
    dot_at(places[at], if edge.wobbles[at].is_marked { "notch" } else { "" })
  })

  source =
    "{edge.statements()}outline p M a=-300,0 b=0,0 {typed(drawn)} c={edge.c()} d=300,700 -300,700"
  expect without_notches(source) == without_notches(source.replace("notch=", ""))
}

// The edge from b to c leaves a fold at a blunt corner.
fn neck_on_fold(points: Str) -> Text {
  """
    sizes M
    fabric woven
    piece p woven allowance 10
    outline p M a=-300,0 b=0,0 {points} e=-300,700
    fold p:a-b
    finished p:b-c-d-e-a
    opening o needs 350 around p:b-c
    """
}

test "a notch next to a fold neither lengthens nor shortens its edge" with scenarios {
  (points, short_by, length) = each(
    ("notch=1,0.1 c=299.6,15.7 d=299.6,700", "59.74", "290.26"),
    ("notch=0.25,0.02 c=295.4,52.1 d=295.4,700", "1.73", "348.27"),
  )
  expect run_on(neck_on_fold(points)) == printed(1, [
    "opening o, size M: it's {short_by} mm too tight: it stretches to {length} mm, and needs 350.00 mm",
    "1 fault in 0 seams and 1 size.",
  ])
}

type PartWay = Int where 0 <= it <= 3

test "an export's notch changes no length, on a vertex or between two" (
  edge: CrowdedEdge,
  quarters: PartWay,
) {
  places = edge.places()
  var marks = List<Text>()
  for at in 1..places.size {
    mark = places[at - 1].mix(places[at], F64(quarters) / 4.0)
    if edge.wobbles[at].is_marked { marks.push("{mark.x},{mark.y}") }
  }

  vertices = places.map(place => "{place.x},{place.y}").join(" ")
  outline = polyline("-300,0 0,0 {vertices} {edge.c()} 300,700 -300,700")
    + points(2, "-300,0 0,0 {edge.c()} 300,700")
  source = "{edge.statements()}corners p M a=-300,0 b=0,0 c={edge.c()} d=300,700"
  expect without_notches(source, block("p", "M", outline + points(4, marks.join(" "))))
    == without_notches(source, block("p", "M", outline))
}

// A seam is sewn along y = 0, from x = -200 to 200. At x = 0 its allowance gets wider, by a step
// that's square or leans forward by some quarters of its depth. b names one end of the step.
data Vent { narrow: Allowance, extra: Extra, slant: LongSlant, is_inner_named: Bool }
type Extra = Int where 3 <= it <= 30
type LongSlant = Int where 0 <= it <= 6

fn Vent.wide(self) -> Int { @narrow + @extra }
fn Vent.run(self) -> F64 { F64(@extra * @slant) / 4.0 }

// The marks come before the step, on it and after it.
fn Vent.dots(self, before: [Dot], on_step: [Dot], after: [Dot]) -> List<Dot> {
  (inner, outer) = (-F64(@narrow), -F64(@wide()))
  var dots: List<Dot> = [dot(-200.0, inner, "a")]
  dots.extend(before)
  dots.push(dot(0.0, inner, if @is_inner_named { "b" } else { "" }))
  dots.extend(on_step)
  dots.push(dot(@run(), outer, if @is_inner_named { "" } else { "b" }))
  dots + after + [dot(200.0, outer, "c")]
}

type Reach = Int where 0 <= it <= 60
type Fourths = Int where 0 <= it <= 4

test "a notch before, on or after a step is straight in from where it's drawn" (
  vent: Vent,
  before: Reach,
  down_step: Fourths,
  after: Reach,
  is_nick: Bool,
  laying: Laying,
) {
  (inner, outer, share) = (-F64(vent.narrow), -F64(vent.wide()), F64(down_step) / 4.0)
  xs = [-F64(before), vent.run() * share, vent.run() + F64(after)]
  last: List<Dot> = if is_nick and after > 2 {
    [dot(xs[2] - 2.0, outer), dot(xs[2], outer + 2.5), dot(xs[2] + 2.0, outer)]
  } else {
    [dot(xs[2], outer, "notch")]
  }

  on_step = dot(xs[1], inner + (outer - inner) * share, "notch")
  dots = vent.dots([dot(xs[0], inner, "notch")], [on_step], last)
  found = laying.side(dots, vent.narrow, vent.wide()).notches
  expect found.size == 3
  for at, x in xs { expect is_near(found[at], 200.0 + x, 0.05) }
}

type WideRadius = Int where 300 <= it <= 1000

// The sewing line is carried straight on under the step, which can move the corner there, and a
// notch with it, by a millimetre or so.
test "a notch by a square step in a curve is straight in from where it's drawn" (
  vent: Vent,
  radius: WideRadius,
  is_hollow: Bool,
  after: Reach,
  laying: Laying,
) {
  var before_step = List<Dot>(), after_step = List<Dot>()
  for x in 1..67 {
    before_step.push(dot(F64(3 * x - 200), -F64(vent.narrow), if x == 30 { "notch" } else { "" }))
    after_step.push(dot(F64(3 * x), -F64(vent.wide()), if x == after / 3 { "notch" } else { "" }))
  }

  on_step = dot(0.0, -F64(vent.narrow) - F64(vent.extra) / 2.0, "notch")
  rise = if is_hollow { -F64(radius) } else { F64(radius) }
  dots =
    Vent { ..vent, slant: 0 }.dots(before_step, [on_step], after_step).map(flat => flat.bent(rise))

  // The first notch is 110 mm before the step.
  found = laying.side(dots, vent.narrow, vent.wide()).notches
  expect is_near(found[1] - found[0], 110.0, 2.0)
  if after >= 3 {
    expect is_near(found[2] - found[0], 110.0 + F64(after / 3 * 3), 0.5)
  }
}

// The allowance steps from 10 to 40 mm at `top`. Each size has points for p and for q.
fn vented_seam(sizes: [(Str, Str, Str)]) -> Text {
  outlines = sizes.map(((size, stepped, plain)) => {
    "outline p {size} a=-10,-10 top=300,-10 {stepped} c=610,-40 d=610,200 e=-10,200\n"
      + "outline q {size} a=-10,-10 {plain} c=610,-10 d=610,200 e=-10,200\n"
  })

  heading(sizes.map(size => size.0).join(" "), ["p", "q"])
    + "allowance 40 p:top-c\nseam s p:a-top-c to q:a-c\nfinished p:c-d-e-a q:c-d-e-a\n"
    + outlines.join("")
}

test "a notch just past a vent's step misses one that's further along" with scenarios {
  expect run_on(vented_seam([("M", "300,-40 notch=315,-40", "notch=330,-10")])) == printed(1, [
    "seam s, size M: the notch 15.00 mm along p:top-c is 15.00 mm from the nearest mark opposite, the notch 330.00 mm along q:a-c",
    "1 fault in 1 seam and 1 size.",
  ])
}

test "a notch or a nick on or just past a vent's step meets one that's opposite" with scenarios {
  input = vented_seam([
    ("S", "300,-40 notch=315,-40", "notch=315,-10"),
    ("M", "300,-40 313,-40 315,-35 317,-40", "notch=315,-10"),
    ("L", "notch=300,-40", "notch=300,-10"),
  ])
  expect run_on(input) == printed(0, ["No faults in 1 seam and 3 sizes."])
}

// An outward V whose tip is at x = 0. Its lips are `left` and `right` of that. Its walls are too
// steep to count as running on.
data Tip { left: Lip, right: Lip, height: Height }
type Lip = Int where 1 <= it <= 8
type Height = Int where 3 <= it <= 10

// How much longer the sewing line is before x = 0 for following the V. It only does if the V is too
// large for the allowance, and then between the places where its walls' lines cross the edge's.
fn Tip.detour(self, allowance: F64) -> F64 {
  (down, up) = (F64(@height).atan2(F64(@left)), F64(@height).atan2(F64(@right)))
  from = allowance * (down / 2.0).tan() - F64(@left)
  to = F64(@right) - allowance * (up / 2.0).tan()
  if from >= to { return 0.0 }

  bottom = (from * down.tan() + to * up.tan()) / (down.tan() + up.tan())
  (bottom.clamp(from, max(from, 0.0)) - from) * (1.0 / down.cos() - 1.0)
    + (to.clamp(bottom, max(bottom, 0.0)) - bottom) * (1.0 / up.cos() - 1.0)
}

test "a notch on any outward V is straight in from its tip, and an unmarked V is no notch" (
  tip: Tip,
  allowance: Allowance,
  laying: Laying,
) {
  for label in ["notch", ""] {
    v: List<Dot> = [
      dot(-F64(tip.left), 0.0),
      dot(0.0, -F64(tip.height), label),
      dot(F64(tip.right), 0.0),
    ]
    dots = [dot(-200.0, 0.0, "a")] + v + [dot(200.0, 0.0, "b"), dot(400.0, 0.0, "c")]
    found = laying.side(dots, allowance, allowance).notches
    expect found.size == if label == "" { 0 } else { 1 }
    expect found.all(at => is_near(at, 200.0 + tip.detour(F64(allowance)), 0.05))
  }
}

test "a notch on the tip of an outward V is in one place, whatever the corners' names"
    with scenarios {
  input = """
    sizes M L
    fabric woven
    piece p woven allowance 10
    piece q woven allowance 10
    outline p M a=0,0 97,0 notch=100,-5 103,0 b=420,0 c=420,280 d=0,280
    outline q M b=0,0 97,0 notch=100,-5 103,0 a=420,0 d=420,280 c=0,280
    outline p L a=0,0 97,0 notch=100,-5 103,0 b=420,0 c=420,280 d=0,280
    outline q L b=0,0 notch=96,0 a=420,0 d=420,280 c=0,280
    seam s p:a-b to q:b-a
    finished p:b-c-d-a q:a-d-c-b
    """
  expect run_on(input) == printed(1, [
    "seam s, size L: the notch 90.00 mm along p:a-b is 4.00 mm from the nearest mark opposite, the notch 86.00 mm along q:b-a",
    "1 fault in 1 seam and 2 sizes.",
  ])
}

type LargeAllowance = Int where 10 <= it <= 25

test "a notch anywhere on a bump that leaves no trace is straight in from there" (
  top: Fourths,
  marked: Fourths,
  allowance: LargeAllowance,
  laying: Laying,
) {
  // The bump is a V, or has a flat top that's up to 2 mm wide.
  half = F64(top) / 4.0
  places = [(-3.0, 0.0), (-1.5 - half / 2.0, -1.5), (-half, -3.0), (half, -3.0), (3.0, 0.0)]
  bump = List.filled_by(
    5,
    at => dot(places[at].0, places[at].1, if at == marked { "notch" } else { "" }),
  )
  dots = [dot(-200.0, 0.0, "a")] + bump + [dot(200.0, 0.0, "b"), dot(400.0, 0.0, "c")]
  expect is_near(laying.side(dots, allowance, allowance).notches[0], 200.0 + places[marked].0, 0.05)
}

test "a notch on a large point is at its corner in the sewing line" (laying: Laying) {
  // The point's first side is square to the edge, and is sewn for 50 mm. The second is 3:4:5.
  point: List<Dot> = [dot(0.0, 0.0), dot(0.0, -60.0, "notch"), dot(80.0, 0.0)]
  dots = [dot(-200.0, 0.0, "a")][..] + point + [dot(200.0, 0.0, "b"), dot(400.0, 0.0, "c")]
  expect is_near(laying.side(dots, 10, 10).notches[0], 260.0, 0.05)
}

test "a V just past a step doesn't move the corner there" {
  vent = Vent { narrow: 10, extra: 30, slant: 0, is_inner_named: each(false, true) }
  dots = vent.dots([], [], [dot(7.0, -40.0), dot(10.0, -45.0, "notch"), dot(13.0, -40.0)])
  side = Laying { degrees: 0, is_mirrored: each(false, true), ranks: [0; 5] }.side(dots, 10, 40)
  expect side.first == 200.0 and side.notches == [210.0]
}

// How far a point is from the last, and from the x axis, in tenths of a millimetre. A few are far
// enough out to make a nick or a V. Such round numbers give plenty of ties.
data Stroke { gap: Gap, aside: Jitter, jump: Jump?, is_marked: Bool }
type Jitter = Int where -1 <= it <= 1
type Jump = Int where -50 <= it <= 50

test "no notch moves when the corners are renamed" (
  strokes: [Stroke; 10],
  turn: BluntTurn,
  allowances: (Allowance, Allowance),
  laying: Laying,
  ranks: [u8; 5],
) {
  var dots: List<Dot> = [dot(-300.0, 300.0 * F64(turn).to_radians().tan(), "a"), dot(0.0, 0.0, "b")]
  var x = 0
  for at, stroke in strokes {
    x += stroke.gap
    y = if at % 4 == 2 { stroke.jump else stroke.aside } else { stroke.aside }
    dots.push(dot(F64(x) / 10.0, F64(y) / 10.0, if stroke.is_marked { "notch" } else { "" }))
  }

  dots.extend([dot(200.0, 0.0, "notch"), dot(300.0, 0.0, "c")])
  found = [laying, Laying { ..laying, ranks }].map(named => {
    named.side(dots, allowances.0, allowances.1).notches catch _ { [] }
  })

  // Each edge's notches are rounded from one of its ends.
  expect found[0].size == found[1].size
  for at, notch in found[0] { expect is_near(notch, found[1][at], 0.011) }
}
