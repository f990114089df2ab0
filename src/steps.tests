// A step that only changes the allowance isn't sewn. A real one is, wherever its corner is named.
import server/scenarios
import ./commands { printed, run_on }
import ./reader
import ./samples { heading }
import ./sketches { Dot, Laying, direction, dot, dot_at, is_near, mirrored_if, outline_of, turned }

test "where the outline runs straight on, a change of allowance is a step" {
  drawing = [dot(0.0, 0.0, "a"), dot(80.0, 0.0, "b"), dot(200.0, 0.0, "c"), dot(200.0, 100.0, "d")]
  expect lengths(drawing[..] + [dot(0.0, 100.0)], 25) == [70, 245, 110, 80]
  expect lengths(drawing[..] + [dot(0.0, 100.0)], 10) == [70, 260, 110, 80]
}

// The cut edge steps in from a to b, as at the top of a vent.
fn stepped_in(step: [Dot]) -> List<Dot> {
  var drawing: List<Dot> = [dot(0.0, -15.0, "a")]
  drawing + step + [dot(300.0, 0.0, "c"), dot(300.0, 200.0, "d"), dot(0.0, 200.0)]
}

test "a step that's drawn between two allowances isn't counted, at any angle" {
  (outer, inner) = each(
    (dot(100.0, -15.0), dot(100.0, 0.0, "b")),
    (dot(100.0, -15.0, "b"), dot(100.0, 0.0)),
    (dot(85.0, -15.0), dot(100.0, 0.0, "b")),
    (dot(100.0, -15.0, "b"), dot(115.0, 0.0)),
  )
  expect lengths(turned(stepped_in([outer, inner]), each(0, 1, 2, 7, 45)), 25)
    == [90, 460, 190, 180]
}

test "a step may be named part of the way across, or just beside it" {
  (step, to_b) = each(
    ([dot(100.0, -15.0), dot(100.0, -7.0, "b"), dot(100.0, 0.0)], 90),
    ([dot(90.0, -15.0, "b"), dot(100.0, -15.0), dot(100.0, 0.0)], 80),
    ([dot(88.0, -15.0, "b"), dot(100.0, -15.0), dot(100.0, 0.0)], 78),
  )
  found = lengths(turned(stepped_in(step), each(0, 1, 2, 7, 45)), 25)
  expect (found[0], found[2]) == (Length(to_b), Length(280 - to_b))
}

test "a step that's over 2 mm deeper than the allowances call for is sewn" {
  step = stepped_in([dot(100.0, -15.0, "b"), dot(100.0, 0.0)])
  expect lengths(step, each(23.1, 25, 40))[0] == 90
  expect lengths(step, 22.9)[0] == 80
  expect lengths(step, 22.9)[2] == 202.1
}

test "a step that's well inside an edge is sewn" {
  found = lengths(stepped_in([dot(60.0, -15.0, "b"), dot(100.0, -15.0), dot(100.0, 0.0)]), 25)
  expect (found[0], found[2]) == (50, 245)
}

test "a slight bend before a corner is no step" {
  // The edge from b loses 10 mm at c, and gains 10 mm / tan(25 degrees) where it meets the fold.
  var drawing = bent_at_b(25.0)
  drawing[0] = dot(0.0, -45.85, "a")
  drawing.insert(1, dot(260.0, 0.0))
  expect lengths(drawing, 0)[2] == 311.44
}

test "a small step doesn't hide a real corner just after it" {
  drawing = [
    dot(0.0, 0.0, "a"),
    dot(100.0, 0.0, "b"),
    dot(100.0, 3.0),
    dot(107.0, 3.0),
    dot(107.0, 200.0, "c"),
    dot(0.0, 200.0, "d"),
  ]
  expect lengths(drawing, 25) == [87, 165, 165, 87]
}

// A sewing line turns a little at b, where its allowance changes to 10 mm. The cut edge steps
// across squarely, or at a slant of up to 45 degrees, and b names the end of the step that's
// opposite it.
data DrawnStep {
  turn: SlightTurn,
  allowance: OtherAllowance,
  slant: Slant,
  is_named_first: Bool,
  is_mirrored: Bool,
}

type SlightTurn = Int where -15 <= it <= 15
type OtherAllowance = Int where 0 <= it <= 40 and it != 10
type Slant = Int where 0 <= it <= 4

fn DrawnStep.drawing(self) -> List<Dot> {
  (depth, heading) = (F64(@allowance), direction(F64(@turn)))
  outward = vec2(heading.y, -heading.x)
  (b, run) = (vec2(200.0, 0.0), F64(@slant) / 4.0)
  var first = vec2(200.0, -depth), second = b + outward.scale(10.0)
  if @is_named_first {
    rise = (second - first).dot(outward)
    second = first + outward.scale(rise) + heading.scale(rise.abs() * run)
  } else {
    first = vec2(second.x - (second.y + depth).abs() * run, -depth)
  }

  c = b + heading.scale(210.0) + outward.scale(10.0)
  points = [vec2(-10.0, -depth), first, second, c, c - outward.scale(300.0), vec2(-10.0, 400.0)]
  names = if @is_named_first { ["a", "b", "", "c", "d", ""] } else { ["a", "", "b", "c", "d", ""] }
  mirrored_if(@is_mirrored, List.filled_by(6, index => dot_at(points[index], names[index])))
}

test "two sewing lines that run on are measured as they were, however their step is drawn" (
  step: DrawnStep,
  laid_at: u8,
) {
  found = lengths(turned(step.drawing(), Int(laid_at)), Length(step.allowance))

  // Each line has its own idea of what's opposite b, and they're this far apart.
  doubt = F64(min(step.allowance, 10)) * (F64(step.turn.abs()) / 2.0).to_radians().tan()
  expect [found[0], found[2]].all(length => (F64(length) - 200.0).abs() <= doubt + 0.02)
}

test "a long slanted step down to no allowance isn't a point, at any angle" {
  // It slants at 6 to 11 degrees, and b is at its outer end. Both lines stop opposite b.
  (depth, to_b, from_b) = each((10.0, 190.83, 89.17), (6.0, 190.3, 89.5), (11.9, 191.17, 89.02))
  var drawing: List<Dot> = [dot(0.0, 0.0, "a"), dot(140.0, 0.0), dot(200.0, -depth, "b")]
  drawing.extend([dot(300.0, -depth, "c"), dot(300.0, 200.0, "d"), dot(0.0, 200.0)])
  drawing = mirrored_if(each(false, true), drawing)
  found = lengths(turned(drawing, each(0, 1, 2, 7, 45, 180)), 0)
  expect (F64(found[0]), F64(found[2])) == (to_b, from_b)
}

test "a step is kept even where the two sewing lines would cross nearby" {
  expect lengths(bent_at_b(19.9), 11)[0] == 288.07

  // The next edge turns up 30 mm after b, and crosses the line of the deeper allowance.
  drawing = [
    dot(0.0, 0.0, "a"),
    dot(80.0, 0.0, "b"),
    dot(110.0, 0.0),
    dot(110.0, 100.0, "c"),
    dot(0.0, 100.0, "d"),
  ]
  expect lengths(drawing, 25) == [70, 65, 100, 90]
}

test "a named edge that the allowances swallow is refused" {
  // Both ends of a slanted step are named, and its sewing line would run backward.
  step = stepped_in([dot(100.0, -15.0, "b"), dot(115.0, 0.0, "e")])
  allowance_of = Map.of_pairs([("ab", 25), ("ba", 25), ("be", 10), ("eb", 10)])
  outline = outline_of(turned(step, each(0, 1, 2, 7, 45)))
  expect measure(
    outline,
    (from, to) => Length(allowance_of.get("{from}{to}") else 0),
    90.0,
  ) fails Problem.no_room_on(_, _)
}

type WideAllowance = Int where 0 <= it <= 40
type Jog = Int where 3 <= it <= 30

// The outline runs level from x = -300, steps out at x = 0, and goes on to x = 300.
fn stepped_out(foot: Dot, end_y: F64, is_inner_named: Bool) -> List<Dot> {
  [
    dot(-300.0, 0.0, "a"),
    dot(0.0, 0.0, if is_inner_named { "b" } else { "" }),
    Dot { ..foot, label: if is_inner_named { "" } else { "b" } },
    dot(300.0, end_y, "c"),
  ]
}

// The sewing line jogs out by `jog`, and the step leans forward by some quarters of its depth.
test "a real step counts in full, in the edge that it's drawn in" (
  first: WideAllowance,
  second: WideAllowance,
  jog: Jog,
  slant: Slant,
  is_inner_named: Bool,
  laying: Laying,
) {
  depth = F64(jog + second - first)
  if depth <= 0.0 { return }
  lean = F64(slant) / 4.0
  side = laying.side(stepped_out(dot(depth * lean, -depth), -depth, is_inner_named), first, second)

  // The step has its own edge's allowance. This is where its sewing line starts, and how long it
  // is.
  stretch = (1.0 + lean * lean).sqrt()
  top = F64(if is_inner_named { second } else { first }) * stretch - F64(first) * lean
  (run, length) = (F64(jog) * lean, F64(jog) * stretch)
  expect is_near(side.first + side.second, 600.0 - run + length, 0.1)
  expect is_near(side.first, 300.0 + top + if is_inner_named { 0.0 } else { length }, 0.1)
}

type StepTurn = Int where -40 <= it <= 40

test "a real step adds the same whichever end is named, even if the outline turns there" (
  allowance: WideAllowance,
  depth: Jog,
  turn: StepTurn,
  laying: Laying,
) {
  (foot, rise) = (dot(0.0, -F64(depth)), 300.0 * F64(turn).to_radians().tan())
  totals = [true, false].map(is_inner_named => {
    side = laying.side(stepped_out(foot, rise - F64(depth), is_inner_named), allowance, allowance)
    side.first + side.second
  })

  expect is_near(totals[0], totals[1], 0.1)
}

// With its inner end named, it's sewn 30 mm further on, where this hollow has dropped a little
// more.
test "a real step between two allowances still counts in a curve" (jog: Jog, laying: Laying) {
  totals = [true, false].map(is_inner_named => {
    inner = List.filled_by(6, at => dot(F64(20 * at - 100), 0.0))
    outer = List.filled_by(7, at => dot(F64(20 * at), -F64(30 + jog)))
    var dots = (inner + outer).map(flat => flat.bent(-300.0))
    for (at, corner) in [(0, "a"), (if is_inner_named { 5 } else { 6 }, "b"), (12, "c")] {
      dots[at].label = corner
    }

    side = laying.side(dots, 10, 40)
    side.first + side.second
  })

  expect 0.0 <= totals[0] - totals[1] <= 4.0
}

// Every allowance is 15 mm, and the sewing line is 600 mm without the step.
fn added_by(between: [Dot], end_y: F64, laying: Laying) -> F64 {
  side = laying.side([dot(-300.0, 0.0, "a")][..] + between + [dot(300.0, end_y, "c")], 15, 15)
  side.first + side.second - 600.0
}

test "a real step may be marked, clipped or rounded, and only just over 2 mm deep" (
  laying: Laying,
) {
  b = dot(0.0, 0.0, "b")
  for (between, end_y, added) in [
    ([b, dot(0.0, -5.0, "notch"), dot(0.0, -12.0)].list(), -12.0, 12.0),
    ([b, dot(0.0, -9.0), dot(3.0, -12.0)].list(), -12.0, 12.0),
    ([b, dot(0.0, -8.0), dot(0.5, -10.0), dot(2.0, -11.5), dot(4.0, -12.0)].list(), -12.0, 12.0),
    ([b, dot(0.0, -2.1)].list(), -2.1, 2.1),
  ] {
    expect is_near(added_by(between, end_y, laying), added, 0.05)
  }
}

// The length of an edge that's a tab, 12 mm deep, and is named at both its inner corners.
fn tab(width: Int) -> F64 {
  garment = reader.read_garment(
    heading("M", [])
      + "piece p knit allowance 15\n"
      + "outline p M a=0,0 0,-12 {width},-12 b={width},0 300,0 c=300,200 -100,200 -100,0"
  )
  F64(garment.edges[0].by_size[0].length)
}

test "an edge may have a real step at each end, unless they're too close to be sewn round" {
  expect tab(100) == 94.0
  expect tab(28) == 28.0
}

test "a real step counts, though its inner end is named and it's no deeper than the allowance"
    with scenarios {
  input = """
    sizes M L
    fabric woven
    piece p woven allowance 15
    piece q woven allowance 15
    outline p M a=0,0 b=200,0 200,-15 c=430,-15 d=430,200 e=0,200
    outline q M a=0,0 c=430,0 d=430,200 e=0,200
    outline p L a=0,0 b=200,0 200,-15 c=430,-15 d=430,200 e=0,200
    outline q L a=0,0 c=445,0 d=445,200 e=0,200
    seam s p:a-b-c to q:a-c
    finished p:c-d-e-a q:c-d-e-a
    """
  expect run_on(input) == printed(1, [
    "seam s, size M: the first side (p) is 15.00 mm too long: it's 415.00 mm, and the second (q) is 400.00 mm",
    "1 fault in 1 seam and 2 sizes.",
  ])
}

test "a real step between two allowances counts for what they don't call for" with scenarios {
  input = """
    sizes M
    fabric woven
    piece p woven allowance 10
    piece q woven allowance 10
    allowance 25 p:b-c
    outline p M a=0,0 b=200,0 200,-24 c=420,-24 d=420,200 e=0,200
    outline q M a=0,0 c=420,0 d=420,200 e=0,200
    seam s p:a-b-c to q:a-c
    finished p:c-d-e-a q:c-d-e-a
    """
  expect run_on(input) == printed(1, [
    "seam s, size M: the first side (p) is 9.00 mm too long: it's 409.00 mm, and the second (q) is 400.00 mm",
    "1 fault in 1 seam and 1 size.",
  ])
}
