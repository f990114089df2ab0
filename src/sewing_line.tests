import math { pi }
import server/scenarios
import ./commands { refused, run_on }
import ./garment { edge_name }
import ./reader
import ./samples { Quarter, heading }
import ./sketches { Allowance, Dot, direction, dot, dot_at, is_near, outline_of, typed }

// Every allowance is 10 mm, apart from the one from a to b.
fn sewn(drawing: [Dot], first_allowance: Length = 10) -> SewingLine {
  allowance_of = Map.of_pairs([("ab", first_allowance), ("ba", first_allowance)])
  measure(outline_of(drawing), (from, to) => allowance_of.get("{from}{to}") else 10, 90.0)
}

// The edges' lengths, in the order of their corners' names: ab, ad, bc, cd.
fn lengths(drawing: [Dot], first_allowance: Length = 10) -> List<Length> {
  sewn(drawing, first_allowance).edges
    .sorted_by(edge => (edge.from[0], edge.to[0]))
    .map(edge => edge.measured.length)
}

fn box(width: F64, height: F64) -> List<Dot> {
  [dot(0.0, 0.0, "a"), dot(width, 0.0, "b"), dot(width, height, "c"), dot(0.0, height, "d")]
}

// The outline turns left by `degrees` at b, with 300 mm on each side, and is square at a and c.
fn bent_at_b(degrees: F64) -> List<Dot> {
  heading = direction(degrees)
  c = vec2(300.0, 0.0) + heading.scale(300.0)
  d = c + vec2(-heading.y, heading.x).scale(300.0)
  [dot(0.0, 0.0, "a"), dot(300.0, 0.0, "b"), dot_at(c, "c"), dot_at(d, "d"), dot(0.0, 400.0)]
}

test "an edge loses its neighbours' allowances" {
  expect lengths(box(200.0, 100.0)) == [180, 80, 80, 180]
  expect lengths(box(-200.0, 100.0)) == [180, 80, 80, 180]
  expect lengths(box(200.0, 100.0), 25) == [180, 65, 65, 180]
  expect lengths(box(200.0, 100.0), 0) == [180, 90, 90, 180]
  expect lengths(box(200.0, 20.5)) == [180, 0.5, 0.5, 180]
  expect sewn(box(200.0, 100.0)).area == 14_400
}

test "an edge loses more than an allowance at a sharp corner" {
  // The circle inside this triangle has a radius of 100, so the sewing line is 90% of its size.
  expect lengths([dot(0.0, 0.0, "a"), dot(400.0, 0.0, "b"), dot(0.0, 300.0, "c")])
    == [360, 270, 450]
}

test "an armhole's sewing line is longer than its cut edge" {
  // A quarter circle of radius 100 is cut from a square's corner. It's sewn at a radius of 110.
  parts = 300
  arc = List.filled_by(parts + 1, index => {
    angle = pi / 2.0 * F64(index) / F64(parts)
    name = if index == 0 {
      "a"
    } else if index == parts {
      "b"
    } else if index == 100 {
      "notch"
    } else {
      ""
    }

    dot(100.0 * angle.cos(), 100.0 * angle.sin(), name)
  })

  line = sewn(arc + [dot(0.0, 300.0), dot(300.0, 300.0, "c"), dot(300.0, 0.0)])
  armhole = line.edges.first_where(edge => edge.measured.notches.size == 1)?.measured
    else panic("it has a notch")

  trimmed = (10.0 / 110.0).asin()
  expect (armhole.length - rounded(110.0 * (pi / 2.0 - 2.0 * trimmed))).abs() <= 0.01
  expect (armhole.notches[0] - rounded(110.0 * (pi / 6.0 - trimmed))).abs() <= 0.02
}

test "a slanted edge is partly with the grain" {
  line = sewn([dot(0.0, 0.0, "a"), dot(400.0, 0.0, "b"), dot(0.0, 300.0, "c")])
  expect line.edges.map(edge => edge.measured.with_grain) == [0, 162, 270]
}

test "the grain's angle turns from x toward y" {
  // The edge a-b rises at 30 degrees, and is 200 mm long.
  (grain, with_grain) = each((30, 200.0), (-150, 200.0), (-30, 50.0), (60, 150.0), (120, 0.0))
  source = heading("M", [])
    + "piece p knit allowance 0 grain {grain}\noutline p M a=0,0 b=173.205,100 c=0,100"
  expect F64(reader.read_garment(source).edges[0].by_size[0].with_grain) == with_grain
}

test "each part of a bent edge has its own angle to the grain" {
  line = sewn([dot(0.0, 0.0, "a"), dot(200.0, 0.0), dot(200.0, 100.0, "b"), dot(0.0, 100.0, "c")])
  edge = line.edges.max_by(edge => edge.measured.length)?.measured else panic("it has edges")
  expect (edge.length, edge.with_grain) == (260, 80)
}

test "short segments are taken together, but never with a long one" {
  // The edge from a to b climbs three stairs of 3 mm, and goes on for 100 mm.
  stairs: List<Dot> = [dot(0.0, 3.0), dot(3.0, 3.0), dot(3.0, 6.0), dot(6.0, 6.0), dot(6.0, 9.0)]
  drawing = [dot(0.0, 0.0, "a")] + stairs + [dot(106.0, 9.0, "b"), dot(106.0, -50.0, "c")]
  edge = measure(outline_of(drawing), (_, _) => 0, 90.0).edges[0].measured
  expect edge.bends.map(bend => (bend.at, bend.with_grain)) == [(6, 3), (12, 6), (15, 9)]
}

test "an outline with no sewing line is refused" {
  expect sewn(box(200.0, each(20.0, 15.0, 1.0))) fails Problem
  expect sewn(box(15.0, 15.0)) fails Problem
  expect sewn(box(200.0, 0.0)) fails Problem
  expect sewn([dot(0.0, 0.0, "a"), dot(100.0, 0.0, "b"), dot(200.0, 0.0, "c")]) fails Problem

  bow = [dot(0.0, 0.0, "a"), dot(200.0, 100.0, "b"), dot(200.0, 0.0, "c"), dot(0.0, 100.0, "d")]
  expect sewn(bow) fails Problem.crosses_itself(_)

  waist = box(200.0, 100.0)[..1] + [dot(100.0, 85.0)] + box(200.0, 100.0)[1..]
  expect sewn(waist) fails Problem.no_room_at(_)
}

test "an outline that crosses itself gets the file refused" with scenarios {
  input = """
    sizes M
    fabric woven
    piece bow woven allowance 10
    outline bow M a=0,0 b=200,100 c=200,0 d=0,100
    finished bow:a-b-c-d-a
    """
  expect run_on(input)
    == refused("-: line 4: bow in size M: it crosses or touches itself near 200,0")
}

// A polygon whose sides all touch one circle keeps its shape, and shrinks as that circle does.
test "any triangle shrinks about its inner circle" (x: u8, y: u8, base: u8, parts: u8) {
  corners = [
    vec2(0.0, 0.0),
    vec2(200.0 + F64(base), 0.0),
    vec2(F64(x) * 3.0 - 200.0, 120.0 + F64(y)),
  ]
  sides = List.filled_by(3, side => plane.distance(corners[side], corners[(side + 1) % 3]))
  radius = 2.0 * plane.signed_area(corners) / sides.sum()

  // Extra points along the sides change nothing, even those that the corners swallow.
  var drawing = List<Dot>()
  for side, name in ["a", "b", "c"] {
    for index in 0..=Int(parts % 64) {
      point = corners[side].mix(corners[(side + 1) % 3], F64(index) / F64(parts % 64 + 1))
      drawing.push(dot_at(point, if index == 0 { name } else { "" }))
    }
  }

  found = lengths(drawing)
  for index, side in [0, 2, 1] {
    expect (found[index] - rounded(sides[side] * (radius - 10.0) / radius)).abs() <= 0.01
  }
}

// What's left of a convex ring once `depth` is cut from the left of the line from a to b.
fn clipped(ring: [Vector], a: Vector, b: Vector, depth: F64) -> List<Vector> {
  heading = (b - a).normalize_or_zero()
  var left = List<Vector>()
  for index, from in ring {
    to = ring[(index + 1) % ring.size]
    (from_depth, to_depth) = (heading.cross(from - a) - depth, heading.cross(to - a) - depth)
    if from_depth >= 0.0 { left.push(from) }
    if from_depth * to_depth < 0.0 {
      left.push(from.mix(to, from_depth / (from_depth - to_depth)))
    }
  }

  left
}

// Three named corners lie on an oval, with any number of bends between them.
fn expect_trimmed_perimeter(bends: [u8], height: u8, allowance: u8) {
  names = Map.of_pairs([(0, "a"), (70, "b"), (150, "c")])
  var parts = names.keys() + bends.map(bend => Int(bend))
  parts.sort()
  parts.dedup()
  drawing = parts.map(index => {
    angle = pi * F64(index) / 128.0
    dot(400.0 * angle.cos(), (150.0 + F64(height)) * angle.sin(), names.get(index) else "")
  })

  depth = allowance % 40
  ring = drawing.map(given => plane.vector_of(given.drawn().point))
  var trimmed = ring
  for index, from in ring {
    trimmed = clipped(trimmed, from, ring[(index + 1) % ring.size], F64(depth))
  }

  var perimeter = 0.0
  for index, from in trimmed {
    perimeter += plane.distance(from, trimmed[(index + 1) % trimmed.size])
  }

  line = measure(outline_of(drawing), (_, _) => Length(depth), 0.0)
  expect (line.edges.sum(edge => edge.measured.length) - rounded(perimeter)).abs() <= 0.05
}

test "a convex piece is sewn along what's left when each side is trimmed" (
  bends: List<u8>,
  height: u8,
  allowance: u8,
) {
  expect_trimmed_perimeter(bends, height, allowance)
}

test "a named corner may be a slight bend just before a sharp one" {
  expect_trimmed_perimeter([129, 151], 89, 11)
}

type Degrees = Int where -360 <= it <= 360

fn outward(heading: Vector) -> Vector { vec2(heading.y, -heading.x) }

// The way from a sewn corner to the cut one, which is outside each edge by that edge's allowance.
fn mitre(before: Vector, before_depth: F64, after: Vector, after_depth: F64) -> Vector {
  if before_depth == after_depth {
    return outward(before + after).scale(after_depth / (1.0 + before.dot(after)))
  }

  (after.scale(before_depth) - before.scale(after_depth)).scale(-1.0 / before.cross(after))
}

// One corner of a six-sided sewing line, and the edge that leaves it. Its notch is in quarters,
// and it may have others on its two corners.
data Spoke { radius: u8, allowance: Allowance, notch: Quarter?, marks_start: Bool, marks_end: Bool }

// This works as a pattern maker does, from the sewing line outward, and so the other way to the
// code.
test "adding any allowances to a sewing line leaves its measurements as they were" (
  spokes: [Spoke; 6],
  turn: Degrees,
  grain: Degrees,
  is_reversed: Bool,
) {
  names = ["a", "e", "c", "d", "b", "f"]
  sewn = List.filled_by(6, at => {
    direction(F64(turn + 60 * at)).scale(600.0 + 4.0 * F64(spokes[at].radius))
  })

  sides = List.filled_by(6, at => sewn[(at + 1) % 6] - sewn[at])
  headings = sides.map(side => side.normalize_or_zero())

  // Two allowances make a step at a corner that runs straight on, which steps.tests looks at.
  is_even = List.filled_by(6, at => headings[at].dot(headings[(at + 1) % 6])).any(cos => cos > 0.93)
  depths = List.filled_by(6, at => F64(spokes[if is_even { 0 } else { at }].allowance))

  var source = heading("M", []) + "piece p knit allowance 99 grain {grain}\n", points = List<Dot>()
  for at, spoke in spokes {
    source += "allowance {depths[at]} p:{names[at]}-{names[(at + 1) % 6]}\n"
    before = (at + 5) % 6
    cut = sewn[at] + mitre(headings[before], depths[before], headings[at], depths[at])
    if spokes[before].marks_end { points.push(dot_at(cut, "notch")) }
    points.push(dot_at(cut, names[at]))
    if spoke.marks_start { points.push(dot_at(cut, "notch")) }
    quarter = spoke.notch else continue
    notch = sewn[at] + sides[at].scale(F64(quarter) / 4.0) + outward(headings[at]).scale(depths[at])
    points.push(dot_at(notch, "notch"))
  }

  if is_reversed { points.reverse() }
  garment = reader.read_garment(source + "outline p M {typed(points)}")

  // The file's coordinates are rounded to 0.001 mm, and each measurement to 0.01 mm.
  var area = 0.0
  for at, spoke in spokes {
    (from, to, length) = (names[at], names[(at + 1) % 6], sides[at].length())
    edge = garment.edges.first_where(edge => edge.name == edge_name("p", from, to))
      else panic("each edge is listed")
    measured = edge.by_size[0]
    expect is_near(F64(measured.length), length, 0.02)
    expect is_near(
      F64(measured.with_grain),
      length * headings[at].dot(direction(F64(grain))).powi(2),
      0.02,
    )

    var quarters = List<Int>()
    if spoke.marks_start { quarters.push(0) }
    if spoke.notch is some(quarter) { quarters.push(quarter) }
    if spoke.marks_end { quarters.push(4) }
    notches = measured.notches_toward(from, to)
    expect notches.size == quarters.size
    for index, quarter in quarters {
      expect is_near(F64(notches[index]), length * F64(quarter) / 4.0, 0.02)
    }

    area += sewn[at].cross(sides[at]) / 2.0
  }

  expect is_near(F64(garment.pieces[0].area_by_size[0]), area, 10.0)
}

test "no outline makes the measuring panic" (points: List<(u8, u8, Bool)>, allowance: u8) {
  drawing = List.filled_by(points.size, index => {
    (x, y, is_corner) = points[index]
    dot(F64(x), F64(y), if is_corner or index < 3 { "corner{index}" } else { "notch" })
  })

  // Each edge's allowance depends on the first digit in its name.
  line = measure(
    outline_of(drawing),
    (from, _) => Length(Int(allowance) * from[6] % 13),
    0.0,
  ) catch _ {
    return
  }

  for edge in line.edges.map(named => named.measured) {
    expect edge.length > 0 and 0 <= edge.with_grain <= edge.length
    expect edge.notches.is_sorted() and edge.notches.all(notch => 0 <= notch <= edge.length)
  }
}
