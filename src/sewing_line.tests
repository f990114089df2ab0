import math { pi }
import ./nearby
import ./sketches { Dot, direction, dot, dot_at, outline_of, turned }

// Every allowance is 10 mm, apart from the one from a to b.
fn sewn(drawing: [Dot], first_allowance: Length = 10) -> SewingLine {
  allowance_of = Map.of_pairs([("ab", first_allowance), ("ba", first_allowance)])
  measure(outline_of(drawing), (from, to) => allowance_of.get("{from}{to}") else 10, 90.0)
}

// The edges' lengths, in the order of their corners' names: ab, ad, bc, cd.
fn lengths(drawing: [Dot], first_allowance: Length = 10) -> List<Length> {
  sewn(drawing, first_allowance).edges
    .sorted_by(edge => (edge.from[0], edge.to[0]))
    .map(edge => edge.measured.length)
}

fn box(width: F64, height: F64) -> List<Dot> {
  [dot(0.0, 0.0, "a"), dot(width, 0.0, "b"), dot(width, height, "c"), dot(0.0, height, "d")]
}

test "an edge loses its neighbours' allowances" {
  expect lengths(box(200.0, 100.0)) == [180, 80, 80, 180]
  expect lengths(box(-200.0, 100.0)) == [180, 80, 80, 180]
  expect lengths(box(200.0, 100.0), 25) == [180, 65, 65, 180]
  expect lengths(box(200.0, 100.0), 0) == [180, 90, 90, 180]
  expect lengths(box(200.0, 20.5)) == [180, 0.5, 0.5, 180]
  expect sewn(box(200.0, 100.0)).area == 14_400
}

test "a sharp corner loses more" {
  // The circle inside this triangle has a radius of 100, so the sewing line is 90% of its size.
  expect lengths([dot(0.0, 0.0, "a"), dot(400.0, 0.0, "b"), dot(0.0, 300.0, "c")])
    == [360, 270, 450]
}

test "an inside corner gains, as at a V neck" {
  drawing = [
    dot(0.0, 100.0, "a"),
    dot(100.0, 100.0, "b"),
    dot(100.0, 0.0, "c"),
    dot(300.0, 0.0),
    dot(300.0, 300.0, "d"),
    dot(0.0, 300.0),
  ]
  expect lengths(drawing) == [100, 460, 100, 460]
}

test "a deep V neck gains far more than its allowance" {
  // Each side is 130 mm, and gains 24 mm at the point. At the top it loses 10 mm times 2/3.
  drawing = [
    dot(0.0, 200.0),
    dot(100.0, 200.0, "a"),
    dot(150.0, 80.0, "b"),
    dot(200.0, 200.0, "c"),
    dot(300.0, 200.0),
    dot(300.0, 0.0),
    dot(0.0, 0.0),
  ]
  found = lengths(drawing)
  expect (found[0], found[2]) == (147.33, 147.33)
}

test "sewing lines that cross twice meet at the crossing that's nearer their corner" {
  // The edge from b goes round a narrow bay, and comes back across the line from a.
  drawing = [
    dot(0.0, 0.0, "a"),
    dot(100.0, 0.0, "b"),
    dot(100.0, 30.0),
    dot(125.0, 30.0),
    dot(125.0, -50.0),
    dot(300.0, -50.0, "c"),
    dot(300.0, 200.0, "d"),
    dot(0.0, 200.0),
  ]
  expect lengths(drawing) == [80, 460, 310, 230]
}

test "a short edge is measured even if it's all sewn beyond its cut ends" {
  // The edge from b to c is cut from y = 0 to -8, and sewn from y = 10 to 2.
  drawing = [
    dot(0.0, 0.0, "a"),
    dot(100.0, 0.0, "b"),
    dot(100.0, -8.0, "c"),
    dot(300.0, -8.0, "d"),
    dot(300.0, 200.0),
    dot(0.0, 200.0),
  ]
  expect lengths(turned(drawing, each(0, 1, 2, 7, 45))) == [100, 648, 8, 180]
}

// The outline turns left by `degrees` at b, with 300 mm on each side, and is square at a and c.
fn bent_at_b(degrees: F64) -> List<Dot> {
  heading = direction(degrees)
  c = vec2(300.0, 0.0) + heading.scale(300.0)
  d = c + vec2(-heading.y, heading.x).scale(300.0)
  [dot(0.0, 0.0, "a"), dot(300.0, 0.0, "b"), dot_at(c, "c"), dot_at(d, "d"), dot(0.0, 400.0)]
}

test "a corner runs straight on below 20 degrees, and comes to a point above" {
  // A 25 mm allowance meets one of 10 mm. Below 20 degrees, each line loses its own allowance times
  // tan(turn / 2). Above, the first loses (10 - 25 cos) / sin and the second (25 - 10 cos) / sin.
  (degrees, to_b, from_b) = each(
    (19.9, 285.61, 288.25),
    (20.1, 329.22, 244.58),
    (-19.9, 294.39, 291.75),
    (-20.1, 250.78, 335.42),
  )
  found = lengths(bent_at_b(degrees), 25)
  expect (F64(found[0]), F64(found[2])) == (to_b, from_b)
}

test "an edge with no allowance comes to a point from 5 degrees, but only at an outside corner" {
  // At a point, the first line loses 10 / sin and the second gains 10 / tan. Otherwise each loses
  // its own allowance times tan(turn / 2).
  (degrees, allowance, to_b, from_b) = each(
    (4.9, 0, 290.0, 289.57),
    (5.0, 0, 175.26, 404.3),
    (19.9, 0, 260.62, 317.62),
    (-10.0, 0, 290.0, 290.87),
    (12.0, 1, 289.89, 288.95),
  )
  found = lengths(bent_at_b(degrees), Length(allowance))
  expect (F64(found[0]), F64(found[2])) == (to_b, from_b)
}

test "a bend just beside a corner that runs straight on doesn't make it a point" {
  var drawing = bent_at_b(19.0)
  drawing[1] = dot(299.0, 0.0, "b")
  drawing.insert(2, dot(300.0, 0.0))
  expect lengths(drawing, 0)[0] == 289
}

test "a corner that's clipped or drawn twice is measured as a sharp one" {
  expect lengths([dot(0.0, 3.0), dot(3.0, 0.0, "a")] + box(200.0, 100.0)[1..], 25)
    == [180, 65, 65, 180]
  expect lengths(box(200.0, 100.0) + [dot(0.01, -0.01)]) == [180, 80, 80, 180]
}

test "an armhole's sewing line is longer than its cut edge" {
  // A quarter circle of radius 100 is cut from a square's corner. It's sewn at a radius of 110.
  steps = 300
  arc = List.filled_by(steps + 1, step => {
    angle = pi / 2.0 * F64(step) / F64(steps)
    name = if step == 0 {
      "a"
    } else if step == steps {
      "b"
    } else if step == 100 {
      "notch"
    } else {
      ""
    }

    dot(100.0 * angle.cos(), 100.0 * angle.sin(), name)
  })

  line = sewn(arc + [dot(0.0, 300.0), dot(300.0, 300.0, "c"), dot(300.0, 0.0)])
  armhole = line.edges.first_where(edge => edge.measured.notches.size == 1)?.measured
    else panic("it has a notch")

  trimmed = (10.0 / 110.0).asin()
  expect (armhole.length - rounded(110.0 * (pi / 2.0 - 2.0 * trimmed))).abs() <= 0.01
  expect (armhole.notches[0] - rounded(110.0 * (pi / 6.0 - trimmed))).abs() <= 0.02
}

test "crowded points that were rounded don't lengthen a curve" {
  // This is half a disc of radius 200, on a grid of 0.1 mm. It's sewn at a radius of 190.
  steps = each(600, 1000, 2400, 9000)
  arc = List.filled_by(steps + 1, step => {
    angle = pi * F64(step) / F64(steps)
    name = if step == 0 { "a" } else if step == steps { "b" } else { "" }
    dot((2000.0 * angle.cos()).round() / 10.0, (2000.0 * angle.sin()).round() / 10.0, name)
  })

  expected = rounded(190.0 * (pi - 2.0 * (10.0 / 190.0).asin()))
  expect (lengths(arc + [dot(0.0, 0.0, "c")])[0] - expected).abs() <= 0.2
}

// How many points are left of an edge from 0,0 to 100,0 that has one more between those.
fn points_left(x: F64, y: F64) -> Int {
  points = [dot(0.0, 0.0, "a"), dot(x, y), dot(100.0, 0.0, "b")].map(given => given.drawn())
  cut_line(CutEdge { from: "a", to: "b", points }).smoothed().points.size
}

test "a point is only left out if it's repeated, or crowded and nearly in line" {
  expect points_left(each(0.0, 100.0), 0.199) == 2
  expect points_left(each(0.0, 100.0), 0.201) == 3
  expect points_left(each(1.99, 98.01), each(0.149, -0.149)) == 2
  expect points_left(each(1.99, 98.01), each(0.151, -0.151)) == 3
  expect points_left(each(2.01, 97.99), 0.0) == 3
}

test "a point that's exactly 0.2 mm from a corner is kept, though an export would join the two" {
  expect points_left(0.0, 0.2) == 3
  expect nearby.coincide(dot(0.0, 0.0).drawn().point, dot(0.0, 0.2).drawn().point)
}

test "a notch in the next allowance marks the end" {
  notched = [dot(0.0, 0.0, "notch"), dot(4.0, 0.0, "notch"), dot(50.0, 0.0, "notch")]
  drawing = box(200.0, 100.0)[..1] + notched + [dot(200.0, 0.0, "notch")] + box(200.0, 100.0)[1..]
  expect sewn(drawing).edges[0].measured.notches == [0, 0, 40, 180]
}

test "a slanted edge is partly with the grain" {
  line = sewn([dot(0.0, 0.0, "a"), dot(400.0, 0.0, "b"), dot(0.0, 300.0, "c")])
  expect line.edges.map(edge => edge.measured.with_grain) == [0, 162, 270]
}

test "each part of a bent edge has its own angle to the grain" {
  line = sewn([dot(0.0, 0.0, "a"), dot(200.0, 0.0), dot(200.0, 100.0, "b"), dot(0.0, 100.0, "c")])
  edge = line.edges.max_by(edge => edge.measured.length)?.measured else panic("it has edges")
  expect (edge.length, edge.with_grain) == (260, 80)
}

test "short segments are taken together, but never with a long one" {
  // The edge from a to b climbs three stairs of 3 mm, and goes on for 100 mm.
  stairs: List<Dot> = [dot(0.0, 3.0), dot(3.0, 3.0), dot(3.0, 6.0), dot(6.0, 6.0), dot(6.0, 9.0)]
  drawing = [dot(0.0, 0.0, "a")] + stairs + [dot(106.0, 9.0, "b"), dot(106.0, -50.0, "c")]
  edge = measure(outline_of(drawing), (_, _) => 0, 90.0).edges[0].measured
  expect edge.bends.map(bend => (bend.at, bend.with_grain)) == [(6, 3), (12, 6), (15, 9)]
}

test "an outline with no sewing line is refused" {
  expect sewn(box(200.0, each(20.0, 15.0, 1.0))) fails Problem
  expect sewn(box(15.0, 15.0)) fails Problem
  expect sewn(box(200.0, 0.0)) fails Problem
  expect sewn([dot(0.0, 0.0, "a"), dot(100.0, 0.0, "b"), dot(200.0, 0.0, "c")]) fails Problem

  bow = [dot(0.0, 0.0, "a"), dot(200.0, 100.0, "b"), dot(200.0, 0.0, "c"), dot(0.0, 100.0, "d")]
  expect sewn(bow) fails Problem.crosses_itself(_)

  waist = box(200.0, 100.0)[..1] + [dot(100.0, 85.0)] + box(200.0, 100.0)[1..]
  expect sewn(waist) fails Problem.no_room_at(_)
}

// A polygon whose sides all touch one circle keeps its shape, and shrinks as that circle does.
test "any triangle shrinks about its inner circle" (x: u8, y: u8, base: u8, steps: u8) {
  corners = [
    vec2(0.0, 0.0),
    vec2(200.0 + F64(base), 0.0),
    vec2(F64(x) * 3.0 - 200.0, 120.0 + F64(y)),
  ]
  sides = List.filled_by(3, side => plane.distance(corners[side], corners[(side + 1) % 3]))
  radius = 2.0 * plane.signed_area(corners) / sides.sum()

  // Extra points along the sides change nothing, even those that the corners swallow.
  var drawing = List<Dot>()
  for side, name in ["a", "b", "c"] {
    for step in 0..=Int(steps % 64) {
      point = corners[side].mix(corners[(side + 1) % 3], F64(step) / F64(steps % 64 + 1))
      drawing.push(dot_at(point, if step == 0 { name } else { "" }))
    }
  }

  found = lengths(drawing)
  for index, side in [0, 2, 1] {
    expect (found[index] - rounded(sides[side] * (radius - 10.0) / radius)).abs() <= 0.01
  }
}

// What's left of a convex ring once `depth` is cut from the left of the line from a to b.
fn clipped(ring: [Vector], a: Vector, b: Vector, depth: F64) -> List<Vector> {
  heading = (b - a).normalize_or_zero()
  var left = List<Vector>()
  for index, from in ring {
    to = ring[(index + 1) % ring.size]
    (from_depth, to_depth) = (heading.cross(from - a) - depth, heading.cross(to - a) - depth)
    if from_depth >= 0.0 { left.push(from) }
    if from_depth * to_depth < 0.0 {
      left.push(from.mix(to, from_depth / (from_depth - to_depth)))
    }
  }

  left
}

// Three named corners lie on an oval, with any number of bends between them.
fn expect_trimmed_perimeter(bends: [u8], height: u8, allowance: u8) {
  names = Map.of_pairs([(0, "a"), (70, "b"), (150, "c")])
  var steps = names.keys() + bends.map(bend => Int(bend))
  steps.sort()
  steps.dedup()
  drawing = steps.map(step => {
    angle = pi * F64(step) / 128.0
    dot(400.0 * angle.cos(), (150.0 + F64(height)) * angle.sin(), names.get(step) else "")
  })

  depth = allowance % 40
  ring = drawing.map(given => plane.vector_of(given.drawn().point))
  var trimmed = ring
  for index, from in ring {
    trimmed = clipped(trimmed, from, ring[(index + 1) % ring.size], F64(depth))
  }

  var perimeter = 0.0
  for index, from in trimmed {
    perimeter += plane.distance(from, trimmed[(index + 1) % trimmed.size])
  }

  line = measure(outline_of(drawing), (_, _) => Length(depth), 0.0)
  expect (line.edges.sum(edge => edge.measured.length) - rounded(perimeter)).abs() <= 0.05
}

test "a convex piece is sewn along what's left when each side is trimmed" (
  bends: List<u8>,
  height: u8,
  allowance: u8,
) {
  expect_trimmed_perimeter(bends, height, allowance)
}

test "a named corner may be a slight bend just before a sharp one" {
  expect_trimmed_perimeter([129, 151], 89, 11)
}

test "no outline makes the measuring panic" (points: List<(u8, u8, Bool)>, allowance: u8) {
  drawing = List.filled_by(points.size, index => {
    (x, y, is_corner) = points[index]
    dot(F64(x), F64(y), if is_corner or index < 3 { "corner{index}" } else { "notch" })
  })

  // Each edge's allowance depends on the first digit in its name.
  line = measure(
    outline_of(drawing),
    (from, _) => Length(Int(allowance) * from[6] % 13),
    0.0,
  ) catch _ {
    return
  }

  for edge in line.edges.map(named => named.measured) {
    expect edge.length > 0 and 0 <= edge.with_grain <= edge.length
    expect edge.notches.is_sorted() and edge.notches.all(notch => 0 <= notch <= edge.length)
  }
}
