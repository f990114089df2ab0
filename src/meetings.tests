import server/scenarios
import ./commands { printed, run_on }
import ./reader
import ./samples { heading }
import ./sketches { Allowance, direction, dot, dot_at, is_near, mirrored_if, turned, typed }

test "an edge gains length at an inside corner, as at a V neck" {
  drawing = [
    dot(0.0, 100.0, "a"),
    dot(100.0, 100.0, "b"),
    dot(100.0, 0.0, "c"),
    dot(300.0, 0.0),
    dot(300.0, 300.0, "d"),
    dot(0.0, 300.0),
  ]
  expect lengths(drawing) == [100, 460, 100, 460]
}

test "a deep V neck gains far more than its allowance" {
  // Each side is 130 mm, and gains 24 mm at the point. At the top it loses 10 mm times 2/3.
  drawing = [
    dot(0.0, 200.0),
    dot(100.0, 200.0, "a"),
    dot(150.0, 80.0, "b"),
    dot(200.0, 200.0, "c"),
    dot(300.0, 200.0),
    dot(300.0, 0.0),
    dot(0.0, 0.0),
  ]
  found = lengths(drawing)
  expect (found[0], found[2]) == (147.33, 147.33)
}

test "sewing lines that cross twice meet at the crossing that's nearer their corner" {
  // The edge from b goes round a narrow bay, and comes back across the line from a.
  drawing = [
    dot(0.0, 0.0, "a"),
    dot(100.0, 0.0, "b"),
    dot(100.0, 30.0),
    dot(125.0, 30.0),
    dot(125.0, -50.0),
    dot(300.0, -50.0, "c"),
    dot(300.0, 200.0, "d"),
    dot(0.0, 200.0),
  ]
  expect lengths(drawing) == [80, 460, 310, 230]
}

test "a corner that's clipped or drawn twice is measured as a sharp one" {
  expect lengths([dot(0.0, 3.0), dot(3.0, 0.0, "a")] + box(200.0, 100.0)[1..], 25)
    == [180, 65, 65, 180]
  expect lengths(box(200.0, 100.0) + [dot(0.01, -0.01)]) == [180, 80, 80, 180]
}

test "a short edge is measured even if it's all sewn beyond its cut ends" {
  // The edge from b to c is cut from y = 0 to -8, and sewn from y = 10 to 2.
  drawing = [
    dot(0.0, 0.0, "a"),
    dot(100.0, 0.0, "b"),
    dot(100.0, -8.0, "c"),
    dot(300.0, -8.0, "d"),
    dot(300.0, 200.0),
    dot(0.0, 200.0),
  ]
  expect lengths(turned(drawing, each(0, 1, 2, 7, 45))) == [100, 648, 8, 180]
}

type Sharpness = Int where 25 <= it <= 90
type ShortLength = Int where 1 <= it <= 30

test "an edge of any length between an inside and an outside corner is measured as it's sewn" (
  length: ShortLength,
  sharpness: Sharpness,
  allowances: [Allowance; 3],
  turn: Degrees,
  is_inside_first: Bool,
) {
  // The sewing line jogs to one side from b to c, between two edges of 300 mm.
  onward = direction(F64(turn))
  jog = direction(F64(turn + if is_inside_first { -sharpness } else { sharpness }))
  (first, middle, last) = (F64(allowances[0]), F64(allowances[1]), F64(allowances[2]))
  sewn_c = jog.scale(F64(length))
  a = onward.scale(-300.0) + outward(onward).scale(first)
  b = mitre(onward, first, jog, middle)
  c = sewn_c + mitre(jog, middle, onward, last)
  d = sewn_c + onward.scale(300.0) + outward(onward).scale(last)

  // Some allowances leave no cut edge to draw.
  if (c - b).dot(jog) < 1.0 { return }

  back = outward(onward).scale(-300.0)
  points = [
    dot_at(a, "a"),
    dot_at(b, "b"),
    dot_at(c, "c"),
    dot_at(d, "d"),
    dot_at(d + back),
    dot_at(a + back),
  ]
  garment = reader.read_garment(
    heading("M", [])
      + "piece p knit allowance 0\noutline p M {typed(points)}\n"
      + "allowance {first} p:a-b\nallowance {middle} p:b-c\nallowance {last} p:c-d"
  )

  // The edges are a-b, a-d, b-c and c-d. Rounding a short edge's ends turns it a little.
  for (index, expected) in [(0, 300.0), (2, F64(length)), (3, 300.0)] {
    expect is_near(F64(garment.edges[index].by_size[0].length), expected, 0.3)
  }
}

test "a corner runs straight on below 20 degrees, and comes to a point above" {
  // A 25 mm allowance meets one of 10 mm. Below 20 degrees, each line loses its own allowance times
  // tan(turn / 2). Above, the first loses (10 - 25 cos) / sin and the second (25 - 10 cos) / sin.
  (degrees, to_b, from_b) = each(
    (19.9, 285.61, 288.25),
    (20.1, 329.22, 244.58),
    (-19.9, 294.39, 291.75),
    (-20.1, 250.78, 335.42),
  )
  found = lengths(bent_at_b(degrees), 25)
  expect (F64(found[0]), F64(found[2])) == (to_b, from_b)
}

test "an edge with no allowance comes to a point from 5 degrees, but only at an outside corner" {
  // At a point, the first line loses 10 / sin and the second gains 10 / tan. Otherwise each loses
  // its own allowance times tan(turn / 2).
  (degrees, allowance, to_b, from_b) = each(
    (4.9, 0, 290.0, 289.57),
    (5.0, 0, 175.26, 404.3),
    (19.9, 0, 260.62, 317.62),
    (-10.0, 0, 290.0, 290.87),
    (12.0, 1, 289.89, 288.95),
  )
  found = lengths(bent_at_b(degrees), Length(allowance))
  expect (F64(found[0]), F64(found[2])) == (to_b, from_b)
}

test "a bend just beside a corner that runs straight on doesn't make it a point" {
  var drawing = bent_at_b(19.0)
  drawing[1] = dot(299.0, 0.0, "b")
  drawing.insert(2, dot(300.0, 0.0))
  expect lengths(drawing, 0)[0] == 289
}

// In tenths of a degree.
type OutsideTurn = Int where 50 <= it <= 450
type NonzeroAllowance = Int where 1 <= it <= 25

test "an edge with an allowance is measured up to where it's sewn into one with none" (
  tenths: OutsideTurn,
  allowance: NonzeroAllowance,
  turn: Degrees,
  is_bare_first: Bool,
  is_mirrored: Bool,
) {
  // The sewing line runs 600 mm from a to v, and turns toward the piece for 600 mm more.
  (before, after) = (direction(F64(turn)), direction(F64(turn) + F64(tenths) / 10.0))
  (first, second) = if is_bare_first { (0.0, F64(allowance)) } else { (F64(allowance), 0.0) }
  a = before.scale(-600.0) + outward(before).scale(first)
  b = after.scale(600.0) + outward(after).scale(second)
  (c, d) = (b - outward(after).scale(200.0), a - outward(before).scale(200.0))
  v = mitre(before, first, after, second)
  points =
    mirrored_if(is_mirrored, [dot_at(a, "a"), dot_at(v, "v"), dot_at(b, "b"), dot_at(c), dot_at(d)])
  garment = reader.read_garment(
    heading("M", [])
      + "piece p knit allowance 0\noutline p M {typed(points)}\n"
      + "allowance {first} p:a-v\nallowance {second} p:v-b"
  )

  // The edges are a-b, a-v and b-v.
  for edge in garment.edges[1..] { expect is_near(F64(edge.by_size[0].length), 600.0, 0.02) }
}

test "a plunging V neck on a fold fits its tape" with scenarios {
  input = """
    sizes M
    fabric woven
    piece front woven allowance 7
    piece tape woven allowance 0
    outline front M waist=0,-7 hem=257,-7 shoulder=257,547 neck=64.75,547 v=0,325
    outline tape M a=0,0 b=250,0 c=250,20 d=0,20
    fold front:waist-v
    seam neckline tape:a-b to front:v-neck
    finished front:waist-hem-shoulder-neck tape:b-c-d-a
    """
  expect run_on(input) == printed(0, ["No faults in 1 seam and 1 size."])
}
