// Cutting a notch into an outline has to give the same garment as marking it with a point.
import vectors { vec2 }
import server/scenarios
import ./commands { printed, run_on }
import ./garment { Garment, Measured }
import ./plane { Vector }
import ./reader
import ./samples { headband, heading }
import ./sketches {
  Allowance, Dot, NickDepth, NickHalfWidth, direction, dot, dot_at, mirrored_if, typed,
}
import ./statement { Mistake }

fn piece(points: [Text], allowance: Int = 10) -> Garment {
  reader.read_garment(
    heading("M", []) + "piece p knit allowance {allowance}\noutline p M {points.join(" ")}"
  )
}

type Shape = v | slot | rounded | check | leaning | dovetail | tee | castle

// A cut's points between the two sides of its mouth. They're measured from the mouth's middle,
// along the edge and into the piece.
fn Shape.inside(self, half: F64, depth: F64) -> List<Vector> {
  match self {
    :v => [vec2(0.0, depth)]
    :slot => [vec2(-half, depth), vec2(half, depth)]
    :rounded => [vec2(-half, depth - 1.0), vec2(0.0, depth), vec2(half, depth - 1.0)]
    :check => [vec2(half, depth)]
    :leaning => [vec2(-half - 3.0, depth)]
    :dovetail => [vec2(-half - 1.0, depth), vec2(half + 1.0, depth)]
    :tee => [-half, -half - 2.0, half + 2.0, half].map(x => vec2(x, depth))
    :castle => [vec2(-half, depth), vec2(0.0, 1.0), vec2(half, depth)]
  }
}

// Sizes are in tenths of a millimetre. Each bit of `marked` puts `notch` on one of its points.
data Cut { shape: Shape, half_width: NickHalfWidth, depth: NickDepth, marked: u8 }

fn Cut.points(self) -> List<Vector> {
  half = F64(@half_width) / 10.0
  [vec2(-half, 0.0)] + @shape.inside(half, F64(@depth) / 10.0) + [vec2(half, 0.0)]
}

// Twenty directions round the circle, in which a file's thousandths lose nothing.
fn exact_direction(index: Int) -> Vector {
  var way =
    [vec2(1.0, 0.0), vec2(0.96, 0.28), vec2(0.8, 0.6), vec2(0.6, 0.8), vec2(0.28, 0.96)][index % 5]
  for _ in 0..index / 5 { way = way.perpendicular() }
  way
}

// The edge from a to b has three runs of 100 mm, and may bend either way between them.
data BentEdge {
  direction: u8,
  bend: BendSign,
  allowance: Allowance,
  is_mirrored: Bool,
  is_reversed: Bool,
}

type BendSign = Int where -1 <= it <= 1

// Each run has its own dots, which are placed as a cut's points are.
fn BentEdge.piece(self, dots_by_run: [List<Dot>]) -> Garment {
  var dots: List<Dot> = [dot(0.0, 0.0, "a")], start = vec2(0.0, 0.0)
  for run, on_run in dots_by_run {
    along = exact_direction(@direction + 1 + @bend * (run - 1))
    dots.append(on_run.map(flat => flat.laid(along, start + along.scale(50.0))))
    start = start + along.scale(100.0)
    dots.push(dot_at(start, if run == 2 { "b" } else { "" }))
  }

  back = exact_direction(@direction + 1).perpendicular().scale(200.0)
  dots.extend([dot_at(start + back, "c"), dot_at(back)])
  if @is_reversed { dots.reverse() }
  piece([typed(mirrored_if(@is_mirrored, dots))], @allowance)
}

test "a nick of any shape and size is measured as a notch at the middle of its mouth" (
  cuts: [Cut?; 3],
  edge: BentEdge,
) {
  var cut_in = List<List<Dot>>(), marked = List<List<Dot>>()
  for drawn in cuts {
    cut = drawn else {
      cut_in.push([])
      marked.push([])
      continue
    }

    points = cut.points()
    cut_in.push(List.filled_by(points.size, at => {
      dot_at(points[at], if ((cut.marked >> at) & 1) == 1 { "notch" } else { "" })
    }))

    marked.push([dot(0.0, 0.0, "notch")])
  }

  expect edge.piece(cut_in) == edge.piece(marked)
}

// A band of 400 by 60 mm, with these points along the way from a to b.
fn band(points: Str, allowance: Int = 10) -> Garment {
  piece(["a=0,0 {points} b=420,0 c=420,80 d=0,80"], allowance)
}

// The edge from a to b, as it's drawn.
fn cut_edge(points: Str) -> Measured { band(points, 0).edges[0].by_size[0] }

test "a nick may be as small or as large as the limits say" {
  cut = each(
    "206,0 210,2 214,0",
    "206,0 214,2 214,0",
    "206,0 206,10 214,10 214,0",
    "210,0 210,2 210,0",
    "210,0 210,10 210,0",
    "210,0 215,5 210,0",
  )
  expect band(cut) == band("notch=210,0")
}

test "a cut outside a nick's limits is part of its edge, and isn't a notch" {
  (cut, length) = each(
    ("209,0 209,1.99 211,1.99 211,0", 423.98),
    ("209,0 209,10.01 211,10.01 211,0", 440.02),
    ("206,0 206,5 214.01,5 214.01,0", 430.0),
    // A tab, and a deep cut whose walls have points that are 10 mm from its floor.
    ("209,0 209,-5 211,-5 211,0", 430.0),
    ("209,0 209,4 209,14 211,14 211,4 211,0", 448.0),
    // A long slanted cut, and a step with a point soon after it.
    ("206,0 218,5 230,5 230,4 218,4 210,0", 462.94),
    ("100,0 100,2.5 107.5,2.5 300,2.5 300,0", 425.0),
  )
  edge = cut_edge(cut)
  expect (F64(edge.length), edge.notches.size) == (length, 0)
}

test "a cut with a named corner in it or at its mouth is no nick" {
  cut = each(
    "e=207,0 210,4 213,0",
    "207,0 e=210,4 213,0",
    "207,0 210,4 e=213,0",
    "e=207,0 207,0 210,4 213,0",
    "207,0 210,4 213,0 e=213.1,0",
  )
  edges = band(cut, 0).edges.map(edge => edge.by_size[0])
  expect (edges.sum(edge => edge.length) - 1004).abs() <= 0.1
  expect edges.all(edge => edge.notches.is_empty())
}

test "a cut is only a nick if the outline turns across it by less than 20 degrees" {
  degrees = each(19.9, -19.9, 20.1, -20.1)
  b = vec2(211.5, 0.0) + direction(degrees).scale(100.0)
  points = ["a=0,0", "208.5,0", "210,5", "211.5,0", "b={b.x},{b.y}", "c=300,200", "d=0,200"]
  notches = piece(points, 0).edges[0].by_size[0].notches
  expect notches == if degrees.abs() < 20.0 { [210] } else { [] }
}

test "a slit that's no nick, or a cut whose walls cross, still stops the check" {
  cut = each("210,0 210,11 210,0", "208,0 212,5 208,5 212,0", "212,0 210,5 208,0")
  expect band(cut) fails Mistake
}

test "a nick is one notch, however often its points are drawn or marked" {
  cut = each(
    "notch=208.5,0 notch=210,5 notch=211.5,0",
    "208.5,0 notch=208.5,0 210,5 notch=210,5 211.5,0 notch=211.5,0",
    "208.5,0 209,1.667 notch=209.25,2.5 210,5 210.75,2.5 211.5,0",
    "209.95,0 210,5 notch=210.05,0",
  )
  expect band(cut) == band("notch=210,0")
}

test "a tooth or a ledge in a nick doesn't make it two" {
  cut = each(
    "206.9,0 206.9,2.1 210,1 213.1,2.1 213.1,0",
    "206,0 206,4 210,4 210,1 214,1 214,0",
    "206,0 206,1 210,1 210,4 214,4 214,0",
  )
  expect band(cut) == band("notch=210,0")
}

test "two nicks in a hollow curve stay two" {
  // The curve's radius is 30 mm.
  points =
    "198,-2.5 203,-0.83 206,-0.27 207,4 208,-0.07 212,-0.07 213,4 214,-0.27 217,-0.83 222,-2.5"
  expect cut_edge(points).notches.size == 2
}

test "nicks that are close together, or touch, are a notch each" {
  (cut, marked) = each(
    ("208,0 208,5 208,0 212,0 212,5 212,0", "notch=208,0 notch=212,0"),
    ("206,0 207.5,5 209,0 210,0 211.5,5 213,0", "notch=207.5,0 notch=211.5,0"),
    ("207,0 208.5,5 210,0 211.5,5 213,0", "notch=208.5,0 notch=211.5,0"),
    ("200,0 204,5 notch=208,0 212,5 216,0 220,5 224,0", "notch=204,0 notch=212,0 notch=220,0"),
    ("notch=207,0 208.5,0 210,5 211.5,0 notch=213,0", "notch=207,0 notch=210,0 notch=213,0"),
  )
  expect band(cut) == band(marked)
}

test "a nick may be in the next edge's allowance, and leaves a notch on the corner alone" {
  expect band("notch=0,0 3,0 4,5 5,0 409,0 410,5 411,0 notch=420,0")
    == band("notch=0,0 notch=4,0 notch=410,0 notch=420,0")
}

test "a gentle wall ends at its lip, though the points beyond it are crowded" {
  crowded =
    List.filled_by(100, at => "{214.3 + 0.3 * F64(at)},{(F64(at * at) / 120.0).round() / 10.0}")
  expect band("206,0 203,2 214,0 {crowded.join(" ")}")
    == band("notch=210,0 214,0 {crowded.join(" ")}")
}

// A tighter curve could turn by 20 degrees across a nick.
type TightRadius = Int where 60 <= it <= 300
type Spacing = Int where 3 <= it <= 60

// A slit's depth is square to the curve, whose direction rounding leaves in doubt by a few degrees.
// So one that leans, and is right at a limit, could be on either side of it.
type ClearCut = Cut where it.half_width > 1 or 23 <= it.depth <= 97

// The points are this many tenths of a millimetre apart, and may be rounded to tenths as well.
test "a nick in a curve is measured as if the curve ran straight across its mouth" (
  cut: ClearCut,
  radius: TightRadius,
  spacing: Spacing,
  is_hollow: Bool,
  is_rounded: Bool,
) {
  // The arc turns by one radian each way from the nick, whose mouth is level.
  (half, step) = (F64(cut.half_width) / 10.0, F64(spacing) / 10.0 / F64(radius))
  (lip, rise) = ((half / F64(radius)).asin(), if is_hollow { -F64(radius) } else { F64(radius) })
  var arc = List<Vector>(), angle = lip + step
  while angle < 1.0 {
    arc.push(vec2(F64(radius) * angle.sin(), rise * (lip.cos() - angle.cos())))
    angle += step
  }

  places = if is_rounded { 1 } else { 3 }
  right = arc.map(point => "{point.x.to_fixed(places)},{point.y.to_fixed(places)}")
  left = right.reversed().map(point => "-{point}")
  before = ["c=0,600", "-400,600", "a=-400,{arc[arc.size - 1].y}"] + left
  after = right + ["b=400,{arc[arc.size - 1].y}", "400,600"]

  // Lips that are within 0.2 mm of the notch would be the same point as it.
  mouth: Text = if half < 0.2 { "notch=0,0" } else { "{-half},0 notch=0,0 {half},0" }
  cut_in = piece(before + cut.points().map(point => "{point.x},{point.y}") + after)
  marked = piece(before + [mouth] + after)
  (found, expected) = (cut_in.edges[0].by_size[0], marked.edges[0].by_size[0])
  expect found.notches.size == 1
  expect (found.length - expected.length).abs() <= 0.02
  expect (found.notches[0] - expected.notches[0]).abs() <= 0.02
}

test "a notch that's cut into a band doesn't widen its opening" with scenarios {
  input = headband()
    + "outline band M a=0,0 208.5,0 210,5 211.5,0 b=420,0 c=420,80 d=0,80\n"
    + "opening head needs 520 around band:a-b"
  expect run_on(input) == printed(1, [
    "opening head, size M: it's 40.00 mm too tight: it stretches to 480.00 mm, and needs 520.00 mm",
    "1 fault in 1 seam and 1 size.",
  ])
}

test "a V, a slot and a slit are compared with the notches opposite" with scenarios {
  input = """
    sizes M
    fabric woven
    piece left woven allowance 10
    piece right woven allowance 10
    outline left M a=0,0 108.5,0 notch=110,5 111.5,0 209,0 209,6 211,6 211,0 310,0 310,4 310,0
      b=420,0 c=420,80 d=0,80
    outline right M d=0,80 c=420,80 b=420,0 notch=310,0 notch=216,0 notch=110,0 a=0,0
    seam centre left:a-b to right:a-b
    finished left:b-c-d-a right:b-c-d-a
    """
  expect run_on(input) == printed(1, [
    "seam centre, size M: the notch 200.00 mm along left:a-b is 6.00 mm from the nearest mark opposite, the notch 206.00 mm along right:a-b",
    "1 fault in 1 seam and 1 size.",
  ])
}
