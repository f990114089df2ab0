// Cutting a notch into an outline has to give the same garment as marking it with a point.
import vectors { vec2 }
import ./garment { Garment }
import ./plane { Vector }
import ./reader
import ./samples { heading }

fn piece(points: [Text], allowance: Int = 10) -> Garment {
  reader.read_garment(
    heading("M", []) + "piece p knit allowance {allowance}\noutline p M {points.join(" ")}"
  )
}

type Shape = v | slot | rounded | check | leaning | dovetail | tee | castle

// A cut's points between the two sides of its mouth. They're measured from the mouth's middle,
// along the edge and into the piece.
fn Shape.inside(self, half: F64, depth: F64) -> List<Vector> {
  match self {
    :v => [vec2(0.0, depth)]
    :slot => [vec2(-half, depth), vec2(half, depth)]
    :rounded => [vec2(-half, depth - 1.0), vec2(0.0, depth), vec2(half, depth - 1.0)]
    :check => [vec2(half, depth)]
    :leaning => [vec2(-half - 3.0, depth)]
    :dovetail => [vec2(-half - 1.0, depth), vec2(half + 1.0, depth)]
    :tee => [-half, -half - 2.0, half + 2.0, half].map(x => vec2(x, depth))
    :castle => [vec2(-half, depth), vec2(0.0, 1.0), vec2(half, depth)]
  }
}

// Sizes are in tenths of a millimetre. Each bit of `marked` puts `notch` on one of its points.
data Cut { shape: Shape, half_width: HalfWidth, depth: Depth, marked: u8 }
type HalfWidth = Int where 0 <= it <= 40
type Depth = Int where 20 <= it <= 100

fn Cut.points(self) -> List<Vector> {
  half = F64(@half_width) / 10.0
  [vec2(-half, 0.0)] + @shape.inside(half, F64(@depth) / 10.0) + [vec2(half, 0.0)]
}

// Twenty directions round the circle, in which a file's thousandths lose nothing.
fn exact_direction(index: Int) -> Vector {
  var direction =
    [vec2(1.0, 0.0), vec2(0.96, 0.28), vec2(0.8, 0.6), vec2(0.6, 0.8), vec2(0.28, 0.96)][index % 5]
  for _ in 0..index / 5 { direction = direction.perpendicular() }
  direction
}

// The edge from a to b has three runs of 100 mm, and may bend either way between them.
data Layout {
  direction: u8,
  bend: Bend,
  allowance: Allowance,
  is_mirrored: Bool,
  is_reversed: Bool,
}

type Bend = Int where -1 <= it <= 1
type Allowance = Int where 0 <= it <= 25

// Each run has its own points, which are placed as a cut's are.
fn Layout.piece(self, points_by_run: [List<(Str, Vector)>]) -> Garment {
  var drawing: List<(Text, Vector)> = [("a=", vec2(0.0, 0.0))], start = vec2(0.0, 0.0)
  for run, points in points_by_run {
    along = exact_direction(@direction + 1 + @bend * (run - 1))
    for (label, point) in points {
      drawing.push((Text(label), start + vec2(50.0 + point.x, point.y).rotate(along)))
    }

    start = start + along.scale(100.0)
    drawing.push((if run == 2 { "b=" } else { "" }, start))
  }

  back = exact_direction(@direction + 1).perpendicular().scale(200.0)
  drawing.extend([("c=", start + back), ("", back)])
  if @is_reversed { drawing.reverse() }
  right = if @is_mirrored { -1.0 } else { 1.0 }
  piece(drawing.map(((label, point)) => "{label}{right * point.x},{point.y}"), @allowance)
}

test "a nick of any shape and size is measured as a notch at the middle of its mouth" (
  cuts: [Cut?; 3],
  layout: Layout,
) {
  var cut_in = List<List<(Str, Vector)>>(), marked = List<List<(Str, Vector)>>()
  for drawn in cuts {
    cut = drawn else {
      cut_in.push([])
      marked.push([])
      continue
    }

    points = cut.points()
    cut_in.push(List.filled_by(points.size, at => {
      (if ((cut.marked >> at) & 1) == 1 { "notch=" } else { "" }, points[at])
    }))

    marked.push([("notch=", vec2(0.0, 0.0))])
  }

  expect layout.piece(cut_in) == layout.piece(marked)
}
