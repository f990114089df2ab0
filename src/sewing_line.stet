// Finds the sewing line inside a cut outline, and measures each of its edges.
//
// The outline is thinned (cut_lines) and its nicks are closed (nicks). Each edge is moved in by its
// allowance (insets), trimmed where it meets the next (meetings, steps) and given its notches
// (landings). That makes a loop (circuits), which is measured here.
part circuits, cut_lines, headings, insets, landings, meetings, nicks, steps

import vectors { vec2 }
import ./garment { Bend, Measured }
import ./offset { Offset, Track }
import ./outline { CutEdge, Drawn, Outline }
import ./plane { Segment, Vector }
import ./units { Length, Point }

// `from` is the corner whose name sorts first, which is the one that it's measured from.
pub data SewnEdge { from: Text, to: Text, measured: Measured }

// The area is in square millimetres.
pub data SewingLine { edges: List<SewnEdge>, area: Length }

pub type Problem = crosses_itself(Point) | no_room_at(Vector) | no_room_on(Text, Text) | no_room

Problem is Shown {
  fn text(self) -> Text {
    match self {
      :crosses_itself(point) => "it crosses or touches itself near {place(plane.vector_of(point))}"
      :no_room_at(at) => "its allowances leave no sewing line near {place(at)}"
      :no_room_on(from, to) => "its allowances leave no sewing line from {from} to {to}"
      :no_room => "its allowances leave nothing of it"
    }
  }
}

fn place(at: Vector) -> Text { "{at.x.to_fixed(0)},{at.y.to_fixed(0)}" }

fn rounded(amount: F64) -> Length {
  Length.from_float(amount, :half_even) else panic("a line inside the coordinates' range fits")
}

// Segments that are shorter than this are taken together when their angle to the grain is worked
// out, since rounding turns each of them a little.
const min_run = 5.0

// Rounding to thousandths turns a straight line by less than this at a point on it, in radians.
const in_line_angle = 0.001

fn sewn_edge(course: Course, grain: Vector) -> SewnEdge {
  (track, start, end, stops) = (course.track, course.start, course.end, course.stops())

  // A point in a straight run is no bend, or a notch that's typed there could round an opening
  // differently from one that's cut or exported.
  var with_grain = 0.0, turns = List<(F64, F64)>(), run = track.heading_at(start)
  for at in 1..stops.size {
    (from, to) = (stops[at - 1], stops[at])
    heading = track.heading_at(from)
    if plane.distance(heading, run) >= in_line_angle {
      turns.push((from, with_grain))
      run = heading
    }

    cosine = heading.dot(grain)
    with_grain += (to - from) * cosine * cosine
  }

  var bends = List<Bend>(), last_bend = start
  for at, (from, with_grain_before) in turns {
    to = turns.get(at + 1)?.0 else end
    if max(from - last_bend, to - from) >= min_run {
      bends.push(Bend { at: rounded(from - start), with_grain: rounded(with_grain_before) })
      last_bend = from
    }
  }

  measured = Measured {
    length: rounded(end - start),
    with_grain: rounded(min(with_grain, end - start)),  // A sum of floats can come out a hair over.
    notches: course.notches.map(notch => rounded(notch - start)),
    bends,
  }

  if course.from < course.to {
    SewnEdge { from: course.from, to: course.to, measured }
  } else {
    SewnEdge { from: course.to, to: course.from, measured: measured.reversed() }
  }
}

// `allowance` is given an edge's two corners. The grain is in degrees from the x axis.
pub fn measure(
  outline: Outline,
  allowance: fn(Str, Str) -> Length,
  grain_angle: F64,
) -> SewingLine {
  var shape = CutOutline.of(outline)
  if without_nicks(shape) is some(marked) { shape = CutOutline.of(marked) }
  if self_contact(shape.ring()) is some(point) { fail Problem.crosses_itself(point) }

  circuit = shape.circuit(shape.edges.map(edge => F64(allowance(edge.from, edge.to))))
  area = circuit.area()
  grain = vec2(grain_angle.to_radians().cos(), grain_angle.to_radians().sin())
  SewingLine { edges: circuit.courses.map(course => sewn_edge(course, grain)), area: rounded(area) }
}
