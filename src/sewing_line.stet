// Finds the sewing line inside a cut outline, and measures each of its edges.
part cut_lines, headings, insets, landings, meetings, nicks, steps

import vectors { vec2 }
import ./garment { Bend }
import ./offset { Offset, Track }
import ./outline { CutEdge, Drawn, Outline }
import ./plane { Segment, Vector }
import ./units { Length, Point }

pub data SewnEdge {
  from: Text,
  to: Text,
  length: Length,
  // How much of the length counts as running with the grain. The rest counts as across it.
  with_grain: Length,
  // These are measured from the corner `from`.
  notches: List<Length>,
  bends: List<Bend>,
}

// The area is in square millimetres.
pub data SewingLine { edges: List<SewnEdge>, area: Length }

pub type Problem = crosses_itself(Point) | no_room_at(Vector) | no_room_on(Text, Text) | no_room

Problem is Shown {
  fn text(self) -> Text {
    match self {
      :crosses_itself(point) => "it crosses or touches itself near {place(plane.vector_of(point))}"
      :no_room_at(at) => "its allowances leave no sewing line near {place(at)}"
      :no_room_on(from, to) => "its allowances leave no sewing line from {from} to {to}"
      :no_room => "its allowances leave nothing of it"
    }
  }
}

fn place(at: Vector) -> Text { "{at.x.to_fixed(0)},{at.y.to_fixed(0)}" }

// The same ring on whole thousandths and without repeated points, for an exact test of crossings.
fn exact_ring(ring: [Vector]) -> List<Point> {
  var kept = List<Vector>()
  for point in ring {
    if kept.last() is some(last) and plane.distance(last, point) < point_size { continue }
    kept.push(point)
  }

  while kept.size > 1 and plane.distance(kept[0], kept[kept.size - 1]) < point_size {
    _ = kept.pop()
  }

  kept.map(point => plane.point_of(point) else fail Problem.no_room_at(point))
}

// An edge is sewn from `start` to `end` along its track. `notches` are distances along that too.
data Course { track: Track, start: F64, end: F64, notches: List<F64> }

fn Course.stops(self) -> List<F64> { @track.stops(@start, @end) }

fn Course.reversed(self) -> Course {
  length = @track.length()
  notches = @notches.reversed().map(notch => length - notch)
  Course { track: @track.reversed(), start: length - @end, end: length - @start, notches }
}

// Each edge's course, or none if the allowances swallow it.
fn CutOutline.courses(self, depths: [F64]) -> List<Course?> {
  var insets = List.filled_by(@cuts.size, at => moved_in(@cuts, depths, at))

  // Each edge starts at the meeting that has its index.
  meetings =
    List.filled_by(@cuts.size, at => meeting(insets[(at - 1).floor_mod(@cuts.size)], insets[at]))

  List<Course?>.filled_by(@cuts.size, at => {
    (first, last) = (meetings[at], meetings[(at + 1) % @cuts.size])
    if last.end - first.start < point_size { return none }
    edit moved = insets[at].moved
    moved.track = try moved.track.without(first.skipped_after, last.skipped_before)
    notches = notches_on(@edges[at], @cuts[at], moved, first.start, last.end)
    Course { track: moved.track, start: first.start, end: last.end, notches }
  })
}

fn rounded(amount: F64) -> Length {
  Length.from_float(amount, :half_even) else panic("a line inside the coordinates' range fits")
}

// Segments that are shorter than this are taken together when their angle to the grain is worked
// out, since rounding turns each of them a little.
const min_run = 5.0

// Rounding to thousandths turns a straight line by less than this at a point on it, in radians.
const in_line_angle = 0.001

fn sewn_edge(edge: CutEdge, course: Course, grain: Vector) -> SewnEdge {
  (track, start, end, stops) = (course.track, course.start, course.end, course.stops())

  // A point in a straight run is no bend, or a notch that's typed there could round an opening
  // differently from one that's cut or exported.
  var with_grain = 0.0, turns = List<(F64, F64)>(), run = track.heading_at(start)
  for at in 1..stops.size {
    (from, to) = (stops[at - 1], stops[at])
    heading = track.heading_at(from)
    if plane.distance(heading, run) >= in_line_angle {
      turns.push((from, with_grain))
      run = heading
    }

    cosine = heading.dot(grain)
    with_grain += (to - from) * cosine * cosine
  }

  var bends = List<Bend>(), last_bend = start
  for at, (from, with_grain_before) in turns {
    to = turns.get(at + 1)?.0 else end
    if max(from - last_bend, to - from) >= min_run {
      bends.push(Bend { at: rounded(from - start), with_grain: rounded(with_grain_before) })
      last_bend = from
    }
  }

  SewnEdge {
    from: edge.from,
    to: edge.to,
    length: rounded(end - start),
    with_grain: rounded(min(with_grain, end - start)),  // A sum of floats can come out a hair over.
    notches: course.notches.map(notch => rounded(notch - start)),
    bends,
  }
}

// `allowance` is given an edge's two corners. The grain is in degrees from the x axis.
pub fn measure(
  outline: Outline,
  allowance: fn(Str, Str) -> Length,
  grain_angle: F64,
) -> SewingLine {
  var shape = CutOutline.of(outline)
  if without_nicks(shape) is some(marked) { shape = CutOutline.of(marked) }

  // Problems are reported, and edges rounded, in the outline's own direction.
  var cut_ring = ring_of(shape.cuts)
  if shape.is_reversed { cut_ring.reverse() }
  if plane.self_contact(exact_ring(cut_ring)) is some(point) { fail Problem.crosses_itself(point) }

  var found = shape.courses(shape.edges.map(edge => F64(allowance(edge.from, edge.to))))
  var edges = take shape.edges
  if shape.is_reversed {
    edges = reversed(edges)
    found = found.reversed().map(course => course.map(sewn => sewn.reversed()))
  }

  var courses = List<Course>(), ring = List<Vector>()
  for at, sewn in take found {
    course = sewn else fail Problem.no_room_on(edges[at].from, edges[at].to)
    ring.append(course.stops().map(stop => course.track.point_at(stop)))
    courses.push(course)
  }

  if plane.self_contact(exact_ring(ring)) is some(point) {
    fail Problem.no_room_at(plane.vector_of(point))
  }

  area = plane.signed_area(ring) * if shape.is_reversed { -1.0 } else { 1.0 }
  if area < point_size * point_size { fail Problem.no_room }

  grain = vec2(grain_angle.to_radians().cos(), grain_angle.to_radians().sin())
  SewingLine {
    edges: List.filled_by(edges.size, at => sewn_edge(edges[at], courses[at], grain)),
    area: rounded(area),
  }
}
