// Finds the sewing line inside a cut outline, and measures each of its edges.
part cut_lines, headings, landings, nicks, steps

import vectors { vec2 }
import ./garment { Bend }
import ./offset { Offset, Track }
import ./outline { CutEdge, Drawn, Outline }
import ./plane { Segment, Vector }
import ./units { Length, Point }

pub data SewnEdge {
  from: Text,
  to: Text,
  length: Length,
  // How much of the length counts as running with the grain. The rest counts as across it.
  with_grain: Length,
  // These are measured from the corner `from`.
  notches: List<Length>,
  bends: List<Bend>,
}

// The area is in square millimetres.
pub data SewingLine { edges: List<SewnEdge>, area: Length }

pub type Problem = crosses_itself(Point) | no_room_at(Vector) | no_room_on(Text, Text) | no_room

Problem is Shown {
  fn text(self) -> Text {
    match self {
      :crosses_itself(point) => "it crosses or touches itself near {place(plane.vector_of(point))}"
      :no_room_at(at) => "its allowances leave no sewing line near {place(at)}"
      :no_room_on(from, to) => "its allowances leave no sewing line from {from} to {to}"
      :no_room => "its allowances leave nothing of it"
    }
  }
}

fn place(at: Vector) -> Text { "{at.x.to_fixed(0)},{at.y.to_fixed(0)}" }

// The same ring on whole thousandths and without repeated points, for an exact test of crossings.
fn exact_ring(ring: [Vector]) -> List<Point> {
  var kept = List<Vector>()
  for point in ring {
    if kept.last() is some(last) and plane.distance(last, point) < point_size { continue }
    kept.push(point)
  }

  while kept.size > 1 and plane.distance(kept[0], kept[kept.size - 1]) < point_size {
    _ = kept.pop()
  }

  kept.map(point => plane.point_of(point) else fail Problem.no_room_at(point))
}

// Where one edge's sewing line ends and the next one's starts, as distances along their tracks.
// The counts are of the segments next to the corner that only draw a step between two allowances.
data Meeting { end: F64, start: F64, skipped_before: Int = 0, skipped_after: Int = 0 }

// How far the meeting is from the ends of the two tracks, in all.
fn Meeting.shift(self, before: Track) -> F64 { (before.length() - @end).abs() + @start.abs() }

// The crossing of two tracks that's nearest to their corner, if each may run on by `overrun`. A
// short edge can be sewn entirely beyond its cut ends, so each also runs at least that far back.
fn nearest_crossing(before: Track, after: Track, overrun: F64) -> Meeting? {
  before_stops = before.stops(min(0.0, before.length() - overrun), before.length() + overrun)
  after_stops = after.stops(-overrun, max(after.length(), overrun))
  meetings = plane.crossings(before.segments(before_stops), after.segments(after_stops))
    .map(found => {
      Meeting {
        end: before_stops[found.first] + found.first_along,
        start: after_stops[found.second] + found.second_along,
      }
    })

  try meetings.min_by(meeting => meeting.shift(before))
}

// Two sewing lines that are this close, in millimetres, are meant to be in line.
const in_line_gap = 2.0

// Where the allowance changes along a line, the cut edge steps in or out. The step's own sewing
// line isn't sewn, and only grazes the next edge's, so rounding would decide where the two cross.
// This finds a step that's within `depth` of the end of `before`, and stops both lines opposite the
// corner.
fn step_before(before: Track, after: Track, corner: Vector, depth: F64) -> Meeting? {
  onward = after.headings[0]
  step = try before.headings.find_last_where(heading => not runs_on(heading, onward))
  if before.length() - before.distances[step + 1] > depth { return none }

  // The line has to turn aside for the step, and back again after it.
  turn = if before.headings[step].cross(onward) > 0.0 { 1.0 } else { -1.0 }
  last = try before.headings[..step].find_last_where(
    heading => runs_on(heading, onward) or heading.cross(onward) * turn <= 0.0
  )
  heading = before.headings[last]
  if not runs_on(heading, onward) or runs_on(heading, before.headings[step]) { return none }

  // A step that's deeper than the allowances call for is a real one, with real corners.
  start = (corner - after.points[0]).dot(onward)
  gap = after.point_at(start) - before.points[last + 1]
  if gap.cross(heading) * turn > in_line_gap { return none }

  // Nor does the line run on if it has turned a real corner by the time that it's opposite this
  // one.
  end = before.distances[last + 1] + gap.dot(heading)
  if end < before.distances[last] and not runs_on(before.heading_at(end), onward) { return none }
  Meeting { end, start, skipped_before: before.headings.size - 1 - last }
}

// A step may be drawn on either side of the corner that's named for it.
fn drawn_step(before: Track, after: Track, corner: Vector, depth: F64) -> Meeting? {
  if step_before(before, after, corner, depth) is some(found) { return found }
  backward = try step_before(after.reversed(), before.reversed(), corner, depth)
  Meeting {
    end: before.length() - backward.start,
    start: after.length() - backward.end,
    skipped_after: backward.skipped_before,
  }
}

// Whether an edge with no allowance turns in from one that's heading `onward`, to cut across its
// sewing line. If it levels off again by the time that it gets there, it's only a long slanted
// step.
fn cuts_across(bare: Track, onward: Vector, depth: F64, inward: F64) -> Bool {
  slant = bare.headings[0]
  if not turns_in(onward, slant, inward) { return false }
  level = bare.headings.find_where(
    heading => turns_in(heading, slant, inward) and not turns_in(onward, heading, inward)
  ) else return true

  not runs_on(onward, bare.headings[level])
    or depth_of(bare.points[level], bare.points[0], onward, inward) > depth + in_line_gap
}

// Whether the outline itself has an outside corner between two edges. Their tracks can't tell,
// since they may have lost their last segments.
fn is_outside_corner(before: CutLine, after: CutLine) -> Bool {
  corner = after.points[0]
  heading_in = (corner - before.points[before.points.size - 2]).normalize_or_zero()
  turns_in(heading_in, (after.points[1] - corner).normalize_or_zero())
}

// Whether an outside corner is a real one however blunt it is, like a V neck's point on a fold.
fn comes_to_point(before: Track, after: Track, depths: (F64, F64)) -> Bool {
  if depths.1 == 0.0 {
    return cuts_across(after, before.heading_at(before.length()), depths.0, 1.0)
  }

  depths.0 == 0.0 and cuts_across(before.reversed(), after.headings[0].scale(-1.0), depths.1, -1.0)
}

// At a real corner, two sewing lines meet where they cross. Where the outline runs straight on,
// they may cross far away or never, so each stops opposite the corner, with a step if the
// allowances differ.
fn meeting(
  before: Track,
  after: Track,
  corner: Vector,
  depths: (F64, F64),
  is_point: Bool,
  is_real_step: Bool,
) -> Meeting {
  depth = max(depths.0, depths.1)
  if depth == 0.0 { return Meeting { end: before.length(), start: 0.0 } }
  if depths.0 != depths.1
      and not is_real_step
      and drawn_step(before, after, corner, depth) is some(found) {
    return found
  }

  (heading_in, heading_out) = (before.heading_at(before.length()), after.heading_at(0.0))
  (cosine, sine) = (heading_in.dot(heading_out), heading_in.cross(heading_out).abs())
  if runs_on(heading_in, heading_out) and not is_point {
    // The real corner may be a bend just beside the named one.
    if nearest_crossing(before, after, depth) is some(crossing)
        and crossing.shift(before) <= depth
        and not runs_on(before.heading_at(crossing.end), after.heading_at(crossing.start)) {
      return crossing
    }
  } else if sine > 1e-6 {
    // Straight lines cross within half of this. The rest is for curves.
    overrun = 4.0 * depth / sine
    if nearest_crossing(before, after, overrun) is some(crossing) { return crossing }
  }

  if cosine <= 0.0 { fail Problem.no_room_at(corner) }

  // Both stop at the line that bisects the corner.
  onward = heading_in + heading_out
  gap_in = (corner - before.point_at(before.length())).dot(onward) / heading_in.dot(onward)
  gap_out = (corner - after.point_at(0.0)).dot(onward) / heading_out.dot(onward)
  Meeting { end: before.length() + gap_in, start: gap_out }
}

// An edge is sewn from `start` to `end` along its track. `notches` are distances along that too.
data Course { track: Track, start: F64, end: F64, notches: List<F64> }

fn Course.stops(self) -> List<F64> { @track.stops(@start, @end) }

fn Course.reversed(self) -> Course {
  length = @track.length()
  notches = @notches.reversed().map(notch => length - notch)
  Course { track: @track.reversed(), start: length - @end, end: length - @start, notches }
}

// Each edge's course, or none if the allowances swallow it.
fn CutOutline.courses(self, depths: [F64]) -> List<Course?> {
  var offsets = List.filled_by(@cuts.size, at => moved_in(@cuts, depths, at))

  // Each edge starts at the meeting that has its index.
  meetings = List.filled_by(@cuts.size, at => {
    before = (at - 1).floor_mod(@cuts.size)
    (track_in, track_out) = (offsets[before].moved.track, offsets[at].moved.track)
    both_depths = (depths[before], depths[at])
    is_point = is_outside_corner(@cuts[before], @cuts[at])
      and comes_to_point(track_in, track_out, both_depths)
    is_real_step = offsets[before].has_last_step or offsets[at].has_first_step
    meeting(track_in, track_out, @cuts[at].points[0], both_depths, is_point, is_real_step)
  })

  List<Course?>.filled_by(@cuts.size, at => {
    (first, last) = (meetings[at], meetings[(at + 1) % @cuts.size])
    if last.end - first.start < point_size { return none }
    edit moved = offsets[at].moved
    moved.track = try moved.track.without(first.skipped_after, last.skipped_before)
    notches = notches_on(@edges[at], @cuts[at], moved, first.start, last.end)
    Course { track: moved.track, start: first.start, end: last.end, notches }
  })
}

fn rounded(amount: F64) -> Length {
  Length.from_float(amount, :half_even) else panic("a line inside the coordinates' range fits")
}

// Segments that are shorter than this are taken together when their angle to the grain is worked
// out, since rounding turns each of them a little.
const min_run = 5.0

// Rounding to thousandths turns a straight line by less than this at a point on it, in radians.
const in_line_angle = 0.001

fn sewn_edge(edge: CutEdge, course: Course, grain: Vector) -> SewnEdge {
  (track, start, end, stops) = (course.track, course.start, course.end, course.stops())

  // A point in a straight run is no bend, or a notch that's typed there could round an opening
  // differently from one that's cut or exported.
  var with_grain = 0.0, turns = List<(F64, F64)>(), run = track.heading_at(start)
  for at in 1..stops.size {
    (from, to) = (stops[at - 1], stops[at])
    heading = track.heading_at(from)
    if plane.distance(heading, run) >= in_line_angle {
      turns.push((from, with_grain))
      run = heading
    }

    cosine = heading.dot(grain)
    with_grain += (to - from) * cosine * cosine
  }

  var bends = List<Bend>(), last_bend = start
  for at, (from, with_grain_before) in turns {
    to = turns.get(at + 1)?.0 else end
    if max(from - last_bend, to - from) >= min_run {
      bends.push(Bend { at: rounded(from - start), with_grain: rounded(with_grain_before) })
      last_bend = from
    }
  }

  SewnEdge {
    from: edge.from,
    to: edge.to,
    length: rounded(end - start),
    with_grain: rounded(min(with_grain, end - start)),  // A sum of floats can come out a hair over.
    notches: course.notches.map(notch => rounded(notch - start)),
    bends,
  }
}

// `allowance` is given an edge's two corners. The grain is in degrees from the x axis.
pub fn measure(
  outline: Outline,
  allowance: fn(Str, Str) -> Length,
  grain_angle: F64,
) -> SewingLine {
  var shape = CutOutline.of(outline)
  if without_nicks(shape) is some(marked) { shape = CutOutline.of(marked) }

  // Problems are reported, and edges rounded, in the outline's own direction.
  var cut_ring = ring_of(shape.cuts)
  if shape.is_reversed { cut_ring.reverse() }
  if plane.self_contact(exact_ring(cut_ring)) is some(point) { fail Problem.crosses_itself(point) }

  var found = shape.courses(shape.edges.map(edge => F64(allowance(edge.from, edge.to))))
  var edges = take shape.edges
  if shape.is_reversed {
    edges = reversed(edges)
    found = found.reversed().map(course => course.map(sewn => sewn.reversed()))
  }

  var courses = List<Course>(), ring = List<Vector>()
  for at, sewn in take found {
    course = sewn else fail Problem.no_room_on(edges[at].from, edges[at].to)
    ring.append(course.stops().map(stop => course.track.point_at(stop)))
    courses.push(course)
  }

  if plane.self_contact(exact_ring(ring)) is some(point) {
    fail Problem.no_room_at(plane.vector_of(point))
  }

  area = plane.signed_area(ring) * if shape.is_reversed { -1.0 } else { 1.0 }
  if area < point_size * point_size { fail Problem.no_room }

  grain = vec2(grain_angle.to_radians().cos(), grain_angle.to_radians().sin())
  SewingLine {
    edges: List.filled_by(edges.size, at => sewn_edge(edges[at], courses[at], grain)),
    area: rounded(area),
  }
}
