// Moves a line sideways by an allowance.
//
// Every segment slides at the same rate, and stays joined to its neighbours. One on the inside of a
// bend gets shorter, and drops out if nothing is left of it. So a clipped or rounded corner becomes
// the sharp one that's sewn, with no loop in it.
import vectors { vec2 }
import ./plane { Segment, Vector }

// A line with a place for every distance from its start, since it carries straight on at both ends.
pub type Track {
  pub readonly points: List<Vector>,
  pub readonly distances: List<F64>,
  pub readonly headings: List<Vector>,
}

pub fn Track.length(self) -> F64 { @distances[@distances.size - 1] }

// The index of the segment that a distance falls in.
fn Track.segment_at(self, distance: F64) -> Int {
  @distances[1..@distances.size - 1].partition_point(start => start <= distance)
}

pub fn Track.heading_at(self, distance: F64) -> Vector { @headings[@segment_at(distance)] }

pub fn Track.point_at(self, distance: F64) -> Vector {
  at = @segment_at(distance)
  @points[at] + @headings[at].scale(distance - @distances[at])
}

// A segment that's shorter than this, in millimetres, may be all that's left of a bump, so its
// heading says nothing of which way the track goes.
const min_segment = 0.2

// How far it is from `from` to the first place that's opposite a point, going forward if `way` is
// 1 and back if it's -1. It's zero if that leads away from the point.
fn Track.gap_to(self, point: Vector, from: F64, way: Int) -> F64 {
  var at = @segment_at(from), gap = 0.0
  loop {
    (start, end) = ((@distances[at] - from) * F64(way), (@distances[at + 1] - from) * F64(way))
    (near, far) = (max(min(start, end), 0.0), max(start, end))
    foot = start + (point - @points[at]).dot(@headings[at]) * F64(way)
    is_last = @headings.get(at + way) is none
    if is_last or far - near >= min_segment {
      if foot <= near { return gap }
      if is_last or foot <= far { return foot }
      gap = far
    }

    at += way
  }
}

// The distance that's opposite a point, as found from the distance `near`. In a hollow there may be
// one on each side, and this is between them, so that the track's direction doesn't matter.
pub fn Track.opposite(self, point: Vector, near: F64) -> F64 {
  from = near.clamp(@distances[0], @length())
  from + @gap_to(point, from, 1) - @gap_to(point, from, -1)
}

// The distances of the bends between `from` and `to`, with those two at the ends.
pub fn Track.stops(self, from: F64, to: F64) -> List<F64> {
  var stops: List<F64> = [from]
  stops.append(@distances[1..@distances.size - 1].filter(bend => from < bend < to))
  stops.push(to)
  stops
}

pub fn Track.segments(self, stops: [F64]) -> List<Segment> {
  List.filled_by(stops.size - 1, at => {
    Segment { from: @point_at(stops[at]), to: @point_at(stops[at + 1]) }
  })
}

pub fn Track.reversed(self) -> Track {
  Track {
    points: @points.reversed(),
    distances: @distances.reversed().map(distance => @length() - distance),
    headings: @headings.reversed().map(heading => heading.scale(-1.0)),
  }
}

// Leaves out some of the first and last segments, if any would be left. The rest keep their
// distances, and carry straight on in their place.
pub fn Track.without(self, first: Int, last: Int) -> Track? {
  end = @headings.size - last
  if first >= end { return none }
  Track {
    points: copy @points[first..end + 1],
    distances: copy @distances[first..end + 1],
    headings: copy @headings[first..end],
  }
}

// Where two segments meet. Time runs from 0, on the original line, to 1.
type Joint {
  origin: Vector,
  velocity: Vector,
  heading_in: Vector,
  heading_out: Vector,
  previous: Int?,
  next: Int?,
  merged_into: Int? = none,
}

fn Joint.at(self, time: F64) -> Vector { @origin + @velocity.scale(time) }

// When the segment between two joints will have shrunk to nothing.
data Collapse { time: F64, from: Int, to: Int }

fn is_sooner(a: Collapse, b: Collapse) -> Bool { (a.time, a.from) < (b.time, b.from) }

type Front { shift: F64, joints: List<Joint> = [], collapses: Heap<Collapse> = Heap() }

// The line turns right back on itself, so that its two sides never meet.
pub data DoublesBack { at: Vector }

fn Front.add_joint(
  edit self,
  at: Vector,
  time: F64,
  headings: (Vector, Vector),
  previous: Int?,
  next: Int?,
) {
  // An end of the line moves square to its only segment.
  heading_in = if previous is none { headings.1 } else { headings.0 }
  heading_out = if next is none { headings.0 } else { headings.1 }
  openness = 1.0 + heading_in.dot(heading_out)
  if openness < 1e-9 { fail DoublesBack { at } }

  sum = heading_in + heading_out
  velocity = vec2(-sum.y, sum.x).scale(@shift / openness)
  origin = at - velocity.scale(time)
  @joints.push(Joint { origin, velocity, heading_in, heading_out, previous, next })
}

// Notes when the segment that starts at a joint will collapse, if it does in time.
fn Front.schedule(edit self, from: Int, now: F64) {
  start = @joints[from]
  to = start.next else return
  end = @joints[to]
  shrinkage = (start.velocity - end.velocity).dot(start.heading_out)
  length = (end.at(now) - start.at(now)).dot(start.heading_out)

  // When a V's two walls run out together, the second stops shrinking with nothing left of it.
  is_inner = start.previous is not none and end.next is not none
  is_spent = is_inner and shrinkage.abs() < 1e-9 and length < 1e-6
  if shrinkage < 1e-9 and not is_spent { return }

  time = if is_spent { now } else { now + length / shrinkage }
  if time <= 1.0 { @collapses.push(Collapse { time, from, to }, is_sooner) }
}

// Replaces the joints at both ends of a collapsed segment with one.
fn Front.merge(edit self, collapse: Collapse) {
  (start, end) = (@joints[collapse.from], @joints[collapse.to])
  if start.merged_into is not none or end.merged_into is not none { return }

  merged = @joints.size
  headings = (start.heading_in, end.heading_out)
  @add_joint(start.at(collapse.time), collapse.time, headings, start.previous, end.next)
  @joints[collapse.from].merged_into = merged
  @joints[collapse.to].merged_into = merged
  if end.next is some(next) { @joints[next].previous = merged }
  @schedule(merged, collapse.time)
  if start.previous is some(previous) {
    @joints[previous].next = merged
    @schedule(previous, collapse.time)
  }
}

// `landings` says how far along the track each point of the original line ended up.
pub data Offset { track: Track, landings: List<F64>, shift: F64 }

fn Front.finish(self, point_count: Int) -> Offset {
  var track = Track { points: [], distances: [], headings: [] }, distance = 0.0
  var landings = List.filled(@joints.size, 0.0)
  var next = @joints.find_where(joint => joint.previous is none and joint.merged_into is none)
  while next is some(index) {
    joint = @joints[index]
    if track.points.last() is some(last) {
      distance += plane.distance(last, joint.at(1.0))
      track.headings.push(joint.heading_in)
    }

    track.points.push(joint.at(1.0))
    track.distances.push(distance)
    landings[index] = distance
    next = joint.next
  }

  // A joint is always merged into a later one.
  for index, joint in reverse @joints {
    if joint.merged_into is some(merged) { landings[index] = landings[merged] }
  }

  landings.truncate(point_count)
  Offset { track, landings, shift: @shift }
}

// Moves a line to its left, or to its right if `shift` is negative.
pub fn offset(line: [Vector], shift: F64) -> Offset {
  require line.size >= 2

  last = line.size - 1
  headings = List.filled_by(last, at => {
    (line[at + 1] - line[at]).normalize() else panic("no two points in a row are the same")
  })

  var front = Front { shift }
  for at, point in line {
    around = (headings[max(at - 1, 0)], headings[min(at, last - 1)])
    previous: Int? = if at > 0 { at - 1 } else { none }
    next: Int? = if at < last { at + 1 } else { none }
    front.add_joint(point, 0.0, around, previous, next)
  }

  for at in 0..last { front.schedule(at, 0.0) }
  while front.collapses.pop(is_sooner) is some(collapse) { front.merge(collapse) }

  front.finish(line.size)
}
