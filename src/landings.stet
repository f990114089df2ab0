// Finds where the notches in a cut edge are along its sewing line, once that has been found. As
// in offset.stet, a point's landing is the distance along the track where it ends up.
part of sewing_line

// The first and last points of the stretch that runs on from a segment, both ways.
fn CutLine.run_through(self, segment: Int) -> (Int, Int) {
  var first = segment, last = segment + 1
  while first > 0 and runs_on(@heading(first - 1), @heading(segment)) { first -= 1 }
  while last < @points.size - 1 and runs_on(@heading(last), @heading(segment)) { last += 1 }
  (first, last)
}

fn is_off_end(track: Track, distance: F64) -> Bool {
  not (track.distances[0] < distance < track.length())
}

// The distance along the track that's straight in from a point, whose segment ended up at `near`.
fn straight_in(point: Vector, near: F64, cut: CutLine, moved: Offset) -> F64 {
  track = moved.track
  if not is_off_end(track, near) { return track.opposite(point, near) }

  // A step has swallowed this end of the line, and the track only carries straight on in its place.
  // The lost part may curve, so it's moved in again without the step.
  starts = moved.landings[..cut.points.size - 1]
  kept = if near <= track.distances[0] {
    starts.partition_point(landing => landing <= track.distances[0]) - 1
  } else {
    starts.partition_point(landing => landing < track.length()) - 1
  }

  (first, last) = cut.run_through(kept)
  run = offset.offset(cut.points[first..last + 1], moved.shift) catch _ {
    panic("a line that runs on doesn't double back")
  }

  track.opposite(run.track.point_at(run.track.opposite(point, run.landings[kept - first])), near)
}

// `along` is the direction of the edge that it stands on.
data OutwardV { tip: Vector, along: Vector, height: F64 }

// The V that has its tip at a point, if any.
fn CutLine.outward_v(self, tip: Int) -> OutwardV? {
  (down, up) = (@heading(tip - 1), @heading(tip))
  if runs_on(down, up) or not turns_in(down, up) { return none }
  (first, last) = (@run_through(tip - 1).0, @run_through(tip).1)
  if first == 0 or last == @points.size - 1 { return none }

  (before, after) = (@heading(first - 1), @heading(last))
  if not (turns_in(down, before) and turns_in(after, up)) { return none }
  mouth = Segment { from: @points[first], to: @points[last] }
  across = (mouth.to - mouth.from).normalize_or_zero()
  if runs_on(down, across) or runs_on(up, across) { return none }

  // The edge may run on from just one side, if there's a second V on the other.
  var along = vec2(0.0, 0.0)
  for side in [before, after].filter(side => runs_on(side, across)) { along = along + side }
  OutwardV {
    tip: @points[tip],
    along: try along.normalize(),
    height: mouth.distance_to(@points[tip]),
  }
}

// Where a line from its tip, square to the edge, meets the track. It misses if the V is in the
// allowance of a corner.
fn OutwardV.landing(self, near: F64, moved: Offset) -> F64? {
  reach = 2.0 * (@height + moved.shift)
  ray = Segment { from: @tip, to: @tip + @along.perpendicular().scale(reach) }
  stops = moved.track.stops(near - reach, near + reach)
  hit = try plane.crossings([ray], moved.track.segments(stops)).min_by(found => found.first_along)
  stops[hit.second] + hit.second_along
}

// How much taller than the allowance an outward V may be, in millimetres.
const max_v_height = 10.0

// The distance along the track for a notch on one of the cut line's points, between its corners.
fn landing_at(at: Int, cut: CutLine, moved: Offset) -> F64 {
  (point, joint) = (cut.points[at], moved.landings[at])

  // What's left of a V in the sewing line can be well to one side of its tip. But a tall one is
  // sewn right round, and is a corner like any other.
  if cut.outward_v(at) is some(v)
      and v.height <= max_v_height + moved.shift
      and v.landing(joint, moved) is some(hit) {
    return hit
  }

  // A joint slides along once it has lost a segment, and no longer stands for the point.
  is_intact =
    moved.landings[at - 1] + min_point_gap <= joint <= moved.landings[at + 1] - min_point_gap
  if is_intact and not is_off_end(moved.track, joint) {
    joint
  } else {
    straight_in(point, joint, cut, moved)
  }
}

// A segment may be the chord of a curve that smoothing has thinned. This is how far the place
// that's straight in from a drawn point is from the one that's square to the chord.
fn lean_at(drawn: [Vector], index: Int, chord: Vector, shift: F64) -> Vector {
  (before, after) = (heading_beside(drawn, index, -1), heading_beside(drawn, index, 1))
  if not (runs_on(before, chord) and runs_on(chord, after)) { return vec2(0.0, 0.0) }
  ((before + after).normalize_or_zero() - chord).perpendicular().scale(shift)
}

// The distance along the track for a notch that's on none of the cut line's points. It's at `index`
// in the edge as it was drawn, and beside this segment of the cut line.
fn landing_beside(drawn: [Vector], index: Int, segment: Int, cut: CutLine, moved: Offset) -> F64 {
  near = (moved.landings[segment] + moved.landings[segment + 1]) / 2.0
  lean = lean_at(drawn, index, cut.heading(segment), moved.shift)
  straight_in(drawn[index] + lean, near, cut, moved)
}

// The distances of an edge's notches along its track, in order. It's sewn from `start` to `end`.
fn notch_landings(edge: CutEdge, cut: CutLine, moved: Offset, start: F64, end: F64) -> List<F64> {
  drawn = edge.points.map(point => place_of(point))
  var notches = List<F64>()
  for index, point in edge.points {
    if not point.is_notch { continue }
    segment = cut.sources.partition_point(source => source < index) - 1
    gaps = [segment, segment + 1].map(at => plane.distance(drawn[index], cut.points[at]))
    nearer = if gaps[0] < gaps[1] { segment } else { segment + 1 }

    // A cut corner needn't be opposite the sewn one, but a notch on it marks this edge's end. So
    // does one in the next edge's allowance, which is past the last stitch.
    landing = if min(gaps[0], gaps[1]) >= min_point_gap {
      landing_beside(drawn, index, segment, cut, moved)
    } else if nearer == 0 {
      start
    } else if nearer == cut.points.size - 1 {
      end
    } else {
      landing_at(nearer, cut, moved)
    }

    notches.push(landing.clamp(start, end))
  }

  notches.sorted_by(notch => notch)
}
