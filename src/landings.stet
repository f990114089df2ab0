// Finds where the notches in a cut edge are along its sewing line, once that has been found.
part of sewing_line

// The first and last points of the stretch that runs on from a segment, both ways.
fn CutLine.run_through(self, segment: Int) -> (Int, Int) {
  var first = segment, last = segment + 1
  while first > 0 and runs_on(@heading(first - 1), @heading(segment)) { first -= 1 }
  while last < @points.size - 1 and runs_on(@heading(last), @heading(segment)) { last += 1 }
  (first, last)
}

fn is_off_end(track: Track, distance: F64) -> Bool {
  not (track.distances[0] < distance < track.length())
}

// The distance along the track that's straight in from a point, whose segment ended up at `near`.
fn straight_in(point: Vector, near: F64, cut: CutLine, moved: Offset) -> F64 {
  track = moved.track
  if not is_off_end(track, near) { return track.opposite(point, near) }

  // A step has swallowed this end of the line, and the track only carries straight on in its place.
  // The lost part may curve, so it's moved in again without the step.
  starts = moved.landings[..cut.points.size - 1]
  kept = if near <= track.distances[0] {
    starts.partition_point(landing => landing <= track.distances[0]) - 1
  } else {
    starts.partition_point(landing => landing < track.length()) - 1
  }

  (first, last) = cut.run_through(kept)
  run = offset.offset(cut.points[first..last + 1], moved.shift) catch _ {
    panic("a line that runs on doesn't double back")
  }

  track.opposite(run.track.point_at(run.track.opposite(point, run.landings[kept - first])), near)
}

// The distance along the track for a notch on one of the cut line's points, between its corners.
fn landing_at(at: Int, cut: CutLine, moved: Offset) -> F64 {
  joint = moved.landings[at]
  if is_off_end(moved.track, joint) {
    straight_in(cut.points[at], joint, cut, moved)
  } else {
    joint
  }
}

// A segment may be the chord of a curve that smoothing has thinned. This is how far the place
// that's straight in from a drawn point is from the one that's square to the chord.
fn lean_at(drawn: [Vector], index: Int, chord: Vector, shift: F64) -> Vector {
  (before, after) = (heading_beside(drawn, index, -1), heading_beside(drawn, index, 1))
  if not (runs_on(before, chord) and runs_on(chord, after)) { return vec2(0.0, 0.0) }
  ((before + after).normalize_or_zero() - chord).perpendicular().scale(shift)
}

// The distance along the track for a notch that's on none of the cut line's points. It's at `index`
// in the edge as it was drawn, and beside this segment of the cut line.
fn landing_beside(drawn: [Vector], index: Int, segment: Int, cut: CutLine, moved: Offset) -> F64 {
  near = (moved.landings[segment] + moved.landings[segment + 1]) / 2.0
  lean = lean_at(drawn, index, cut.heading(segment), moved.shift)
  straight_in(drawn[index] + lean, near, cut, moved)
}

// An edge's notches, as measured from its start. It's sewn from `start` to `end` along its track.
fn notches_on(edge: CutEdge, cut: CutLine, moved: Offset, start: F64, end: F64) -> List<Length> {
  drawn = edge.points.map(point => place_of(point))
  var notches = List<Length>()
  for index, point in edge.points {
    if not point.is_notch { continue }
    segment = cut.sources.partition_point(source => source < index) - 1
    gaps = [segment, segment + 1].map(at => plane.distance(drawn[index], cut.points[at]))
    nearer = if gaps[0] < gaps[1] { segment } else { segment + 1 }

    // A cut corner needn't be opposite the sewn one, but a notch on it marks this edge's end. So
    // does one in the next edge's allowance, which is past the last stitch.
    landing = if min(gaps[0], gaps[1]) >= point_size {
      landing_beside(drawn, index, segment, cut, moved)
    } else if nearer == 0 {
      start
    } else if nearer == cut.points.size - 1 {
      end
    } else {
      landing_at(nearer, cut, moved)
    }

    notches.push(rounded(landing.clamp(start, end) - start))
  }

  notches.sorted()
}
