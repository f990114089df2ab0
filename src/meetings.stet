// Finds where one edge's sewing line gives way to the next one's.
part of sewing_line

// Where one edge's sewing line ends and the next one's starts, as distances along their tracks.
// The counts are of the segments next to the corner that only draw a step between two allowances.
data Meeting { end: F64, start: F64, skipped_before: Int = 0, skipped_after: Int = 0 }

// How far the meeting is from the ends of the two tracks, in all.
fn Meeting.shift(self, before: Track) -> F64 { (before.length() - @end).abs() + @start.abs() }

// The crossing of two tracks that's nearest to their corner, if each may run on by `overrun`. A
// short edge can be sewn entirely beyond its cut ends, so each also runs at least that far back.
fn nearest_crossing(before: Track, after: Track, overrun: F64) -> Meeting? {
  before_stops = before.stops(min(0.0, before.length() - overrun), before.length() + overrun)
  after_stops = after.stops(-overrun, max(after.length(), overrun))
  meetings = plane.crossings(before.segments(before_stops), after.segments(after_stops))
    .map(found => {
      Meeting {
        end: before_stops[found.first] + found.first_along,
        start: after_stops[found.second] + found.second_along,
      }
    })

  try meetings.min_by(meeting => meeting.shift(before))
}

// Whether the outline itself has an outside corner between two edges. Their tracks can't tell,
// since they may have lost their last segments.
fn is_outside_corner(before: CutLine, after: CutLine) -> Bool {
  corner = after.points[0]
  heading_in = (corner - before.points[before.points.size - 2]).normalize_or_zero()
  turns_in(heading_in, (after.points[1] - corner).normalize_or_zero())
}

// Whether an outside corner is a real one however blunt it is, like a V neck's point on a fold.
fn comes_to_point(before: Track, after: Track, depths: (F64, F64)) -> Bool {
  if depths.1 == 0.0 {
    return cuts_across(after, before.heading_at(before.length()), depths.0, 1.0)
  }

  depths.0 == 0.0 and cuts_across(before.reversed(), after.headings[0].scale(-1.0), depths.1, -1.0)
}

// At a real corner, two sewing lines meet where they cross. Where the outline runs straight on,
// they may cross far away or never, so each stops opposite the corner, with a step if the
// allowances differ.
fn meeting(
  before: Track,
  after: Track,
  corner: Vector,
  depths: (F64, F64),
  is_point: Bool,
  is_real_step: Bool,
) -> Meeting {
  depth = max(depths.0, depths.1)
  if depth == 0.0 { return Meeting { end: before.length(), start: 0.0 } }
  if depths.0 != depths.1
      and not is_real_step
      and drawn_step(before, after, corner, depth) is some(found) {
    return found
  }

  (heading_in, heading_out) = (before.heading_at(before.length()), after.heading_at(0.0))
  (cosine, sine) = (heading_in.dot(heading_out), heading_in.cross(heading_out).abs())
  if runs_on(heading_in, heading_out) and not is_point {
    // The real corner may be a bend just beside the named one.
    if nearest_crossing(before, after, depth) is some(crossing)
        and crossing.shift(before) <= depth
        and not runs_on(before.heading_at(crossing.end), after.heading_at(crossing.start)) {
      return crossing
    }
  } else if sine > 1e-6 {
    // Straight lines cross within half of this. The rest is for curves.
    overrun = 4.0 * depth / sine
    if nearest_crossing(before, after, overrun) is some(crossing) { return crossing }
  }

  if cosine <= 0.0 { fail Problem.no_room_at(corner) }

  // Both stop at the line that bisects the corner.
  onward = heading_in + heading_out
  gap_in = (corner - before.point_at(before.length())).dot(onward) / heading_in.dot(onward)
  gap_out = (corner - after.point_at(0.0)).dot(onward) / heading_out.dot(onward)
  Meeting { end: before.length() + gap_in, start: gap_out }
}
