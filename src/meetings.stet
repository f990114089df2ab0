// Finds where one edge's sewing line gives way to the next one's.
part of sewing_line

// Where one edge's sewing line ends and the next one's starts, as distances along their tracks.
// The counts are of the segments next to the corner that only draw a step between two allowances.
data Meeting { end: F64, start: F64, skipped_before: Int = 0, skipped_after: Int = 0 }

// How far the meeting is from the ends of the two tracks, in all.
fn Meeting.shift(self, before: Track) -> F64 { (before.length() - @end).abs() + @start.abs() }

// The crossing of two tracks that's nearest to their corner, if each may run on by `overrun`. A
// short edge can be sewn entirely beyond its cut ends, so each also runs at least that far back.
fn nearest_crossing(before: Track, after: Track, overrun: F64) -> Meeting? {
  before_stops = before.stops(min(0.0, before.length() - overrun), before.length() + overrun)
  after_stops = after.stops(-overrun, max(after.length(), overrun))
  meetings = plane.crossings(before.segments(before_stops), after.segments(after_stops))
    .map(found => {
      Meeting {
        end: before_stops[found.first] + found.first_along,
        start: after_stops[found.second] + found.second_along,
      }
    })

  try meetings.min_by(meeting => meeting.shift(before))
}

// Whether a corner is a real one however blunt it is, like a V neck's point on a fold.
fn comes_to_point(before: Inset, after: Inset) -> Bool {
  // It has to be an outside corner. The tracks can't tell, since they may have lost segments there.
  if not turns_in(before.cut.last_heading(), after.cut.heading(0)) { return false }

  (track_in, track_out) = (before.track(), after.track())
  if after.depth() == 0.0 {
    return cuts_across(track_out, track_in.heading_at(track_in.length()), before.depth(), 1.0)
  }

  before.depth() == 0.0
    and cuts_across(track_in.reversed(), track_out.headings[0].scale(-1.0), after.depth(), -1.0)
}

// At a real corner, two sewing lines meet where they cross. Where the outline runs straight on,
// they may cross far away or never, so each stops opposite the corner, with a step if the
// allowances differ.
fn meeting(before: Inset, after: Inset) -> Meeting {
  (track_in, track_out) = (before.track(), after.track())
  (corner, depth) = (after.cut.points[0], max(before.depth(), after.depth()))
  if depth == 0.0 { return Meeting { end: track_in.length(), start: 0.0 } }
  if meeting_at_step(before, after) is some(found) { return found }

  (heading_in, heading_out) = (track_in.heading_at(track_in.length()), track_out.heading_at(0.0))
  (cosine, sine) = (heading_in.dot(heading_out), heading_in.cross(heading_out).abs())
  if runs_on(heading_in, heading_out) and not comes_to_point(before, after) {
    // The real corner may be a bend just beside the named one.
    if nearest_crossing(track_in, track_out, depth) is some(crossing)
        and crossing.shift(track_in) <= depth
        and not runs_on(track_in.heading_at(crossing.end), track_out.heading_at(crossing.start)) {
      return crossing
    }
  } else if sine > 1e-6 {
    // Straight lines cross within half of this. The rest is for curves.
    overrun = 4.0 * depth / sine
    if nearest_crossing(track_in, track_out, overrun) is some(crossing) { return crossing }
  }

  if cosine <= 0.0 { fail Problem.no_room_at(corner) }

  // Both stop at the line that bisects the corner.
  onward = heading_in + heading_out
  gap_in = (corner - track_in.point_at(track_in.length())).dot(onward) / heading_in.dot(onward)
  gap_out = (corner - track_out.point_at(0.0)).dot(onward) / heading_out.dot(onward)
  Meeting { end: track_in.length() + gap_in, start: gap_out }
}
