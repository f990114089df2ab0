// Keeps a real step in the sewing line when its inner end is a named corner.
//
// Each edge is moved in by itself, so a step at its start shrinks from its outer end, and may drop
// out. In the whole outline, the inside corner would have lengthened it as fast.
part of sewing_line

// Across a step, an outline turns by less than 45 degrees in all. Any more is a corner, such as a
// hem's or the tip of a V.
const step_cosine = 0.707

// How much to lengthen the start of an edge, if it has lost a real step along with its first `lost`
// segments. `line` needs two more than those, if the edge has them. The edge before it arrives
// heading `onward`, and has the first of the two allowances.
fn lead_in(onward: Vector, line: [Vector], lost: Int, depths: (F64, F64), inward: F64) -> F64? {
  headings = List.filled_by(line.size - 1, at => (line[at + 1] - line[at]).normalize_or_zero())
  across = headings[0]
  turns_out = not runs_on(onward, across) and turns_in(across, onward, inward)
  if not turns_out or runs_on(across, headings[lost]) { return none }

  // The step ends where the outline stops heading out, or else where it's first sewn.
  foot = headings.find_where(
    heading => runs_on(onward, heading) or turns_in(onward, heading, inward)
  ) else lost
  beyond = headings[foot]
  if onward.dot(beyond) < step_cosine { return none }

  // Two allowances that run on are compared opposite the corner, as they are in `step_before`.
  jog = if depths.0 != depths.1 and runs_on(onward, beyond) {
    sewn = line[0] + onward.perpendicular().scale(inward * depths.0)
    depth_of(sewn, line[foot], beyond, inward) - depths.1
  } else {
    depths.0 - depths.1 - depth_of(line[foot], line[0], onward, inward)
  }

  if jog <= in_line_gap { return none }

  // That takes the step's sewing line back to where it crosses the edge before's.
  lead = (depths.0 - depths.1 * onward.dot(across)) / onward.cross(across).abs()
  if lead > 0.0 { lead } else { none }
}

// An edge that's been moved in, and whether a real step had to be put back at each end.
data MovedIn { moved: Offset, has_first_step: Bool = false, has_last_step: Bool = false }

// Moves the edge that has this index in by its allowance.
fn moved_in(cuts: [CutLine], depths: [F64], at: Int) -> MovedIn {
  (cut, shift) = (cuts[at], depths[at])
  plain = offset.offset(cut.points, shift) catch e { fail Problem.no_room_at(e.at) }

  (before, after) = ((at - 1).floor_mod(cuts.size), (at + 1) % cuts.size)
  inner = plain.landings[1..cut.points.size - 1]
  lost_first = inner.count(landing => landing == 0.0)
  lost_last = inner.count(landing => landing == plain.track.length())
  first = lead_in(
    cuts[before].heading(cuts[before].points.size - 2),
    cut.points.first_items(lost_first + 3),
    lost_first,
    (depths[before], depths[at]),
    1.0,
  )
  last = lead_in(
    cuts[after].heading(0).scale(-1.0),
    cut.points.last_items(lost_last + 3).reversed(),
    lost_last,
    (depths[after], depths[at]),
    -1.0,
  )
  if first is none and last is none { return MovedIn { moved: plain } }

  var line = copy cut.points
  end = line.size - 1
  if first is some(lead) { line[0] = line[0] - cut.heading(0).scale(lead) }
  if last is some(lead) { line[end] = line[end] + cut.heading(end - 1).scale(lead) }

  // The step may be one side of a tab that's too narrow to sew round, which stays left out.
  moved = offset.offset(line, shift) catch offset.DoublesBack { .. } {
    return MovedIn { moved: plain }
  }

  MovedIn { moved, has_first_step: first is not none, has_last_step: last is not none }
}
