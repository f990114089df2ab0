// A step is a jog in an outline. One that only changes the allowance isn't sewn. A real step is
// deeper than the allowances call for, and is part of the sewing line.
part of sewing_line

// Two sewing lines that are this close, in millimetres, are meant to be in line.
const in_line_gap = 2.0

// Where the allowance changes along a line, the cut edge steps in or out. The step's own sewing
// line isn't sewn, and only grazes the next edge's, so rounding would decide where the two cross.
// This finds a step that's within `depth` of the end of `before`, and stops both lines opposite the
// corner.
fn step_before(before: Track, after: Track, corner: Vector, depth: F64) -> Meeting? {
  onward = after.headings[0]
  step = try before.headings.find_last_where(heading => not runs_on(heading, onward))
  if before.length() - before.distances[step + 1] > depth { return none }

  // The line has to turn aside for the step, and back again after it.
  turn = if before.headings[step].cross(onward) > 0.0 { 1.0 } else { -1.0 }
  last = try before.headings[..step].find_last_where(
    heading => runs_on(heading, onward) or heading.cross(onward) * turn <= 0.0
  )
  heading = before.headings[last]
  if not runs_on(heading, onward) or runs_on(heading, before.headings[step]) { return none }

  // A step that's deeper than the allowances call for is a real one, with real corners.
  start = (corner - after.points[0]).dot(onward)
  gap = after.point_at(start) - before.points[last + 1]
  if gap.cross(heading) * turn > in_line_gap { return none }

  // Nor does the line run on if it has turned a real corner by the time that it's opposite this
  // one.
  end = before.distances[last + 1] + gap.dot(heading)
  if end < before.distances[last] and not runs_on(before.heading_at(end), onward) { return none }
  Meeting { end, start, skipped_before: before.headings.size - 1 - last }
}

// Where two sewing lines stop, if the cut edge only steps from one's allowance to the other's. The
// step may be drawn on either side of the corner that's named for it.
fn meeting_at_step(before: Inset, after: Inset) -> Meeting? {
  is_real_step = before.has_last_step or after.has_first_step
  if before.depth() == after.depth() or is_real_step { return none }

  (corner, depth) = (after.cut.points[0], max(before.depth(), after.depth()))
  if step_before(before.track(), after.track(), corner, depth) is some(found) { return found }
  backward = try step_before(after.track().reversed(), before.track().reversed(), corner, depth)
  Meeting {
    end: before.track().length() - backward.start,
    start: after.track().length() - backward.end,
    skipped_after: backward.skipped_before,
  }
}

// Whether an edge with no allowance turns in from one that's heading `onward`, to cut across its
// sewing line. If it levels off again by the time that it gets there, it's only a long slanted
// step.
fn cuts_across(bare: Track, onward: Vector, depth: F64, inward: F64) -> Bool {
  slant = bare.headings[0]
  if not turns_in(onward, slant, inward) { return false }
  level = bare.headings.find_where(
    heading => turns_in(heading, slant, inward) and not turns_in(onward, heading, inward)
  ) else return true

  not runs_on(onward, bare.headings[level])
    or depth_of(bare.points[level], bare.points[0], onward, inward) > depth + in_line_gap
}

// Across a step, an outline turns by less than 45 degrees in all. Any more is a corner, such as a
// hem's or the tip of a V.
const step_cosine = 0.707

// How much to lengthen the start of an edge, if it has lost a real step along with its first `lost`
// segments. `line` needs two more than those, if the edge has them. The edge before it arrives
// heading `onward`, and has the first of the two allowances.
//
// Each edge is moved in by itself, so a step at its start shrinks from its outer end, and may drop
// out. In the whole outline, the inside corner would have lengthened it as fast.
fn lead_in(onward: Vector, line: [Vector], lost: Int, depths: (F64, F64), inward: F64) -> F64? {
  headings = List.filled_by(line.size - 1, at => (line[at + 1] - line[at]).normalize_or_zero())
  across = headings[0]
  turns_out = not runs_on(onward, across) and turns_in(across, onward, inward)
  if not turns_out or runs_on(across, headings[lost]) { return none }

  // The step ends where the outline stops heading out, or else where it's first sewn.
  foot = headings.find_where(
    heading => runs_on(onward, heading) or turns_in(onward, heading, inward)
  ) else lost
  beyond = headings[foot]
  if onward.dot(beyond) < step_cosine { return none }

  // Two allowances that run on are compared opposite the corner, as they are in `step_before`.
  jog = if depths.0 != depths.1 and runs_on(onward, beyond) {
    sewn = line[0] + onward.perpendicular().scale(inward * depths.0)
    depth_of(sewn, line[foot], beyond, inward) - depths.1
  } else {
    depths.0 - depths.1 - depth_of(line[foot], line[0], onward, inward)
  }

  if jog <= in_line_gap { return none }

  // That takes the step's sewing line back to where it crosses the edge before's.
  lead = (depths.0 - depths.1 * onward.dot(across)) / onward.cross(across).abs()
  if lead > 0.0 { lead } else { none }
}

// How much to lengthen the start and the end of the edge that has this index, to keep the real
// steps that it lost when it was `moved` in.
fn leads_for_lost_steps(cuts: [CutLine], depths: [F64], at: Int, moved: Offset) -> (F64?, F64?) {
  (before, after) = ((at - 1).floor_mod(cuts.size), (at + 1) % cuts.size)
  points = cuts[at].points
  inner = moved.landings[1..points.size - 1]
  lost_first = inner.count(landing => landing == 0.0)
  lost_last = inner.count(landing => landing == moved.track.length())
  first = lead_in(
    cuts[before].last_heading(),
    points.first_items(lost_first + 3),
    lost_first,
    (depths[before], depths[at]),
    1.0,
  )
  last = lead_in(
    cuts[after].heading(0).scale(-1.0),
    points.last_items(lost_last + 3).reversed(),
    lost_last,
    (depths[after], depths[at]),
    -1.0,
  )
  (first, last)
}
