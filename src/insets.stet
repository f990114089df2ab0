// Moves each edge in by its allowance.
part of sewing_line

// An edge that's been moved in, and whether a real step had to be put back at each end.
data MovedIn { moved: Offset, has_first_step: Bool = false, has_last_step: Bool = false }

// Moves the edge that has this index in by its allowance.
fn moved_in(cuts: [CutLine], depths: [F64], at: Int) -> MovedIn {
  (cut, shift) = (cuts[at], depths[at])
  plain = offset.offset(cut.points, shift) catch e { fail Problem.no_room_at(e.at) }

  (before, after) = ((at - 1).floor_mod(cuts.size), (at + 1) % cuts.size)
  inner = plain.landings[1..cut.points.size - 1]
  lost_first = inner.count(landing => landing == 0.0)
  lost_last = inner.count(landing => landing == plain.track.length())
  first = lead_in(
    cuts[before].heading(cuts[before].points.size - 2),
    cut.points.first_items(lost_first + 3),
    lost_first,
    (depths[before], depths[at]),
    1.0,
  )
  last = lead_in(
    cuts[after].heading(0).scale(-1.0),
    cut.points.last_items(lost_last + 3).reversed(),
    lost_last,
    (depths[after], depths[at]),
    -1.0,
  )
  if first is none and last is none { return MovedIn { moved: plain } }

  var line = copy cut.points
  end = line.size - 1
  if first is some(lead) { line[0] = line[0] - cut.heading(0).scale(lead) }
  if last is some(lead) { line[end] = line[end] + cut.heading(end - 1).scale(lead) }

  // The step may be one side of a tab that's too narrow to sew round, which stays left out.
  moved = offset.offset(line, shift) catch offset.DoublesBack { .. } {
    return MovedIn { moved: plain }
  }

  MovedIn { moved, has_first_step: first is not none, has_last_step: last is not none }
}
