// Moves each edge in by its allowance.
part of sewing_line

// An edge that's been moved in, and whether a real step had to be put back at each end.
data Inset {
  cut: read CutLine,
  moved: Offset,
  has_first_step: Bool = false,
  has_last_step: Bool = false,
}

fn Inset.track(self) -> read Track { @moved.track }

// Its allowance.
fn Inset.depth(self) -> F64 { @moved.shift }

// Moves the edge that has this index in by its allowance.
fn moved_in(cuts: [CutLine], depths: [F64], at: Int) -> Inset {
  cut = cuts[at]
  plain = offset.offset(cut.points, depths[at]) catch e { fail Problem.no_room_at(e.at) }
  (first, last) = leads_for_lost_steps(cuts, depths, at, plain)
  if first is none and last is none { return Inset { cut, moved: plain } }

  var line = copy cut.points
  end = line.size - 1
  if first is some(lead) { line[0] = line[0] - cut.heading(0).scale(lead) }
  if last is some(lead) { line[end] = line[end] + cut.heading(end - 1).scale(lead) }

  // The step may be one side of a tab that's too narrow to sew round, which stays left out.
  moved = offset.offset(line, depths[at]) catch offset.DoublesBack { .. } {
    return Inset { cut, moved: plain }
  }

  Inset { cut, moved, has_first_step: first is not none, has_last_step: last is not none }
}
