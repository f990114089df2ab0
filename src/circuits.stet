// Follows the sewing line right round a piece, an edge at a time.
part of sewing_line

// An edge is sewn from `start` to `end` along its track. `notches` are distances along that too.
data Course { from: Text, to: Text, track: Track, start: F64, end: F64, notches: List<F64> }

fn Course.stops(self) -> List<F64> { @track.stops(@start, @end) }

fn Course.reversed(self) -> Course {
  length = @track.length()
  Course {
    from: @to,
    to: @from,
    track: @track.reversed(),
    start: length - @end,
    end: length - @start,
    notches: @notches.reversed().map(notch => length - notch),
  }
}

// An edge's course between the meetings at its two ends, or none if the allowances swallow it.
fn course_of(edge: CutEdge, take inset: Inset, first: Meeting, last: Meeting) -> Course? {
  (start, end) = (first.start, last.end)
  if end - start < min_point_gap { return none }
  inset.moved.track = try inset.moved.track.without(first.skipped_after, last.skipped_before)
  notches = notch_landings(edge, inset.cut, inset.moved, start, end)
  Course { from: edge.from, to: edge.to, track: inset.moved.track, start, end, notches }
}

// `swallowed` has the corners of each edge that has no course. `inward` is 1 if the piece is on the
// left, and -1 if it's on the right.
data Circuit { courses: List<Course> = [], swallowed: List<(Text, Text)> = [], inward: F64 = 1.0 }

fn Circuit.reversed(self) -> Circuit {
  Circuit {
    courses: List.filled_by(@courses.size, at => @courses[@courses.size - 1 - at].reversed()),
    swallowed: @swallowed.reversed().map(((from, to)) => (to, from)),
    inward: -@inward,
  }
}

// It's found anticlockwise, and given in the outline's own direction. `depths` are the allowances.
fn CutOutline.circuit(self, depths: [F64]) -> Circuit {
  count = @cuts.size
  insets = List.filled_by(count, at => moved_in(@cuts, depths, at))

  // Each edge starts at the meeting that has its index.
  meetings = List.filled_by(count, at => meeting(insets[(at - 1).floor_mod(count)], insets[at]))

  var circuit = Circuit {}
  for at, inset in take insets {
    edge = @edges[at]
    match course_of(edge, inset, meetings[at], meetings[(at + 1) % count]) {
      some(course) => circuit.courses.push(course)
      none => circuit.swallowed.push((edge.from, edge.to))
    }
  }

  if @is_reversed { circuit.reversed() } else { circuit }
}

// The area inside it. This fails unless it's one whole loop that keeps clear of itself.
fn Circuit.area(self) -> F64 {
  if @swallowed.first() is some((from, to)) { fail Problem.no_room_on(from, to) }

  ring = @courses.flat_map(course => course.stops().map(stop => course.track.point_at(stop)))
  if self_contact(ring) is some(point) { fail Problem.no_room_at(plane.vector_of(point)) }

  area = plane.signed_area(ring) * @inward
  if area < min_point_gap * min_point_gap { fail Problem.no_room }
  area
}
