// Finds the notches that are cut into an outline, so that they can be marked with points instead.
part of sewing_line

// The sizes of a nick, in millimetres.
const min_nick_depth: Length = 2
const max_nick_depth: Length = 10
const max_nick_width: Length = 8

// However a nick leans, no part of it is further than this from a lip.
const nick_reach = F64(max_nick_depth + max_nick_width)

// Its lips are the two sides of its mouth, as indexes into a line's points.
data Nick { first_lip: Int, last_lip: Int }

// How far each of a cut's inner points is inside both its lips.
fn depths_in(cut: [Vector], heading: Vector) -> List<F64> {
  lips = (cut[0], cut[cut.size - 1])
  cut[1..cut.size - 1].map(point => {
    min(depth_of(point, lips.0, heading), depth_of(point, lips.1, heading))
  })
}

// A slit's walls lie along each other, so only a crossing that's more than jitter counts.
fn walls_cross(cut: [Vector]) -> Bool {
  walls = List.filled_by(cut.size - 1, at => Segment { from: cut[at], to: cut[at + 1] })
  walls.any(a => walls.any(b => a.separates_ends_of(b, jitter) and b.separates_ends_of(a, jitter)))
}

// Whether the points from one lip to another have a nick's shape, in a line with this heading.
fn is_nick(cut: [Vector], heading: Vector) -> Bool {
  mouth = cut[cut.size - 1] - cut[0]
  if rounded(mouth.length()) > max_nick_width or mouth.dot(heading) < -jitter { return false }
  if cut.any(point => plane.distance(point, cut[cut.size - 1]) > nick_reach) { return false }

  // Depth is square to the mouth, unless that's closed or its lips are out of line.
  across = mouth.normalize_or_zero()
  has_direction = mouth.length() >= min_point_gap and runs_on(heading, across)
  depths = depths_in(cut, if has_direction { across } else { heading })
  deepest = depths.max() else return false

  // A low step is deep enough by that measure too, but the line doesn't come back out of it.
  comes_back = depths_in(cut, heading).any(depth => depth >= F64(min_nick_depth) / 2.0)
  min_nick_depth <= rounded(deepest) <= max_nick_depth
    and depths.all(depth => depth > jitter)
    and comes_back
    and not walls_cross(cut)
}

// The points that could end a nick that starts at `first`. A line's ends are named corners, so
// they're never lips.
fn within_reach(line: [Vector], first: Int) -> List<Int> {
  var found = List<Int>()
  for last in first + 1..line.size - 1 {
    if plane.distance(line[first], line[last]) > nick_reach { break }
    found.push(last)
  }

  found
}

// A hollow curve between two nicks sags by less than this, in millimetres. Anything that's further
// inside a mouth is a ledge or a tooth in one nick.
const max_sag = 0.5

// Where a nick ends, if one starts at `first` and the line runs on from it as it did `before`.
fn last_lip(line: [Vector], first: Int, before: Vector) -> Int? {
  ends = within_reach(line, first).filter(last => {
    after = heading_beside(line, last, 1)
    runs_on(before, after)
      and depth_of(line[last - 1], line[last], after) > jitter
      and is_nick(line[first..last + 1], (before + after).normalize_or_zero())
  })

  var end = try ends.first()
  for later in ends[1..] {
    if Segment { from: line[first], to: line[later] }.distance_to(line[end]) > max_sag {
      end = later
    }
  }

  end
}

// The nick that starts at a point, if any, or else a row of nicks that share their lips, as in a W.
fn nicks_from(line: [Vector], start: Int) -> List<Nick> {
  before = heading_beside(line, start, -1)
  var row = List<Nick>(), first = start
  while depth_of(line[first + 1], line[first], before) > jitter {
    if last_lip(line, first, before) is some(last) {
      return row + [Nick { first_lip: first, last_lip: last }]
    }

    peak = within_reach(line, first).first_where(last => {
      runs_on(before, (line[last] - line[first]).normalize_or_zero())
        and depth_of(line[last + 1], line[last], before) > jitter
        and is_nick(line[first..last + 1], before)
    }) else break

    row.push(Nick { first_lip: first, last_lip: peak })
    first = peak
  }

  []
}

// The indexes of the points among which to look for nicks. Jitter is left out, but smoothing can
// also take the lip off a gentle wall, so the ends of long segments are put back.
fn landmarks(edge: CutEdge, points: [Vector], cut: CutLine) -> List<Int> {
  var indexes = copy cut.sources, previous = 0
  for at in 1..points.size {
    if not edge.points[at].is_vertex { continue }
    if plane.distance(points[previous], points[at]) >= min_span { indexes.extend([previous, at]) }
    previous = at
  }

  var apart: List<Int> = [0]
  for index in indexes.sorted() {
    if plane.distance(points[apart[apart.size - 1]], points[index]) >= min_point_gap {
      apart.push(index)
    }
  }

  apart
}

fn nicks_in(edge: CutEdge, cut: CutLine) -> List<Nick> {
  points = edge.points.map(drawn => place_of(drawn))
  indexes = landmarks(edge, points, cut)
  line = indexes.map(index => points[index])
  var found = List<Nick>(), start = 1
  while start < line.size - 1 {
    row = nicks_from(line, start)
    found.extend(row)
    start = row.last()?.last_lip else (start + 1)
  }

  found.map(nick => Nick { first_lip: indexes[nick.first_lip], last_lip: indexes[nick.last_lip] })
}

// The segments that draw an outline's nicks.
pub fn nick_walls(outline: Outline) -> List<Segment> {
  shape = CutOutline.of(outline)
  var walls = List<Segment>()
  for index, edge in shape.edges {
    for nick in nicks_in(edge, shape.cuts[index]) {
      for at in nick.first_lip..nick.last_lip {
        walls.push(Segment { from: place_of(edge.points[at]), to: place_of(edge.points[at + 1]) })
      }
    }
  }

  walls
}

// A point that's this near a line, in millimetres, is on it as nearly as a file can say.
const on_line_gap = 0.002

// Whether a lip is in a straight run, and isn't one of a crowd of points that smoothing picks from.
// `mouths` has the indexes of all the nicks' lips and middles, which don't make a crowd.
fn is_spare(points: [Drawn], lip: Int, mouths: Set<Int>) -> Bool {
  var before = lip - 1, after = lip + 1
  while not points[before].is_vertex { before -= 1 }
  while not points[after].is_vertex { after += 1 }

  point = place_of(points[lip])
  run = Segment { from: place_of(points[before]), to: place_of(points[after]) }
  run.distance_to(point) <= on_line_gap and [before, after].all(at => {
    mouths.has(at) or plane.distance(point, place_of(points[at])) >= min_span
  })
}

// An edge's points as they'd have been drawn if its nicks had been marked and not cut.
fn with_notches_for(nicks: [Nick], drawing: [Drawn]) -> List<Drawn> {
  var points = List<Drawn>(), lips = List<Int>(), middles = List<Int>(), done = 0
  for nick in nicks {
    (first, last) = (drawing[nick.first_lip], drawing[nick.last_lip])
    middle = place_of(first).mix(place_of(last), 0.5)
    is_open = plane.distance(place_of(first), middle) >= min_point_gap

    // In a row, the nick before this one has dealt with the lip that they share.
    if done <= nick.first_lip {
      points.extend(drawing[done..nick.first_lip])
      if is_open {
        lips.push(points.size)
        points.push(Drawn { point: first.point })
      }
    }

    point = plane.point_of(middle) else panic("it's between two drawn points")
    middles.push(points.size)
    points.push(Drawn { point, is_notch: true })
    if is_open {
      lips.push(points.size)
      points.push(Drawn { point: last.point })
    }

    // The last lip may have been drawn again, to mark it.
    done = nick.last_lip
    while plane.distance(place_of(drawing[done]), place_of(last)) < min_point_gap { done += 1 }
  }

  points.extend(drawing[done..])
  mouths = Set.of(lips + middles)
  for lip in reverse lips.filter(lip => is_spare(points, lip, mouths)) { points.remove(lip) }

  points
}

// The same outline with a notch in place of each nick, or none if it has no nicks.
fn without_nicks(shape: CutOutline) -> Outline? {
  nicks = List.filled_by(shape.edges.size, at => nicks_in(shape.edges[at], shape.cuts[at]))
  if nicks.all(found => found.is_empty()) { return none }

  var drawing = List<Drawn>()
  for at, edge in shape.edges {
    drawing.append(with_notches_for(nicks[at], edge.points))
    _ = drawing.pop()  // The next edge starts with this corner.
  }

  Outline.of(drawing)
}
