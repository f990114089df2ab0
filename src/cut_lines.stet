// Thins an outline's edges down to the points that give them their shape.
part of sewing_line

// Points that are closer than this, in millimetres, are one point. CAD exports repeat points with
// slightly different rounding, and the direction from one to the other means nothing.
//
// This is compared in floats, so points that are exactly 0.2 mm apart may be two, by how they
// round. An export's `nearby.coincide` is exact, and always takes them as one. Changing either to
// match the other would change some answers.
const min_point_gap = 0.2

fn place_of(drawn: Drawn) -> Vector { plane.vector_of(drawn.point) }

// An edge's shape, without its repeated points. It knows nothing of notches, so they can't change a
// length. `sources` has each point's index in the edge as it was drawn.
data CutLine { points: List<Vector>, sources: List<Int> }

fn cut_line(edge: CutEdge) -> CutLine {
  (start, end) = (place_of(edge.points[0]), place_of(edge.points[edge.points.size - 1]))
  var points: List<Vector> = [start], sources: List<Int> = [0]
  for at in 1..edge.points.size - 1 {
    point = place_of(edge.points[at])
    is_new =
      [points[points.size - 1], end].all(other => plane.distance(point, other) >= min_point_gap)
    if is_new and edge.points[at].is_vertex {
      points.push(point)
      sources.push(at)
    }
  }

  if plane.distance(points[points.size - 1], end) < min_point_gap {
    fail Problem.no_room_on(edge.from, edge.to)
  }

  points.push(end)
  sources.push(edge.points.size - 1)
  CutLine { points, sources }
}

// The direction from one of its points to the next.
fn CutLine.heading(self, at: Int) -> Vector { (@points[at + 1] - @points[at]).normalize_or_zero() }

fn CutLine.last_heading(self) -> Vector { @heading(@points.size - 2) }

// Rounding to a tenth of a millimetre moves a point off its line by less than `jitter`. Between
// points that are closer than `min_span`, that's enough to turn a curve into a longer zigzag.
const jitter = 0.15
const min_span = 2.0

// A point between a span's ends that has to be kept: a real bend, or else one that halves the span.
fn point_to_keep(span: [Vector]) -> Int? {
  chord = Segment { from: span[0], to: span[span.size - 1] }
  between = span[1..span.size - 1]
  farthest = try between.find_max_by(point => chord.distance_to(point))
  if chord.distance_to(between[farthest]) > jitter { return farthest + 1 }

  middle = try between.find_max_by(point => chord.distance_to_ends(point))
  if chord.distance_to_ends(between[middle]) >= min_span { middle + 1 } else { none }
}

// Leaves out the crowded points that add nothing but jitter.
fn CutLine.smoothed(self) -> CutLine {
  end = @points.size - 1
  var kept: List<Int> = [0, end], spans: List<(Int, Int)> = [(0, end)]
  while spans.pop() is some((first, last)) {
    index = first + (point_to_keep(@points[first..last + 1]) else continue)
    kept.push(index)
    spans.extend([(first, index), (index, last)])
  }

  kept.sort()
  CutLine { points: kept.map(index => @points[index]), sources: kept.map(index => @sources[index]) }
}

// The heading of a line just before a point, if `way` is -1, or just after it, if it's 1.
// Jitter turns a short segment a long way, so that's taken together with any others that are in
// line.
fn heading_beside(line: [Vector], at: Int, way: Int) -> Vector {
  var far = at + way
  while plane.distance(line[at], line[far]) < min_span and line.get(far + way) is some(further) {
    chord = Segment { from: line[at], to: further }
    between = line[min(at, far)..max(at, far) + 1]
    if between.any(point => chord.distance_to(point) > jitter) { break }
    far += way
  }

  (line[far] - line[at]).normalize_or_zero().scale(F64(way))
}

// An outline's edges and their cut lines, going anticlockwise, so that the piece is on their left.
// The corners' names decide which way the outline itself goes, and mustn't decide any ties.
// Problems are still reported, and edges rounded, in its own direction, which `ring` and `circuit`
// go back to.
data CutOutline { edges: List<CutEdge>, cuts: List<CutLine>, is_reversed: Bool }

fn ring_of(cuts: [CutLine]) -> List<Vector> { cuts.flat_map(cut => copy cut.points) }

fn reversed(take edges: List<CutEdge>) -> List<CutEdge> {
  edges.reverse()
  for edit edge in edges {
    swap(edit edge.from, edit edge.to)
    edge.points.reverse()
  }

  edges
}

fn CutOutline.of(outline: Outline) -> CutOutline {
  var edges = outline.edges(), cuts = edges.map(edge => cut_line(edge))
  is_reversed = plane.signed_area(ring_of(cuts)) < 0.0
  if is_reversed {
    edges = reversed(edges)
    cuts = edges.map(edge => cut_line(edge))
  }

  CutOutline { edges, cuts: cuts.map(cut => cut.smoothed()), is_reversed }
}

// The same ring on whole thousandths and without repeated points, for an exact test of crossings.
fn exact_ring(ring: [Vector]) -> List<Point> {
  var kept = List<Vector>()
  for point in ring {
    if kept.last() is some(last) and plane.distance(last, point) < min_point_gap { continue }
    kept.push(point)
  }

  while kept.size > 1 and plane.distance(kept[0], kept[kept.size - 1]) < min_point_gap {
    _ = kept.pop()
  }

  kept.map(point => plane.point_of(point) else fail Problem.no_room_at(point))
}

// Where a ring crosses or touches itself, if it does.
fn self_contact(ring: [Vector]) -> Point? { plane.self_contact(exact_ring(ring)) }

// All its points, in the outline's own direction.
fn CutOutline.ring(self) -> List<Vector> {
  var ring = ring_of(@cuts)
  if @is_reversed { ring.reverse() }
  ring
}
