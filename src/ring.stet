// A block's cut edge, in a form that doesn't show how the export drew it. All that's imported is
// worked out from this, which is why the drawing can't change a finding.
import ./dxf { Block }
import ./nearby { Nearby, coincide }
import ./plane { Vector }
import ./statement { Mistake }
import ./units { Point, Units }

// The points go anticlockwise from the lowest, and no two in a row are the same.
pub type Ring { pub readonly points: List<Point> }

// The lowest point sorts first, and the leftmost on a tie.
fn height(point: Point) -> (Int, Int) { (point.y.units, point.x.units) }

fn is_clockwise(points: [Point]) -> Bool {
  var doubled_area: i128 = 0
  for at, point in points {
    next = points[(at + 1) % points.size]
    doubled_area += point.x.units * next.y.units - point.y.units * next.x.units
  }

  doubled_area < 0
}

fn from_lowest(drawing: [Point]) -> List<Point> {
  var points = copy drawing
  points.dedup()
  if points.size > 1 and points[0] == points[points.size - 1] { _ = points.pop() }
  lowest = drawing.min_by(point => height(point)) else return []

  // A slit passes through its mouth twice.
  var best = List<Point>()
  for at, point in points {
    if point != lowest { continue }
    turned = points[at..] + points[..at]
    if best.is_empty() or turned < best { best = turned }
  }

  best
}

fn Ring.through(drawing: [Point]) -> Ring {
  forward = from_lowest(drawing)
  backward = from_lowest(drawing.reversed())
  if is_clockwise(forward) == is_clockwise(backward) {
    return Ring { points: if backward < forward { backward } else { forward } }
  }

  Ring { points: if is_clockwise(forward) { backward } else { forward } }
}

pub proof fn direction_is_forgotten(drawing: [Point]) {
  claim Ring.through(drawing.reversed()) == Ring.through(drawing)
}

// A polyline with at least one point, in millimetres.
data Strand { points: List<Point>, line: Int, is_closed: Bool }

fn Strand.reversed(self) -> Strand { Strand { ..self, points: @points.reversed() } }
fn Strand.end(self) -> Point { @points[@points.size - 1] }

// Follows the strands end to end, as far as they go. Where a slit's walls are strands of their own,
// four ends meet, so this goes back for any loop that it has passed by (Hierholzer's method).
fn follow(strands: [Strand]) -> List<Strand> {
  // Strand n is way 2n forward, and way 2n + 1 backward.
  ways = strands.flat_map(strand => [strand, strand.reversed()])
  starts = Nearby.of(ways.map(way => way.points[0]))
  var is_used = List.filled(strands.size, false), pending: List<Int> = [0], route = List<Strand>()
  is_used[0] = true
  while pending.last() is some(way) {
    if starts.at(ways[way].end()).first_where(start => not is_used[start.index / 2]) is some(next) {
      is_used[next.index / 2] = true
      pending.push(next.index)
    } else {
      route.push(ways[way])
      _ = pending.pop()
    }
  }

  route.reversed()
}

fn joined(drawn: [Strand]) -> List<Point> {
  if drawn.first_where(strand => strand.is_closed) is some(closed) {
    if drawn.size == 1 { return closed.points }
    fail Mistake { line: closed.line, message: "a closed polyline isn't its whole cut edge" }
  }

  // Where there's a choice of ways to go on, the export's order and directions mustn't settle it.
  strands = drawn
    .map(strand => if strand.points.reversed() < strand.points {
      strand.reversed()
    } else {
      strand
    })
    .sorted_by(strand => strand.points[..])
  route = follow(strands)
  for at, strand in route {
    if not coincide(strand.end(), route[(at + 1) % route.size].points[0]) {
      message = "its cut edge doesn't close at {plane.point_text(strand.end())}"
      fail Mistake { line: strand.line, message }
    }
  }

  if route.size < strands.size {
    fail Mistake { line: route[0].line, message: "its cut edge doesn't close into one loop" }
  }

  route.flat_map(strand => copy strand.points)
}

// None if it's out of range.
pub fn point_of(place: Vector, given_in: Units) -> Point? {
  Point { x: try given_in.coordinate(place.x), y: try given_in.coordinate(place.y) }
}

pub fn Ring.of(block: Block) -> Ring {
  strands = block.figures.polylines.filter(drawn => not drawn.vertices.is_empty()).map(drawn => {
    points = drawn.vertices.map(vertex => point_of(vertex, block.units)
      else fail Mistake { line: drawn.line, message: "its cut edge isn't within 100000 mm of 0" })

    Strand { points, line: drawn.line, is_closed: drawn.is_closed }
  })

  if strands.is_empty() {
    fail Mistake { line: block.line, message: "it has no cut edge on layer 1" }
  }

  Ring.through(joined(strands))
}

// A vertex that has a turn point's mark on it, and how far off that is.
data Marked { index: Int, squared_gap: Int }

fn Ring.is_repeated(self, vertex: Marked, next: Marked) -> Bool {
  next.index == (vertex.index + 1) % @points.size
    and coincide(@points[vertex.index], @points[next.index])
}

// The indexes of the turn points, anticlockwise from the lowest.
pub fn Ring.turn_points(self, block: Block) -> List<Int> {
  marks = Nearby.of(block.figures.turn_marks.filter_map(mark => point_of(mark, block.units)))

  // A vertex that's drawn again, with different rounding, is still one turn point.
  var runs = List<List<Marked>>()
  for index, point in @points {
    mark = marks.at(point).first() else continue
    vertex = Marked { index, squared_gap: plane.squared_gap(point, mark.point) }
    if edit runs.last() is some(run) and @is_repeated(run[run.size - 1], vertex) {
      run.push(vertex)
    } else {
      runs.push([vertex])
    }
  }

  if runs.size > 1 and runs.last()?.last() is some(last) and @is_repeated(last, runs[0][0]) {
    runs[0].append(runs.remove(runs.size - 1))
  }

  var turns = runs.filter_map(run => run.min_by(vertex => vertex.squared_gap)?.index)
  if turns.find_min_by(index => height(@points[index])) is some(lowest) {
    turns.rotate_left(lowest)
  }

  turns
}
