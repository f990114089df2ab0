// A block that's to be checked: its cut edge, turn points, notches and grain. Once its corners are
// named, it's an outline like any other.
import ./dxf { Block }
import ./nearby
import ./outline { Drawn, Outline }
import ./plane { Segment, Vector }
import ./ring { Ring }
import ./sewing_line
import ./statement { Mistake }
import ./units { Point }

// A place on the cut edge, at the point that has this index or on the way to the next.
data Spot { index: Int, point: Point }

// `turns` are indexes into the cut edge's points. The grain is in degrees from the x axis.
pub type BlockOutline {
  pub readonly file: Text,
  pub readonly line: Int,
  pub readonly grain_angle: F64,
  cut_edge: Ring,
  turns: List<Int>,
  notches: List<Spot>,
}

// A grain line means the same from either end, so this always points upward, or else to the right.
fn run_of(segment: Segment) -> Vector {
  run = segment.to - segment.from
  if (run.y, run.x) < (0.0, 0.0) { segment.from - segment.to } else { run }
}

// The sine of a tenth of a degree, which allows for rounding.
const parallel_sine = 0.00175

fn grain_angle_of(block: Block) -> F64 {
  lines = block.figures.grain_lines.filter(drawn => run_of(drawn.segment).normalize() is not none)
  longest = lines.map(drawn => run_of(drawn.segment)).max_by(run => (run.length(), run.x)) else {
    message = "it has no grain line on layer 7, and its `piece` statement gives no `grain`"
    fail Mistake { line: block.line, message }
  }

  for drawn in lines {
    sine = run_of(drawn.segment).normalize_or_zero().cross(longest.normalize_or_zero())
    if sine.abs() > parallel_sine {
      message = "its grain lines disagree, and its `piece` statement gives no `grain`"
      fail Mistake { line: drawn.line, message }
    }
  }

  longest.y.atan2(longest.x).to_degrees()
}

// How far a notch may be from the cut edge, in millimetres, and a hair more for a float's rounding.
const notch_reach = 5.0 + 1e-9

// The nearest place on the cut edge, if that's in reach.
fn nearest_spot(notch: Point, points: [Point], segments: [Segment]) -> Spot? {
  place = plane.vector_of(notch)
  index = try segments.find_min_by(segment => (segment.nearest_to(place) - place).length_squared())
  nearest = segments[index].nearest_to(place)
  if plane.distance(nearest, place) > notch_reach { return none }

  point = plane.point_of(nearest) else panic("it's between two drawn points")
  next = (index + 1) % points.size
  Spot { index: if point == points[next] { next } else { index }, point }
}

// They're in order round the cut edge, without repeats.
fn notch_spots(points: [Point], block: Block) -> List<Spot> {
  segments = List.filled_by(points.size, at => {
    Segment {
      from: plane.vector_of(points[at]),
      to: plane.vector_of(points[(at + 1) % points.size]),
    }
  })

  var spots = List<Spot>()
  for notch in block.figures.notches {
    point = ring.point_of(notch.at, block.units)
      else fail Mistake { line: notch.line, message: "a notch isn't within 100000 mm of 0" }
    spots.push(nearest_spot(point, points, segments) else {
      message = "the notch at {plane.point_text(point)} is over 5 mm from its cut edge"
      fail Mistake { line: notch.line, message }
    })
  }

  spots.sort_by(found => (found.index, plane.squared_gap(points[found.index], found.point)))
  var distinct = List<Spot>()
  for spot in spots {
    if not distinct.any(other => nearby.coincide(other.point, spot.point)) { distinct.push(spot) }
  }

  distinct
}

// `given_grain` is the piece's own, from the pattern file.
pub fn BlockOutline.of(block: Block, given_grain: F64?) -> BlockOutline {
  if block.figures.arc_line is some(line) {
    fail Mistake { line, message: "its cut edge has an arc (a bulge)" }
  }

  cut_edge = Ring.of(block)
  turns = cut_edge.turn_points(block)
  notches = notch_spots(cut_edge.points, block)
  grain_angle = given_grain else grain_angle_of(block)
  BlockOutline { file: block.file, line: block.line, grain_angle, cut_edge, turns, notches }
}

// Where it is, for a message about another file.
pub fn BlockOutline.origin(self) -> Text { "line {@line} of {@file}" }

// They go anticlockwise.
pub fn BlockOutline.turn_points(self) -> List<Point> {
  @turns.map(index => @cut_edge.points[index])
}

fn is_on(wall: Segment, point: Point) -> Bool {
  nearest = plane.point_of(wall.nearest_to(plane.vector_of(point)))
    else panic("it's between two drawn points")
  nearby.coincide(nearest, point)
}

// The outline as it would be typed. There's a name for each turn point, which may be empty.
pub fn BlockOutline.outline(self, names: [Text]) -> Outline {
  require names.size == @turns.size

  var drawing = @cut_edge.points.map(point => Drawn { point })
  for at, index in @turns { drawing[index].corner = names[at] }
  unmarked = Outline.of(drawing)
  if @notches.is_empty() { return unmarked }

  // A nick is a notch already, and another point on its wall could keep it from being recognised.
  // An outline that can't be searched for nicks will be refused when it's measured.
  walls = sewing_line.nick_walls(unmarked) catch _ { return unmarked }
  for notch in reverse @notches {
    if walls.any(wall => is_on(wall, notch.point)) { continue }
    if drawing[notch.index] == Drawn { point: notch.point } {
      drawing[notch.index].is_notch = true
    } else {
      mark = Drawn { point: notch.point, is_notch: true, is_vertex: false }
      drawing.insert(notch.index + 1, mark)
    }
  }

  Outline.of(drawing)
}
