// A block that's to be checked: its cut edge, turn points and grain, ready for corners to be named.
import ./dxf { Block }
import ./outline { Drawn, Outline }
import ./plane { Segment, Vector }
import ./ring { Ring }
import ./statement { Mistake }
import ./units { Point }

// `turns` are indexes into the cut edge's points. The grain is in degrees from the x axis.
pub type Imported {
  pub readonly file: Text,
  pub readonly line: Int,
  pub readonly grain_angle: F64,
  cut_edge: Ring,
  turns: List<Int>,
}

// A grain line means the same from either end, so this always points upward, or else to the right.
fn run_of(segment: Segment) -> Vector {
  run = segment.to - segment.from
  if (run.y, run.x) < (0.0, 0.0) { segment.from - segment.to } else { run }
}

// The sine of a tenth of a degree, which allows for rounding.
const parallel_sine = 0.00175

fn grain_angle_of(block: Block) -> F64 {
  lines = block.figures.grain_lines.filter(drawn => run_of(drawn.segment).normalize() is not none)
  longest = lines.map(drawn => run_of(drawn.segment)).max_by(run => (run.length(), run.x)) else {
    message = "it has no grain line on layer 7, and its `piece` statement gives no `grain`"
    fail Mistake { line: block.line, message }
  }

  for drawn in lines {
    sine = run_of(drawn.segment).normalize_or_zero().cross(longest.normalize_or_zero())
    if sine.abs() > parallel_sine {
      message = "its grain lines disagree, and its `piece` statement gives no `grain`"
      fail Mistake { line: drawn.line, message }
    }
  }

  longest.y.atan2(longest.x).to_degrees()
}

// `given_grain` is the piece's own, from the pattern file.
pub fn Imported.of(block: Block, given_grain: F64?) -> Imported {
  if block.figures.arc_line is some(line) {
    fail Mistake { line, message: "its cut edge has an arc (a bulge)" }
  }

  cut_edge = Ring.of(block)
  turns = cut_edge.turn_points(block)
  grain_angle = given_grain else grain_angle_of(block)
  Imported { file: block.file, line: block.line, grain_angle, cut_edge, turns }
}

// Where it is, for a message about another file.
pub fn Imported.origin(self) -> Text { "line {@line} of {@file}" }

// They go anticlockwise.
pub fn Imported.turn_points(self) -> List<Point> { @turns.map(index => @cut_edge.points[index]) }

// The outline as it would be typed. There's a name for each turn point, which may be empty.
pub fn Imported.outline(self, names: [Text]) -> Outline {
  require names.size == @turns.size

  var drawing = @cut_edge.points.map(point => Drawn { point })
  for at, index in @turns { drawing[index].corner = names[at] }
  Outline.of(drawing)
}
