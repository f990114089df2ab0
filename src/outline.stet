// A piece's cut outline, in a form that doesn't show which way round it was drawn. Everything else
// gets its outlines from here, which is why the direction can't change a finding.
import ./units { Point }

// One point of an outline as it was drawn. An edge runs from one corner to the next. An export's
// notch may be between two vertices, and is then no part of the outline's shape.
pub data Drawn { corner: Text = "", point: Point, is_notch: Bool = false, is_vertex: Bool = true }
Drawn is Ordered

pub fn Drawn.is_corner(self) -> Bool { not @corner.is_empty() }

// The points start at the corner whose name sorts first, and go round in the direction whose list
// of points sorts first.
pub type Outline { pub readonly points: List<Drawn> }

pub type Problem = too_few_corners | repeated_corner(Text)

Problem is Shown {
  fn text(self) -> Text {
    match self {
      :too_few_corners => "it needs at least three named corners"
      :repeated_corner(name) => "it has two corners named {name}"
    }
  }
}

fn from_first_corner(points: [Drawn]) -> List<Drawn> {
  first = points.find_min_by(drawn => (not drawn.is_corner(), drawn.corner[..])) else return []
  points[first..] + points[..first]
}

pub fn Outline.of(drawing: [Drawn]) -> Outline {
  forward = from_first_corner(drawing)
  backward = from_first_corner(drawing.reversed())
  Outline { points: if backward < forward { backward } else { forward } }
}

pub proof fn direction_is_forgotten(drawing: [Drawn]) {
  claim Outline.of(drawing.reversed()) == Outline.of(drawing)
}

// The cut line from one corner to the next, including both.
pub data CutEdge { from: Text, to: Text, points: List<Drawn> }

// With three corners or more, two corners' names are enough to name an edge.
pub fn Outline.edges(self) -> List<CutEdge> {
  names = @points.filter(drawn => drawn.is_corner()).map(drawn => drawn.corner).sorted()
  if names.size < 3 { fail Problem.too_few_corners }
  for at in 1..names.size {
    if names[at - 1] == names[at] { fail Problem.repeated_corner(names[at]) }
  }

  ring = @points + @points[..1]
  var edges = List<CutEdge>(), start = 0
  for end in 1..ring.size {
    if not ring[end].is_corner() { continue }
    edges.push(CutEdge {
      from: ring[start].corner,
      to: ring[end].corner,
      points: copy ring[start..end + 1],
    })

    start = end
  }

  edges
}
