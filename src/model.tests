// Compares all the findings for a generated garment with those of a plain model. Its three pieces
// are rectangles in three sizes, with few widths, so that lengths often agree and often don't.
import ./check
import ./reader
import ./samples { panel }

const piece_names: [Str; 3] = ["a", "b", "c"]
const size_names: [Str; 3] = ["S", "M", "L"]

type Index = Int where 0 <= it <= 2
type Needed = Int where 100 <= it <= 200

// In the order of their names. The grain runs along the upright ones.
table Side | corners: Str | is_upright: Bool {
  north    | "ne-nw"      | false
  east     | "ne-se"      | true
  west     | "nw-sw"      | true
  south    | "se-sw"      | false
}

data Rectangle {
  along: Index,
  across: Index,
  widths: [Index; 3],
  heights: [Index; 3],
  may_shrink: Bool,
}

data Edge { piece: Index, side: Side }

// A band is a first side that's to be stretched by a quarter of the second's length.
data Seam { first: Edge, second: Edge, is_band: Bool }

// It goes round the seam with this index if there is one, or else round the edge if that's free.
data Opening { seam: Index, edge: Edge, needs: [Needed; 3] }

type Few<T> = List<T> where it.size <= 4

data Model {
  pieces: [Rectangle; 3],
  seams: Few<Seam>,
  finished: Few<Edge>,
  openings: Few<Opening>,
  may_shrink: Few<Edge>,
}

fn Edge.name(self) -> Text { "{piece_names[@piece]}:{@side.corners}" }

fn all_edges() -> List<Edge> {
  List.filled_by(12, at => Edge { piece: at / 4, side: Side.all[at % 4] })
}

fn Model.length(self, edge: Edge, size: Int) -> Int {
  piece = @pieces[edge.piece]
  [120, 124, 92][if edge.side.is_upright { piece.heights[size] } else { piece.widths[size] }]
}

fn Model.stretched(self, edge: Edge, size: Int) -> Int {
  piece = @pieces[edge.piece]
  @length(edge, size) * (4 + if edge.side.is_upright { piece.along } else { piece.across }) / 4
}

fn Model.times_joined(self, edge: Edge) -> Int {
  @seams.count(seam => seam.first == edge) + @seams.count(seam => seam.second == edge)
}

// The edges whose stretch limits an opening. There are none if it can't be declared.
fn Model.held_by(self, opening: Opening) -> List<Edge> {
  if @seams.get(opening.seam) is some(seam) { return [seam.first, seam.second] }
  if @times_joined(opening.edge) == 0 { [opening.edge] } else { [] }
}

fn Model.source(self) -> Text {
  var source = "sizes S M L\n"
  for at, piece in @pieces {
    name = piece_names[at]
    source += "fabric {name} along {25 * piece.along}% across {25 * piece.across}%\n"
    source += "piece {name} {name} allowance 10\n"
    if piece.may_shrink { source += "may_shrink {name}\n" }
    for size, size_name in size_names {
      width = @length(Edge { piece: at, side: :north }, size)
      height = @length(Edge { piece: at, side: :east }, size)
      source += panel(name, size_name, F64(width), F64(height))
    }
  }

  for at, seam in @seams {
    ease = if seam.is_band { "stretch 25%" } else { "" }
    source += "seam s{at} {seam.first.name()} to {seam.second.name()} {ease}\n"
  }

  for at, opening in @openings {
    edges = @held_by(opening)
    if edges.is_empty() { continue }
    part: Text = if edges.size == 2 { "s{opening.seam}" } else { opening.edge.name() }
    source += "opening o{at} needs {opening.needs.map(mm => "{mm}").join(" ")} around {part}\n"
  }

  for edge in @finished { source += "finished {edge.name()}\n" }
  for edge in @may_shrink { source += "may_shrink {edge.name()}\n" }
  source
}

// Each of these gives the start of every line that it expects in the report.
fn Model.edge_lines(self) -> List<Text> {
  var lines = List<Text>()
  for edge in all_edges() {
    times = @times_joined(edge) + @finished.count(other => other == edge)
    if times == 0 {
      lines.push("edge {edge.name()}: it's neither joined nor finished")
    }

    if times > 1 { lines.push("edge {edge.name()}: it's listed {times} times") }
  }

  lines
}

fn Model.seam_lines(self) -> List<Text> {
  var lines = List<Text>()
  for at, seam in @seams {
    for size, size_name in size_names {
      start = "seam s{at}, size {size_name}: the first side ({piece_names[seam.first.piece]})"
      second = @length(seam.second, size)
      excess = @length(seam.first, size) - if seam.is_band { second * 3 / 4 } else { second }
      if excess > 2 { lines.push("{start} is {excess}.00 mm too long") }
      if excess < -2 { lines.push("{start} is {-excess}.00 mm too short") }

      reach = @stretched(seam.first, size)
      if seam.is_band and second - reach > 2 {
        lines.push("{start} only stretches to {reach}.00 mm, and has to reach {second}.00 mm")
      }
    }
  }

  lines
}

fn Model.opening_lines(self) -> List<Text> {
  var lines = List<Text>()
  for at, opening in @openings {
    for size, size_name in size_names {
      reach = @held_by(opening).map(edge => @stretched(edge, size)).min() else continue
      missing = opening.needs[size] - reach
      if missing > 0 {
        lines.push("opening o{at}, size {size_name}: it's {missing}.00 mm too tight")
      }
    }
  }

  lines
}

// How far a size is below the largest of those up to it.
fn loss(size: Int, amount_in: fn(Int) -> Int) -> Int {
  var largest = 0
  for smaller in 0..=size { largest = max(largest, amount_in(smaller)) }
  largest - amount_in(size)
}

fn Model.shrink_lines(self, piece: Index, size: Int) -> List<Text> {
  var lines = List<Text>()
  for edge in all_edges() {
    lost = loss(size, other => @length(edge, other))
    if edge.piece == piece and lost > 0 and not @may_shrink.has(edge) {
      lines.push("edge {edge.name()}, size {size_names[size]}: it's {lost}.00 mm shorter")
    }
  }

  (north, east) = (Edge { piece, side: :north }, Edge { piece, side: :east })
  lost = loss(size, other => @length(north, other) * @length(east, other))
  allowed = (@length(north, size) + @length(east, size)) / 2
  if lines.is_empty() and lost > allowed and not @pieces[piece].may_shrink {
    lines.push("piece {piece_names[piece]}, size {size_names[size]}: its area is {lost} square mm")
  }

  lines
}

fn report_on(source: Str) -> Text {
  garment = reader.read_garment(source)
  check.report(garment, check.findings(garment))
}

test "every fault of a whole garment is reported, once and in order" (model: Model) {
  var expected = model.edge_lines() + model.seam_lines() + model.opening_lines()
  for piece in 0..3 {
    for size in 0..3 { expected.append(model.shrink_lines(piece, size)) }
  }

  expected.push(if expected.is_empty() { "No faults" } else { "{expected.size} fault" })
  lines = report_on(model.source()).lines()
  expect lines.size == expected.size
  for at, start in expected { expect lines[at].first_bytes(start.size) == start }
}
