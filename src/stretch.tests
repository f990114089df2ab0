import ./reader

// The ways that 20 mm of an edge can run, which is too far to make a nick. The grain is along y.
table Slope | x: Int | y: Int {
  falling   | 12     | -16
  dipping   | 16     | -12
  level     | 20     | 0
  rising    | 16     | 12
  steep     | 12     | 16
  upright   | 0      | 20
}

// Stretch comes in steps of 25%, so that the model's figures are exact.
type Quarters = Int where 0 <= it <= 4

// A piece whose edge from a to b is made of cells. It's listed from b if it's turned, and its
// mirror image is measured the other way round.
data Side {
  cells: [Slope; 8],
  along: Quarters,
  across: Quarters,
  is_turned: Bool,
  is_mirrored: Bool,
}

// A scale of 2 draws it twice as large, to be gathered.
fn Side.source(self, name: Str, scale: Int) -> Text {
  right = if @is_mirrored { -1 } else { 1 }
  var x = 0, y = 0, points = "a=0,0"
  for at, cell in @cells {
    x += cell.x * scale * right
    y += cell.y * scale
    if at == 7 { points += " b={x},{y}" } else if @cells[at + 1] != cell { points += " {x},{y}" }
  }

  "fabric {name} along {25 * @along}% across {25 * @across}%\npiece {name} {name} allowance 0\n"
    + "outline {name} M {points} {600 * right},{y} c={600 * right},600 {-50 * right},600 {-50 * right},0\n"
}

fn Side.path(self, name: Str) -> Text {
  if @is_turned { "{name}:b-a" } else { "{name}:a-b" }
}

// How far a cell stretches, in hundredths of a millimetre. `at` counts from the path's start.
fn Side.cell_reach(self, at: Int) -> Int {
  cell = @cells[if @is_turned { 7 - at } else { at }]
  2000 + 5 * (cell.y * cell.y * @along + cell.x * cell.x * @across) / 4
}

test "an opening reaches as far as the tightest layer lets each of its cells go" (
  first: Side,
  second: Side,
  stitching: Quarters?,
  is_sewn: Bool,
  is_gathered: Bool,
) {
  scale = if is_gathered { 2 } else { 1 }
  var source = "sizes M\n" + first.source("p", scale) + second.source("q", 1) + "opening o needs 1"
  if stitching is some(most) { source += " stitching {25 * most}%" }
  source += if is_sewn {
    " around s\nseam s {first.path("p")} to {second.path("q")} gather {100 * (scale - 1)}%"
  } else {
    " around {second.path("q")}"
  }

  var expected = 0
  for at in 0..8 {
    var tightest = second.cell_reach(at)
    if is_sewn { tightest = min(tightest, scale * first.cell_reach(at)) }
    if stitching is some(most) { tightest = min(tightest, 2000 + 500 * most) }
    expected += tightest
  }

  garment = reader.read_garment(source)
  expect reach(garment, garment.openings[0], 0) == Length.units(expected)
}
