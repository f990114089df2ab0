// A notch has a place along its edge, and changes nothing else.
import vectors { vec2 }
import ./dxf
import ./exports { block, export, points, polyline }
import ./garment { Garment, Measured }
import ./plane { Vector }
import ./reader
import ./samples { heading }

// All that's measured apart from the notches, or none if the outline is too jagged to be sewn.
fn without_notches(source: Str, blocks: Str = "") -> Garment? {
  var garment = reader.read_garment(source, dxf.read_blocks("x.dxf", export(blocks))) catch e {
    expect e.message.contains("no sewing line")
    return none
  }

  for edit edge in garment.edges {
    edge.by_size = edge.by_size.map(measured => Measured { ..measured, notches: [] })
  }

  garment
}

// A point is this many tenths of a millimetre after the last, and this many hundredths out of line.
data Wobble { gap: Gap, aside: Aside, is_marked: Bool }
type Gap = Int where 1 <= it <= 30
type Aside = Int where -20 <= it <= 20
type Turn = Int where 0 <= it <= 25
type Allowance = Int where 0 <= it <= 25

// The edge from b to c starts with crowded points, at a blunt corner where the allowance may
// change. A length there is at its most sensitive.
data CrowdedEdge { wobbles: [Wobble; 8], turn: Turn, allowance_before: Allowance }

fn CrowdedEdge.places(self) -> List<Vector> {
  onward = vec2(F64(@turn).to_radians().cos(), F64(@turn).to_radians().sin())
  var places = List<Vector>(), along = 0.0
  for wobble in @wobbles {
    along += F64(wobble.gap) / 10.0
    places.push(vec2(along, F64(wobble.aside) / 100.0).rotate(onward))
  }

  places
}

fn CrowdedEdge.statements(self) -> Text {
  heading("M", []) + "piece p knit allowance 10 grain 90\nallowance {@allowance_before} p:a-b\n"
}

fn CrowdedEdge.c(self) -> Text { "300,{300.0 * F64(@turn).to_radians().tan()}" }

test "marking any of an outline's points changes nothing but its notches" (edge: CrowdedEdge) {
  places = edge.places()
  drawn = List.filled_by(places.size, at => {
    "{if edge.wobbles[at].is_marked { "notch=" } else { "" }}{places[at].x},{places[at].y}"
  })

  source = "{edge.statements()}outline p M a=-300,0 b=0,0 {drawn.join(" ")} c={edge.c()} d=300,700 -300,700"
  expect without_notches(source) == without_notches(source.replace("notch=", ""))
}

type Quarters = Int where 0 <= it <= 3

test "nor does an export's notch, on a vertex or between two" (
  edge: CrowdedEdge,
  quarters: Quarters,
) {
  places = edge.places()
  var marks = List<Text>()
  for at in 1..places.size {
    mark = places[at - 1].mix(places[at], F64(quarters) / 4.0)
    if edge.wobbles[at].is_marked { marks.push("{mark.x},{mark.y}") }
  }

  vertices = places.map(place => "{place.x},{place.y}").join(" ")
  outline = polyline("-300,0 0,0 {vertices} {edge.c()} 300,700 -300,700")
    + points(2, "-300,0 0,0 {edge.c()} 300,700")
  source = "{edge.statements()}corners p M a=-300,0 b=0,0 c={edge.c()} d=300,700"
  expect without_notches(source, block("p", "M", outline + points(4, marks.join(" "))))
    == without_notches(source, block("p", "M", outline))
}
