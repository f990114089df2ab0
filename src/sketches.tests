// Measures one side of a seam in a piece that's sketched along the x axis, and then laid anyhow.
import vectors { vec2 }
import ./garment { edge_name }
import ./plane { Vector }
import ./reader
import ./samples { heading }

// The label is empty, `notch`, or one of the corners a to e.
pub data Dot { label: Text, place: Vector }

pub fn dot(x: F64, y: F64, label: Str = "") -> Dot { Dot { label, place: vec2(x, y) } }

// Where it is once the x axis is bent up round this radius, or down if that's negative.
pub fn Dot.bent(self, radius: F64) -> Dot {
  (angle, reach) = (@place.x / radius, radius - @place.y)
  dot(reach * angle.sin(), radius - reach * angle.cos(), @label)
}

// How a sketch is put in a file. Each corner's name gets a number in front, to change their order.
pub data Laying { degrees: u8, is_mirrored: Bool, ranks: [u8; 5] }

fn Laying.name(self, corner: Str) -> Text { "{@ranks[corner[0] - 'a']}{corner}" }

fn Laying.word(self, drawn: Dot) -> Text {
  angle = F64(@degrees).to_radians()
  place = drawn.place.rotate(vec2(angle.cos(), angle.sin()))
  point = "{if @is_mirrored { -place.x } else { place.x }},{place.y}"
  match drawn.label {
    "" => point
    "notch" => "notch={point}"
    else => "{@name(drawn.label)}={point}"
  }
}

// The lengths of a-b and b-c, and how far each notch is from a.
pub data Side { first: F64, second: F64, notches: List<F64> }

// `dots` run from a, past b, to c, and the piece is above them. Its two ends are upright, and have
// no allowance.
pub fn Laying.side(self, dots: [Dot], first_allowance: Int, second_allowance: Int) -> Side {
  top: List<Dot> = [dot(dots[dots.size - 1].place.x, 600.0, "d"), dot(dots[0].place.x, 600.0, "e")]
  (a, b, c) = (@name("a"), @name("b"), @name("c"))
  garment = reader.read_garment(
    heading("M", [])
      + "piece p knit allowance 0\noutline p M {(dots + top).map(drawn => @word(drawn)).join(" ")}\n"
      + "allowance {first_allowance} p:{a}-{b}\nallowance {second_allowance} p:{b}-{c}"
  )

  var lengths = List<F64>(), notches = List<F64>()
  for (from, to) in [(a, b), (b, c)] {
    edge = garment.edges.first_where(edge => edge.name == edge_name("p", from, to))
      else panic("each edge is listed")
    notches.append(edge.by_size[0].notches_toward(from, to).map(at => lengths.sum() + F64(at)))
    lengths.push(F64(edge.by_size[0].length))
  }

  Side { first: lengths[0], second: lengths[1], notches }
}

pub fn is_near(found: F64, expected: F64, within_mm: F64) -> Bool {
  (found - expected).abs() <= within_mm
}
