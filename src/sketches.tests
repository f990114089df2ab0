// Draws outlines for the tests, and lays them at any angle.
import vectors { vec2 }
import ./garment { edge_name }
import ./outline { Drawn, Outline }
import ./plane { Vector }
import ./reader
import ./samples { heading }

// The label is empty, `notch`, or a corner's name.
pub data Dot { label: Text, place: Vector }

pub fn dot(x: F64, y: F64, label: Str = "") -> Dot { Dot { label, place: vec2(x, y) } }

pub fn dot_at(place: Vector, label: Str = "") -> Dot { Dot { label, place } }

// The heading that's at this angle from the x axis.
pub fn direction(degrees: F64) -> Vector {
  vec2(degrees.to_radians().cos(), degrees.to_radians().sin())
}

// Where it is once the x axis is turned to this heading, and starts from `origin`.
pub fn Dot.laid(self, heading: Vector, origin: Vector = vec2(0.0, 0.0)) -> Dot {
  dot_at(origin + @place.rotate(heading), @label)
}

// Where it is once the x axis is bent up round this radius, or down if that's negative.
pub fn Dot.bent(self, radius: F64) -> Dot {
  (angle, reach) = (@place.x / radius, radius - @place.y)
  dot(reach * angle.sin(), radius - reach * angle.cos(), @label)
}

pub fn turned(dots: [Dot], degrees: Int) -> List<Dot> {
  dots.map(flat => flat.laid(direction(F64(degrees))))
}

pub fn mirrored_if(is_mirrored: Bool, dots: [Dot]) -> List<Dot> {
  right = if is_mirrored { -1.0 } else { 1.0 }
  dots.map(given => dot(right * given.place.x, given.place.y, given.label))
}

fn Dot.word(self) -> Text {
  point = "{@place.x},{@place.y}"
  if @label.is_empty() { point } else { "{@label}={point}" }
}

// The points of an `outline` statement.
pub fn typed(dots: [Dot]) -> Text { dots.map(given => given.word()).join(" ") }

pub fn Dot.drawn(self) -> Drawn {
  point = plane.point_of(@place) else panic("the tests stay in range")
  if @label == "notch" { Drawn { point, is_notch: true } } else { Drawn { corner: @label, point } }
}

pub fn outline_of(dots: [Dot]) -> Outline { Outline.of(dots.map(given => given.drawn())) }

// How a sketch is put in a file. Its corners are a to e, and each gets a number in front, to change
// their order.
pub data Laying { degrees: u8, is_mirrored: Bool, ranks: [u8; 5] }

fn Laying.name(self, corner: Str) -> Text { "{@ranks[corner[0] - 'a']}{corner}" }

fn Laying.points(self, dots: [Dot]) -> Text {
  var laid = mirrored_if(@is_mirrored, turned(dots, @degrees))
  for edit given in laid {
    if given.label is not "" | "notch" { given.label = @name(given.label) }
  }

  typed(laid)
}

// The lengths of a-b and b-c, and how far each notch is from a.
pub data Side { first: F64, second: F64, notches: List<F64> }

// Measures one side of a seam. `dots` run along the x axis from a, past b, to c, and the piece is
// above them. Its two ends are upright, and have no allowance.
pub fn Laying.side(self, dots: [Dot], first_allowance: Int, second_allowance: Int) -> Side {
  top: List<Dot> = [dot(dots[dots.size - 1].place.x, 600.0, "d"), dot(dots[0].place.x, 600.0, "e")]
  (a, b, c) = (@name("a"), @name("b"), @name("c"))
  garment = reader.read_garment(
    heading("M", [])
      + "piece p knit allowance 0\noutline p M {@points(dots + top)}\n"
      + "allowance {first_allowance} p:{a}-{b}\nallowance {second_allowance} p:{b}-{c}"
  )

  var lengths = List<F64>(), notches = List<F64>()
  for (from, to) in [(a, b), (b, c)] {
    edge = garment.edges.first_where(edge => edge.name == edge_name("p", from, to))
      else panic("each edge is listed")
    notches.append(edge.by_size[0].notches_toward(from, to).map(at => lengths.sum() + F64(at)))
    lengths.push(F64(edge.by_size[0].length))
  }

  Side { first: lengths[0], second: lengths[1], notches }
}

pub fn is_near(found: F64, expected: F64, within_mm: F64) -> Bool {
  (found - expected).abs() <= within_mm
}

// The usual range of allowances, in millimetres. A test that needs another gives it another name.
pub type Allowance = Int where 0 <= it <= 25

// The sizes of a nick, in tenths of a millimetre.
pub type NickHalfWidth = Int where 0 <= it <= 40
pub type NickDepth = Int where 20 <= it <= 100
