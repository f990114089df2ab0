// What's drawn in one block of an export, in the export's own units. AAMA gives each layer a
// meaning.
import vectors { vec2 }
import ./entities { Entity, Group, malformed }
import ./plane { Segment, Vector }

pub data Polyline { line: Int, vertices: List<Vector>, is_closed: Bool }
pub data Notch { line: Int, at: Vector }
pub data GrainLine { line: Int, segment: Segment }

// The polylines make up the cut edge, and `arc_line` is where it first has a bulge.
pub data Figures {
  polylines: List<Polyline> = [],
  arc_line: Int? = none,
  turn_marks: List<Vector> = [],
  notches: List<Notch> = [],
  grain_lines: List<GrainLine> = [],
}

type Layer = cut_edge | turn_points | notches | grain | other

table layer_numbered(number: Int) -> Layer {
  1            => :cut_edge
  2            => :turn_points
  4 or 80..=83 => :notches
  7            => :grain
  else         => :other
}

const layer_code = 8
const x_code = 10
const end_x_code = 11
const y_code = 20
const end_y_code = 21
const bulge_code = 42
const flags_code = 70
const count_code = 90

fn layer_of(entity: Entity) -> Layer {
  layer_numbered(entity.group(layer_code)?.value.to_int() else return :other)
}

pub fn is_cut_edge(entity: Entity) -> Bool {
  entity.kind is some(:polyline | :lwpolyline) and layer_of(entity) is :cut_edge
}

fn number(group: Group) -> F64 {
  group.value.to_float() else fail malformed(group.line, "expected a number")
}

fn whole_number(group: Group) -> Int {
  group.value.to_int() else fail malformed(group.line, "expected a whole number")
}

const missing_coordinate = "a coordinate is missing"

fn coordinate(entity: Entity, code: Int) -> F64 {
  number(entity.group(code) else fail malformed(entity.line, missing_coordinate))
}

fn place_of(entity: Entity) -> Vector {
  vec2(coordinate(entity, x_code), coordinate(entity, y_code))
}

fn end_of(line: Entity) -> Vector {
  vec2(coordinate(line, end_x_code), coordinate(line, end_y_code))
}

// An LWPOLYLINE holds its own vertices.
fn vertices_in(entity: Entity) -> List<Vector> {
  xs = entity.groups.filter(group => group.code == x_code)
  ys = entity.groups.filter(group => group.code == y_code)
  if xs.size != ys.size { fail malformed(entity.line, missing_coordinate) }
  if entity.group(count_code) is some(group) {
    count = whole_number(group)
    if count != xs.size {
      fail malformed(entity.line, "an LWPOLYLINE has {xs.size} vertices, but says {count}")
    }
  }

  List.filled_by(xs.size, at => vec2(number(xs[at]), number(ys[at])))
}

fn Figures.note_arcs(edit self, entity: Entity) {
  for group in entity.groups {
    if group.code == bulge_code and number(group) != 0.0 { @arc_line = @arc_line else group.line }
  }
}

fn Figures.add_polyline(edit self, entity: Entity, take vertices: List<Vector>) {
  is_closed = entity.group(flags_code) is some(flags) and (whole_number(flags) & 1) == 1
  @polylines.push(Polyline { line: entity.line, vertices, is_closed })
}

// A POLYLINE is followed by its vertices and then a SEQEND. This returns the number of vertices.
fn Figures.read_polyline(edit self, polyline: Entity, following: [Entity]) -> Int {
  count = following.find_where(entity => entity.kind is not some(:vertex)) else following.size
  if not is_cut_edge(polyline) { return count }
  if following.get(count)?.kind is not some(:seqend) {
    fail malformed(polyline.line, "a POLYLINE has no SEQEND")
  }

  for vertex in following[..count] { @note_arcs(vertex) }
  @add_polyline(polyline, following[..count].map(vertex => place_of(vertex)))
  count
}

pub fn Figures.of(contents: [Entity]) -> Figures {
  var found = Figures {}, next = 0
  while contents.get(next) is some(entity) {
    next += 1
    match (entity.kind else continue, layer_of(entity)) {
      (:polyline, _) => next += found.read_polyline(entity, contents[next..])
      (:vertex, _) => fail malformed(entity.line, "a VERTEX has no POLYLINE")
      (:lwpolyline, :cut_edge) => {
        found.note_arcs(entity)
        found.add_polyline(entity, vertices_in(entity))
      }
      (:point, :turn_points) => found.turn_marks.push(place_of(entity))
      (:point, :notches) => found.notches.push(Notch { line: entity.line, at: place_of(entity) })
      (:line, :grain) => {
        segment = Segment { from: place_of(entity), to: end_of(entity) }
        found.grain_lines.push(GrainLine { line: entity.line, segment })
      }
      else => {}
    }
  }

  found
}
