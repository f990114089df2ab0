import ./exports { block, export, light_polyline, points, polyline }

// The first figure is on line 54.
fn block_with(contents: Str, given_in: Str = "METRIC") -> Block {
  dxf.read_blocks("x.dxf", export(block("a", "M", contents), given_in))[0]
}

fn listed(found: [Point]) -> Text {
  found.map(point => "{F64(point.x)},{F64(point.y)}").join(" ")
}

// The ring's points, or else why there's none.
fn ring_of(contents: Str, given_in: Str = "METRIC") -> Text {
  ring = Ring.of(block_with(contents, given_in)) catch e { return "{e}" }
  listed(ring.points)
}

fn open(vertices: Str) -> Text { light_polyline(vertices, is_closed: false) }

test "a cut edge goes anticlockwise from its lowest point, in millimetres" {
  expect ring_of(polyline("0,9 9,0 5,0 5,0 0,9")) == "5,0 9,0 0,9"
  expect ring_of(open("0,0 16,0 0,3 0,0"), "ENGLISH") == "0,0 406.4,0 0,76.2"
}

test "polylines' ends join if they're within 0.2 mm" {
  expect ring_of(open("0,0 9,0") + open("0,0 0,9 9.12,0.16")) == "0,0 9,0 9.12,0.16 0,9"
  expect ring_of(open("0,0 9,0") + open("0,0 0,9 9.12,0.161"))
    == "line 70: its cut edge doesn't close at 9.12,0.16"
}

test "a cut edge is one loop" {
  (contents, mistake) = each(
    (Text(), "line 6: it has no cut edge on layer 1"),
    (polyline(""), "line 6: it has no cut edge on layer 1"),
    (open("0,0 9,0 0,9"), "line 54: its cut edge doesn't close at 0.00,9.00"),
    (
      open("0,0 9,0") + open("9,0 0,9 0,0") + open("9,0 20,0"),
      "line 90: its cut edge doesn't close at 20.00,0.00",
    ),
    (
      open("0,0 9,0 0,9 0,0") + open("1,1 2,1 1,2 1,1"),
      "line 54: its cut edge doesn't close into one loop",
    ),
    (
      polyline("0,0 9,0 0,9") + open("0,0 1,1 0,0"),
      "line 54: a closed polyline isn't its whole cut edge",
    ),
    (polyline("0,0 100000.001,0 0,9"), "line 54: its cut edge isn't within 100000 mm of 0"),
  )
  expect ring_of(contents) == mistake
}

// Whether a polyline ends at a vertex, and if so how it's drawn and where it goes in the export.
data Break { is_reversed: Bool, place: u8 }

test "a cut edge is the same in either direction, from any start and in any polylines" (
  breaks: [Break?; 12],
  start: u8,
  is_reversed: Bool,
) {
  // It has a slit at its lowest point, another in its side, and a vertex that's nearly repeated.
  outline = "0,0 1,4 0,0 50,0 50.1,0.1 50,20 45,20 50,20 50,40 30,45 20,30 0,40"
  var vertices = outline.words().map(word => Text(word))
  vertices.rotate_left(Int(start) % 12)
  if is_reversed { vertices.reverse() }
  expect ring_of(polyline(vertices.join(" "))) == outline

  var drawn = List<(u8, Text)>(), strand = [vertices[0]].list()
  for at in 1..=12 {
    strand.push(vertices[at % 12])
    end = breaks[at - 1] else if at == 12 { Break { is_reversed, place: 9 } } else { continue }
    if end.is_reversed { strand.reverse() }
    drawn.push((end.place, open(strand.join(" "))))
    strand = [vertices[at % 12]]
  }

  expect ring_of(drawn.sorted().map(((_, figure)) => figure).join("")) == outline
}

fn turns_of(vertices: Str, marks: Str) -> Text {
  drawn = block_with(polyline(vertices) + points(2, marks))
  ring = Ring.of(drawn)
  listed(ring.turn_points(drawn).map(index => ring.points[index]))
}

test "a turn point is a vertex within 0.2 mm of a mark" {
  expect turns_of("0,0 9,0 9,9 0,9", "0,0 0,0 9.2,0 9,9.201 5,0 1e9,0") == "0,0 9,0"
}

test "turn points are listed from the lowest, which needn't be the lowest vertex" {
  expect turns_of("0,5 3,-9 9,0 9,9 -1,0", "0,5 9,0 9,9 -1,0") == "-1,0 0,5 9,0 9,9"
}

test "a vertex that's nearly repeated is one turn point, where it's nearest its mark" {
  vertices = "0,0 9,0 9.1,0.1 9,9 0,9 0,0.1"
  expect turns_of(vertices, "0,0 9,0 9,9") == "0,0 9,0 9,9"
  expect turns_of(vertices, "0,0.1 9.1,0.1 9,9") == "0,0.1 9.1,0.1 9,9"
}
