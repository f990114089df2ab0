import vectors { vec2 }
import ./exports {
  block, export, grain, light_polyline, padded, points, polyline, text, unnamed_block,
}

fn names_in(source: [u8]) -> List<Text> {
  read_blocks("x.dxf", source).map(found => "{found.piece} {found.size}")
}

fn mistake_in(source: [u8]) -> Text {
  _ = read_blocks("x.dxf", source) catch e { return "{e.file else "no file"}: {e}" }
  "none"
}

fn two_blocks() -> Text {
  export(block("Tee Front", "X-L", polyline("0,0 9,0 0,9")) + block("BACK", "2"))
}

test "each block with a name is a piece in a size" {
  source = each(
    two_blocks(),
    padded(two_blocks()),
    "\u{feff}999\nA comment\n0\nSECTION\n2\nHEADER\n9\n$ACADVER\n1\nAC1009\n0\nENDSEC\n{two_blocks()}",
    two_blocks().replace("Piece Name: ", "PIECE NAME:").replace("Size:", " size : "),
    two_blocks() + "\n\u{1a}",
    Text(two_blocks().trim()),
  )
  expect names_in(source) == ["Tee_Front X_L", "BACK 2"]
}

test "a block with no name and no cut edge is ignored, and so are other texts" {
  logo = unnamed_block(text("Size: 3") + polyline("0,0 9,0 0,9", layer: 8))
  piece = block("a", "M", text("Sample Size: S") + text("Size: m") + text("Size"))
  expect names_in(export(logo + piece)) == ["a M"]
}

test "a text that isn't UTF-8 is Latin-1" {
  source = export(block("R?CKEN", "M", text("Annotation: ?")) + block("Ärmel", "M"))
  expect names_in(source.bytes.replace("?", [0xdc])) == ["RÜCKEN M", "Ärmel M"]
}

test "a block's units are those of its export" {
  (given, units) = each(("METRIC", Units.metric), ("ENGLISH", :english), ("English", :english))
  expect read_blocks("x.dxf", export(block("a", "M"), given))[0].units == units
}

test "an export that's cut short anywhere is refused" {
  whole = two_blocks()
  for end in 0..whole.size - 1 {
    expect mistake_in(whole.bytes[..end]).starts_with("x.dxf: line")
  }

  expect mistake_in("0\nSECTION\n2\nBLOCKS\n") == "x.dxf: line 4: it's cut short, before its EOF"
}

test "an export that's malformed is refused at its line" {
  whole = export(block("a", "M"))
  (source, line, problem) = each(
    (Text("sizes S M\n"), 1, "expected a DXF text file's group code"),
    (Text("8\n1\n"), 2, "expected a SECTION"),
    (block("a", "M"), 2, "expected a SECTION"),
    (whole.replace_first("0\nENDBLK\n", ""), 6, "a BLOCK has no ENDBLK"),
    (whole.replace_first("\nBLOCK\n", "\nBLOK\n"), 54, "an ENDBLK has no BLOCK"),
    (whole.replace_first("0\nENDSEC\n", ""), 2, "a SECTION has no ENDSEC"),
    (whole + whole, 124, "there's a block after its EOF"),
    (whole.replace("Quantity: 1", "Size: L"), 42, "a block's `Size` is both M and L"),
    (
      whole.replace("Sample Size: S", "Units: ENGLISH"),
      110,
      "its units are both METRIC and ENGLISH",
    ),
  )
  expect mistake_in(source) == "x.dxf: line {line}: it's malformed: {problem}"
}

test "an export needs units, and a piece needs a name and a size" {
  expect mistake_in(export(block("a", "M"), "CM"))
    == "x.dxf: it has no `Units: METRIC` or `Units: ENGLISH` text"
  expect mistake_in(export(block("a", ""))) == "x.dxf: line 6: a block of a has no `Size:` text"
  expect mistake_in(export(unnamed_block(light_polyline("0,0 9,0 0,9"))))
    == "x.dxf: line 6: a block has a cut edge, but no `Piece Name:` text"
  expect mistake_in(export(block("", "M", polyline("0,0 9,0 0,9"))))
    == "x.dxf: line 6: a block in size M has a cut edge, but no `Piece Name:` text"
}

// The first of them is on line 54.
fn with_figures(contents: Str) -> Text { export(block("a", "M", contents)) }

fn figures_in(contents: Str) -> Figures { read_blocks("x.dxf", with_figures(contents))[0].figures }

test "both kinds of polyline are read, open or closed" {
  (vertices, is_closed) = ("0,0 9.5,-1e1 .5,9.", each(false, true))
  drawn = each(polyline(vertices, is_closed), light_polyline(vertices, is_closed))
  expect figures_in(drawn).polylines == [
    figures.Polyline {
      line: 54,
      vertices: [vec2(0.0, 0.0), vec2(9.5, -10.0), vec2(0.5, 9.0)],
      is_closed,
    },
  ]
}

test "only the lowest bit of a polyline's flags says that it's closed" {
  (flags, is_closed) = each((128, false), (129, true))
  drawn = light_polyline("0,0 9,0 0,9").replace("70\n1\n", "70\n{flags}\n")
  expect figures_in(drawn).polylines[0].is_closed == is_closed
}

test "a bulge is an arc, unless it's zero" {
  (drawn, line) = each((polyline("0,0 9,7 0,9"), 78), (light_polyline("0,0 9,7 0,9"), 70))
  expect figures_in(drawn.replace("20\n7\n", "20\n7\n42\n-0.5\n")).arc_line == line
  expect figures_in(drawn.replace("20\n7\n", "20\n7\n42\n0.0\n")).arc_line is none
}

test "each layer has its own meaning" {
  layer = each(0..90)
  found = figures_in(
    points(layer, "1,2")
      + polyline("0,0 9,0", layer: layer)
      + grain("1,2", "3,4").replace("8\n7", "8\n{layer}")
  )
  expect found.polylines.size == if layer == 1 { 1 } else { 0 }
  expect found.turn_marks.size == if layer == 2 { 1 } else { 0 }
  expect found.notches.size == if [4, 80, 81, 82, 83].has(layer) { 1 } else { 0 }
  expect found.grain_lines.size == if layer == 7 { 1 } else { 0 }
}

test "what's on a layer with no meaning isn't even read" {
  ignored = points(3, "x,y") + polyline("0,0 x,y", layer: 14).replace("0\nSEQEND\n", "")
  expect figures_in(ignored) == Figures {}
}

test "a malformed figure is refused with its piece and size" {
  (drawn, line, problem) = each(
    (points(2, "1,2x"), 60, "expected a number"),
    (points(4, "nan,2"), 58, "expected a number"),
    (polyline("0,0 1e999,0"), 74, "expected a number"),
    (polyline("0,0").replace("70\n1", "70\nyes"), 60, "expected a whole number"),
    (grain("1,2", "3"), 54, "a coordinate is missing"),
    (polyline("0,0 9"), 70, "a coordinate is missing"),
    (light_polyline("0,0 9 0,9"), 54, "a coordinate is missing"),
    (
      light_polyline("0,0 9,0").replace("90\n2", "90\n3"),
      54,
      "an LWPOLYLINE has 2 vertices, but says 3",
    ),
    (polyline("0,0").replace("0\nSEQEND\n", ""), 54, "a POLYLINE has no SEQEND"),
    (polyline("0,0 9,0").replace_first("VERTEX", "VORTEX"), 54, "a POLYLINE has no SEQEND"),
    (polyline("0,0").replace("POLYLINE", "POLY"), 62, "a VERTEX has no POLYLINE"),
  )
  expect mistake_in(with_figures(drawn))
    == "x.dxf: line {line}: a in size M: it's malformed: {problem}"
}
