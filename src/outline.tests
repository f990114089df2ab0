import ./check
import ./measurements
import ./reader
import ./samples { TypedOutline, tee, tee_in_parts }
import ./units { Coordinate }

fn at(x: Coordinate, y: Coordinate, corner: Str = "") -> Drawn {
  Drawn { corner, point: Point { x, y } }
}

fn wedge() -> List<Drawn> {
  [at(5, 0), at(9, 0, "tip"), at(0, 9, "top"), at(0, 5), at(0, 0, "heel")]
}

test "edges run from corner to corner, and through the end of the drawing" {
  edges = Outline.of(wedge()).edges()
  expect edges.map(edge => "{edge.from}-{edge.to}") == ["heel-top", "top-tip", "tip-heel"]
  expect edges[2].points == [at(9, 0, "tip"), at(5, 0), at(0, 0, "heel")]
}

test "an outline is the same in either direction, and from any starting point" {
  var drawing = wedge()
  drawing.rotate_left(each(0..5))
  if each(false, true) { drawing.reverse() }
  expect Outline.of(drawing) == Outline.of(wedge())
}

test "corners have to name each edge without doubt" {
  expect Outline.of([]).edges() fails :too_few_corners
  expect Outline.of([at(0, 0, "a"), at(5, 5), at(9, 0, "b")]).edges() fails :too_few_corners
  expect Outline.of(wedge() + [at(1, 0, "tip")]).edges() fails :repeated_corner("tip")
}

// All that's printed for a pattern, with no tolerance, so that the least difference would show.
fn strict_output(source: Str) -> Text {
  garment = reader.read_garment("{source}\ntolerance length 0 notch 0 shrink 0")
  measurements.tables(garment) + check.report(garment, check.findings(garment))
}

test "redrawing outlines in either direction, from any point, changes nothing" (
  redrawings: [(Bool, u8); 12],
) {
  (statements, outlines) = tee_in_parts()
  var redrawn = statements
  for index, typed in outlines {
    (is_reversed, start) = redrawings[index]
    var words = copy typed.points
    if is_reversed { words.reverse() }
    words.rotate_left(Int(start) % words.size)
    redrawn += TypedOutline { ..typed, points: words }.statement()
  }

  expect strict_output(redrawn) == strict_output(tee())
}
