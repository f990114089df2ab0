import math { pi }

fn line_of(pairs: [(F64, F64)]) -> List<Vector> { pairs.map(((x, y)) => vec2(x, y)) }

fn rounded(values: [F64]) -> List<Text> { values.map(value => value.to_fixed(2)) }

// A quarter turn to the left about the origin, with a straight 100 mm before and after it.
fn bend(radius: F64, parts: Int) -> List<Vector> {
  arc = List.filled_by(parts + 1, index => {
    angle = pi / 2.0 * F64(index) / F64(parts)
    vec2(angle.cos(), angle.sin()).scale(radius)
  })

  line_of([(radius, -100.0)]) + arc + line_of([(-100.0, radius)])
}

test "a line is shorter inside a corner, and longer outside" {
  corner = line_of([(0.0, 0.0), (30.0, 0.0), (100.0, 0.0), (100.0, 50.0)])
  expect rounded(offset(corner, 10.0).landings) == ["0.00", "30.00", "90.00", "130.00"]
  expect rounded(offset(corner, -10.0).landings) == ["0.00", "30.00", "110.00", "170.00"]
  expect rounded(offset(corner, 0.0).landings) == ["0.00", "30.00", "100.00", "150.00"]
}

test "a curve's radius changes by the shift" {
  shift = each(-25.0, -10.0, 10.0, 49.0)
  length = offset(bend(50.0, 200), shift).track.length()
  expect (length - (200.0 + (50.0 - shift) * pi / 2.0)).abs() < 0.01
}

test "a clipped or tightly rounded corner becomes a sharp one" {
  moved = offset(bend(4.0, each(1, 2, 7, 90)), 10.0)
  expect rounded(moved.track.distances) == ["0.00", "94.00", "188.00"]
  expect rounded(moved.landings[1..3]) == ["94.00", "94.00"]
}

test "a small bump leaves no trace" {
  bump = line_of([(0.0, 0.0), (48.0, 0.0), (50.0, -4.0), (52.0, 0.0), (100.0, 0.0)])
  expect offset(bump, 10.0).track.length().to_fixed(2) == "100.00"

  // Its two walls drop out together, and neither is left as a segment of no length.
  expect offset(bump, 10.0).track.headings.all(heading => heading == vec2(1.0, 0.0))
}

test "a line keeps one segment, even if its last two run out together" {
  corner = line_of([(300.0, -10.0), (300.0, -40.0), (330.0, -40.0)])
  expect offset(corner, 40.0).track.headings.size == 1
}

test "a tab that's narrower than both allowances has no line" {
  tab = line_of([(0.0, 0.0), (100.0, 0.0), (100.0, 15.0), (0.0, 15.0)])
  expect offset(tab, 10.0) fails DoublesBack { .. }
}

test "a track carries straight on past its ends" {
  track = offset(line_of([(0.0, 0.0), (100.0, 0.0), (100.0, 50.0)]), 10.0).track
  expect track.point_at(-5.0) == vec2(-5.0, 10.0)
  expect track.point_at(135.0) == vec2(90.0, 55.0)
  expect track.stops(-5.0, 135.0) == [-5.0, 90.0, 135.0]
}
