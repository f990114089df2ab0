import math { pi }
import server/scenarios
import ./commands { printed, run_on }
import ./nearby
import ./samples { heading }
import ./sketches { dot }

test "crowded points that were rounded don't lengthen a curve" {
  // This is half a disc of radius 200, on a grid of 0.1 mm. It's sewn at a radius of 190.
  parts = each(600, 1000, 2400, 9000)
  arc = List.filled_by(parts + 1, index => {
    angle = pi * F64(index) / F64(parts)
    name = if index == 0 { "a" } else if index == parts { "b" } else { "" }
    dot((2000.0 * angle.cos()).round() / 10.0, (2000.0 * angle.sin()).round() / 10.0, name)
  })

  expected = rounded(190.0 * (pi - 2.0 * (10.0 / 190.0).asin()))
  expect (lengths(arc + [dot(0.0, 0.0, "c")])[0] - expected).abs() <= 0.2
}

// How many points are left of an edge from 0,0 to 100,0 that has one more between those.
fn points_left(x: F64, y: F64) -> Int {
  points = [dot(0.0, 0.0, "a"), dot(x, y), dot(100.0, 0.0, "b")].map(given => given.drawn())
  cut_line(CutEdge { from: "a", to: "b", points }).smoothed().points.size
}

test "a point is only left out if it's repeated, or crowded and nearly in line" {
  expect points_left(each(0.0, 100.0), 0.199) == 2
  expect points_left(each(0.0, 100.0), 0.201) == 3
  expect points_left(each(1.99, 98.01), each(0.149, -0.149)) == 2
  expect points_left(each(1.99, 98.01), each(0.151, -0.151)) == 3
  expect points_left(each(2.01, 97.99), 0.0) == 3
}

test "a point that's exactly 0.2 mm from a corner is kept, though an export would join the two" {
  expect points_left(0.0, 0.2) == 3
  expect nearby.coincide(dot(0.0, 0.0).drawn().point, dot(0.0, 0.2).drawn().point)
}

test "two identical pieces with crowded points match, whatever their corners' names"
    with scenarios {
  crowded = "2.1,0.1 2.2,0.2 notch=150,7.9"
  input = heading("M", ["p", "q"])
    + "outline p M a=-300,0 b=0,0 {crowded} c=299.6,15.7 d=299.6,700 e=-300,700\n"
    + "outline q M a=-300,0 e=0,0 {crowded} d=299.6,15.7 c=299.6,700 b=-300,700\n"
    + "seam s p:b-c to q:e-d\nfold p:a-b q:a-e\nfinished p:c-d-e-a q:d-c-b-a"
  expect run_on(input) == printed(0, ["No faults in 1 seam and 1 size."])
}
