fn ring_of(pairs: [(Coordinate, Coordinate)]) -> List<Point> {
  pairs.map(((x, y)) => Point { x, y })
}

test "an area's sign gives the ring's direction" {
  ring = ring_of([(1, 1), (5, 1), (5, 4), (1, 4)]).map(point => vector_of(point))
  expect signed_area(ring) == 12.0
  expect signed_area(ring.reversed()) == -12.0
}

test "a crossing is given as a distance along each segment" {
  level = [Segment { from: vec2(0.0, 0.0), to: vec2(10.0, 0.0) }]
  others = [
    Segment { from: vec2(11.0, -1.0), to: vec2(11.0, 1.0) },
    Segment { from: vec2(0.0, 0.0), to: vec2(5.0, 0.0) },
    Segment { from: vec2(10.0, -2.0), to: vec2(10.0, 0.0) },
  ]
  expect crossings(level, others)
    == [Crossing { first: 0, first_along: 10.0, second: 2, second_along: 2.0 }]
}

test "a ring may not cross, touch or retrace itself" {
  expect self_contact(ring_of([(0, 0), (2, 0), (4, 0), (6, 0), (6, 4), (0, 4)])) is none
  expect self_contact(ring_of([(0, 0), (4, 4), (4, 0), (0, 4)])) is not none
  expect self_contact(ring_of([(0, 0), (4, 0), (4, 4), (2, 0), (0, 4)])) is not none
  expect self_contact(ring_of([(0, 0), (6, 0), (4, 0), (4, 4)])) is not none
}

test "a touch is found wherever the ring starts" {
  var ring = ring_of([(0, 0), (4, 0), (4, 4), (2, 0), (0, 4)])
  ring.rotate_left(each(0..5))
  expect self_contact(ring) is not none
}

test "a point beyond a segment's end is measured from that end" {
  level = Segment { from: vec2(0.0, 0.0), to: vec2(10.0, 0.0) }
  expect level.distance_to(vec2(6.0, each(4.0, -4.0))) == 4.0
  expect level.distance_to(vec2(each(-3.0, 13.0), 4.0)) == 5.0
}

test "the sweep misses no contact" (pairs: List<(u8, u8)>) {
  var ring = pairs.map(((x, y)) => Point { x: Thousandths(x % 8), y: Thousandths(y % 8) })
  ring.truncate(7)
  n = ring.size
  var has_contact = false
  for i in 0..n {
    for j in i + 2..n {
      if (j + 1) % n != i and touches(ring[i], ring[i + 1], ring[j], ring[(j + 1) % n]) {
        has_contact = true
      }
    }
  }

  expect (self_contact(ring) is not none) == has_contact
}
