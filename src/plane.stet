// Lines in the plane, in millimetres, and where they cross.
import vectors { Vec2, vec2 }
import ./units { Coordinate, Length, Point, Thousandths }

pub type Vector = Vec2<F64>

pub fn vector_of(point: Point) -> Vector { vec2(F64(point.x), F64(point.y)) }

// The nearest point, or none if that's out of range.
pub fn point_of(vector: Vector) -> Point? {
  x = try Thousandths.from_float(vector.x, :half_even)
  y = try Thousandths.from_float(vector.y, :half_even)
  Point { x: try Coordinate.of(x), y: try Coordinate.of(y) }
}

pub fn distance(a: Vector, b: Vector) -> F64 { (b - a).length() }

// In square millimetres. It's negative if the ring goes clockwise.
pub fn signed_area(ring: [Vector]) -> F64 {
  var doubled = 0.0
  for at in 2..ring.size {
    doubled += (ring[at - 1] - ring[0]).cross(ring[at] - ring[0])
  }

  doubled / 2.0
}

pub data Segment { from: Vector, to: Vector }

pub fn Segment.distance_to_ends(self, point: Vector) -> F64 {
  min(distance(point, @from), distance(point, @to))
}

pub fn Segment.distance_to(self, point: Vector) -> F64 {
  heading = (@to - @from).normalize() else return distance(point, @from)
  is_alongside = 0.0 <= (point - @from).dot(heading) <= distance(@from, @to)
  if is_alongside { heading.cross(point - @from).abs() } else { @distance_to_ends(point) }
}

pub fn Segment.nearest_to(self, point: Vector) -> Vector {
  run = @to - @from
  along = (point - @from).dot(run)
  if along <= 0.0 { return @from }
  if along >= run.length_squared() { @to } else { @from + run.scale(along / run.length_squared()) }
}

// Whether another segment's ends are on opposite sides of this one's line, each by over `margin`.
pub fn Segment.separates_ends_of(self, other: Segment, margin: F64) -> Bool {
  heading = (@to - @from).normalize_or_zero()
  (a, b) = (heading.cross(other.from - @from), heading.cross(other.to - @from))
  min(a, b) < -margin and max(a, b) > margin
}

// Outlines are full of level and upright lines, so a sweep along either axis would meet thousands
// of segments at once.
const sweep_axis = vec2(0.8, 0.6)

// How far past a segment's end a crossing still counts, to make up for rounding.
const slack = 1e-6

// Visits every pair of segments that touch, and some that don't, with the lower index first.
fn each_near_pair(segments: [Segment], visit: fn(Int, Int)) {
  var spans = List<(F64, F64, Int)>()
  for index, segment in segments {
    (a, b) = (segment.from.dot(sweep_axis), segment.to.dot(sweep_axis))
    spans.push((min(a, b) - slack, max(a, b) + slack, index))
  }

  spans.sort_by(span => span.0)
  for at, (_, high, index) in spans {
    for (low, _, other) in spans[at + 1..] {
      if low > high { break }
      visit(min(index, other), max(index, other))
    }
  }
}

// Where two segments cross, as a distance along each. Parallel segments never do.
fn Segment.crossing(self, other: Segment) -> (F64, F64)? {
  heading = try (@to - @from).normalize()
  other_heading = try (other.to - other.from).normalize()
  sine = heading.cross(other_heading)
  if sine.abs() < 1e-9 { return none }

  gap = other.from - @from
  (along, other_along) = (gap.cross(other_heading) / sine, gap.cross(heading) / sine)
  if not (-slack <= along <= distance(@from, @to) + slack) { return none }
  if not (-slack <= other_along <= distance(other.from, other.to) + slack) { return none }
  (along, other_along)
}

pub data Crossing { first: Int, first_along: F64, second: Int, second_along: F64 }

// Each place where a segment of `first` crosses one of `second`: their indexes, and how far along.
pub fn crossings(first: [Segment], second: [Segment]) -> List<Crossing> {
  both = first + second
  var found = List<Crossing>()
  each_near_pair(both, (i, j) => {
    if i < first.size <= j and both[i].crossing(both[j]) is some((first_along, second_along)) {
      found.push(Crossing { first: i, first_along, second: j - first.size, second_along })
    }
  })

  found
}

// 1 if c is to the left of the line from a to b, -1 if it's to the right, and 0 if it's on it.
fn side_of(a: Point, b: Point, c: Point) -> Int {
  ((b.x - a.x).units * (c.y - a.y).units - (b.y - a.y).units * (c.x - a.x).units).sign()
}

// Whether the segment from a to b has any point in common with the one from c to d.
fn touches(a: Point, b: Point, c: Point, d: Point) -> Bool {
  max(a.x, b.x) >= min(c.x, d.x)
    and max(c.x, d.x) >= min(a.x, b.x)
    and max(a.y, b.y) >= min(c.y, d.y)
    and max(c.y, d.y) >= min(a.y, b.y)
    and side_of(a, b, c) * side_of(a, b, d) <= 0
    and side_of(c, d, a) * side_of(c, d, b) <= 0
}

// The start of a segment that touches another, apart from its two neighbours. No two points in a
// row may be the same.
pub fn self_contact(ring: [Point]) -> Point? {
  closed = ring + ring.first_items(1)
  segments = List.filled_by(ring.size, at => {
    Segment { from: vector_of(closed[at]), to: vector_of(closed[at + 1]) }
  })

  var contact: Point? = none
  each_near_pair(segments, (i, j) => {
    are_neighbours = j == i + 1 or j - i == ring.size - 1
    if not are_neighbours and touches(closed[i], closed[i + 1], closed[j], closed[j + 1]) {
      contact = contact else ring[j]
    }
  })

  contact
}

// In square thousandths of a millimetre. It's exact, so limits and ties don't hang on rounding.
pub fn squared_gap(a: Point, b: Point) -> Int {
  (x, y) = ((b.x - a.x).units, (b.y - a.y).units)
  x * x + y * y
}

pub fn is_within(a: Point, b: Point, reach: Coordinate) -> Bool {
  squared_gap(a, b) <= reach.units * reach.units
}

// As it would be typed, to two decimals.
pub fn point_text(point: Point) -> Text {
  [point.x, point.y]
    .map(coordinate => "{Length.from_decimal(coordinate, :half_up) else panic("it's in range")}")
    .join(",")
}
