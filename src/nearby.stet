// Finds the points in a list that are at a given place, without looking at them all.
import ./plane
import ./units { Coordinate, Point }

// An export's points are at the same place if they're this many millimetres apart or less. That
// includes exactly 0.2 mm, unlike the sewing line's `min_point_gap`. So two polylines may join
// across a gap that's then measured as a segment.
const max_repeat_gap: Coordinate = 0.2

pub fn coincide(a: Point, b: Point) -> Bool { plane.is_within(a, b, max_repeat_gap) }

// Five times the distance along a slanted axis. Outlines are full of level and upright lines, whose
// points would all be at the same distance along x or y.
fn position(point: Point) -> Int { 4 * point.x.units + 3 * point.y.units }

pub data Entry { index: Int, point: Point }

// The entries are in order of position.
pub type Nearby { entries: List<Entry> }

pub fn Nearby.of(points: [Point]) -> Nearby {
  var entries = List.filled_by(points.size, index => Entry { index, point: points[index] })
  entries.sort_by_int(entry => position(entry.point))
  Nearby { entries }
}

// The points that coincide with a place, from the nearest.
pub fn Nearby.at(self, place: Point) -> List<Entry> {
  margin = 5 * max_repeat_gap.units
  (low, high) = (position(place) - margin, position(place) + margin)
  start = @entries.partition_point(entry => position(entry.point) < low)
  end = @entries.partition_point(entry => position(entry.point) <= high)
  @entries[start..end]
    .filter(entry => coincide(entry.point, place))
    .sorted_by(entry => plane.squared_gap(entry.point, place))
}

type Tenths = Int where -4 <= it <= 4

test "it finds what a search of every point finds" (grid: List<(Tenths, Tenths)>) {
  points = grid.map(((x, y)) => Point { x: Coordinate.units(40 * x), y: Coordinate.units(40 * y) })
  for place in points {
    expect Nearby.of(points).at(place).map(entry => entry.point).sorted()
      == points.filter(point => coincide(point, place)).sorted()
  }
}
