// Gives names to the turn points of an imported outline.
import ./dxf { Block }
import ./outline { Drawn }
import ./plane
import ./ring { Ring }
import ./units { Coordinate, Point }

// How far a name may be from its turn point, in millimetres.
const reach: Coordinate = 10

pub type Problem =
  | out_of_reach(Text)
  | tied_points(Text)
  | shared_point(Text, Text)
  | different_counts(Int, Int)
  | tied_pairings

Problem is Shown {
  fn text(self) -> Text {
    match self {
      :out_of_reach(name) => "there's no turn point within 10 mm of {name}"
      :tied_points(name) => "two turn points are equally near {name}"
      :shared_point(name, other) => "{name} and {other} are on the same turn point"
      :different_counts(leader, own) =>
        "it has {own.with_noun("turn point", "turn points")} against {leader}"
      :tied_pairings => "two ways of pairing their turn points are equally good"
    }
  }
}

spec fn is_only_least(costs: [i128], least: Int) -> Bool {
  0 <= least < costs.size and every at, cost in costs { at == least or costs[least] < cost }
}

// The index of the least cost, or none if there's a tie for it.
fn only_least(costs: [i128]) -> Int? {
  claim if result is some(least) { is_only_least(costs, least) }
  claim if result is none {
    every at in 0..costs.size { not is_only_least(costs, at) }
  }

  least = try costs.find_min_by(cost => cost)
  for at, cost in costs {
    if at != least and cost == costs[least] { return none }
  }

  least
}

spec fn squared_distance(a: Point, b: Point) -> Int {
  (a.x.units - b.x.units) * (a.x.units - b.x.units)
    + (a.y.units - b.y.units) * (a.y.units - b.y.units)
}

// Whether a turn point is within 10 mm of a place, and nearer to it than any other is.
spec fn is_meant(turn_points: [Point], meant: Int, place: Point) -> Bool {
  0 <= meant < turn_points.size
    and squared_distance(turn_points[meant], place) <= 10_000 * 10_000
    and every at, point in turn_points {
      at == meant or squared_distance(turn_points[meant], place) < squared_distance(point, place)
    }
}

fn nearest_turn_point(corner: Drawn, turn_points: [Point]) -> Int {
  claim if succeeds { is_meant(turn_points, result, corner.point) }
  claim if fails {
    every at in 0..turn_points.size { not is_meant(turn_points, at, corner.point) }
  }

  if not turn_points.any(point => plane.is_within(point, corner.point, reach)) {
    fail Problem.out_of_reach(corner.corner)
  }

  only_least(turn_points.map(point => i128(plane.squared_gap(point, corner.point))))
    else fail Problem.tied_points(corner.corner)
}

// Gives a corner's name to the nearest turn point. `names` has an item for each of those.
pub fn place(corner: Drawn, turn_points: [Point], edit names: [Text]) {
  require names.size == turn_points.size

  nearest = nearest_turn_point(corner, turn_points)
  if not names[nearest].is_empty() { fail Problem.shared_point(names[nearest], corner.corner) }
  names[nearest] = corner.corner
}

// The nearest size that has a `corners` statement, and the smaller on a tie.
pub fn leader(has_corners: [Bool], size: Int) -> Int? {
  claim (result is none) == not has_corners.has(true)
  claim if result is some(chosen) {
    has_corners.get(chosen) == true and every other, is_named in has_corners {
      if is_named {
        ((chosen - size).abs(), chosen) <= ((other - size).abs(), other)
      }
    }
  }

  var nearest: Int? = none
  for other, is_named in has_corners {
    if nearest is some(best) and (best - size).abs() <= (other - size).abs() { continue }
    if is_named { nearest = other }
  }

  nearest
}

spec fn sum_of_squares(leading: [Point], following: [Point], shift: Int) -> Int {
  if following.is_empty() { return 0 }
  range_list(0, leading.size)
    .sum(at => squared_distance(leading[at], following[(at + shift).floor_mod(following.size)]))
}

fn pairing_cost(leading: [Point], following: [Point], shift: Int) -> i128 {
  claim result == sum_of_squares(leading, following, shift)

  var cost: i128 = 0
  for at, point in leading {
    cost += plane.squared_gap(point, following[(at + shift) % following.size])
  }

  cost
}

// How many places further on each of the leader's turn points has its partner. Moving a size adds
// the same to every cost, so the two needn't be drawn in the same place.
pub fn pairing(leading: [Point], following: [Point]) -> Int {
  claim if succeeds {
    leading.size == following.size
      and 0 <= result < leading.size
      and every other in 0..leading.size {
        other == result
          or sum_of_squares(leading, following, result) < sum_of_squares(leading, following, other)
      }
  }

  if leading.size != following.size { fail Problem.different_counts(leading.size, following.size) }
  only_least(List.filled_by(leading.size, shift => pairing_cost(leading, following, shift)))
    else fail Problem.tied_pairings
}

// One block that's badly drawn mustn't keep the others from being listed, since it may be skipped.
fn statement_for(block: Block) -> Text {
  var line = "corners {block.piece} {block.size}"
  cut_edge = Ring.of(block) catch mistake { return "{line}  # {mistake}\n" }
  for at, index in cut_edge.turn_points(block) {
    line.add(" p{at + 1}={plane.point_text(cut_edge.points[index])}")
  }

  line + "\n"
}

// A `corners` statement for each block, to copy and rename.
pub fn statements(blocks: [Block]) -> Text { blocks.map(block => statement_for(block)).join("") }
