// Gives names to the turn points of an imported outline.
import ./dxf { Block }
import ./outline { Drawn }
import ./plane
import ./ring { Ring }
import ./units { Coordinate, Point }

// How far a name may be from its turn point, in millimetres.
const reach: Coordinate = 10

pub type Problem =
  | out_of_reach(Text)
  | tied_points(Text)
  | shared_point(Text, Text)
  | different_counts(Int, Int)
  | tied_pairings

Problem is Shown {
  fn text(self) -> Text {
    match self {
      :out_of_reach(name) => "there's no turn point within 10 mm of {name}"
      :tied_points(name) => "two turn points are equally near {name}"
      :shared_point(name, other) => "{name} and {other} are on the same turn point"
      :different_counts(leader, own) =>
        "it has {own.with_noun("turn point", "turn points")} against {leader}"
      :tied_pairings => "two ways of pairing their turn points are equally good"
    }
  }
}

// The index of the least cost, or none if there's a tie for it.
fn only_least(costs: [i128]) -> Int? {
  least = try costs.find_min_by(cost => cost)
  for at, cost in costs {
    if at != least and cost == costs[least] { return none }
  }

  least
}

// Gives a corner's name to the nearest turn point. `names` has an item for each of those.
pub fn place(corner: Drawn, turn_points: [Point], edit names: [Text]) {
  require names.size == turn_points.size

  if not turn_points.any(point => plane.is_within(point, corner.point, reach)) {
    fail Problem.out_of_reach(corner.corner)
  }

  nearest = only_least(turn_points.map(point => i128(plane.squared_gap(point, corner.point))))
    else fail Problem.tied_points(corner.corner)
  if not names[nearest].is_empty() { fail Problem.shared_point(names[nearest], corner.corner) }
  names[nearest] = corner.corner
}

// The nearest size that has a `corners` statement, and the smaller on a tie.
pub fn leader(has_corners: [Bool], size: Int) -> Int? {
  var nearest: Int? = none
  for other, is_named in has_corners {
    if nearest is some(best) and (best - size).abs() <= (other - size).abs() { continue }
    if is_named { nearest = other }
  }

  nearest
}

fn pairing_cost(leading: [Point], following: [Point], shift: Int) -> i128 {
  var cost: i128 = 0
  for at, point in leading {
    cost += plane.squared_gap(point, following[(at + shift) % following.size])
  }

  cost
}

// How many places further on each of the leader's turn points has its partner. Moving a size adds
// the same to every cost, so the two needn't be drawn in the same place.
pub fn pairing(leading: [Point], following: [Point]) -> Int {
  if leading.size != following.size { fail Problem.different_counts(leading.size, following.size) }
  only_least(List.filled_by(leading.size, shift => pairing_cost(leading, following, shift)))
    else fail Problem.tied_pairings
}

// One block that's badly drawn mustn't keep the others from being listed, since it may be skipped.
fn statement_for(block: Block) -> Text {
  var line = "corners {block.piece} {block.size}"
  cut_edge = Ring.of(block) catch mistake { return "{line}  # {mistake}\n" }
  for at, index in cut_edge.turn_points(block) {
    line.add(" p{at + 1}={plane.point_text(cut_edge.points[index])}")
  }

  line + "\n"
}

// A `corners` statement for each block, to copy and rename.
pub fn statements(blocks: [Block]) -> Text { blocks.map(block => statement_for(block)).join("") }
