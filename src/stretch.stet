// How far edges can be pulled, and whether that's far enough.
import ./ease { share_of }
import ./garment { Fabric, Garment, Measured, Opening, OpeningPart, Seam, Step }
import ./units { Amount, Length, Percent }

fn stretched_edge(edge: Measured, fabric: Fabric) -> Length {
  // No edge gets more stretch than its fabric has in its best direction.
  claim if 0 <= edge.with_grain <= edge.length {
    edge.length <= result
      and (result - edge.length).units * 10_000
        <= edge.length.units * max(fabric.along, fabric.across).units
  }

  edge.length
    + share_of(edge.with_grain, fabric.along)
    + share_of(edge.length - edge.with_grain, fabric.across)
}

pub fn stretched(garment: Garment, steps: [Step], size: Int) -> Length {
  steps.sum(step => stretched_edge(garment.measured(step, size), garment.piece_of(step).fabric))
}

// Whether a side that's to be stretched onto the other won't go that far.
pub fn is_overstretched(garment: Garment, seam: Seam, size: Int) -> Bool {
  seam.ease is :stretch(_)
    and stretched(garment, seam.first, size) + seam.tolerance < garment.length(seam.second, size)
}

// The most that stitching lets a sewn length be pulled to.
fn held_by(stitching: Percent?, sewn: Length, fabric_reach: Length) -> Length {
  if stitching is some(most) {
    min(fabric_reach, sewn + share_of(sewn, most))
  } else {
    fabric_reach
  }
}

fn part_reach(garment: Garment, part: OpeningPart, stitching: Percent?, size: Int) -> Length {
  // A seam opens no further than either of its sides.
  claim if part is :seam(index) {
    result <= stretched(garment, garment.seams[index].first, size)
      and result <= stretched(garment, garment.seams[index].second, size)
  }

  match part {
    :edge(index) => {
      edge = garment.edges[index]
      fabric_reach = stretched_edge(edge.by_size[size], garment.pieces[edge.piece].fabric)
      held_by(stitching, edge.by_size[size].length, fabric_reach)
    }
    :seam(index) => {
      seam = garment.seams[index]
      tighter = min(stretched(garment, seam.first, size), stretched(garment, seam.second, size))
      held_by(stitching, garment.length(seam.second, size), tighter)
    }
  }
}

// The length round an opening that's pulled as far as it will go.
pub fn reach(garment: Garment, opening: Opening, size: Int) -> Length {
  listed = opening.parts.sum(part => part_reach(garment, part, opening.stitching, size))
  if opening.is_doubled { listed * 2 } else { listed }
}

// How far an opening falls short. There's no tolerance, since a head either fits or doesn't.
pub fn shortfall(garment: Garment, opening: Opening, size: Int) -> Length? {
  claim (result is none) == (reach(garment, opening, size) >= opening.needs_by_size[size])

  missing = opening.needs_by_size[size] - reach(garment, opening, size)
  if missing > 0 { missing } else { none }
}
