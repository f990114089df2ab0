// How far edges can be pulled, and whether that's far enough.
import ./ease { share_of }
import ./garment { Edge, Fabric, Garment, Measured, Opening, OpeningPart, Seam, Step }
import ./layers { Strip }
import ./units { Amount, Length, Percent }

fn stretched_edge(edge: Measured, fabric: Fabric) -> Length {
  // No edge gets more stretch than its fabric has in its best direction.
  claim if 0 <= edge.with_grain <= edge.length {
    edge.length <= result
      and (result - edge.length).units * 10_000
        <= edge.length.units * max(fabric.along, fabric.across).units
  }

  edge.length
    + share_of(edge.with_grain, fabric.along)
    + share_of(edge.length - edge.with_grain, fabric.across)
}

// Whether `reach` is no more than an edge gets from its own piece's fabric, in its best direction.
spec fn keeps_to_own_fabric(garment: Garment, edge: Edge, size: Int, reach: Length) -> Bool {
  measured = edge.by_size.get(size) else return false
  fabric = garment.pieces.get(edge.piece)?.fabric else return false
  if 0 <= measured.with_grain <= measured.length {
    (reach.units - measured.length.units) * 10_000
      <= measured.length.units * max(fabric.along, fabric.across).units
  }
}

fn strips(garment: Garment, steps: [Step], size: Int) -> List<Strip> {
  claim result.size == steps.size
  claim every index, strip in result {
    keeps_to_own_fabric(garment, garment.edges[steps[index].edge], size, strip.reach)
  }

  steps.map(step => {
    edge = garment.measured(step, size)
    Strip { length: edge.length, reach: stretched_edge(edge, garment.piece_of(step).fabric) }
  })
}

pub fn stretched(garment: Garment, steps: [Step], size: Int) -> Length {
  strips(garment, steps, size).sum(strip => strip.reach)
}

// Whether a side that's to be stretched onto the other won't go that far.
pub fn is_overstretched(garment: Garment, seam: Seam, size: Int) -> Bool {
  seam.ease is :stretch(_)
    and stretched(garment, seam.first, size) + seam.tolerance < garment.length(seam.second, size)
}

// The most that stitching lets a sewn length be pulled to.
fn stitches_reach(sewn: Length, stitching: Percent) -> Length { sewn + share_of(sewn, stitching) }

fn edge_reach(garment: Garment, edge: Edge, stitching: Percent?, size: Int) -> Length {
  fabric_reach = stretched_edge(edge.by_size[size], garment.pieces[edge.piece].fabric)
  most = stitching else return fabric_reach
  min(fabric_reach, stitches_reach(edge.by_size[size].length, most))
}

fn seam_reach(garment: Garment, seam: Seam, stitching: Percent?, size: Int) -> Length {
  sewn = garment.length(seam.second, size)
  var sewn_together: List<List<Strip>> = [
    strips(garment, seam.first, size),
    strips(garment, seam.second, size),
  ]
  if stitching is some(most) {
    sewn_together.push([Strip { length: sewn, reach: stitches_reach(sewn, most) }])
  }

  layers.reach_together(sewn_together, sewn)
}

fn part_reach(garment: Garment, part: OpeningPart, stitching: Percent?, size: Int) -> Length {
  claim if part is :edge(index) {
    keeps_to_own_fabric(garment, garment.edges[index], size, result)
  }

  // A seam opens no further than either of its sides.
  claim if part is :seam(index)
      and stretched(garment, garment.seams[index].first, size) returns side {
    result <= side
  }

  claim if part is :seam(index)
      and stretched(garment, garment.seams[index].second, size) returns side {
    result <= side
  }

  match part {
    :edge(index) => edge_reach(garment, garment.edges[index], stitching, size)
    :seam(index) => seam_reach(garment, garment.seams[index], stitching, size)
  }
}

// The length round an opening that's pulled as far as it will go.
pub fn reach(garment: Garment, opening: Opening, size: Int) -> Length {
  listed = opening.parts.sum(part => part_reach(garment, part, opening.stitching, size))
  if opening.is_doubled { listed * 2 } else { listed }
}

// How far an opening falls short. There's no tolerance, since a head either fits or doesn't.
pub fn shortfall(garment: Garment, opening: Opening, size: Int) -> Length? {
  claim (result is none) == (reach(garment, opening, size) >= opening.needs_by_size[size])

  missing = opening.needs_by_size[size] - reach(garment, opening, size)
  if missing > 0 { missing } else { none }
}
