// How far edges can be pulled, and whether that's far enough.
import ./ease { share_of }
import ./garment { DirectedEdge, Edge, Fabric, Garment, Opening, OpeningPart, Seam }
import ./layers { Strip }
import ./units { Amount, Length, Percent }

fn stretched_line(length: Length, with_grain: Length, fabric: Fabric) -> Length {
  // No line gets more stretch than its fabric has in its best direction.
  claim if 0 <= with_grain <= length {
    length <= result
      and (result - length).units * 10_000 <= length.units * max(fabric.along, fabric.across).units
  }

  length + share_of(with_grain, fabric.along) + share_of(length - with_grain, fabric.across)
}

// Whether `reach` is no more than an edge gets from its own piece's fabric, in its best direction.
spec fn keeps_to_own_fabric(garment: Garment, edge: Edge, size: Int, reach: Length) -> Bool {
  measured = edge.by_size.get(size) else return false
  fabric = garment.pieces.get(edge.piece)?.fabric else return false
  if 0 <= measured.with_grain <= measured.length {
    (reach.units - measured.length.units) * 10_000
      <= measured.length.units * max(fabric.along, fabric.across).units
  }
}

// An edge only stretches evenly from one bend to the next. The strips are differences of running
// totals, so rounding loses nothing.
fn edge_strips(garment: Garment, directed: DirectedEdge, size: Int) -> List<Strip> {
  claim keeps_to_own_fabric(
    garment,
    garment.edges[directed.edge],
    size,
    result.sum(strip => strip.reach),
  )

  (edge, fabric) = (garment.measured(directed, size), garment.piece_of(directed).fabric)
  var found = List<Strip>(), done = Strip { length: 0, reach: 0 }
  for bend in edge.bends_toward(directed.from, directed.to) {
    invariant found.sum(strip => strip.reach) == done.reach

    so_far = Strip { length: bend.at, reach: stretched_line(bend.at, bend.with_grain, fabric) }
    found.push(so_far.after(done))
    done = so_far
  }

  whole = Strip { length: edge.length, reach: stretched_line(edge.length, edge.with_grain, fabric) }
  found.push(whole.after(done))
  found
}

fn strips(garment: Garment, path: [DirectedEdge], size: Int) -> List<Strip> {
  claim result.sum(strip => strip.reach)
    == path.sum(directed => edge_strips(garment, directed, size).sum(strip => strip.reach))

  path.flat_map(directed => edge_strips(garment, directed, size))
}

pub fn stretched(garment: Garment, path: [DirectedEdge], size: Int) -> Length {
  strips(garment, path, size).sum(strip => strip.reach)
}

// Whether a side that's to be stretched onto the other won't go that far.
pub fn is_overstretched(garment: Garment, seam: Seam, size: Int) -> Bool {
  seam.ease is :stretch(_)
    and stretched(garment, seam.first, size) + seam.tolerance < garment.length(seam.second, size)
}

// The layers lie along a line whose length is `sewn`. Any stitching is one more layer.
fn stitched_reach(take fabric: List<List<Strip>>, sewn: Length, stitching: Percent?) -> Length {
  claim every layer in old fabric { result <= layer.sum(strip => strip.reach) }

  if stitching is some(most) {
    fabric.push([Strip { length: sewn, reach: sewn + share_of(sewn, most) }])
  }

  layers.reach_together(fabric, sewn)
}

fn edge_reach(garment: Garment, directed: DirectedEdge, stitching: Percent?, size: Int) -> Length {
  stitched_reach(
    [edge_strips(garment, directed, size)],
    garment.measured(directed, size).length,
    stitching,
  )
}

fn seam_reach(garment: Garment, seam: Seam, stitching: Percent?, size: Int) -> Length {
  sides: List<List<Strip>> = [strips(garment, seam.first, size), strips(garment, seam.second, size)]
  stitched_reach(sides, garment.length(seam.second, size), stitching)
}

fn part_reach(garment: Garment, part: OpeningPart, stitching: Percent?, size: Int) -> Length {
  claim if part is :edge(directed) {
    keeps_to_own_fabric(garment, garment.edges[directed.edge], size, result)
  }

  // A seam opens no further than either of its sides.
  claim if part is :seam(index)
      and stretched(garment, garment.seams[index].first, size) returns side {
    result <= side
  }

  claim if part is :seam(index)
      and stretched(garment, garment.seams[index].second, size) returns side {
    result <= side
  }

  match part {
    :edge(directed) => edge_reach(garment, directed, stitching, size)
    :seam(index) => seam_reach(garment, garment.seams[index], stitching, size)
  }
}

// The length round an opening that's pulled as far as it will go.
pub fn reach(garment: Garment, opening: Opening, size: Int) -> Length {
  listed = opening.parts.sum(part => part_reach(garment, part, opening.stitching, size))
  if opening.is_doubled { listed * 2 } else { listed }
}

// How far an opening falls short. There's no tolerance, since a head either fits or doesn't.
pub fn shortfall(garment: Garment, opening: Opening, size: Int) -> Length? {
  claim (result is none) == (reach(garment, opening, size) >= opening.needs_by_size[size])

  missing = opening.needs_by_size[size] - reach(garment, opening, size)
  if missing > 0 { missing } else { none }
}
