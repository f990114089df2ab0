// Finds an opening that goes round one piece in two places, and so may count the way round twice.
import graph { UnionFind }
import ./garment { DirectedEdge, Garment, OpeningPart, Seam }
import ./notches

data Corner { piece: Int, name: Text }

fn start_of(garment: Garment, directed: DirectedEdge) -> Corner {
  Corner { piece: garment.edges[directed.edge].piece, name: directed.from }
}

fn end_of(garment: Garment, directed: DirectedEdge) -> Corner {
  Corner { piece: garment.edges[directed.edge].piece, name: directed.to }
}

// Sets of corners that are linked to each other.
pub type Links { numbers: Map<Corner, Size> = Map(), sets: UnionFind = UnionFind.new() }

// A number that's the same for just those corners that are linked.
fn Links.set_of(edit self, corner: Corner) -> Size {
  unused = @numbers.size
  @sets.find(@numbers.get_or_insert(corner, unused))
}

fn Links.link(edit self, corner: Corner, other: Corner) {
  (set, other_set) = (@set_of(corner), @set_of(other))
  _ = @sets.union(set, other_set)
}

fn Links.sew(edit self, garment: Garment, seam: Seam) {
  (first, second) = (seam.first, seam.second)
  @link(start_of(garment, first[0]), start_of(garment, second[0]))
  @link(end_of(garment, first[first.size - 1]), end_of(garment, second[second.size - 1]))
  for side in [first, second] {
    for at in 1..side.size {
      @link(end_of(garment, side[at - 1]), start_of(garment, side[at]))
    }
  }

  for (directed, opposite) in notches.facing_joins(garment, seam) {
    @link(start_of(garment, directed), start_of(garment, opposite))
  }
}

// The corners that are sewn together at the start, the end or a join of any seam.
pub fn Links.of(garment: Garment) -> Links {
  var links = Links {}
  for seam in garment.seams { links.sew(garment, seam) }
  links
}

// A seam's sides start together and end together, so either will do for its ends.
fn ends_of(garment: Garment, part: OpeningPart) -> (Corner, Corner) {
  match part {
    :edge(directed) => (start_of(garment, directed), end_of(garment, directed))
    :seam(index) => {
      side = garment.seams[index].first
      (start_of(garment, side[0]), end_of(garment, side[side.size - 1]))
    }
  }
}

fn pieces_in(garment: Garment, part: OpeningPart) -> List<Int> {
  path: List<DirectedEdge> = match part {
    :edge(directed) => [directed]
    :seam(index) => garment.seams[index].first + garment.seams[index].second
  }

  path.map(directed => garment.edges[directed.edge].piece)
}

// Two parts that use the same piece, and aren't linked end to end.
pub data Gap { piece: Int, earlier: OpeningPart, later: OpeningPart }

pub fn Links.gap_in(self, garment: Garment, parts: [OpeningPart]) -> Gap? {
  var links = copy self
  for part in parts {
    (start, end) = ends_of(garment, part)
    links.link(start, end)
  }

  var first_uses = Map<Int, (OpeningPart, Size)>()
  for part in parts {
    set = links.set_of(ends_of(garment, part).0)
    for piece in pieces_in(garment, part) {
      (earlier, earlier_set) = first_uses.get_or_insert(piece, (part, set))
      if earlier_set != set { return Gap { piece, earlier, later: part } }
    }
  }

  none
}
