// Finds sizes that are smaller than the ones below them.
import ./garment { Edge, Garment }
import ./units { Length }

// The largest of the sizes below this one, if this one falls short of it by more than the
// tolerance. Looking at them all catches a run of small losses.
pub fn larger_below(by_size: [Length], size: Int, tolerance: Length) -> Int? {
  require 0 <= size < by_size.size
  claim (result is none) == every below in 0..size { by_size[below] - by_size[size] <= tolerance }
  claim if result is some(below) {
    0 <= below < size and by_size[below] - by_size[size] > tolerance
  }

  largest = try by_size[..size].find_max_by(value => value)
  if by_size[largest] - by_size[size] > tolerance { largest } else { none }
}

pub type Shrunk = edge(Int) | area

pub data Shrinkage { what: Shrunk, larger_size: Int }

// Whether some smaller size has more than this one, by over `tolerance` hundredths.
pub spec fn has_fallen(by_size: [Length], size: Int, tolerance: Int) -> Bool {
  0 <= size < by_size.size
    and any below in 0..size { by_size[below].units - by_size[size].units > tolerance }
}

pub spec fn edge_shrinks(garment: Garment, edge: Edge, size: Int) -> Bool {
  not edge.may_shrink
    and has_fallen(
      edge.by_size.map(each_size => each_size.length),
      size,
      garment.tolerances.shrink.units,
    )
}

// This is about what a rectangle loses if each of its edges shrinks by the tolerance.
fn area_tolerance(garment: Garment, piece: Int, size: Int) -> Length {
  perimeter =
    garment.edges.sum(edge => if edge.piece == piece { edge.by_size[size].length } else { 0 })
  perimeter.div(2, :up).mul(garment.tolerances.shrink, :up) else panic("a piece's area fits")
}

// A piece can lose area while every edge grows, as when a waist is curved in further. Its area is
// only reported if no edge explains the loss.
pub fn shrinkages(garment: Garment, piece: Int, size: Int) -> List<Shrinkage> {
  claim every index, edge in garment.edges {
    result.any(shrinkage => shrinkage.what == :edge(index))
      == (edge.piece == piece and edge_shrinks(garment, edge, size))
  }

  claim every shrinkage in result {
    if shrinkage.what is :edge(index) { 0 <= index < garment.edges.size }
  }

  claim if area_tolerance(garment, piece, size) returns allowed {
    result.any(shrinkage => shrinkage.what is :area)
      == (not garment.edges.any(edge => edge.piece == piece and edge_shrinks(garment, edge, size))
        and garment.pieces.get(piece) is some(whole)
        and not whole.may_shrink
        and has_fallen(whole.area_by_size, size, allowed.units))
  }

  tolerance = garment.tolerances.shrink
  var found = List<Shrinkage>()
  for index, edge in garment.edges {
    if edge.piece != piece or edge.may_shrink { continue }
    if larger_below(edge.by_size.map(each_size => each_size.length), size, tolerance)
        is some(larger_size) {
      found.push(Shrinkage { what: :edge(index), larger_size })
    }
  }

  if not found.is_empty() or garment.pieces[piece].may_shrink { return found }

  areas = garment.pieces[piece].area_by_size
  larger_size = larger_below(areas, size, area_tolerance(garment, piece, size)) else return []
  [Shrinkage { what: :area, larger_size }]
}
