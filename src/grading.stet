// Finds sizes that are smaller than the ones below them.
import ./garment { Garment }
import ./units { Length }

// The largest of the sizes below this one, if this one falls short of it by more than the
// tolerance. Looking at them all catches a run of small steps down.
pub fn larger_below(by_size: [Length], size: Int, tolerance: Length) -> Int? {
  require 0 <= size < by_size.size
  claim (result is none) == every below in 0..size { by_size[below] - by_size[size] <= tolerance }
  claim if result is some(below) {
    0 <= below < size and by_size[below] - by_size[size] > tolerance
  }

  largest = try by_size[..size].find_max_by(value => value)
  if by_size[largest] - by_size[size] > tolerance { largest } else { none }
}

pub type Shrunk = edge(Int) | area

pub data Shrinkage { what: Shrunk, larger_size: Int }

// A piece can lose area while every edge grows, as when a waist is curved in further. Its area is
// only reported if no edge explains the loss.
pub fn shrinkages(garment: Garment, piece: Int, size: Int) -> List<Shrinkage> {
  tolerance = garment.tolerances.shrink
  var found = List<Shrinkage>(), perimeter: Length = 0
  for index, edge in garment.edges {
    if edge.piece != piece { continue }
    perimeter += edge.by_size[size].length
    if edge.may_shrink { continue }
    if larger_below(edge.by_size.map(each_size => each_size.length), size, tolerance)
        is some(larger_size) {
      found.push(Shrinkage { what: :edge(index), larger_size })
    }
  }

  if not found.is_empty() or garment.pieces[piece].may_shrink { return found }

  // This is about what a rectangle loses if each of its edges shrinks by the tolerance.
  area_tolerance = perimeter.div(2, :up).mul(tolerance, :up) else panic("a piece's area fits")
  larger_size =
    larger_below(garment.pieces[piece].area_by_size, size, area_tolerance) else return []
  [Shrinkage { what: :area, larger_size }]
}
