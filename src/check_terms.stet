// The terms of check's claims. Those that start with `names` say that no fault is left out of the
// findings, and those that end with `sound` that a garment has no fault of that kind.
part of check

spec fn mentions(found: [Finding], subject: [u8]) -> Bool {
  found.any(finding => finding.subject.bytes == subject)
}

spec fn names_unchecked(found: [Finding], garment: Garment) -> Bool {
  (every piece in garment.unchecked.pieces { mentions(found, "piece {piece.spelling}".bytes) })
    and (every size in garment.unchecked.sizes { mentions(found, "size {size.spelling}".bytes) })
    and every leftover in garment.unchecked.leftovers {
      mentions(found, "piece {leftover.piece.spelling}, size {leftover.size.spelling}".bytes)
    }
}

spec fn exports_are_sound(garment: Garment) -> Bool {
  garment.unchecked.pieces.is_empty()
    and garment.unchecked.sizes.is_empty()
    and garment.unchecked.leftovers.is_empty()
}

spec fn names_misused_edges(found: [Finding], garment: Garment) -> Bool {
  every index, edge in garment.edges {
    if coverage.times_listed(garment, index) != 1 { mentions(found, "edge {edge.name}".bytes) }
  }
}

spec fn edges_are_sound(garment: Garment) -> Bool {
  every index in 0..garment.edges.size { coverage.times_listed(garment, index) == 1 }
}

spec fn names_seam_faults(found: [Finding], garment: Garment) -> Bool {
  every seam in garment.seams {
    every size, size_name in garment.sizes {
      if seam_faults(garment, seam, size) returns faults {
        every fault in faults {
          found.any(
            finding => finding.subject.bytes == "seam {seam.name}, size {size_name}".bytes
              and finding.fault == fault
          )
        }
      }
    }
  }
}

spec fn seams_are_sound(garment: Garment) -> Bool {
  every seam in garment.seams {
    every size in 0..garment.sizes.size {
      if seam_faults(garment, seam, size) returns faults { faults.is_empty() }
    }
  }
}

spec fn fits(garment: Garment, opening: Opening, size: Int) -> Bool {
  if stretch.reach(garment, opening, size) returns reach {
    opening.needs_by_size.get(size) is some(needed) and reach >= needed
  }
}

spec fn names_tight_openings(found: [Finding], garment: Garment) -> Bool {
  every opening in garment.openings {
    every size, size_name in garment.sizes {
      if not fits(garment, opening, size) {
        mentions(found, "opening {opening.name}, size {size_name}".bytes)
      }
    }
  }
}

spec fn openings_are_sound(garment: Garment) -> Bool {
  every opening in garment.openings {
    every size in 0..garment.sizes.size { fits(garment, opening, size) }
  }
}

// Each of a piece's edges that has shrunk in this size is named, and so is its area if that's at
// fault.
spec fn names_losses(found: [Finding], garment: Garment, piece: Int, size: Int) -> Bool {
  size_name = garment.sizes.get(size) else return true
  whole = garment.pieces.get(piece) else return true
  (every edge in garment.edges {
    if edge.piece == piece and grading.edge_shrinks(garment, edge, size) {
      mentions(found, "edge {edge.name}, size {size_name}".bytes)
    }
  })
    and (if grading.shrinkages(garment, piece, size) returns shrinkages {
      if shrinkages.any(shrinkage => shrinkage.what is :area) {
        mentions(found, "piece {whole.name}, size {size_name}".bytes)
      }
    })
}

spec fn names_shrinkages(found: [Finding], garment: Garment) -> Bool {
  every piece in 0..garment.pieces.size {
    every size in 0..garment.sizes.size { names_losses(found, garment, piece, size) }
  }
}

spec fn sizes_are_sound(garment: Garment) -> Bool {
  every piece in 0..garment.pieces.size {
    every size in 0..garment.sizes.size {
      if grading.shrinkages(garment, piece, size) returns shrinkages { shrinkages.is_empty() }
    }
  }
}
