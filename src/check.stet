// Applies each rule to a whole garment, and words what it finds.
part check_terms

import ./coverage { Role }
import ./ease
import ./garment { DirectedEdge, Garment, Opening, Seam }
import ./grading { Shrinkage }
import ./notches { Mark, Miss }
import ./stretch

// The subject is a seam or another part of the garment, with a size if the fault has one.
pub data Finding { subject: Text, fault: Text }

fn unchecked_findings(garment: Garment) -> List<Finding> {
  claim names_unchecked(result, garment)
  claim result.is_empty() == exports_are_sound(garment)

  fault = "it's in an export, but isn't checked"
  garment.unchecked.pieces.map(piece => Finding { subject: "piece {piece.spelling}", fault })
    + garment.unchecked.sizes.map(size => Finding { subject: "size {size.spelling}", fault })
    + garment.unchecked.leftovers.map(leftover => {
      Finding { subject: "piece {leftover.piece.spelling}, size {leftover.size.spelling}", fault }
    })
}

fn describe_role(role: Role) -> Text {
  match role {
    :seam(name) => "in seam {name}"
    :finished => "as finished"
  }
}

fn coverage_findings(garment: Garment) -> List<Finding> {
  claim names_misused_edges(result, garment)
  claim result.is_empty() == edges_are_sound(garment)

  coverage.misused_edges(garment).map(misused => {
    fault: Text = if misused.roles.is_empty() {
      "it's neither joined nor finished"
    } else {
      "it's listed {misused.roles.size} times: {misused.roles.map(role => describe_role(role)).join(", ")}"
    }

    Finding { subject: "edge {garment.edges[misused.edge].name}", fault }
  })
}

fn piece_names(garment: Garment, path: [DirectedEdge]) -> Text {
  var names = path.map(directed => garment.piece_of(directed).name)
  names.dedup()
  names.join(", ")
}

fn length_fault(garment: Garment, seam: Seam, size: Int) -> Text? {
  (first, second) = (garment.length(seam.first, size), garment.length(seam.second, size))
  excess = try ease.misfit(first, second, seam.ease, seam.tolerance)
  direction = if excess > 0 { "long" } else { "short" }
  target = if seam.ease is :flat { "" } else { ", which calls for {seam.ease.target(second)} mm" }
  "the first side ({piece_names(garment, seam.first)}) is {excess.abs()} mm too {direction}: "
    + "it's {first} mm, and the second ({piece_names(garment, seam.second)}) is {second} mm{target}"
}

fn stretch_fault(garment: Garment, seam: Seam, size: Int) -> Text? {
  if not stretch.is_overstretched(garment, seam, size) { return none }
  "the first side ({piece_names(garment, seam.first)}) only stretches to "
    + "{stretch.stretched(garment, seam.first, size)} mm, "
    + "and has to reach {garment.length(seam.second, size)} mm"
}

fn describe_mark(garment: Garment, mark: Mark) -> Text {
  (piece, directed) = (garment.piece_of(mark.directed).name, mark.directed)
  match mark.kind {
    :notch => "the notch {mark.along} mm along {piece}:{directed.from}-{directed.to}"
    :join => "the join at {piece}:{directed.from}"
    :start => "the start at {piece}:{directed.from}"
    :end => "the end at {piece}:{directed.to}"
  }
}

fn notch_fault(garment: Garment, miss: Miss) -> Text {
  gap = (miss.mark.at - miss.opposite.at).abs()
  if miss.mark.kind is :join {
    directed = miss.opposite.directed
    return "{describe_mark(garment, miss.mark)} is {gap} mm from the join opposite, "
      + "at {garment.piece_of(directed).name}:{directed.from}"
  }

  "{describe_mark(garment, miss.mark)} is {gap} mm from the nearest mark opposite, "
    + describe_mark(garment, miss.opposite)
}

fn seam_faults(garment: Garment, seam: Seam, size: Int) -> List<Text> {
  // There's one for the lengths if they're out, one if it's overstretched, and one for each miss.
  spec first = garment.length(seam.first, size)
  spec second = garment.length(seam.second, size)
  claim result.size
    == (if ease.misfit(first, second, seam.ease, seam.tolerance) is none { 0 } else { 1 })
      + (if stretch.is_overstretched(garment, seam, size) { 1 } else { 0 })
      + notches.misses(garment, seam, size).size
  claim if length_fault(garment, seam, size) returns some(fault) { result.has(fault) }
  claim if stretch_fault(garment, seam, size) returns some(fault) { result.has(fault) }
  claim every miss in notches.misses(garment, seam, size) {
    if notch_fault(garment, miss) returns fault { result.has(fault) }
  }

  var faults = List<Text>()
  if length_fault(garment, seam, size) is some(fault) { faults.push(fault) }
  if stretch_fault(garment, seam, size) is some(fault) { faults.push(fault) }
  faults + notches.misses(garment, seam, size).map(miss => notch_fault(garment, miss))
}

fn seam_findings(garment: Garment) -> List<Finding> {
  claim names_seam_faults(result, garment)
  claim result.is_empty() == seams_are_sound(garment)

  var found = List<Finding>()
  for seam in garment.seams {
    for size, size_name in garment.sizes {
      subject = "seam {seam.name}, size {size_name}"
      for fault in seam_faults(garment, seam, size) { found.push(Finding { subject, fault }) }
    }
  }

  found
}

fn opening_findings(garment: Garment) -> List<Finding> {
  claim names_tight_openings(result, garment)
  claim result.is_empty() == openings_are_sound(garment)

  var found = List<Finding>()
  for opening in garment.openings {
    for size, size_name in garment.sizes {
      missing = stretch.shortfall(garment, opening, size) else continue
      found.push(Finding {
        subject: "opening {opening.name}, size {size_name}",
        fault: "it's {missing} mm too tight: it stretches to {stretch.reach(garment, opening, size)} mm, "
          + "and needs {opening.needs_by_size[size]} mm",
      })
    }
  }

  found
}

fn shrink_finding(garment: Garment, piece: Int, size: Int, shrinkage: Shrinkage) -> Finding {
  (size_name, larger_name) = (garment.sizes[size], garment.sizes[shrinkage.larger_size])
  match shrinkage.what {
    :edge(index) => {
      edge = garment.edges[index]
      (length, larger) = (edge.by_size[size].length, edge.by_size[shrinkage.larger_size].length)
      Finding {
        subject: "edge {edge.name}, size {size_name}",
        fault: "it's {larger - length} mm shorter than in size {larger_name}: {length} mm against {larger} mm",
      }
    }
    :area => {
      areas = garment.pieces[piece].area_by_size
      loss = areas[shrinkage.larger_size] - areas[size]
      Finding {
        subject: "piece {garment.pieces[piece].name}, size {size_name}",
        fault: "its area is {loss.to_int(:up)} square mm less than in size {larger_name}",
      }
    }
  }
}

fn piece_findings(garment: Garment, piece: Int, size: Int) -> List<Finding> {
  claim names_losses(result, garment, piece, size)
  claim result.size == grading.shrinkages(garment, piece, size).size

  grading.shrinkages(garment, piece, size)
    .map(shrinkage => shrink_finding(garment, piece, size, shrinkage))
}

fn shrink_findings(garment: Garment) -> List<Finding> {
  claim names_shrinkages(result, garment)
  claim result.is_empty() == sizes_are_sound(garment)

  var found = List<Finding>()
  for piece in 0..garment.pieces.size {
    for size in 0..garment.sizes.size { found.append(piece_findings(garment, piece, size)) }
  }

  found
}

pub fn findings(garment: Garment) -> List<Finding> {
  // No fault is dropped, and a garment that has none is passed.
  claim names_unchecked(result, garment)
  claim names_misused_edges(result, garment)
  claim names_seam_faults(result, garment)
  claim names_tight_openings(result, garment)
  claim names_shrinkages(result, garment)
  claim result.is_empty()
    == (exports_are_sound(garment)
      and edges_are_sound(garment)
      and seams_are_sound(garment)
      and openings_are_sound(garment)
      and sizes_are_sound(garment))

  unchecked_findings(garment)
    + coverage_findings(garment)
    + seam_findings(garment)
    + opening_findings(garment)
    + shrink_findings(garment)
}

pub fn report(garment: Garment, found: [Finding]) -> Text {
  // It starts with a line for each finding.
  claim result.bytes.starts_with(
    found.flat_map(finding => "{finding.subject}: {finding.fault}\n".bytes)
  )

  var lines = ""
  for finding in found { lines.add("{finding.subject}: {finding.fault}\n") }
  count = if found.is_empty() { "No faults" } else { found.size.with_noun("fault", "faults") }
  seams = garment.seams.size.with_noun("seam", "seams")
  "{lines}{count} in {seams} and {garment.sizes.size.with_noun("size", "sizes")}.\n"
}
