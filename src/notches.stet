// Compares what an operator can see along the two sides of a seam.
import ./garment { DirectedEdge, Garment, Measured, Seam }
import ./units { Amount, Length }

// A join is where one piece, or one stretch of a piece's outline, gives way to the next.
pub type Kind = notch | join | start | end

// `at` is measured from the start of the sewn seam, and `along` from the start of its edge.
pub data Mark { kind: Kind, at: Length, directed: DirectedEdge, along: Length }

// Whether one edge follows on from another in the same outline, with no join between them.
fn is_unbroken(garment: Garment, before: DirectedEdge, after: DirectedEdge) -> Bool {
  before.to == after.from and garment.edges[before.edge].piece == garment.edges[after.edge].piece
}

// A mark's kind, and its distance from the side's start in hundredths of a millimetre.
spec data Place { kind: Kind, at: Int }

spec fn places(marks: [Mark]) -> [Place] {
  marks.map(mark => Place { kind: mark.kind, at: mark.at.units })
}

spec fn is_join(garment: Garment, before: DirectedEdge, after: DirectedEdge) -> Bool {
  before.to != after.from
    or garment.edges.get(before.edge)?.piece != garment.edges.get(after.edge)?.piece
}

spec fn notch_places(edge: Measured, directed: DirectedEdge, start: Int) -> [Place] {
  if directed.from < directed.to {
    edge.notches.map(notch => Place { kind: :notch, at: start + notch.units })
  } else {
    edge.notches.reversed()
      .map(notch => Place { kind: :notch, at: start + edge.length.units - notch.units })
  }
}

// What an operator sees along a side, apart from its end.
spec fn seen_along(garment: Garment, path: [DirectedEdge], size: Int) -> [Place] {
  last = path.last() else return []
  before = path[..path.size - 1]
  start = garment.hundredths(before, size)
  notches = notch_places(garment.known(last, size), last, start)
  previous = before.last() else return [Place { kind: :start, at: 0 }] + notches
  join: [Place] = if is_join(garment, previous, last) {
    [Place { kind: :join, at: start }]
  } else {
    []
  }

  seen_along(garment, before, size) + join + notches
}

fn notch_marks(edge: Measured, directed: DirectedEdge, start: Length) -> List<Mark> {
  claim places(result) == notch_places(edge, directed, start.units)

  edge.notches_toward(directed.from, directed.to)
    .map(along => Mark { kind: :notch, at: start + along, directed, along })
}

// One side's marks in order, as it lies flat.
fn marks_on(garment: Garment, path: [DirectedEdge], size: Int) -> List<Mark> {
  claim if path.size > 0 {
    places(result)
      == seen_along(garment, path, size)
        + [Place { kind: :end, at: garment.hundredths(path, size) }]
  }

  var marks = List<Mark>(), done: Length = 0
  for index, directed in path {
    invariant done.units == garment.hundredths(path[..index], size)
    invariant places(marks) == seen_along(garment, path[..index], size)

    if index == 0 or not is_unbroken(garment, path[index - 1], directed) {
      marks.push(Mark {
        kind: if index == 0 { :start } else { :join },
        at: done,
        directed,
        along: 0,
      })
    }

    edge = garment.measured(directed, size)
    marks.append(notch_marks(edge, directed, done))
    done += edge.length
  }

  if path.last() is some(directed) {
    marks.push(Mark {
      kind: :end,
      at: done,
      directed,
      along: garment.measured(directed, size).length,
    })
  }

  marks
}

// Whether `at` is `flat * sewn / target`, to the nearest hundredth of a millimetre.
spec fn is_scaled(at: Length, flat: Length, sewn: Length, target: Length) -> Bool {
  -target.units <= 2 * (at.units * target.units - flat.units * sewn.units) <= target.units
}

fn scaled(flat: Length, sewn: Length, target: Length) -> Length {
  claim if target > 0 { is_scaled(result, flat, sewn, target) }

  flat.mul_div_decimal(sewn, target, :half_even) else panic("the target is above zero")
}

// The first side's marks, once the declared ease is spread evenly along it.
fn eased_marks(garment: Garment, seam: Seam, size: Int) -> List<Mark> {
  spec flat = marks_on(garment, seam.first, size)
  spec second = garment.length(seam.second, size)
  spec first = seam.ease.target(second)
  claim result.size == flat.size
  claim every index, mark in result { mark.kind == flat[index].kind }
  claim if first > 0 {
    every index, mark in result { is_scaled(mark.at, flat[index].at, second, first) }
  }

  sewn = garment.length(seam.second, size)
  target = seam.ease.target(sewn)
  marks_on(garment, seam.first, size)
    .map(mark => Mark { ..mark, at: scaled(mark.at, sewn, target) })
}

// The joins on opposite sides that line up in every size, as the edges that start at them.
pub fn facing_joins(garment: Garment, seam: Seam) -> List<(DirectedEdge, DirectedEdge)> {
  var pairs = List<(DirectedEdge, DirectedEdge)>()
  for size in 0..garment.sizes.size {
    opposite = marks_on(garment, seam.second, size).filter(mark => mark.kind is :join)
    var facing = List<(DirectedEdge, DirectedEdge)>()
    for join in eased_marks(garment, seam, size).filter(mark => mark.kind is :join) {
      for other in opposite {
        if (other.at - join.at).abs() <= garment.tolerances.notch {
          facing.push((join.directed, other.directed))
        }
      }
    }

    pairs = facing.filter(pair => size == 0 or pairs.has(pair))
  }

  pairs
}

// The notches that have no mark on the other side to line up with. One that's at an end or a join
// of its own side only shows where the stitching goes, and needs none.
pub fn strays(marks: [Mark], others: [Mark], tolerance: Amount) -> List<Mark> {
  claim every mark in marks {
    result.has(mark)
      == (mark.kind is :notch
        and (every other in others { not (-tolerance <= other.at - mark.at <= tolerance) })
        and (every own in marks {
          own.kind is :notch or not (-tolerance <= own.at - mark.at <= tolerance)
        }))
  }

  claim every stray in result { marks.has(stray) }

  marks.filter(mark => {
    mark.kind is :notch
      and not others.any(other => (other.at - mark.at).abs() <= tolerance)
      and not marks.any(own => own.kind is not :notch and (own.at - mark.at).abs() <= tolerance)
  })
}

// A stray notch and the nearest mark to it, or a loose join on the first side and one on the
// second.
pub data Miss { mark: Mark, opposite: Mark }

// Whether a mark is a join that has a notch on its own side, and nothing opposite to line up with.
spec fn is_loose(mark: Mark, marks: [Mark], others: [Mark], tolerance: Amount) -> Bool {
  mark.kind is :join
    and (any own in marks {
      own.kind is :notch and -tolerance <= own.at - mark.at <= tolerance
    })
    and (every other in others { not (-tolerance <= other.at - mark.at <= tolerance) })
}

spec fn are_near(mark: Mark, other: Mark) -> Bool {
  -2500 <= mark.at.units - other.at.units <= 2500
}

fn loose_joins(marks: [Mark], others: [Mark], tolerance: Amount) -> List<Mark> {
  claim every mark: Mark {
    result.has(mark) == (marks.has(mark) and is_loose(mark, marks, others, tolerance))
  }

  marks.filter(mark => {
    mark.kind is :join
      and marks.any(own => own.kind is :notch and (own.at - mark.at).abs() <= tolerance)
      and not others.any(other => (other.at - mark.at).abs() <= tolerance)
  })
}

// Joins that are further apart than this, in millimetres, are staggered on purpose.
const max_join_gap: Length = 25

fn near_pairs(first: [Mark], second: [Mark]) -> List<Miss> {
  claim every pair in result {
    first.has(pair.mark) and second.has(pair.opposite) and are_near(pair.mark, pair.opposite)
  }

  claim every mark in first {
    every opposite in second {
      if are_near(mark, opposite) { result.has(Miss { mark, opposite }) }
    }
  }

  first.flat_map(mark => {
    second
      .filter(opposite => (opposite.at - mark.at).abs() <= max_join_gap)
      .map(opposite => Miss { mark, opposite })
  })
}

fn misses_of(marks: [Mark], others: [Mark], tolerance: Amount) -> List<Miss> {
  claim result.map(miss => miss.mark) == strays(marks, others, tolerance)

  strays(marks, others, tolerance).map(notch => {
    nearest = others.min_by(other => ((other.at - notch.at).abs(), other.kind is not :notch))
      else panic("a side has two ends")
    Miss { mark: notch, opposite: nearest }
  })
}

// In order along the seam. Two notches that miss each other are one fault.
pub fn misses(garment: Garment, seam: Seam, size: Int) -> List<Miss> {
  spec first_marks = eased_marks(garment, seam, size)
  spec second_marks = marks_on(garment, seam.second, size)
  spec first_strays = strays(first_marks, second_marks, garment.tolerances.notch)
  spec second_strays = strays(second_marks, first_marks, garment.tolerances.notch)
  spec first_loose = loose_joins(first_marks, second_marks, garment.tolerances.notch)
  spec second_loose = loose_joins(second_marks, first_marks, garment.tolerances.notch)

  // Each stray is named, if only as the mark that another one misses.
  claim every stray in first_strays { result.any(miss => miss.mark == stray) }
  claim every stray in second_strays {
    result.any(miss => miss.mark == stray or miss.opposite == stray)
  }

  // So is each pair of loose joins within 25 mm, with the first side's first.
  claim every mark in first_loose {
    every opposite in second_loose {
      if are_near(mark, opposite) { result.has(Miss { mark, opposite }) }
    }
  }

  claim every miss in result {
    first_strays.has(miss.mark)
      or second_strays.has(miss.mark)
      or (first_loose.has(miss.mark)
        and second_loose.has(miss.opposite)
        and are_near(miss.mark, miss.opposite))
  }

  (first, second) = (eased_marks(garment, seam, size), marks_on(garment, seam.second, size))
  tolerance = garment.tolerances.notch
  on_first = misses_of(first, second, tolerance)
  on_second = misses_of(second, first, tolerance)
    .filter(miss => not on_first.has(Miss { mark: miss.opposite, opposite: miss.mark }))
  joins = near_pairs(loose_joins(first, second, tolerance), loose_joins(second, first, tolerance))
  (on_first + on_second + joins).sorted_by(miss => miss.mark.at)
}
