// Compares what an operator can see along the two sides of a seam.
import ./garment { Garment, Seam, Step }
import ./units { Amount, Length }

// A join is where one piece, or one stretch of a piece's outline, gives way to the next.
pub type Kind = notch | join | start | end

// `at` is measured from the start of the sewn seam, and `along` from the start of the step.
pub data Mark { kind: Kind, at: Length, step: Step, along: Length }

fn runs_on(garment: Garment, before: Step, after: Step) -> Bool {
  before.to == after.from and garment.edges[before.edge].piece == garment.edges[after.edge].piece
}

// One side's marks in order, as it lies flat.
fn marks_on(garment: Garment, steps: [Step], size: Int) -> List<Mark> {
  var marks = List<Mark>(), done: Length = 0
  for index, step in steps {
    if index == 0 or not runs_on(garment, steps[index - 1], step) {
      marks.push(Mark { kind: if index == 0 { :start } else { :join }, at: done, step, along: 0 })
    }

    edge = garment.measured(step, size)
    for along in edge.notches_toward(step.from, step.to) {
      marks.push(Mark { kind: :notch, at: done + along, step, along })
    }

    done += edge.length
    if index == steps.size - 1 {
      marks.push(Mark { kind: :end, at: done, step, along: edge.length })
    }
  }

  marks
}

// The first side's marks, once the declared ease is spread evenly along it.
fn eased_marks(garment: Garment, seam: Seam, size: Int) -> List<Mark> {
  sewn = garment.length(seam.second, size)
  target = seam.ease.target(sewn)
  marks_on(garment, seam.first, size).map(mark => {
    at = mark.at.mul_div_decimal(sewn, target, :half_even) else panic("the target is above zero")
    Mark { ..mark, at }
  })
}

// The notches that have no mark on the other side to line up with. One that's at an end or a join
// of its own side only shows where the stitching goes, and needs none.
pub fn strays(marks: [Mark], others: [Mark], tolerance: Amount) -> List<Mark> {
  claim every mark in marks {
    result.has(mark)
      == (mark.kind is :notch
        and (every other in others { not (-tolerance <= other.at - mark.at <= tolerance) })
        and (every own in marks {
          own.kind is :notch or not (-tolerance <= own.at - mark.at <= tolerance)
        }))
  }

  claim every stray in result { marks.has(stray) }

  marks.filter(mark => {
    mark.kind is :notch
      and not others.any(other => (other.at - mark.at).abs() <= tolerance)
      and not marks.any(own => own.kind is not :notch and (own.at - mark.at).abs() <= tolerance)
  })
}

pub data Miss { notch: Mark, nearest: Mark }

fn misses_of(marks: [Mark], others: [Mark], tolerance: Amount) -> List<Miss> {
  claim result.map(miss => miss.notch) == strays(marks, others, tolerance)

  strays(marks, others, tolerance).map(notch => {
    nearest = others.min_by(other => ((other.at - notch.at).abs(), other.kind is not :notch))
      else panic("a side has two ends")
    Miss { notch, nearest }
  })
}

// In order along the seam. Two notches that miss each other are one fault.
pub fn misses(garment: Garment, seam: Seam, size: Int) -> List<Miss> {
  spec first_marks = eased_marks(garment, seam, size)
  spec second_marks = marks_on(garment, seam.second, size)
  spec first_strays = strays(first_marks, second_marks, garment.tolerances.notch)
  spec second_strays = strays(second_marks, first_marks, garment.tolerances.notch)

  // Each stray is named, if only as the mark that another one misses.
  claim every stray in first_strays { result.any(miss => miss.notch == stray) }
  claim every stray in second_strays {
    result.any(miss => miss.notch == stray or miss.nearest == stray)
  }

  claim every miss in result {
    first_strays.has(miss.notch) or second_strays.has(miss.notch)
  }

  (first, second) = (eased_marks(garment, seam, size), marks_on(garment, seam.second, size))
  on_first = misses_of(first, second, garment.tolerances.notch)
  on_second = misses_of(second, first, garment.tolerances.notch)
    .filter(miss => not on_first.has(Miss { notch: miss.nearest, nearest: miss.notch }))
  (on_first + on_second).sorted_by(miss => miss.notch.at)
}
