// A real step is part of the sewing line, wherever its corner is named.
import ./reader
import ./samples { heading }
import ./sketches { Dot, Laying, dot, is_near }

type WideAllowance = Int where 0 <= it <= 40
type Jog = Int where 3 <= it <= 30
type Slant = Int where 0 <= it <= 4

// The outline runs level from x = -300, steps out at x = 0, and goes on to x = 300.
fn stepped(foot: Dot, end_y: F64, is_inner_named: Bool) -> List<Dot> {
  [
    dot(-300.0, 0.0, "a"),
    dot(0.0, 0.0, if is_inner_named { "b" } else { "" }),
    Dot { ..foot, label: if is_inner_named { "" } else { "b" } },
    dot(300.0, end_y, "c"),
  ]
}

// The sewing line jogs out by `jog`, and the step leans forward by some quarters of its depth.
test "a real step counts in full, in the edge that it's drawn in" (
  first: WideAllowance,
  second: WideAllowance,
  jog: Jog,
  slant: Slant,
  is_inner_named: Bool,
  laying: Laying,
) {
  depth = F64(jog + second - first)
  if depth <= 0.0 { return }
  lean = F64(slant) / 4.0
  side = laying.side(stepped(dot(depth * lean, -depth), -depth, is_inner_named), first, second)

  // The step has its own edge's allowance. This is where its sewing line starts, and how long it
  // is.
  stretch = (1.0 + lean * lean).sqrt()
  top = F64(if is_inner_named { second } else { first }) * stretch - F64(first) * lean
  (run, length) = (F64(jog) * lean, F64(jog) * stretch)
  expect is_near(side.first + side.second, 600.0 - run + length, 0.1)
  expect is_near(side.first, 300.0 + top + if is_inner_named { 0.0 } else { length }, 0.1)
}

type StepTurn = Int where -40 <= it <= 40

test "it adds the same whichever end is named, even if the outline turns there" (
  allowance: WideAllowance,
  depth: Jog,
  turn: StepTurn,
  laying: Laying,
) {
  (foot, rise) = (dot(0.0, -F64(depth)), 300.0 * F64(turn).to_radians().tan())
  totals = [true, false].map(is_inner_named => {
    side = laying.side(stepped(foot, rise - F64(depth), is_inner_named), allowance, allowance)
    side.first + side.second
  })

  expect is_near(totals[0], totals[1], 0.1)
}

// With its inner end named, it's sewn 30 mm further on, where this hollow has dropped a little
// more.
test "it still counts in a curve, between two allowances" (jog: Jog, laying: Laying) {
  totals = [true, false].map(is_inner_named => {
    inner = List.filled_by(6, at => dot(F64(20 * at - 100), 0.0))
    outer = List.filled_by(7, at => dot(F64(20 * at), -F64(30 + jog)))
    var dots = (inner + outer).map(flat => flat.bent(-300.0))
    for (at, corner) in [(0, "a"), (if is_inner_named { 5 } else { 6 }, "b"), (12, "c")] {
      dots[at].label = corner
    }

    side = laying.side(dots, 10, 40)
    side.first + side.second
  })

  expect 0.0 <= totals[0] - totals[1] <= 4.0
}

// Every allowance is 15 mm, and the sewing line is 600 mm without the step.
fn added_by(between: [Dot], end_y: F64, laying: Laying) -> F64 {
  side = laying.side([dot(-300.0, 0.0, "a")][..] + between + [dot(300.0, end_y, "c")], 15, 15)
  side.first + side.second - 600.0
}

test "it may be marked, clipped or rounded, and only just over 2 mm deep" (laying: Laying) {
  b = dot(0.0, 0.0, "b")
  for (between, end_y, added) in [
    ([b, dot(0.0, -5.0, "notch"), dot(0.0, -12.0)].list(), -12.0, 12.0),
    ([b, dot(0.0, -9.0), dot(3.0, -12.0)].list(), -12.0, 12.0),
    ([b, dot(0.0, -8.0), dot(0.5, -10.0), dot(2.0, -11.5), dot(4.0, -12.0)].list(), -12.0, 12.0),
    ([b, dot(0.0, -2.1)].list(), -2.1, 2.1),
  ] {
    expect is_near(added_by(between, end_y, laying), added, 0.05)
  }
}

// The length of an edge that's a tab, 12 mm deep, and is named at both its inner corners.
fn tab(width: Int) -> F64 {
  garment = reader.read_garment(
    heading("M", [])
      + "piece p knit allowance 15\n"
      + "outline p M a=0,0 0,-12 {width},-12 b={width},0 300,0 c=300,200 -100,200 -100,0"
  )
  F64(garment.edges[0].by_size[0].length)
}

test "an edge may have one at each end, unless they're too close to be sewn round" {
  expect tab(100) == 94.0
  expect tab(28) == 28.0
}
