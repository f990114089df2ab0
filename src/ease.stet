// Deliberate differences between the two sides of a seam, and whether a seam keeps to them.
import ./units { Amount, Length, Percent }

// A share is of the second side's length.
pub type Difference = fixed(Amount) | share(Percent)

// What's done to the first side to fit it to the second, which lies flat.
pub type Ease = flat | gather(Difference) | stretch(Difference)

// Rounds toward zero, by less than a hundredth of a millimetre.
pub fn share_of(length: Length, percent: Percent) -> Length {
  claim if length >= 0 {
    0 <= length.units * percent.units - result.units * 10_000 < 10_000
  }

  Length.units(length.units * percent.units / 10_000)
}

fn Difference.length(self, second: Length) -> Length {
  match self {
    :fixed(amount) => amount
    :share(percent) => share_of(second, percent)
  }
}

// How long the first side should be.
pub fn Ease.target(self, second: Length) -> Length {
  // Gathering never excuses a first side that's short, nor stretching one that's long.
  claim if self is :gather(_) and second >= 0 { result >= second }
  claim if self is :stretch(_) and second >= 0 { result <= second }

  match self {
    :flat => second
    :gather(difference) => second + difference.length(second)
    :stretch(difference) => second - difference.length(second)
  }
}

// How much too long the first side is, or too short if it's negative. It's none within tolerance.
pub fn misfit(first: Length, second: Length, ease: Ease, tolerance: Amount) -> Length? {
  spec intended = match ease {
    :flat => 0
    :gather(:fixed(amount)) => amount.units
    :gather(:share(percent)) => second.units * percent.units / 10_000
    :stretch(:fixed(amount)) => -amount.units
    :stretch(:share(percent)) => -(second.units * percent.units / 10_000)
  }

  claim (result is none)
    == (-tolerance.units <= first.units - second.units - intended <= tolerance.units)
  claim if result is some(excess) { excess.units == first.units - second.units - intended }

  excess = first - ease.target(second)
  if excess.abs() > tolerance { excess } else { none }
}

pub proof fn flat_seams_have_no_first_side(a: Length, b: Length, tolerance: Amount) {
  claim (misfit(a, b, :flat, tolerance) is none) == (misfit(b, a, :flat, tolerance) is none)
}

expect misfit(502, 500, :flat, 2) is none
expect misfit(497.99, 500, :flat, 2) == -2.01
expect misfit(750, 500, :gather(:share(50)), 0) is none
expect misfit(425, 500, :stretch(:share(15)), 0) is none
expect misfit(500, 500, :gather(:fixed(12)), 2) == -12
expect misfit(512, 500, :stretch(:fixed(12)), 2) == 24
