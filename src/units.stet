// The numbers that the checker works in. They're exact, so no verdict hangs on a float's rounding.

// Millimetres, to the hundredth.
pub type Length = Decimal(2)

// Millimetres, to the thousandth. Within 100 m of the origin, the products that tell whether two
// lines cross fit in an Int.
pub type Thousandths = Decimal(3)
pub type Coordinate = Thousandths where -100_000 <= it <= 100_000

pub data Point { x: Coordinate, y: Coordinate }
Point is Ordered

// A tolerance, an allowance or another length that a pattern file gives.
pub type Amount = Length where 0 <= it <= 100_000

pub type Hundredths = Decimal(2)
pub type Percent = Hundredths where 0 <= it <= 10_000

// What an export's numbers are in: millimetres or inches.
pub type Units = metric | english

// Inches are converted in decimals, so that they round as the same millimetres would if typed.
type Fine = Decimal(12)
const mm_per_inch: Length = 25.4

pub fn Units.coordinate(self, number: F64) -> Coordinate? {
  if self is :metric {
    return Coordinate.of(try Thousandths.from_float(number, :half_up))
  }

  mm = try (try Fine.from_float(number, :half_up)).mul(mm_per_inch, :half_up)
  Coordinate.of(try Thousandths.from_decimal(mm, :half_up))
}

expect Units.english.coordinate(-0.0125) == Units.metric.coordinate(-0.3175)
expect Units.english.coordinate(3937.0) == 99_999.8
expect Units.english.coordinate(3938.0) is none and Units.english.coordinate(1e300) is none
