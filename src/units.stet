// The numbers that the checker works in. They're exact, so no verdict hangs on a float's rounding.

// Millimetres, to the hundredth.
pub type Length = Decimal(2)

// Millimetres, to the thousandth. Within 100 m of the origin, the products that tell whether two
// lines cross fit in an Int.
pub type Thousandths = Decimal(3)
pub type Coordinate = Thousandths where -100_000 <= it <= 100_000

pub data Point { x: Coordinate, y: Coordinate }
Point is Ordered

// A tolerance, an allowance or another length that a pattern file gives.
pub type Amount = Length where 0 <= it <= 100_000

pub type Hundredths = Decimal(2)
pub type Percent = Hundredths where 0 <= it <= 10_000
