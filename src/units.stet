// The numbers that the checker works in. They're exact, so no verdict hangs on a float's rounding.

// Millimetres, to the hundredth.
pub type Length = Decimal(2)

// Millimetres, to the thousandth. Within 100 m of the origin, the products that tell whether two
// lines cross fit in an Int.
pub type Thousandths = Decimal(3)
pub type Coordinate = Thousandths where -100_000 <= it <= 100_000

pub data Point { x: Coordinate, y: Coordinate }
Point is Ordered
