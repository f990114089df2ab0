// Small patterns for the tests to add statements to.

// An outline whose sewing line is `width` by `height`, inside a 10 mm allowance. Its corners are
// sw, se, ne and nw. The notches are on the edge sw-se, measured from the sewing line's start.
pub fn panel(piece: Str, size: Str, width: F64, height: F64, notches: [F64] = []) -> Text {
  (x, y) = (width + 10.0, height + 10.0)
  marks = notches.map(notch => " notch={notch},-10").join("")
  "outline {piece} {size} sw=-10,-10{marks} se={x},-10 ne={x},{y} nw=-10,{y}\n"
}

// Declares sizes, and pieces in a fabric that stretches 20% along y and 50% along x.
pub fn heading(sizes: Str, pieces: [Str]) -> Text {
  "sizes {sizes}\nfabric knit along 20% across 50%\n"
    + pieces.map(piece => "piece {piece} knit allowance 10\n").join("")
}

// A place for a generated notch, in quarters of its edge.
pub type Quarter = Int where 1 <= it <= 3
