// Small patterns for the tests to add statements to, and what's found in them.
import ./check
import ./garment { Garment }
import ./reader

// An outline whose sewing line is `width` by `height`, inside a 10 mm allowance. Its corners are
// sw, se, ne and nw. The notches are on the edge sw-se, measured from the sewing line's start.
pub fn panel(piece: Str, size: Str, width: F64, height: F64, notches: [F64] = []) -> Text {
  (x, y) = (width + 10.0, height + 10.0)
  marks = notches.map(notch => " notch={notch},-10").join("")
  "outline {piece} {size} sw=-10,-10{marks} se={x},-10 ne={x},{y} nw=-10,{y}\n"
}

// Declares sizes, and pieces in a fabric that stretches 20% along y and 50% along x.
pub fn heading(sizes: Str, pieces: [Str]) -> Text {
  "sizes {sizes}\nfabric knit along 20% across 50%\n"
    + pieces.map(piece => "piece {piece} knit allowance 10\n").join("")
}

// A place for a generated notch, in quarters of its edge.
pub type Quarter = Int where 1 <= it <= 3

// A headband that's sewn into a loop, on five lines. Its outline and its opening are left to add.
pub fn headband(sizes: Str = "M", stretch: Str = "across 20%") -> Text {
  """
    sizes {sizes}
    fabric rib {stretch}
    piece band rib allowance 10
    seam back band:a-d to band:b-c
    finished band:a-b band:c-d

    """
}

// These make it 400 mm round and 60 mm high.
pub const headband_corners = "a=0,0 b=420,0 c=420,80 d=0,80"

const tee_file: [u8] = embed "../examples/tee.seams"

pub fn tee() -> Text { tee_file.utf8() else panic("the example is text") }

pub data TypedOutline { piece: Text, size: Text, points: List<Text> }

pub fn TypedOutline.statement(self) -> Text { "\noutline {@piece} {@size} {@points.join(" ")}" }

// The same outline's `corners` statement.
pub fn TypedOutline.corners(self) -> Text {
  named = @points.filter(word => word.has('=') and not word.starts_with("notch="))
  "\ncorners {@piece} {@size} {named.join(" ")}"
}

// The tee's other statements, and then its outlines: four pieces, each in sizes S, M and L.
pub fn tee_in_parts() -> (Text, List<TypedOutline>) {
  source = tee()
  parts = source.split_text("\noutline ").list()
  outlines = parts[1..].map(part => {
    words = part.words().map(word => Text(word))
    TypedOutline { piece: words[0], size: words[1], points: copy words[2..] }
  })

  (Text(parts[0]), outlines)
}

// The findings whose subjects start with `kind`.
pub fn found(kind: Str, source: Str) -> List<Text> {
  check.findings(reader.read_garment(source))
    .filter(finding => finding.subject.starts_with(kind))
    .map(finding => "{finding.subject}: {finding.fault}")
}

// Piece a is sewn to b and c, which are 120 mm and 80 mm long.
pub fn yoke(length: F64, options: Str = "", notches: [F64] = [], b_notches: [F64] = []) -> Text {
  heading("M", ["a", "b", "c"])
    + panel("a", "M", length, 50.0, notches)
    + panel("b", "M", 120.0, 50.0, b_notches)
    + panel("c", "M", 80.0, 50.0)
    + "seam yoke a:sw-se to b:sw-se c:se-sw {options}\n"
}

pub fn subjects(garment: Garment) -> List<Text> {
  check.findings(garment).map(found => found.subject)
}

// Picks one of three, such as the tee's sizes.
pub type OneOfThree = Int where 0 <= it <= 2
