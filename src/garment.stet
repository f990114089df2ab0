// A garment, measured in every size. Its parts refer to each other by index, and each list that's
// named for sizes has an item for every size, from the smallest.
import ./ease { Ease }
import ./names { Name }
import ./units { Amount, Length, Percent }

// How much longer the fabric can be pulled, along its grain and across it.
pub data Fabric { along: Percent, across: Percent }

// Areas are inside the sewing line, in square millimetres.
pub data Piece {
  name: Text,
  fabric: Fabric,
  area_by_size: List<Length> = [],
  may_shrink: Bool = false,
}

// A place where an edge changes its angle to the grain. `with_grain` is for the part before it.
pub data Bend { at: Length, with_grain: Length }

// An edge's sewing line in one size. Its notches and bends are measured from the corner whose name
// sorts first.
pub data Measured {
  length: Length,
  // How much of the length counts as running with the grain. The rest counts as across it.
  with_grain: Length,
  notches: List<Length>,
  bends: List<Bend> = [],
}

fn Measured.notches_backward(self) -> List<Length> {
  @notches.reversed().map(notch => @length - notch)
}

fn Measured.bends_backward(self) -> List<Bend> {
  @bends.reversed()
    .map(bend => Bend { at: @length - bend.at, with_grain: @with_grain - bend.with_grain })
}

// The same edge, measured from its other end.
pub fn Measured.reversed(self) -> Measured {
  Measured { ..self, notches: @notches_backward(), bends: @bends_backward() }
}

// The notches in the order that they're met on the way between two corners.
pub fn Measured.notches_toward(self, from: Str, to: Str) -> List<Length> {
  if from < to { @notches } else { @notches_backward() }
}

// The same for the bends.
pub fn Measured.bends_toward(self, from: Str, to: Str) -> List<Bend> {
  if from < to { @bends } else { @bends_backward() }
}

pub data Edge { name: Text, piece: Int, by_size: List<Measured> = [], may_shrink: Bool = false }

// An edge, followed from one named corner to the other. A list of them is a path.
pub data DirectedEdge { edge: Int, from: Text, to: Text }

// The two sides are sewn together from their first corners to their last.
pub data Seam {
  name: Text,
  first: List<DirectedEdge>,
  second: List<DirectedEdge>,
  ease: Ease,
  tolerance: Amount,
}

// An edge here is one that's in no seam.
pub type OpeningPart = edge(DirectedEdge) | seam(Int)

// An edge is the same part from either end.
pub fn OpeningPart.is_same(self, other: OpeningPart) -> Bool {
  if self is :edge(directed) and other is :edge(other_directed) {
    return directed.edge == other_directed.edge
  }

  self == other
}

// `stitching` is the most that its stitches stretch. It's doubled if the parts are only half of it.
pub data Opening {
  name: Text,
  parts: List<OpeningPart>,
  needs_by_size: List<Amount>,
  stitching: Percent?,
  is_doubled: Bool,
}

pub data Tolerances { length: Amount = 2, notch: Amount = 2, shrink: Amount = 0.5 }

// A block whose piece and size are both declared, but don't go together. Either the piece is
// ungraded, or the size is only for pieces that are.
pub data Leftover { piece: Name, size: Name }

// What's in the exports, but is neither checked nor skipped.
pub data Unchecked {
  pieces: List<Name> = [],
  sizes: List<Name> = [],
  leftovers: List<Leftover> = [],
}

pub data Garment {
  sizes: List<Text> = [],
  tolerances: Tolerances = Tolerances {},
  pieces: List<Piece> = [],
  edges: List<Edge> = [],
  seams: List<Seam> = [],
  finished: List<DirectedEdge> = [],
  openings: List<Opening> = [],
  unchecked: Unchecked = Unchecked {},
}

pub fn Garment.measured(self, directed: DirectedEdge, size: Int) -> read Measured {
  @edges[directed.edge].by_size[size]
}

pub fn Garment.piece_of(self, directed: DirectedEdge) -> read Piece {
  @pieces[@edges[directed.edge].piece]
}

// What's known of an edge in one size. Claims need an answer even for an index that's out of range.
pub spec fn Garment.known(self, directed: DirectedEdge, size: Int) -> Measured {
  nothing = Measured { length: 0, with_grain: 0, notches: [] }
  edge = @edges.get(directed.edge) else return nothing
  edge.by_size.get(size) else nothing
}

// A side's length, in hundredths of a millimetre.
pub spec fn Garment.hundredths(self, path: [DirectedEdge], size: Int) -> Int {
  path.sum(directed => @known(directed, size).length.units)
}

pub fn Garment.length(self, path: [DirectedEdge], size: Int) -> Length {
  claim result.units == @hundredths(path, size)

  path.sum(directed => @measured(directed, size).length)
}

// An edge has the same name from either end.
pub fn edge_name(piece: Str, corner: Str, other: Str) -> Text {
  if corner < other { "{piece}:{corner}-{other}" } else { "{piece}:{other}-{corner}" }
}
