// A garment, measured in every size. Its parts refer to each other by index, and each list that's
// named for sizes has an item for every size, from the smallest.
import ./units { Length, Percent }

// How much longer the fabric can be pulled, along its grain and across it.
pub data Fabric { along: Percent, across: Percent }

// Areas are inside the sewing line, in square millimetres.
pub data Piece { name: Text, fabric: Fabric, area_by_size: List<Length> = [] }

// An edge's sewing line in one size. Notches are measured from the corner whose name sorts first.
pub data Measured { length: Length, with_grain: Length, notches: List<Length> }

pub data Edge { name: Text, piece: Int, by_size: List<Measured> = [] }

pub data Garment { sizes: List<Text> = [], pieces: List<Piece> = [], edges: List<Edge> = [] }

// An edge has the same name from either end.
pub fn edge_name(piece: Str, corner: Str, other: Str) -> Text {
  if corner < other { "{piece}:{corner}-{other}" } else { "{piece}:{other}-{corner}" }
}
