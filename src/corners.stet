// Gives names to the turn points of an imported outline.
import ./dxf { Block }
import ./plane
import ./ring { Ring }

// One block that's badly drawn mustn't keep the others from being listed, since it may be skipped.
fn statement_for(block: Block) -> Text {
  var line = "corners {block.piece} {block.size}"
  cut_edge = Ring.of(block) catch mistake { return "{line}  # {mistake}\n" }
  for at, index in cut_edge.turn_points(block) {
    line.add(" p{at + 1}={plane.point_text(cut_edge.points[index])}")
  }

  line + "\n"
}

// A `corners` statement for each block, to copy and rename.
pub fn statements(blocks: [Block]) -> Text { blocks.map(block => statement_for(block)).join("") }
