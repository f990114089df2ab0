// Tables of what was measured, to compare with a tape or a size chart.
import unicode { Align }
import ./garment { Garment }
import ./stretch
import ./units { Length }

fn row(garment: Garment, title: Str, length_in: fn(Int) -> Length) -> List<Text> {
  [Text(title)] + List.filled_by(garment.sizes.size, size => "{length_in(size)}")
}

fn format(garment: Garment, heading: Str, rows: [List<Text>]) -> Text {
  if rows.is_empty() { return "" }
  alignments = [Align.left] + List.filled(garment.sizes.size, Align.right)
  unicode.format_table([[Text(heading)] + garment.sizes] + rows, alignments) + "\n"
}

pub fn tables(garment: Garment) -> Text {
  edges = garment.edges.map(edge => row(garment, edge.name, size => edge.by_size[size].length))
  var seams = List<List<Text>>()
  for seam in garment.seams {
    seams.push(row(garment, "{seam.name}, first side", size => garment.length(seam.first, size)))
    seams.push(row(garment, "{seam.name}, second side", size => garment.length(seam.second, size)))
  }

  openings = garment.openings.map(opening => {
    row(garment, "{opening.name}, stretched", size => stretch.reach(garment, opening, size))
  })

  format(garment, "edge", edges)
    + format(garment, "seam", seams)
    + format(garment, "opening", openings)
}
