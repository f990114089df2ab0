// Writes DXF-AAMA exports for the tests, and imports them. Points are given as in a pattern file,
// as `X,Y X,Y`.
import ./dxf
import ./garment { Garment }
import ./reader

pub fn text(words: Str) -> Text { "0\nTEXT\n8\n1\n10\n0\n20\n0\n40\n1\n1\n{words}\n" }

fn place(point: Str) -> Text { "10\n{point.replace(",", "\n20\n")}\n" }

pub fn polyline(vertices: Str, is_closed: Bool = true, layer: Int = 1) -> Text {
  "0\nPOLYLINE\n8\n{layer}\n66\n1\n70\n{if is_closed { 1 } else { 0 }}\n"
    + vertices.words().map(vertex => "0\nVERTEX\n8\n{layer}\n{place(vertex)}").join("")
    + "0\nSEQEND\n"
}

pub fn light_polyline(vertices: Str, is_closed: Bool = true) -> Text {
  "0\nLWPOLYLINE\n8\n1\n90\n{vertices.words().count()}\n70\n{if is_closed { 1 } else { 0 }}\n"
    + vertices.words().map(vertex => place(vertex)).join("")
}

pub fn points(layer: Int, places: Str) -> Text {
  places.words().map(point => "0\nPOINT\n8\n{layer}\n{place(point)}").join("")
}

pub fn grain(from: Str, to: Str) -> Text {
  "0\nLINE\n8\n7\n{place(from)}11\n{to.replace(",", "\n21\n")}\n"
}

// A cut edge with a turn point at every vertex.
pub fn polygon(vertices: Str) -> Text { polyline(vertices) + points(2, vertices) }

// A band that's 80 mm high, with a notch in each end. It has a sewing line too, with its own marks.
pub fn band(size: Str, width: Int, x: Int = 0, y: Int = 0) -> Text {
  (right, top) = (x + width, y + 80)
  sewn = "{x + 10},{y + 10} {right - 10},{y + 10} {right - 10},{top - 10} {x + 10},{top - 10}"
  block(
    "HEAD-BAND",
    size,
    polygon("{right},{top} {right},{y} {x},{y} {x},{top}")
      + points(4, "{right},{y + 40} {x},{y + 40}")
      + grain("200,20", "200,60")
      + polyline(sewn, layer: 14)
      + points(2, sewn),
  )
}

// A pattern file for bands in sizes S and M, with corners for one that's 420 mm wide in size S.
pub const band_pattern = """
  sizes S M
  fabric rib along 20% across 60%
  piece head_band rib allowance 10
  corners head_band S a=0,0 b=418,3 c=420,80 d=0,80
  seam back head_band:a-d to head_band:b-c
  finished head_band:a-b head_band:c-d
  opening head needs 560 580 around head_band:a-b

  """

pub fn unnamed_block(contents: Str) -> Text {
  "0\nBLOCK\n8\n1\n2\nB\n70\n0\n10\n0\n20\n0\n{contents}0\nENDBLK\n"
}

pub fn block(piece: Str, size: Str, contents: Str = "") -> Text {
  unnamed_block(text("Piece Name: {piece}") + text("Size: {size}") + text("Quantity: 1") + contents)
}

// The first block's BLOCK is on line 6.
pub fn export(blocks: Str, units: Str = "METRIC") -> Text {
  "0\nSECTION\n2\nBLOCKS\n{blocks}{unnamed_block("")}0\nENDSEC\n"
    + "0\nSECTION\n2\nENTITIES\n0\nINSERT\n8\n1\n2\nB\n10\n0\n20\n0\n"
    + text("Style Name: TEST")
    + text("Sample Size: S")
    + text("Units: {units}")
    + "0\nENDSEC\n0\nEOF\n"
}

// The same export with CRLF, and its group codes padded.
pub fn padded(source: Str) -> Text {
  lines = source.lines()
  List
    .filled_by(lines.size, at => "{lines[at].pad_start(if at % 2 == 0 { 3 } else { 0 })}\r\n")
    .join("")
}

pub const box = "0,0 200,0 200,100 0,100"
pub const box_corners = "a=0,0 b=200,0 c=200,100 d=0,100"

pub fn upright() -> Text { grain("5,5", "5,9") }

pub fn sized(size: Str, vertices: Str) -> Text { block("p", size, polygon(vertices) + upright()) }

// The grain runs up it, unless the grain line is given another end.
pub fn rectangle(piece: Str, size: Str, width: Int, height: Int, grain_end: Str = "0,50") -> Text {
  block(piece, size, polygon("0,0 {width},0 {width},{height} 0,{height}") + grain("0,0", grain_end))
}

// How one outline is exported. It's split into a polyline for each edge, or else drawn whole.
pub data Redrawing { is_reversed: Bool, start: u8, is_split: Bool, is_light: Bool }

// `words` are an outline's points as they're typed.
pub fn Redrawing.figures(self, take words: List<Text>) -> Text {
  if @is_reversed { words.reverse() }
  words.rotate_left(Int(@start) % words.size)
  var strands = [List<Text>()].list(), marks = ""
  for word in words + words[..1] {
    (label, after) = word.cut('=')
    place = after else label
    strands[strands.size - 1].push(place)
    if after is none { continue }
    marks += points(if label == "notch" { 4 } else { 2 }, place)
    if @is_split and label != "notch" { strands.push([place]) }
  }

  drawn = strands.sorted().map(strand => {
    if @is_light {
      light_polyline(strand.join(" "), false)
    } else {
      polyline(strand.join(" "), false)
    }
  })

  marks + drawn.join("") + if @is_reversed { grain("0,9", "0,0") } else { grain("0,0", "0,9") }
}

pub fn imported(pattern: Str, blocks: Str) -> Garment {
  reader.read_garment(pattern, dxf.read_blocks("x.dxf", export(blocks)))
}

pub fn import_mistake(pattern: Str, blocks: Str) -> Text {
  _ = imported(pattern, blocks) catch e { return "{e.file else "pattern"}: {e}" }
  "none"
}
