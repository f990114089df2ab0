// An imported outline has to give the same garment as a typed one, or else be refused.
import server/scenarios { CommandResult }
import ./commands { run, run_with_export }
import ./exports {
  Redrawing, band, band_pattern, block, box, box_corners, export, grain, import_mistake, imported,
  light_polyline, padded, points, polygon, polyline, sized, upright,
}
import ./garment { Garment }
import ./reader
import ./samples { OneOfThree, heading, subjects, tee, tee_in_parts }
import ./sketches { NickDepth, NickHalfWidth }

// The piece is on line 3, and its corners are on line 4.
fn pattern_with(corners: Str = box_corners) -> Text {
  heading("M", ["p"]) + "corners p M {corners}\n"
}

// The block is on line 6, and its first figure is on line 54.
fn piece_with(figures: Str) -> Text { block("p", "M", figures + upright()) }

fn typed(points_typed: Str) -> Garment {
  reader.read_garment(heading("M", ["p"]) + "outline p M {points_typed}")
}

test "each name goes to the nearest turn point, and other turn points are just points" {
  drawn = piece_with(polygon("0,0 195,0 200,0 200,100 90,120 0,100"))
  expect imported(pattern_with("d=6,108 b=197.501,0 a=0,-10 c=200,100"), drawn)
    == typed("a=0,0 195,0 b=200,0 c=200,100 90,120 d=0,100")
}

test "names match in any case, and with any of the marks that can't be in one" {
  pattern =
    heading("X-L", ["Tee_front"]) + "corners {each("Tee_front X-L", "TEE_FRONT x_l")} {box_corners}"
  drawn =
    block("tee{each(" ", ",", ":", "-", "=", "#", "_")}FRONT", "x l", polygon(box) + upright())
  expect imported(pattern, drawn).edges[0].name == "Tee_front:a-b"
}

test "a block that matches two pieces or two sizes is refused" {
  drawn = piece_with(polygon(box))
  expect import_mistake(heading("M", ["p", "P"]), drawn)
    == "x.dxf: line 6: p could be either p or P"
  expect import_mistake(heading("m M", ["p"]), drawn) == "x.dxf: line 6: M could be either m or M"
}

test "the grain line is the grain, from either end, unless the piece gives one" {
  (lines, given, angle) = each(
    (grain("0,0", "50,0"), "", 0),
    (grain("50,0", "0,0"), "", 0),
    (grain("10,10", "-20,-20"), "", 45),
    (grain("0,0", "-20,20") + grain("9,9", "9,9") + grain("5,5", "10,0.001"), "", 135),
    (grain("0,0", "50,0"), " grain 30", 30),
    (grain("0,0", "50,0") + upright(), " grain 90", 90),
    (Text(), " grain 90", 90),
  )
  (start, slant) = (heading("M", []) + "piece p knit allowance 10", "a=0,0 b=200,50 c=0,100")
  expect imported(
    "{start}{given}\ncorners p M {slant}",
    block("p", "M", polygon("0,0 200,50 0,100") + lines),
  ) == reader.read_garment("{start} grain {angle}\noutline p M {slant}")
}

test "a typed size keeps the usual grain beside an imported one" {
  pattern = heading("S M", ["p"]) + "outline p S {box_corners}\ncorners p M {box_corners}"
  edge = imported(pattern, block("p", "M", polygon(box) + grain("0,0", "9,0"))).edges[0]
  expect edge.by_size.map(measured => measured.with_grain) == [0, 180]
}

test "an export in inches has a size that's cut across the grain" with scenarios {
  pattern = band_pattern
    .replace("allowance 10", "allowance 12.7")
    .replace("b=418,3 c=420,80 d=0,80", "b=406,0 c=406,76 d=0,76")
  small = polyline("0,0 16,0 16,3", is_closed: false)
    + polyline("0,0 0,3 16,3", is_closed: false)
    + points(2, "0,0 16,0 16,3 0,3 0,0 16,3")
    + grain("8,1", "8,2")
  medium =
    light_polyline("0,0 17,0 17,3 0,3") + points(2, "0,0 17,0 17,3 0,3") + grain("4,1", "12,1")
  exported = export(block("Head Band", "s", small) + block("Head Band", "m", medium), "ENGLISH")
    .replace("Piece Name", "PIECE NAME")
    .replace("Size", "SIZE")
    .replace("Units", "UNITS")
  stdout = """
    edge                S       M
    head_band:a-b  381.00  406.40
    head_band:a-d   50.80   50.80
    head_band:b-c   50.80   50.80
    head_band:c-d  381.00  406.40

    seam                   S      M
    back, first side   50.80  50.80
    back, second side  50.80  50.80

    opening               S       M
    head, stretched  609.60  487.68

    opening head, size M: it's 92.32 mm too tight: it stretches to 487.68 mm, and needs 580.00 mm
    1 fault in 1 seam and 2 sizes.

    """
  expect run_with_export(pattern, padded(exported), "--measurements")
    == CommandResult { exit_code: 1, stdout }
}

test "a block that's badly drawn is refused at its line of the export" {
  (figures, line, problem) = each(
    (polyline(box, is_closed: false) + upright(), 54, "its cut edge doesn't close at 0.00,100.00"),
    (
      polygon(box).replace_first("10\n200\n", "42\n1\n10\n200\n") + upright(),
      74,
      "its cut edge has an arc (a bulge)",
    ),
    (
      polygon(box) + grain("5,5", "5,5"),
      6,
      "it has no grain line on layer 7, and its `piece` statement gives no `grain`",
    ),
    (
      upright() + grain("0,0", "1,90") + polygon(box),
      54,
      "its grain lines disagree, and its `piece` statement gives no `grain`",
    ),
    (
      polygon("0,0 200,0 200,100 100,-50 0,100") + upright(),
      6,
      "it crosses or touches itself near 200,100",
    ),
  )
  expect import_mistake(pattern_with(), block("P", "m", figures))
    == "x.dxf: line {line}: p in size M: {problem}"
}

test "two outlines for a piece and size are refused" {
  drawn = piece_with(polygon(box))
  expect import_mistake(pattern_with(), drawn + drawn.replace("Size: M", "Size: m"))
    == "x.dxf: line 142: p has two outlines in size M, and the other is at line 6 of x.dxf"
  expect import_mistake(pattern_with() + "outline p M {box_corners}", drawn)
    == "pattern: line 5: p has two outlines in size M, and the other is at line 6 of x.dxf"
}

test "a corner's name needs one turn point of its own" {
  drawn = piece_with(polyline("0,0 100,0 200,0 200,10 200,100 0,100") + points(2, "{box} 200,10"))
  (added, problem) = each(
    ("e=100,0", "there's no turn point within 10 mm of e"),
    ("e=206,18.001", "there's no turn point within 10 mm of e"),
    ("e=199,5", "two turn points are equally near e"),
    ("e=1,1", "a and e are on the same turn point"),
  )
  expect import_mistake(pattern_with("{box_corners}\n  {added}"), drawn)
    == "pattern: line 5: p in size M: {problem}, in the block at line 6 of x.dxf"
}

test "`corners` that are missing, repeated or misspelt are refused in the pattern file" {
  (pattern, mistake) = each(
    (
      heading("M", ["p"]),
      "line 3: p in size M: it's imported from line 6 of x.dxf, but the piece has no `corners`",
    ),
    (
      pattern_with() + "corners P m {box_corners}",
      "line 5: p in size M: its `corners` are given twice",
    ),
    (
      heading("S M", ["p"]) + "corners p S {box_corners}",
      "line 4: p in size S: it has `corners`, but isn't imported",
    ),
    (pattern_with() + "corners q M", "line 5: there's no piece named q"),
    (pattern_with() + "corners p S", "line 5: there's no size S"),
    (
      pattern_with("notch=0,0"),
      "line 4: expected CORNER=X,Y, within 100000 of 0, but found `notch=0,0`",
    ),
    (pattern_with("0,0"), "line 4: expected CORNER=X,Y, within 100000 of 0, but found `0,0`"),
    (pattern_with("a=0,0 b=200,0"), "line 4: p in size M: it needs at least three named corners"),
    (pattern_with("a=0,0 b=200,0 a=0,100"), "line 4: p in size M: it has two corners named a"),
  )
  expect import_mistake(pattern, piece_with(polygon(box))) == "pattern: {mistake}"
}

test "a mistake in the names is put down to the size that they're given for" {
  expect import_mistake(heading("S M", ["p"]) + "corners p M", sized("S", box) + sized("M", box))
    == "pattern: line 4: p in size M: it needs at least three named corners"
}

test "every size needs an outline, with the same corners" {
  pattern = heading("S M", ["p"]) + "corners p M {box_corners}\n"
  expect import_mistake(pattern, sized("M", box)) == "pattern: line 3: p has no outline in size S"
  expect import_mistake(pattern + "outline p S a=0,0 b=90,0 c=0,90", sized("M", box))
    == "pattern: line 4: p in size M: it needs the same corners, in the same order, as size S"
}

fn with_notches(vertices: Str, places: Str) -> Garment {
  imported(pattern_with(), piece_with(polygon(vertices) + points(4, places)))
}

test "an export's notch is at the nearest place on the cut edge" {
  expect with_notches("0,0 60,0 200,0 200,100 0,100", "150,-5 -1,30 60,2 90,5 204,103 -1,-1")
    == typed(
      "a=0,0 notch=0,0 notch=60,0 notch=90,0 notch=150,0 b=200,0 c=200,100 notch=200,100 d=0,100 notch=0,30"
    )
}

test "an export's notch that's repeated counts once" {
  expect with_notches(box, "50,0 50,3 50.2,0 50,0 80,0 80.201,0 0,0.1 0,0")
    == typed("a=0,0 notch=0,0 notch=50,0 notch=80,0 notch=80.201,0 b=200,0 c=200,100 d=0,100")
}

test "an export's notch by a step or on an outward V is straight in, as a typed one is" {
  vertices = "0,0 100,0 100,-30 197,-30 200,-35 203,-30 300,-30 300,200 0,200"
  pattern = pattern_with("a=0,0 b=100,0 c=300,-30 d=300,200") + "allowance 40 p:b-c"
  garment = imported(pattern, piece_with(polygon(vertices) + points(4, "100,-20 115,-30 200,-36")))
  expect garment.edges[2].by_size[0].notches == [0, 15, 100]
}

test "an export's notch that's over 5 mm from the cut edge is refused" {
  (place, problem) = each(
    ("50,5.001", "the notch at 50.00,5.00 is over 5 mm from its cut edge"),
    ("204,103.001", "the notch at 204.00,103.00 is over 5 mm from its cut edge"),
    ("1e9,0", "a notch isn't within 100000 mm of 0"),
  )
  expect import_mistake(pattern_with(), piece_with(points(80, place) + polygon(box)))
    == "x.dxf: line 54: p in size M: {problem}"
}

test "a narrow nick is still found if it's marked at its mouth" {
  expect with_notches("0,0 99.8,0 100,2 100.2,0 200,0 200,100 0,100", "100,0 101,0")
    == typed("a=0,0 99.8,0 100,2 100.2,0 notch=101,0 b=200,0 c=200,100 d=0,100")
}

// It has a nick that's marked too, and a notch that's on two layers and 1 mm inside the edge.
fn notched_front(size: Str, width: Int, height: Int, nick: Int, notch: Int) -> Text {
  cut = "{width},{nick - 2} {width - 5},{nick} {width},{nick + 2}"
  figures = polygon("0,0 {width},0 {cut} {width},{height} 0,{height}")
    + points(4, "{width},{nick} {width - 1},{notch}")
    + points(81, "{width - 1},{notch}")
  export(block("FRONT", size, figures))
}

test "an imported piece's notches are compared with a typed one's" with scenarios {
  pattern = """
    sizes S M
    fabric jersey along 20% across 60%
    piece front jersey allowance 10 grain 90
    piece back jersey allowance 10
    corners front M waist=0,0 hem=260,0 pit=260,440 top=0,440
    outline back S waist=0,0 hem=240,0 notch=240,150 notch=240,300 pit=240,420 top=0,420
    outline back M waist=0,0 hem=260,0 notch=260,160 notch=260,320 pit=260,440 top=0,440
    seam side front:hem-pit to back:hem-pit
    finished front:pit-top-waist-hem back:pit-top-waist-hem
    """
  files = [
    ("pattern.seams", Text(pattern)),
    ("small.dxf", notched_front("S", 240, 420, 150, 300)),
    ("medium.dxf", notched_front("M", 260, 440, 160, 326)),
  ]
  stdout = """
    seam side, size M: the notch 316.00 mm along front:hem-pit is 6.00 mm from the nearest mark opposite, the notch 310.00 mm along back:hem-pit
    1 fault in 1 seam and 2 sizes.

    """
  expect run("pattern.seams --dxf small.dxf --dxf medium.dxf", files)
    == CommandResult { exit_code: 1, stdout }
}

type Share = Int where -10 <= it <= 10

// Each mark is somewhere across the mouth, and from 1 mm outside it to the nick's full depth.
test "an export's notch that's also cut as a nick counts once" (
  half_width: NickHalfWidth,
  depth: NickDepth,
  is_slot: Bool,
  marks: [(Share, Share); 2],
) {
  (half, deep) = (F64(half_width) / 10.0, F64(depth) / 10.0)
  (left, right) = (100.0 - half, 100.0 + half)
  inside: Text = if is_slot { "{left},{deep} {right},{deep}" } else { "100,{deep}" }
  places = marks.map(((across, down)) => {
    "{100.0 + half * F64(across) / 10.0},{F64(down) / 10.0 * if down < 0 { 1.0 } else { deep }}"
  })

  expect with_notches("0,0 {left},0 {inside} {right},0 200,0 200,100 0,100", places.join(" "))
    == typed("a=0,0 notch=100,0 b=200,0 c=200,100 d=0,100")
}

test "what isn't declared is one fault, before the others, pieces first and as it's first spelt" {
  blocks = block("label", "x-l")
    + block("p", "XS")
    + block("Tab", "X L")
    + piece_with(polygon(box))
    + block("a", "m")
    + block("TAB", "xs")
  expect subjects(imported(pattern_with() + "skip LABEL\nfinished p:a-b-c-d", blocks))
    == ["piece Tab", "piece a", "size XS", "size x_l", "edge p:a-d"]
}

test "a piece and a size that aren't checked are faults, unless they're skipped" with scenarios {
  pocket_figures = polygon("0,0 90,0 90,70 0,70") + grain("200,20", "200,60")
  exported = export(
    band("S", 420)
      + band("M", 440, 1000, 500)
      + band("XL", 480)
      + block("KEY POCKET", "S", pocket_figures)
      + block("KEY POCKET", "M", pocket_figures)
      + block("LABEL", "OS", polyline("0,0 30,0 30,20 0,20", is_closed: false))
  )
  stdout = """
    piece KEY_POCKET: it's in an export, but isn't checked
    size XL: it's in an export, but isn't checked
    opening head, size M: it's 8.00 mm too tight: it stretches to 672.00 mm, and needs 680.00 mm
    3 faults in 1 seam and 2 sizes.

    """
  pattern = band_pattern.replace("560 580", "560 680") + "skip label"
  expect run_with_export(pattern, exported) == CommandResult { exit_code: 1, stdout }
}

test "a skipped block is left out however it's drawn, and an outline may be typed in its place" {
  bad = polyline("0,0 1e9,0", is_closed: false).replace("0\nSEQEND", "42\n1\n0\nSEQEND")
    + points(4, "50,50")
  pattern = heading("M", ["p"]) + "skip x-l unused\nskip {each("P", "m")}\n"
  blocks = block("p", "M", bad) + block("p", "M", bad) + block("q", "X L", bad)
  expect imported(pattern + "outline p M {box_corners}", blocks) == typed(box_corners)
  expect import_mistake(pattern, blocks) == "pattern: line 3: p has no outline in size M"
  expect import_mistake(pattern + "corners p M {box_corners}", blocks)
    == "pattern: line 6: p in size M: it has `corners`, but isn't imported"
  expect import_mistake(pattern + "skip", blocks)
    == "pattern: line 6: expected a piece or a size after `skip`"
}

// The pattern file declares the first piece and the first size.
test "every block is checked, skipped or reported" (
  others: List<(OneOfThree, OneOfThree)>,
  skipped: [Bool; 4],
) {
  (pieces, sizes) = (["p", "q", "r"], ["M", "L", "S"])
  skips = List.filled_by(4, at => if skipped[at] { ["q", "r", "L", "S"][at] } else { "none" })
  var blocks = piece_with(polygon(box)), reported = (List<Text>(), List<Text>())
  for (piece, size) in others {
    blocks += block(pieces[piece], sizes[size])
    if skips.has(pieces[piece]) or skips.has(sizes[size]) { continue }
    if piece > 0 { reported.0.push_unique("piece {pieces[piece]}") }
    if size > 0 { reported.1.push_unique("size {sizes[size]}") }
  }

  pattern = pattern_with() + "finished p:a-b-c-d-a\nskip {skips.join(" ")}"
  if others.has((0, 0)) {
    expect import_mistake(pattern, blocks).contains("p has two outlines in size M")
  } else {
    expect subjects(imported(pattern, blocks)) == reported.0 + reported.1
  }
}

test "the tee is the same garment however it's exported, with its corners named in any one size" (
  redrawings: [Redrawing; 12],
  named: OneOfThree,
) {
  (statements, outlines) = tee_in_parts()
  var pattern = statements, blocks = ""
  for index, outline in outlines {
    blocks += block(
      outline.piece.upper_ascii(),
      outline.size,
      redrawings[index].figures(outline.points),
    )
    if index % 3 == named { pattern += outline.corners() }
  }

  expect imported(pattern, blocks) == reader.read_garment(tee())
}

type Cell = Int where 0 <= it <= 3

// Most of these are refused, since they're flat, cross themselves or have too few turn points.
test "any scribble gets the same answer from either direction and any start" (
  cells: List<(Cell, Cell)>,
  start: u8,
) {
  var vertices = cells.map(((x, y)) => "{100 * x},{100 * y}")
  vertices.push("0,0")
  corners = vertices.last_items(3).map(vertex => "c{vertex.replace(",", "_")}={vertex}").join(" ")
  pattern = pattern_with(corners)
  marks = points(4, "1,1 {vertices[0]}")
  first = piece_with(marks + polygon(vertices.join(" ")))
  vertices.reverse()
  vertices.rotate_left(Int(start) % vertices.size)
  second = piece_with(marks + polygon(vertices.join(" ")))
  expect import_mistake(pattern, first) == import_mistake(pattern, second)
  if import_mistake(pattern, first) == "none" {
    expect imported(pattern, first) == imported(pattern, second)
  }
}
