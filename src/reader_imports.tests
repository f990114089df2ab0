// An imported outline has to give the same garment as a typed one, or else be refused.
import ./exports {
  Redrawing, block, box, box_corners, grain, import_mistake, imported, points, polygon, polyline,
  sized, upright,
}
import ./garment { Garment }
import ./reader
import ./samples { OneOfThree, heading, subjects, tee, tee_in_parts }
import ./sketches { NickDepth, NickHalfWidth }

// The piece is on line 3, and its corners are on line 4.
fn pattern_with(corners: Str = box_corners) -> Text {
  heading("M", ["p"]) + "corners p M {corners}\n"
}

// The block is on line 6, and its first figure is on line 54.
fn piece_with(figures: Str) -> Text { block("p", "M", figures + upright()) }

fn typed(points_typed: Str) -> Garment {
  reader.read_garment(heading("M", ["p"]) + "outline p M {points_typed}")
}

test "each name goes to the nearest turn point, and other turn points are just points" {
  drawn = piece_with(polygon("0,0 195,0 200,0 200,100 90,120 0,100"))
  expect imported(pattern_with("d=6,108 b=197.501,0 a=0,-10 c=200,100"), drawn)
    == typed("a=0,0 195,0 b=200,0 c=200,100 90,120 d=0,100")
}

test "names match in any case, and with any of the marks that can't be in one" {
  pattern =
    heading("X-L", ["Tee_front"]) + "corners {each("Tee_front X-L", "TEE_FRONT x_l")} {box_corners}"
  drawn =
    block("tee{each(" ", ",", ":", "-", "=", "#", "_")}FRONT", "x l", polygon(box) + upright())
  expect imported(pattern, drawn).edges[0].name == "Tee_front:a-b"
}

test "a name that matches two is refused" {
  drawn = piece_with(polygon(box))
  expect import_mistake(heading("M", ["p", "P"]), drawn)
    == "x.dxf: line 6: p could be either p or P"
  expect import_mistake(heading("m M", ["p"]), drawn) == "x.dxf: line 6: M could be either m or M"
}

test "the grain line is the grain, from either end, unless the piece gives one" {
  (lines, given, angle) = each(
    (grain("0,0", "50,0"), "", 0),
    (grain("50,0", "0,0"), "", 0),
    (grain("10,10", "-20,-20"), "", 45),
    (grain("0,0", "-20,20") + grain("9,9", "9,9") + grain("5,5", "10,0.001"), "", 135),
    (grain("0,0", "50,0"), " grain 30", 30),
    (grain("0,0", "50,0") + upright(), " grain 90", 90),
    (Text(), " grain 90", 90),
  )
  (start, slant) = (heading("M", []) + "piece p knit allowance 10", "a=0,0 b=200,50 c=0,100")
  expect imported(
    "{start}{given}\ncorners p M {slant}",
    block("p", "M", polygon("0,0 200,50 0,100") + lines),
  ) == reader.read_garment("{start} grain {angle}\noutline p M {slant}")
}

test "a typed size keeps the usual grain beside an imported one" {
  pattern = heading("S M", ["p"]) + "outline p S {box_corners}\ncorners p M {box_corners}"
  edge = imported(pattern, block("p", "M", polygon(box) + grain("0,0", "9,0"))).edges[0]
  expect edge.by_size.map(measured => measured.with_grain) == [0, 180]
}

test "a block that's badly drawn is refused at its line of the export" {
  (figures, line, problem) = each(
    (polyline(box, is_closed: false) + upright(), 54, "its cut edge doesn't close at 0.00,100.00"),
    (
      polygon(box).replace_first("10\n200\n", "42\n1\n10\n200\n") + upright(),
      74,
      "its cut edge has an arc (a bulge)",
    ),
    (
      polygon(box) + grain("5,5", "5,5"),
      6,
      "it has no grain line on layer 7, and its `piece` statement gives no `grain`",
    ),
    (
      upright() + grain("0,0", "1,90") + polygon(box),
      54,
      "its grain lines disagree, and its `piece` statement gives no `grain`",
    ),
    (
      polygon("0,0 200,0 200,100 100,-50 0,100") + upright(),
      6,
      "it crosses or touches itself near 200,100",
    ),
  )
  expect import_mistake(pattern_with(), block("P", "m", figures))
    == "x.dxf: line {line}: p in size M: {problem}"
}

test "two outlines for a piece and size are refused" {
  drawn = piece_with(polygon(box))
  expect import_mistake(pattern_with(), drawn + drawn.replace("Size: M", "Size: m"))
    == "x.dxf: line 142: p has two outlines in size M, and the other is at line 6 of x.dxf"
  expect import_mistake(pattern_with() + "outline p M {box_corners}", drawn)
    == "pattern: line 5: p has two outlines in size M, and the other is at line 6 of x.dxf"
}

test "a name needs one turn point of its own" {
  drawn = piece_with(polyline("0,0 100,0 200,0 200,10 200,100 0,100") + points(2, "{box} 200,10"))
  (added, problem) = each(
    ("e=100,0", "there's no turn point within 10 mm of e"),
    ("e=206,18.001", "there's no turn point within 10 mm of e"),
    ("e=199,5", "two turn points are equally near e"),
    ("e=1,1", "a and e are on the same turn point"),
  )
  expect import_mistake(pattern_with("{box_corners}\n  {added}"), drawn)
    == "pattern: line 5: p in size M: {problem}, in the block at line 6 of x.dxf"
}

test "other mistakes in `corners` are refused at their line of the pattern file" {
  (pattern, mistake) = each(
    (
      heading("M", ["p"]),
      "line 3: p in size M: it's imported from line 6 of x.dxf, but the piece has no `corners`",
    ),
    (
      pattern_with() + "corners P m {box_corners}",
      "line 5: p in size M: its `corners` are given twice",
    ),
    (
      heading("S M", ["p"]) + "corners p S {box_corners}",
      "line 4: p in size S: it has `corners`, but isn't imported",
    ),
    (pattern_with() + "corners q M", "line 5: there's no piece named q"),
    (pattern_with() + "corners p S", "line 5: there's no size S"),
    (
      pattern_with("notch=0,0"),
      "line 4: expected CORNER=X,Y, within 100000 of 0, but found `notch=0,0`",
    ),
    (pattern_with("0,0"), "line 4: expected CORNER=X,Y, within 100000 of 0, but found `0,0`"),
    (pattern_with("a=0,0 b=200,0"), "line 4: p in size M: it needs at least three named corners"),
    (pattern_with("a=0,0 b=200,0 a=0,100"), "line 4: p in size M: it has two corners named a"),
  )
  expect import_mistake(pattern, piece_with(polygon(box))) == "pattern: {mistake}"
}

test "a size follows the nearest that has corners, and the smaller on a tie" {
  pattern = heading("1 2 3 4 5 6 7", ["p"])
  turned = "b=0,0 c=200,0 d=200,100 a=0,100"
  blocks = ["7", "6", "5", "4", "3", "2", "1"].map(size => sized(size, box)).join("")
  outlines =
    List.filled_by(7, at => "outline p {at + 1} {if at < 4 { box_corners } else { turned }}\n")
  expect imported(pattern + "corners p 6 {turned}\ncorners p 2 {box_corners}", blocks)
    == reader.read_garment(pattern + outlines.join(""))
}

test "it's paired by its shape, wherever it lies and whichever turn point is lowest" {
  pattern = heading("S M", ["p"])
  blocks = sized("S", "0,0 200,1 200,100 0,100") + sized("M", "-900,701 -900,800 -680,800 -680,700")
  expect imported(pattern + "corners p S a=0,0 b=200,0 c=200,100", blocks) == reader.read_garment(
    pattern
      + "outline p S a=0,0 b=200,1 c=200,100 0,100\n"
      + "outline p M a=-900,701 b=-680,700 c=-680,800 -900,800"
  )
}

test "a size that can't be paired is refused" {
  pattern = heading("S M", ["p"]) + "corners p S a=0,0 b=200,0 c=200,200 d=0,200"
  (vertices, problem) = each(
    ("0,0 100,0 200,0 200,200 0,200", "it has 5 turn points against 4"),
    ("0,0 200,0 200,200", "it has 3 turn points against 4"),
    ("150,0 300,150 150,300 0,150", "two ways of pairing their turn points are equally good"),
  )
  expect import_mistake(pattern, sized("M", vertices) + sized("S", "0,0 200,0 200,200 0,200"))
    == "pattern: line 4: p in size M: it can't follow size S, since {problem}, "
      + "so the block at line 6 of x.dxf needs `corners` of its own"
}

test "a mistake in the names is put down to the size that they're given for" {
  expect import_mistake(heading("S M", ["p"]) + "corners p M", sized("S", box) + sized("M", box))
    == "pattern: line 4: p in size M: it needs at least three named corners"
}

test "every size needs an outline, with the same corners" {
  pattern = heading("S M", ["p"]) + "corners p M {box_corners}\n"
  expect import_mistake(pattern, sized("M", box)) == "pattern: line 3: p has no outline in size S"
  expect import_mistake(pattern + "outline p S a=0,0 b=90,0 c=0,90", sized("M", box))
    == "pattern: line 4: p in size M: it needs the same corners, in the same order, as size S"
}

fn with_notches(vertices: Str, places: Str) -> Garment {
  imported(pattern_with(), piece_with(polygon(vertices) + points(4, places)))
}

test "a notch is at the nearest place on the cut edge" {
  expect with_notches("0,0 60,0 200,0 200,100 0,100", "150,-5 -1,30 60,2 90,5 204,103 -1,-1")
    == typed(
      "a=0,0 notch=0,0 notch=60,0 notch=90,0 notch=150,0 b=200,0 c=200,100 notch=200,100 d=0,100 notch=0,30"
    )
}

test "one that's repeated counts once" {
  expect with_notches(box, "50,0 50,3 50.2,0 50,0 80,0 80.201,0 0,0.1 0,0")
    == typed("a=0,0 notch=0,0 notch=50,0 notch=80,0 notch=80.201,0 b=200,0 c=200,100 d=0,100")
}

test "one by a step or on an outward V is straight in, as a typed one is" {
  vertices = "0,0 100,0 100,-30 197,-30 200,-35 203,-30 300,-30 300,200 0,200"
  pattern = pattern_with("a=0,0 b=100,0 c=300,-30 d=300,200") + "allowance 40 p:b-c"
  garment = imported(pattern, piece_with(polygon(vertices) + points(4, "100,-20 115,-30 200,-36")))
  expect garment.edges[2].by_size[0].notches == [0, 15, 100]
}

test "one that's over 5 mm from it is refused" {
  (place, problem) = each(
    ("50,5.001", "the notch at 50.00,5.00 is over 5 mm from its cut edge"),
    ("204,103.001", "the notch at 204.00,103.00 is over 5 mm from its cut edge"),
    ("1e9,0", "a notch isn't within 100000 mm of 0"),
  )
  expect import_mistake(pattern_with(), piece_with(points(80, place) + polygon(box)))
    == "x.dxf: line 54: p in size M: {problem}"
}

test "a narrow nick is still found if it's marked at its mouth" {
  expect with_notches("0,0 99.8,0 100,2 100.2,0 200,0 200,100 0,100", "100,0 101,0")
    == typed("a=0,0 99.8,0 100,2 100.2,0 notch=101,0 b=200,0 c=200,100 d=0,100")
}

type Share = Int where -10 <= it <= 10

// Each mark is somewhere across the mouth, and from 1 mm outside it to the nick's full depth.
test "one that's also cut as a nick counts once" (
  half_width: NickHalfWidth,
  depth: NickDepth,
  is_slot: Bool,
  marks: [(Share, Share); 2],
) {
  (half, deep) = (F64(half_width) / 10.0, F64(depth) / 10.0)
  (left, right) = (100.0 - half, 100.0 + half)
  inside: Text = if is_slot { "{left},{deep} {right},{deep}" } else { "100,{deep}" }
  places = marks.map(((across, down)) => {
    "{100.0 + half * F64(across) / 10.0},{F64(down) / 10.0 * if down < 0 { 1.0 } else { deep }}"
  })

  expect with_notches("0,0 {left},0 {inside} {right},0 200,0 200,100 0,100", places.join(" "))
    == typed("a=0,0 notch=100,0 b=200,0 c=200,100 d=0,100")
}

test "what isn't declared is one fault, before the others, pieces first and as it's first spelt" {
  blocks = block("label", "x-l")
    + block("p", "XS")
    + block("Tab", "X L")
    + piece_with(polygon(box))
    + block("a", "m")
    + block("TAB", "xs")
  expect subjects(imported(pattern_with() + "skip LABEL\nfinished p:a-b-c-d", blocks))
    == ["piece Tab", "piece a", "size XS", "size x_l", "edge p:a-d"]
}

test "a skipped block is left out however it's drawn, and an outline may be typed in its place" {
  bad = polyline("0,0 1e9,0", is_closed: false).replace("0\nSEQEND", "42\n1\n0\nSEQEND")
    + points(4, "50,50")
  pattern = heading("M", ["p"]) + "skip x-l unused\nskip {each("P", "m")}\n"
  blocks = block("p", "M", bad) + block("p", "M", bad) + block("q", "X L", bad)
  expect imported(pattern + "outline p M {box_corners}", blocks) == typed(box_corners)
  expect import_mistake(pattern, blocks) == "pattern: line 3: p has no outline in size M"
  expect import_mistake(pattern + "corners p M {box_corners}", blocks)
    == "pattern: line 6: p in size M: it has `corners`, but isn't imported"
  expect import_mistake(pattern + "skip", blocks)
    == "pattern: line 6: expected a piece or a size after `skip`"
}

// The pattern file declares the first piece and the first size.
test "every block is checked, skipped or reported" (
  others: List<(OneOfThree, OneOfThree)>,
  skipped: [Bool; 4],
) {
  (pieces, sizes) = (["p", "q", "r"], ["M", "L", "S"])
  skips = List.filled_by(4, at => if skipped[at] { ["q", "r", "L", "S"][at] } else { "none" })
  var blocks = piece_with(polygon(box)), reported = (List<Text>(), List<Text>())
  for (piece, size) in others {
    blocks += block(pieces[piece], sizes[size])
    if skips.has(pieces[piece]) or skips.has(sizes[size]) { continue }
    if piece > 0 { reported.0.push_unique("piece {pieces[piece]}") }
    if size > 0 { reported.1.push_unique("size {sizes[size]}") }
  }

  pattern = pattern_with() + "finished p:a-b-c-d-a\nskip {skips.join(" ")}"
  if others.has((0, 0)) {
    expect import_mistake(pattern, blocks).contains("p has two outlines in size M")
  } else {
    expect subjects(imported(pattern, blocks)) == reported.0 + reported.1
  }
}

test "the tee is the same garment however it's exported, with its corners named in any one size" (
  redrawings: [Redrawing; 12],
  named: OneOfThree,
) {
  (statements, outlines) = tee_in_parts()
  var pattern = statements, blocks = ""
  for index, outline in outlines {
    blocks += block(
      outline.piece.upper_ascii(),
      outline.size,
      redrawings[index].figures(outline.points),
    )
    if index % 3 == named { pattern += outline.corners() }
  }

  expect imported(pattern, blocks) == reader.read_garment(tee())
}

type Cell = Int where 0 <= it <= 3

// Most of these are refused, since they're flat, cross themselves or have too few turn points.
test "any scribble gets the same answer from either direction and any start" (
  cells: List<(Cell, Cell)>,
  start: u8,
) {
  var vertices = cells.map(((x, y)) => "{100 * x},{100 * y}")
  vertices.push("0,0")
  corners = vertices.last_items(3).map(vertex => "c{vertex.replace(",", "_")}={vertex}").join(" ")
  pattern = pattern_with(corners)
  marks = points(4, "1,1 {vertices[0]}")
  first = piece_with(marks + polygon(vertices.join(" ")))
  vertices.reverse()
  vertices.rotate_left(Int(start) % vertices.size)
  second = piece_with(marks + polygon(vertices.join(" ")))
  expect import_mistake(pattern, first) == import_mistake(pattern, second)
  if import_mistake(pattern, first) == "none" {
    expect imported(pattern, first) == imported(pattern, second)
  }
}
