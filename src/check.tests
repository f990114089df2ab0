import ./reader
import ./samples { Quarter, heading, panel }
import ./units { Length }

// The findings whose subjects start with `kind`.
fn found(kind: Str, source: Str) -> List<Text> {
  findings(reader.read_garment(source))
    .filter(finding => finding.subject.starts_with(kind))
    .map(finding => "{finding.subject}: {finding.fault}")
}

// Piece a is sewn to b and c, which are 120 mm and 80 mm long.
fn yoke(length: F64, options: Str = "", notches: [F64] = [], b_notches: [F64] = []) -> Text {
  heading("M", ["a", "b", "c"])
    + panel("a", "M", length, 50.0, notches)
    + panel("b", "M", 120.0, 50.0, b_notches)
    + panel("c", "M", 80.0, 50.0)
    + "seam yoke a:sw-se to b:sw-se c:se-sw {options}\n"
}

test "a side that spans pieces is measured without the allowances between them" {
  expect found("seam", yoke(each(198.0, 200.0, 202.0))).is_empty()
  expect found("seam", yoke(202.01)) == [
    "seam yoke, size M: the first side (a) is 2.01 mm too long: it's 202.01 mm, and the second (b, c) is 200.00 mm",
  ]
}

test "gathering and stretching are allowed for, and have to be there" {
  (length, options) =
    each((212.0, "gather 12"), (300.0, "gather 50%"), (180.0, "stretch 20"), (170.0, "stretch 15%"))
  expect found("seam", yoke(length + each(-2.0, 2.0), options)).is_empty()
  expect found("seam", yoke(length + each(-2.1, 2.1), options)).size == 1
  expect found("seam", yoke(200.0, options)).size == 1
}

test "a seam's own tolerance comes before the file's" {
  expect found("seam", yoke(205.0) + "tolerance length 5").is_empty()
  expect found("seam", yoke(205.0, "tolerance 4") + "tolerance length 5").size == 1
}

test "every edge is joined or finished exactly once" {
  tube = heading("S M", ["a"])
    + panel("a", "S", 90.0, 50.0)
    + panel("a", "M", 90.0, 50.0)
    + "seam tube a:sw-nw to a:se-ne\nfinished a:ne-nw\n"
  expect found("", tube + each("finished a:sw-se", "finished a:se-sw")).is_empty()
  expect found("", tube) == ["edge a:se-sw: it's neither joined nor finished"]
  expect found("", tube + "finished a:sw-se-sw")
    == ["edge a:se-sw: it's listed 2 times: as finished, as finished"]
  expect found("", tube + "finished a:sw-se-ne")
    == ["edge a:ne-se: it's listed 2 times: in seam tube, as finished"]
  expect found("", tube + "seam itself a:sw-se to a:se-sw")
    == ["edge a:se-sw: it's listed 2 times: in seam itself, in seam itself"]
}

test "a fold is finished, and has no allowance" {
  source =
    heading("M", ["a"]) + panel("a", "M", 90.0, 50.0) + "fold a:sw-nw\nfinished a:sw-se-ne-nw"
  expect found("", source).is_empty()
  expect reader.read_garment(source).edges[0].by_size[0].length == 100
}

test "notches that miss each other are one fault" {
  expect found("seam", yoke(200.0, "", [40.0], [each(38.0, 42.0)])).is_empty()
  expect found("seam", yoke(200.0, "", [40.0], [45.0]) + "tolerance notch 5").is_empty()
  expect found("seam", yoke(200.0, "", [40.0], [42.01])) == [
    "seam yoke, size M: the notch 40.00 mm along a:sw-se is 2.01 mm from the nearest mark opposite, the notch 42.01 mm along b:sw-se",
  ]
}

test "only the notch tolerance says how far a notch may miss" {
  (options, statement) = each(
    ("tolerance 9", ""),
    ("tolerance 0", ""),
    ("", "tolerance length 9 shrink 9"),
    ("", "tolerance length 0 shrink 0"),
  )

  // The notch is on the first side and then the second, beside the second's join or the first's
  // start.
  expect found("seam", yoke(200.0, options, [122.0]) + statement).is_empty()
  expect found("seam", yoke(200.0, options, [122.01]) + statement).size == 1
  expect found("seam", yoke(200.0, options, [], [2.0]) + statement).is_empty()
  expect found("seam", yoke(200.0, options, [], [2.01]) + statement).size == 1
}

test "a notch on either side needs a partner" {
  expect found("seam", yoke(200.0, "", [190.0], [30.0])) == [
    "seam yoke, size M: the notch 30.00 mm along b:sw-se is 30.00 mm from the nearest mark opposite, the start at a:sw",
    "seam yoke, size M: the notch 190.00 mm along a:sw-se is 10.00 mm from the nearest mark opposite, the end at c:sw",
  ]
  expect found("seam", yoke(200.0, "", [40.0, 46.0], [40.0])).size == 1
}

test "misses are only merged if each notch is the other's nearest mark" {
  expect found("seam", yoke(200.0, "", [105.0, 120.0], [114.0])).size == 2
  expect found("seam", yoke(200.0, "", [50.0], [45.0, 58.0])) == [
    "seam yoke, size M: the notch 50.00 mm along a:sw-se is 5.00 mm from the nearest mark opposite, the notch 45.00 mm along b:sw-se",
    "seam yoke, size M: the notch 58.00 mm along b:sw-se is 8.00 mm from the nearest mark opposite, the notch 50.00 mm along a:sw-se",
  ]
}

test "a notch's place is given along its own edge" {
  source = yoke(200.0, "", [], [30.0]).replace("b:sw-se c:se-sw", "c:sw-se b:se-sw")
  expect found("seam", source) == [
    "seam yoke, size M: the notch 90.00 mm along b:se-sw is 30.00 mm from the nearest mark opposite, the end at a:se",
  ]
}

test "a notch may line up with the join between two pieces" {
  expect found("seam", yoke(200.0, "", [120.0])).is_empty()
  expect found("seam", yoke(200.0, "", [126.0])) == [
    "seam yoke, size M: the notch 126.00 mm along a:sw-se is 6.00 mm from the nearest mark opposite, the join at c:se",
  ]
}

test "a notch that marks an allowance needs no partner" {
  expect found("seam", yoke(200.0, "", [-5.0, 200.0], [0.0, 120.0, 125.0])).is_empty()
}

test "a notch at the point of a V neck lines up with the band's, whether or not the point is named" {
  (point, path) = each(
    ("notch=150,80", "p:a-c"),
    ("v=150,80 notch=150,80", "p:a-v-c"),
    ("notch=150,80 v=150,80", "p:a-v-c"),
  )
  source = heading("M", ["band", "p"])
    + "outline p M 0,200 a=100,200 {point} c=200,200 300,200 d=300,0 0,0\n"
    + "seam neck band:sw-se to {path}\n"
  expect found("seam", source + panel("band", "M", 294.66, 30.0, [147.33])).is_empty()
  expect found("seam", source + panel("band", "M", 294.66, 30.0, [each(123.33, 171.33)])).size == 1
}

test "a corner within one piece is no mark" {
  source = heading("M", ["a", "b"])
    + panel("a", "M", 200.0, 50.0, [120.0])
    + panel("b", "M", 120.0, 80.0)
    + "seam s a:sw-se to b:sw-se-ne"
  expect found("seam", source).size == 1
  expect found("seam", source + " gather 5")[0].contains("the second (b) is 200.00 mm")
}

test "a side has a join where it skips part of one piece, as at a dart" {
  // Piece b's side leaves off at se, and takes up again at ne.
  source =
    heading("M", ["a", "b"]) + panel("b", "M", 120.0, 80.0) + "seam s a:sw-se to b:sw-se b:ne-nw\n"
  expect found("seam", source + panel("a", "M", 240.0, 50.0, [120.0])).is_empty()
  expect found("seam", source + panel("a", "M", 240.0, 50.0, [125.0])) == [
    "seam s, size M: the notch 125.00 mm along a:sw-se is 5.00 mm from the nearest mark opposite, the join at b:ne",
  ]
}

test "ease moves the notches evenly" {
  expect found("seam", yoke(300.0, "gather 50%", [60.0, 180.0], [40.0])).is_empty()
  expect found("seam", yoke(160.0, "stretch 40", [80.0, 96.0], [100.0])).is_empty()
  expect found("seam", yoke(300.0, "gather 50%", [40.0], [40.0])).size == 1
}

test "notches show a piece that's put in backwards" {
  source = yoke(200.0, "", [40.0], [40.0])
  expect found("seam", source.replace("to b:sw-se", "to b:se-sw")).size == 1
  expect found("seam", source.replace("a:sw-se to b:sw-se c:se-sw", "a:se-sw to c:sw-se b:se-sw"))
    .is_empty()
}

test "an opening stretches as its fabric does in that direction" {
  (parts, reach) = each(
    ("around a:sw-se", 300.0),
    ("around a:sw-nw", 120.0),
    ("around a:se-sw-nw", 420.0),
    ("doubled around a:sw-se", 600.0),
    ("stitching 30% around a:se-sw-nw", 380.0),
  )
  source = heading("M", ["a"]) + panel("a", "M", 200.0, 100.0)
  expect found("opening", source + "opening neck needs {reach} {parts}").is_empty()
  expect found("opening", source + "opening neck needs {reach + 0.01} {parts}") == [
    "opening neck, size M: it's 0.01 mm too tight: it stretches to {reach}.00 mm, and needs {reach}.01 mm",
  ]
}

test "each size has its own need" {
  source = heading("S M", ["a"]) + panel("a", "S", 200.0, 90.0) + panel("a", "M", 210.0, 90.0)
  expect found("opening", source + "opening cuff needs 300 316 around a:sw-se") == [
    "opening cuff, size M: it's 1.00 mm too tight: it stretches to 315.00 mm, and needs 316.00 mm",
  ]
}

test "a sewn opening is as tight as its tighter side" {
  (length, ease, reach) = each((170.0, "stretch 15%", 255), (260.0, "gather 60", 300))
  expect found("opening", yoke(length, ease) + "opening o needs {reach} around yoke").is_empty()
  expect found("opening", yoke(length, ease) + "opening o needs {reach}.01 around yoke").size == 1
}

test "stitching stretches from the sewn length" {
  source = yoke(170.0, "stretch 15%")
  expect found("opening", source + "opening o needs 220 stitching 10% around yoke").is_empty()
  expect found("opening", source + "opening o needs 221 stitching 10% around yoke").size == 1
}

test "stitching holds back every part, in every size" {
  // The seam gathers 300 mm onto 200 mm in size S, and onto 210 mm in size M.
  source = heading("S M", ["a", "b", "c"])
    + panel("a", "S", 300.0, 50.0)
    + panel("a", "M", 300.0, 50.0)
    + panel("b", "S", 200.0, 50.0)
    + panel("b", "M", 210.0, 50.0)
    + panel("c", "S", 200.0, 50.0)
    + panel("c", "M", 210.0, 50.0)
    + "seam s a:sw-se to b:sw-se gather 50%\n"
  parts = each("s c:nw-ne", "c:nw-ne s")
  expect found("opening", source + "opening o needs 999 stitching 10% doubled around {parts}") == [
    "opening o, size S: it's 119.00 mm too tight: it stretches to 880.00 mm, and needs 999.00 mm",
    "opening o, size M: it's 75.00 mm too tight: it stretches to 924.00 mm, and needs 999.00 mm",
  ]
}

test "a side can't be stretched further than its fabric goes" {
  expect found("seam", yoke(132.0, "stretch 34%")).is_empty()
  expect found("seam", yoke(132.0, "stretch 34% tolerance 1.99")).size == 1
  expect found("seam", yoke(130.0, "stretch 35% tolerance 5")).is_empty()
  expect found("seam", yoke(130.0, "stretch 35%")) == [
    "seam yoke, size M: the first side (a) only stretches to 195.00 mm, and has to reach 200.00 mm",
  ]
}

// Cuts one of a pattern's pieces from a fabric that stretches as much in every direction.
fn recut(source: Str, piece: Str, percent: Int) -> Text {
  source.replace("piece {piece} knit", "piece {piece} {piece}_fabric")
    + "fabric {piece}_fabric along {percent}% across {percent}%\n"
}

test "a free edge stretches as its own piece's fabric does" {
  source = recut(recut(yoke(200.0), "b", 0), "c", 100)
  (parts, reach) =
    each(("a:nw-ne", 300), ("b:nw-ne", 120), ("c:nw-ne", 160), ("c:nw-ne b:nw-ne a:nw-ne", 580))
  expect found("opening", source + "opening o needs {reach} around {parts}").is_empty()
  expect found("opening", source + "opening o needs {reach}.01 around {parts}").size == 1
}

test "each piece in a side stretches as its own fabric does" {
  // Piece b is woven and c is mesh, so together they go from 200 mm to 280 mm.
  (side, names) = each(("b:sw-se c:sw-se", "b, c"), ("c:sw-se b:sw-se", "c, b"))
  sewn_to = each(282.0, 283.0)
  source = recut(recut(yoke(sewn_to), "b", 0), "c", 100)
    + "seam band {side} to a:sw-se stretch {sewn_to - 200.0}"
  expect found("seam band", source)
    == if sewn_to == 282.0 {
      []
    } else {
      [
        "seam band, size M: the first side ({names}) only stretches to 280.00 mm, and has to reach 283.00 mm",
      ]
    }
}

test "a mesh panel can't make up for a woven one in the same opening" {
  // The woven 120 mm stays as it is. The mesh 80 mm goes as far as the band or the stitches let it.
  (stitching, reach) = each(("", 240), ("stitching 25%", 220))
  panels_first = each(false, true)
  var source = recut(recut(yoke(200.0), "b", 0), "c", 200)
  if panels_first {
    source = source.replace("a:sw-se to b:sw-se c:se-sw", "b:sw-se c:se-sw to a:sw-se")
  }

  expect found("opening", source + "opening o needs {reach} {stitching} around yoke").is_empty()
  expect found("opening", source + "opening o needs {reach}.01 {stitching} around yoke").size == 1
}

test "the slack part of a bent edge can't make up for the part that runs with the grain" {
  // The edge runs 100 mm across the grain, where the band or the stitches stop it at 150 mm, and
  // then 100 mm with the grain, where it doesn't give at all.
  limit = each(
    "stitching 50% around p:a-b",
    "around s\nseam s band:sw-se to p:a-b",
    "around s\nseam s p:b-a to band:sw-se",
  )
  source = heading("M", ["band"])
    + panel("band", "M", 200.0, 50.0)
    + "fabric mesh across 100%\npiece p mesh allowance 0\n"
    + "outline p M a=0,0 100,0 b=100,100 c=0,100\n"
  expect found("opening", source + "opening o needs 290 {limit}") == [
    "opening o, size M: it's 40.00 mm too tight: it stretches to 250.00 mm, and needs 290.00 mm",
  ]
}

fn graded(widths: [F64]) -> Text {
  var source = heading("S M L", ["a"]) + "finished a:sw-se-ne-nw-sw\n"
  for at, size in ["S", "M", "L"] { source += panel("a", size, widths[at], 100.0) }
  source
}

test "an edge that shrinks is reported, even a little at a time" {
  expect found("", graded([200.0, 200.0, each(199.5, 200.0, 210.0)])).is_empty()
  expect found("", graded([200.0, 199.6, 199.2])) == [
    "edge a:ne-nw, size L: it's 0.80 mm shorter than in size S: 199.20 mm against 200.00 mm",
    "edge a:se-sw, size L: it's 0.80 mm shorter than in size S: 199.20 mm against 200.00 mm",
  ]
  expect found("", graded([200.0, 199.6, 199.2]) + "tolerance shrink 1").is_empty()
}

test "shrinking that's expected is left out" {
  source = graded([200.0, 210.0, 205.0])
  expect found("", source + "may_shrink a:nw-ne").size == 1
  expect found("", source + "may_shrink a").size == 2
  expect found("", source + "may_shrink a:nw-ne a:sw-se")
    == ["piece a, size L: its area is 500 square mm less than in size M"]
  expect found("", source + "may_shrink a:nw-ne a:sw-se a").is_empty()
}

test "a piece can shrink while no edge does" {
  source = graded([200.0, 200.0, 200.0]).replace("L sw=-10,-10", "L sw=-10,-10 100,-5")
    + "tolerance shrink 0.7"
  expect found("", source).map(line => Text(line.cut(':').0)) == ["piece a, size L"]
}

test "an area may fall by the shrink tolerance times half its own perimeter" {
  // At 194 by 100, size L is 600 square mm below size S, and half its perimeter is 294 mm.
  source = graded([200.0, 199.0, 194.0])
    + "may_shrink a:nw-ne a:sw-se\npiece b knit allowance 10\n"
    + ["S", "M", "L"].map(size => panel("b", size, 500.0, 500.0)).join("")
  expect found("piece", source + "tolerance shrink 2.05").is_empty()
  expect found("piece", source + "tolerance shrink 2.04")
    == ["piece a, size L: its area is 600 square mm less than in size S"]
}

// A panel in a row of them, which may be turned end for end. Its notch is in quarters of its width.
data RowPanel { tens: Tens, notch: Quarter?, is_turned: Bool }
type Tens = Int where 1 <= it <= 4

// What the model knows of one side. `marks` includes its notches, joins and ends.
data ModelSide {
  source: Text = "",
  paths: Text = "",
  length: Int = 0,
  notches: List<Int> = [],
  marks: List<Int>,
}

fn model_side(prefix: Str, row: [RowPanel], scale: Int) -> ModelSide {
  var side = ModelSide { marks: [0] }
  for index, each_panel in row {
    (name, width) = ("{prefix}{index}", each_panel.tens * 40)
    var drawn = List<F64>()
    if each_panel.notch is some(quarter) {
      from_sw = width * quarter / 4
      drawn.push(F64(from_sw * scale))
      side.notches.push(side.length + if each_panel.is_turned { width - from_sw } else { from_sw })
    }

    side.source += "piece {name} knit allowance 10\n"
      + panel(name, "M", F64(width * scale), 50.0, drawn)
    side.paths += if each_panel.is_turned { " {name}:se-sw" } else { " {name}:sw-se" }
    side.length += width
    side.marks.push(side.length)
  }

  side.marks.extend(side.notches)
  side
}

test "seams across several panels match a plain model" (
  first_row: [RowPanel; 3],
  second_row: [RowPanel; 3],
  counts: (Quarter, Quarter),
  is_gathered: Bool,
) {
  first = model_side("a", first_row[..counts.0], if is_gathered { 2 } else { 1 })
  second = model_side("b", second_row[..counts.1], 1)
  source = heading("M", [])
    + first.source
    + second.source
    + "seam s{first.paths} to{second.paths} {if is_gathered { "gather 100%" } else { "" }}"
  lines = found("seam", source)
  expect lines.count(line => line.contains(" mm too "))
    == if first.length == second.length { 0 } else { 1 }

  // A stray notch is reported, or else named as the one that another notch misses.
  garment = reader.read_garment(source)
  misses = notches.misses(garment, garment.seams[0], 0)
  strays = first.notches.filter(at => not second.marks.has(at))
    + second.notches.filter(at => not first.marks.has(at))
  expect lines.count(line => line.contains("the nearest mark")) == misses.size
  expect misses.all(miss => strays.any(at => Length(at) == miss.mark.at))
  for at in strays {
    expect misses.any(miss => miss.mark.at == Length(at) or miss.opposite.at == Length(at))
  }
}

// A side of three panels, 300 mm long in all, whose joins are near its middle. Each join may have a
// notch, a little before or after it.
data JoinedSide { first_join: FirstJoin, between: Between, notches: [Nudge?; 2] }
type FirstJoin = Int where 120 <= it <= 150
type Between = Int where 10 <= it <= 40
type Nudge = Int where -4 <= it <= 4

fn JoinedSide.joins(self) -> [Int; 2] { [@first_join, @first_join + @between] }

fn JoinedSide.notch_places(self) -> List<Int> {
  [0, 1].filter_map(at => @notches[at].map(nudge => @joins()[at] + nudge))
}

fn JoinedSide.source(self, prefix: Str, scale: Int) -> Text {
  ends = [0, @joins()[0], @joins()[1], 300]
  List
    .filled_by(3, at => {
      (from, to) = (ends[at], ends[at + 1])
      drawn = @notch_places()
        .filter(notch => from <= notch < to)
        .map(notch => F64((notch - from) * scale))
      "piece {prefix}{at} knit allowance 10\n"
        + panel("{prefix}{at}", "M", F64((to - from) * scale), 50.0, drawn)
    })
    .join("")
}

fn JoinedSide.is_loose(self, join: Int, opposite: JoinedSide, tolerance: Int) -> Bool {
  is_near =
    (opposite.joins()[..] + opposite.notch_places()).any(mark => (mark - join).abs() <= tolerance)
  not is_near and @notch_places().any(notch => (notch - join).abs() <= tolerance)
}

test "each pair of loose joins within 25 mm is one fault, in order along the first side" (
  first: JoinedSide,
  second: JoinedSide,
  tolerance: Quarter,
  is_gathered: Bool,
) {
  var expected = List<Text>()
  for at, join in first.joins() {
    for other_at, other in second.joins() {
      gap = (join - other).abs()
      if gap <= 25
          and first.is_loose(join, second, tolerance)
          and second.is_loose(other, first, tolerance) {
        expected.push(
          "seam s, size M: the join at a{at + 1}:sw is {gap}.00 mm from the join opposite, at b{other_at + 1}:sw"
        )
      }
    }
  }

  source = heading("M", [])
    + first.source("a", if is_gathered { 2 } else { 1 })
    + second.source("b", 1)
    + "tolerance notch {tolerance}\n"
    + "seam s a0:sw-se a1:sw-se a2:sw-se to b0:sw-se b1:sw-se b2:sw-se {if is_gathered { "gather 100%" } else { "" }}"
  expect found("seam", source).filter(line => not line.contains("the nearest mark")) == expected
}

test "joins that miss are listed among the notches, at the place of the first side's" {
  source = heading("M", ["a", "b", "c", "d"])
    + panel("a", "M", 100.0, 50.0, [40.0, 100.0])
    + panel("b", "M", 100.0, 50.0, [60.0])
    + panel("c", "M", 80.0, 50.0, [80.0])
    + panel("d", "M", 120.0, 50.0, [10.0])
    + "seam s a:sw-se b:sw-se to c:sw-se d:sw-se"
  expect found("seam", source).map(line => Text(line.cut_text(" is ").0)) == [
    "seam s, size M: the notch 40.00 mm along a:sw-se",
    "seam s, size M: the notch 10.00 mm along d:sw-se",
    "seam s, size M: the join at b:sw",
    "seam s, size M: the notch 60.00 mm along b:sw-se",
  ]
}
