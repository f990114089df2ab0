import ./reader
import ./samples { found, heading, panel, yoke }

test "a side that spans pieces is measured without the allowances between them" {
  expect found("seam", yoke(each(198.0, 200.0, 202.0))).is_empty()
  expect found("seam", yoke(202.01)) == [
    "seam yoke, size M: the first side (a) is 2.01 mm too long: it's 202.01 mm, and the second (b, c) is 200.00 mm",
  ]
}

test "gathering and stretching are allowed for, and have to be there" {
  (length, options) =
    each((212.0, "gather 12"), (300.0, "gather 50%"), (180.0, "stretch 20"), (170.0, "stretch 15%"))
  expect found("seam", yoke(length + each(-2.0, 2.0), options)).is_empty()
  expect found("seam", yoke(length + each(-2.1, 2.1), options)).size == 1
  expect found("seam", yoke(200.0, options)).size == 1
}

test "a seam's own tolerance comes before the file's" {
  expect found("seam", yoke(205.0) + "tolerance length 5").is_empty()
  expect found("seam", yoke(205.0, "tolerance 4") + "tolerance length 5").size == 1
}

test "every edge is joined or finished exactly once" {
  tube = heading("S M", ["a"])
    + panel("a", "S", 90.0, 50.0)
    + panel("a", "M", 90.0, 50.0)
    + "seam tube a:sw-nw to a:se-ne\nfinished a:ne-nw\n"
  expect found("", tube + each("finished a:sw-se", "finished a:se-sw")).is_empty()
  expect found("", tube) == ["edge a:se-sw: it's neither joined nor finished"]
  expect found("", tube + "finished a:sw-se-sw")
    == ["edge a:se-sw: it's listed 2 times: as finished, as finished"]
  expect found("", tube + "finished a:sw-se-ne")
    == ["edge a:ne-se: it's listed 2 times: in seam tube, as finished"]
  expect found("", tube + "seam itself a:sw-se to a:se-sw")
    == ["edge a:se-sw: it's listed 2 times: in seam itself, in seam itself"]
}

test "a fold is finished, and has no allowance" {
  source =
    heading("M", ["a"]) + panel("a", "M", 90.0, 50.0) + "fold a:sw-nw\nfinished a:sw-se-ne-nw"
  expect found("", source).is_empty()
  expect reader.read_garment(source).edges[0].by_size[0].length == 100
}

test "an opening stretches as its fabric does in that direction" {
  (parts, reach) = each(
    ("around a:sw-se", 300.0),
    ("around a:sw-nw", 120.0),
    ("around a:se-sw-nw", 420.0),
    ("doubled around a:sw-se", 600.0),
    ("stitching 30% around a:se-sw-nw", 380.0),
  )
  source = heading("M", ["a"]) + panel("a", "M", 200.0, 100.0)
  expect found("opening", source + "opening neck needs {reach} {parts}").is_empty()
  expect found("opening", source + "opening neck needs {reach + 0.01} {parts}") == [
    "opening neck, size M: it's 0.01 mm too tight: it stretches to {reach}.00 mm, and needs {reach}.01 mm",
  ]
}

test "each size has its own need" {
  source = heading("S M", ["a"]) + panel("a", "S", 200.0, 90.0) + panel("a", "M", 210.0, 90.0)
  expect found("opening", source + "opening cuff needs 300 316 around a:sw-se") == [
    "opening cuff, size M: it's 1.00 mm too tight: it stretches to 315.00 mm, and needs 316.00 mm",
  ]
}

test "a sewn opening is as tight as its tighter side" {
  (length, ease, reach) = each((170.0, "stretch 15%", 255), (260.0, "gather 60", 300))
  expect found("opening", yoke(length, ease) + "opening o needs {reach} around yoke").is_empty()
  expect found("opening", yoke(length, ease) + "opening o needs {reach}.01 around yoke").size == 1
}

test "stitching stretches from the sewn length" {
  source = yoke(170.0, "stretch 15%")
  expect found("opening", source + "opening o needs 220 stitching 10% around yoke").is_empty()
  expect found("opening", source + "opening o needs 221 stitching 10% around yoke").size == 1
}

test "stitching holds back every part, in every size" {
  // The seam gathers 300 mm onto 200 mm in size S, and onto 210 mm in size M.
  source = heading("S M", ["a", "b", "c"])
    + panel("a", "S", 300.0, 50.0)
    + panel("a", "M", 300.0, 50.0)
    + panel("b", "S", 200.0, 50.0)
    + panel("b", "M", 210.0, 50.0)
    + panel("c", "S", 200.0, 50.0)
    + panel("c", "M", 210.0, 50.0)
    + "seam s a:sw-se to b:sw-se gather 50%\n"
  parts = each("s c:nw-ne", "c:nw-ne s")
  expect found("opening", source + "opening o needs 999 stitching 10% doubled around {parts}") == [
    "opening o, size S: it's 119.00 mm too tight: it stretches to 880.00 mm, and needs 999.00 mm",
    "opening o, size M: it's 75.00 mm too tight: it stretches to 924.00 mm, and needs 999.00 mm",
  ]
}

test "a side can't be stretched further than its fabric goes" {
  expect found("seam", yoke(132.0, "stretch 34%")).is_empty()
  expect found("seam", yoke(132.0, "stretch 34% tolerance 1.99")).size == 1
  expect found("seam", yoke(130.0, "stretch 35% tolerance 5")).is_empty()
  expect found("seam", yoke(130.0, "stretch 35%")) == [
    "seam yoke, size M: the first side (a) only stretches to 195.00 mm, and has to reach 200.00 mm",
  ]
}

// Cuts one of a pattern's pieces from a fabric that stretches as much in every direction.
fn recut(source: Str, piece: Str, percent: Int) -> Text {
  source.replace("piece {piece} knit", "piece {piece} {piece}_fabric")
    + "fabric {piece}_fabric along {percent}% across {percent}%\n"
}

test "a free edge stretches as its own piece's fabric does" {
  source = recut(recut(yoke(200.0), "b", 0), "c", 100)
  (parts, reach) =
    each(("a:nw-ne", 300), ("b:nw-ne", 120), ("c:nw-ne", 160), ("c:nw-ne b:nw-ne a:nw-ne", 580))
  expect found("opening", source + "opening o needs {reach} around {parts}").is_empty()
  expect found("opening", source + "opening o needs {reach}.01 around {parts}").size == 1
}

test "each piece in a side stretches as its own fabric does" {
  // Piece b is woven and c is mesh, so together they go from 200 mm to 280 mm.
  (side, names) = each(("b:sw-se c:sw-se", "b, c"), ("c:sw-se b:sw-se", "c, b"))
  sewn_to = each(282.0, 283.0)
  source = recut(recut(yoke(sewn_to), "b", 0), "c", 100)
    + "seam band {side} to a:sw-se stretch {sewn_to - 200.0}"
  expect found("seam band", source)
    == if sewn_to == 282.0 {
      []
    } else {
      [
        "seam band, size M: the first side ({names}) only stretches to 280.00 mm, and has to reach 283.00 mm",
      ]
    }
}

test "a mesh panel can't make up for a woven one in the same opening" {
  // The woven 120 mm stays as it is. The mesh 80 mm goes as far as the band or the stitches let it.
  (stitching, reach) = each(("", 240), ("stitching 25%", 220))
  panels_first = each(false, true)
  var source = recut(recut(yoke(200.0), "b", 0), "c", 200)
  if panels_first {
    source = source.replace("a:sw-se to b:sw-se c:se-sw", "b:sw-se c:se-sw to a:sw-se")
  }

  expect found("opening", source + "opening o needs {reach} {stitching} around yoke").is_empty()
  expect found("opening", source + "opening o needs {reach}.01 {stitching} around yoke").size == 1
}

test "the slack part of a bent edge can't make up for the part that runs with the grain" {
  // The edge runs 100 mm across the grain, where the band or the stitches stop it at 150 mm, and
  // then 100 mm with the grain, where it doesn't give at all.
  limit = each(
    "stitching 50% around p:a-b",
    "around s\nseam s band:sw-se to p:a-b",
    "around s\nseam s p:b-a to band:sw-se",
  )
  source = heading("M", ["band"])
    + panel("band", "M", 200.0, 50.0)
    + "fabric mesh across 100%\npiece p mesh allowance 0\n"
    + "outline p M a=0,0 100,0 b=100,100 c=0,100\n"
  expect found("opening", source + "opening o needs 290 {limit}") == [
    "opening o, size M: it's 40.00 mm too tight: it stretches to 250.00 mm, and needs 290.00 mm",
  ]
}

fn graded(widths: [F64]) -> Text {
  var source = heading("S M L", ["a"]) + "finished a:sw-se-ne-nw-sw\n"
  for at, size in ["S", "M", "L"] { source += panel("a", size, widths[at], 100.0) }
  source
}

test "an edge that shrinks is reported, even a little at a time" {
  expect found("", graded([200.0, 200.0, each(199.5, 200.0, 210.0)])).is_empty()
  expect found("", graded([200.0, 199.6, 199.2])) == [
    "edge a:ne-nw, size L: it's 0.80 mm shorter than in size S: 199.20 mm against 200.00 mm",
    "edge a:se-sw, size L: it's 0.80 mm shorter than in size S: 199.20 mm against 200.00 mm",
  ]
  expect found("", graded([200.0, 199.6, 199.2]) + "tolerance shrink 1").is_empty()
}

test "shrinking that's expected is left out" {
  source = graded([200.0, 210.0, 205.0])
  expect found("", source + "may_shrink a:nw-ne").size == 1
  expect found("", source + "may_shrink a").size == 2
  expect found("", source + "may_shrink a:nw-ne a:sw-se")
    == ["piece a, size L: its area is 500 square mm less than in size M"]
  expect found("", source + "may_shrink a:nw-ne a:sw-se a").is_empty()
}

test "a piece can shrink while no edge does" {
  source = graded([200.0, 200.0, 200.0]).replace("L sw=-10,-10", "L sw=-10,-10 100,-5")
    + "tolerance shrink 0.7"
  expect found("", source).map(line => Text(line.cut(':').0)) == ["piece a, size L"]
}

test "an area may fall by the shrink tolerance times half its own perimeter" {
  // At 194 by 100, size L is 600 square mm below size S, and half its perimeter is 294 mm.
  source = graded([200.0, 199.0, 194.0])
    + "may_shrink a:nw-ne a:sw-se\npiece b knit allowance 10\n"
    + ["S", "M", "L"].map(size => panel("b", size, 500.0, 500.0)).join("")
  expect found("piece", source + "tolerance shrink 2.05").is_empty()
  expect found("piece", source + "tolerance shrink 2.04")
    == ["piece a, size L: its area is 600 square mm less than in size S"]
}
