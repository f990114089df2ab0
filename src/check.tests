import server/scenarios
import ./commands { printed, run_on }
import ./reader
import ./samples { found, headband, headband_corners, heading, panel, yoke }

test "a side that spans pieces is measured without the allowances between them" {
  expect found("seam", yoke(each(198.0, 200.0, 202.0))).is_empty()
  expect found("seam", yoke(202.01)) == [
    "seam yoke, size M: the first side (a) is 2.01 mm too long: it's 202.01 mm, and the second (b, c) is 200.00 mm",
  ]
}

test "gathering and stretching are allowed for, and have to be there" {
  (length, options) =
    each((212.0, "gather 12"), (300.0, "gather 50%"), (180.0, "stretch 20"), (170.0, "stretch 15%"))
  expect found("seam", yoke(length + each(-2.0, 2.0), options)).is_empty()
  expect found("seam", yoke(length + each(-2.1, 2.1), options)).size == 1
  expect found("seam", yoke(200.0, options)).size == 1
}

test "a gathered side is faulted against the length that the gathering calls for" with scenarios {
  input = """
    sizes S M
    fabric woven
    piece skirt woven allowance 10
    piece yoke woven allowance 10
    outline skirt S a=0,0 notch=310,0 b=620,0 c=620,500 d=0,500
    outline skirt M a=0,0 notch=325,0 b=660,0 c=660,500 d=0,500
    outline yoke S a=0,0 notch=210,0 b=420,0 c=420,100 d=0,100
    outline yoke M a=0,0 notch=220,0 b=440,0 c=440,100 d=0,100
    seam waist skirt:a-b to yoke:a-b gather 50%
    finished skirt:b-c-d-a yoke:b-c-d-a
    """
  expect run_on(input) == printed(1, [
    "seam waist, size M: the first side (skirt) is 10.00 mm too long: it's 640.00 mm, and the second (yoke) is 420.00 mm, which calls for 630.00 mm",
    "1 fault in 1 seam and 2 sizes.",
  ])
}

test "a seam's own tolerance comes before the file's" {
  expect found("seam", yoke(205.0) + "tolerance length 5").is_empty()
  expect found("seam", yoke(205.0, "tolerance 4") + "tolerance length 5").size == 1
}

test "a report allows each seam its own tolerance, or else the file's, and the notch tolerance"
    with scenarios {
  input = """
    sizes M
    tolerance length 5 notch 4
    fabric woven
    piece front woven allowance 10
    piece back woven allowance 10
    outline front M a=0,0 notch=110,0 b=425,0 c=425,225 d=0,225
    outline back M a=0,0 notch=114,0 b=420,0 c=420,220 d=0,220
    seam side front:a-b to back:a-b
    seam shoulder front:b-c to back:b-c tolerance 4
    finished front:c-d-a back:c-d-a
    """
  expect run_on(input) == printed(1, [
    "seam shoulder, size M: the first side (front) is 5.00 mm too long: it's 205.00 mm, and the second (back) is 200.00 mm",
    "1 fault in 2 seams and 1 size.",
  ])
}

test "every edge is joined or finished exactly once" {
  tube = heading("S M", ["a"])
    + panel("a", "S", 90.0, 50.0)
    + panel("a", "M", 90.0, 50.0)
    + "seam tube a:sw-nw to a:se-ne\nfinished a:ne-nw\n"
  expect found("", tube + each("finished a:sw-se", "finished a:se-sw")).is_empty()
  expect found("", tube) == ["edge a:se-sw: it's neither joined nor finished"]
  expect found("", tube + "finished a:sw-se-sw")
    == ["edge a:se-sw: it's listed 2 times: as finished, as finished"]
  expect found("", tube + "finished a:sw-se-ne")
    == ["edge a:ne-se: it's listed 2 times: in seam tube, as finished"]
  expect found("", tube + "seam itself a:sw-se to a:se-sw")
    == ["edge a:se-sw: it's listed 2 times: in seam itself, in seam itself"]
}

test "an edge that's missed or listed twice is reported, whatever the statements' order"
    with scenarios {
  input = """
    finished band:a-b-c  # b-c is in the seam too
    seam back band:a-d to band:b-c
    outline band M d=0,80 c=420,80
      b=420,0 a=0,0
    piece band rib allowance 10
    fabric rib
    sizes M
    """
  expect run_on(input) == printed(1, [
    "edge band:b-c: it's listed 2 times: in seam back, as finished",
    "edge band:c-d: it's neither joined nor finished",
    "2 faults in 1 seam and 1 size.",
  ])
}

test "a fold is finished, and has no allowance" {
  source =
    heading("M", ["a"]) + panel("a", "M", 90.0, 50.0) + "fold a:sw-nw\nfinished a:sw-se-ne-nw"
  expect found("", source).is_empty()
  expect reader.read_garment(source).edges[0].by_size[0].length == 100
}

test "an opening stretches as its fabric does in that direction" {
  (parts, reach) = each(
    ("around a:sw-se", 300.0),
    ("around a:sw-nw", 120.0),
    ("around a:se-sw-nw", 420.0),
    ("doubled around a:sw-se", 600.0),
    ("stitching 30% around a:se-sw-nw", 380.0),
  )
  source = heading("M", ["a"]) + panel("a", "M", 200.0, 100.0)
  expect found("opening", source + "opening neck needs {reach} {parts}").is_empty()
  expect found("opening", source + "opening neck needs {reach + 0.01} {parts}") == [
    "opening neck, size M: it's 0.01 mm too tight: it stretches to {reach}.00 mm, and needs {reach}.01 mm",
  ]
}

test "an opening that's cut at an angle to the grain gets some of each stretch" with scenarios {
  input = headband("M", "along 20% across 60%").replace("allowance 10", "allowance 10 grain 30")
    + "outline band M {headband_corners}\nopening head needs 560 around band:a-b"
  expect run_on(input) == printed(1, [
    "opening head, size M: it's 40.00 mm too tight: it stretches to 520.00 mm, and needs 560.00 mm",
    "1 fault in 1 seam and 1 size.",
  ])
}

test "each size has its own need for an opening" {
  source = heading("S M", ["a"]) + panel("a", "S", 200.0, 90.0) + panel("a", "M", 210.0, 90.0)
  expect found("opening", source + "opening cuff needs 300 316 around a:sw-se") == [
    "opening cuff, size M: it's 1.00 mm too tight: it stretches to 315.00 mm, and needs 316.00 mm",
  ]
}

test "a sewn opening is as tight as its tighter side" {
  (length, ease, reach) = each((170.0, "stretch 15%", 255), (260.0, "gather 60", 300))
  expect found("opening", yoke(length, ease) + "opening o needs {reach} around yoke").is_empty()
  expect found("opening", yoke(length, ease) + "opening o needs {reach}.01 around yoke").size == 1
}

test "stitching stretches from the sewn length" {
  source = yoke(170.0, "stretch 15%")
  expect found("opening", source + "opening o needs 220 stitching 10% around yoke").is_empty()
  expect found("opening", source + "opening o needs 221 stitching 10% around yoke").size == 1
}

test "stitching holds back every part, in every size" {
  // The seam gathers 300 mm onto 200 mm in size S, and onto 210 mm in size M.
  source = heading("S M", ["a", "b", "c"])
    + panel("a", "S", 300.0, 50.0)
    + panel("a", "M", 300.0, 50.0)
    + panel("b", "S", 200.0, 50.0)
    + panel("b", "M", 210.0, 50.0)
    + panel("c", "S", 200.0, 50.0)
    + panel("c", "M", 210.0, 50.0)
    + "seam s a:sw-se to b:sw-se gather 50%\n"
  parts = each("s c:nw-ne", "c:nw-ne s")
  expect found("opening", source + "opening o needs 999 stitching 10% doubled around {parts}") == [
    "opening o, size S: it's 119.00 mm too tight: it stretches to 880.00 mm, and needs 999.00 mm",
    "opening o, size M: it's 75.00 mm too tight: it stretches to 924.00 mm, and needs 999.00 mm",
  ]
}

test "a side can't be stretched further than its fabric goes" {
  expect found("seam", yoke(132.0, "stretch 34%")).is_empty()
  expect found("seam", yoke(132.0, "stretch 34% tolerance 1.99")).size == 1
  expect found("seam", yoke(130.0, "stretch 35% tolerance 5")).is_empty()
  expect found("seam", yoke(130.0, "stretch 35%")) == [
    "seam yoke, size M: the first side (a) only stretches to 195.00 mm, and has to reach 200.00 mm",
  ]
}

test "a stretched cuff has to reach its sleeve, and its stitching holds back each opening"
    with scenarios {
  input = """
    sizes M
    fabric rib across 20%
    fabric jersey across 50%
    piece cuff rib allowance 10
    piece sleeve jersey allowance 10
    outline cuff M a=0,0 b=180,0 c=180,80 d=0,80
    outline sleeve M a=0,0 b=220,0 c=220,500 d=0,500
    seam wrist cuff:a-b to sleeve:a-b stretch 20%
    finished cuff:b-c-d-a sleeve:b-c-d-a
    opening hand needs 400 doubled stitching 10% around wrist
    opening arm needs 450 doubled stitching 10% around sleeve:c-d
    """
  expect run_on(input) == printed(1, [
    "seam wrist, size M: the first side (cuff) only stretches to 192.00 mm, and has to reach 200.00 mm",
    "opening hand, size M: it's 16.00 mm too tight: it stretches to 384.00 mm, and needs 400.00 mm",
    "opening arm, size M: it's 10.00 mm too tight: it stretches to 440.00 mm, and needs 450.00 mm",
    "3 faults in 1 seam and 1 size.",
  ])
}

// Cuts one of a pattern's pieces from a fabric that stretches as much in every direction.
fn recut(source: Str, piece: Str, percent: Int) -> Text {
  source.replace("piece {piece} knit", "piece {piece} {piece}_fabric")
    + "fabric {piece}_fabric along {percent}% across {percent}%\n"
}

test "a free edge stretches as its own piece's fabric does" {
  source = recut(recut(yoke(200.0), "b", 0), "c", 100)
  (parts, reach) =
    each(("a:nw-ne", 300), ("b:nw-ne", 120), ("c:nw-ne", 160), ("c:nw-ne b:nw-ne a:nw-ne", 580))
  expect found("opening", source + "opening o needs {reach} around {parts}").is_empty()
  expect found("opening", source + "opening o needs {reach}.01 around {parts}").size == 1
}

test "each piece in a side stretches as its own fabric does" {
  // Piece b is woven and c is mesh, so together they go from 200 mm to 280 mm.
  (side, names) = each(("b:sw-se c:sw-se", "b, c"), ("c:sw-se b:sw-se", "c, b"))
  sewn_to = each(282.0, 283.0)
  source = recut(recut(yoke(sewn_to), "b", 0), "c", 100)
    + "seam band {side} to a:sw-se stretch {sewn_to - 200.0}"
  expect found("seam band", source)
    == if sewn_to == 282.0 {
      []
    } else {
      [
        "seam band, size M: the first side ({names}) only stretches to 280.00 mm, and has to reach 283.00 mm",
      ]
    }
}

test "a mesh panel can't make up for a woven one in the same opening" {
  // The woven 120 mm stays as it is. The mesh 80 mm goes as far as the band or the stitches let it.
  (stitching, reach) = each(("", 240), ("stitching 25%", 220))
  panels_first = each(false, true)
  var source = recut(recut(yoke(200.0), "b", 0), "c", 200)
  if panels_first {
    source = source.replace("a:sw-se to b:sw-se c:se-sw", "b:sw-se c:se-sw to a:sw-se")
  }

  expect found("opening", source + "opening o needs {reach} {stitching} around yoke").is_empty()
  expect found("opening", source + "opening o needs {reach}.01 {stitching} around yoke").size == 1
}

test "the slack part of a bent edge can't make up for the part that runs with the grain" {
  // The edge runs 100 mm across the grain, where the band or the stitches stop it at 150 mm, and
  // then 100 mm with the grain, where it doesn't give at all.
  limit = each(
    "stitching 50% around p:a-b",
    "around s\nseam s band:sw-se to p:a-b",
    "around s\nseam s p:b-a to band:sw-se",
  )
  source = heading("M", ["band"])
    + panel("band", "M", 200.0, 50.0)
    + "fabric mesh across 100%\npiece p mesh allowance 0\n"
    + "outline p M a=0,0 100,0 b=100,100 c=0,100\n"
  expect found("opening", source + "opening o needs 290 {limit}") == [
    "opening o, size M: it's 40.00 mm too tight: it stretches to 250.00 mm, and needs 290.00 mm",
  ]
}

fn graded(widths: [F64]) -> Text {
  var source = heading("S M L", ["a"]) + "finished a:sw-se-ne-nw-sw\n"
  for at, size in ["S", "M", "L"] { source += panel("a", size, widths[at], 100.0) }
  source
}

test "an edge that shrinks is reported, even a little at a time" {
  expect found("", graded([200.0, 200.0, each(199.5, 200.0, 210.0)])).is_empty()
  expect found("", graded([200.0, 199.6, 199.2])) == [
    "edge a:ne-nw, size L: it's 0.80 mm shorter than in size S: 199.20 mm against 200.00 mm",
    "edge a:se-sw, size L: it's 0.80 mm shorter than in size S: 199.20 mm against 200.00 mm",
  ]
  expect found("", graded([200.0, 199.6, 199.2]) + "tolerance shrink 1").is_empty()
}

test "shrinking that's expected is left out" {
  source = graded([200.0, 210.0, 205.0])
  expect found("", source + "may_shrink a:nw-ne").size == 1
  expect found("", source + "may_shrink a").size == 2
  expect found("", source + "may_shrink a:nw-ne a:sw-se")
    == ["piece a, size L: its area is 500 square mm less than in size M"]
  expect found("", source + "may_shrink a:nw-ne a:sw-se a").is_empty()
}

test "a shrinking edge is reported against the largest size below it, and so is an area"
    with scenarios {
  input = """
    sizes S M L
    fabric woven
    piece tab woven allowance 10
    piece patch woven allowance 10
    outline tab S a=0,0 b=220,0 c=220,120 d=0,120
    outline tab M a=0,0 b=219.6,0 c=219.6,120 d=0,120
    outline tab L a=0,0 b=219.2,0 c=219.2,120 d=0,120
    outline patch S a=0,0 b=220,0 c=220,120 d=0,120
    outline patch M a=0,0 b=230,0 c=230,120 d=0,120
    outline patch L a=0,0 b=225,0 c=225,120 d=0,120
    finished tab:a-b-c-d-a patch:a-b-c-d-a
    may_shrink tab:c-d patch:a-b patch:c-d
    """
  expect run_on(input) == printed(1, [
    "edge tab:a-b, size L: it's 0.80 mm shorter than in size S: 199.20 mm against 200.00 mm",
    "piece patch, size L: its area is 500 square mm less than in size M",
    "2 faults in 0 seams and 3 sizes.",
  ])
}

test "a piece can shrink while no edge does" {
  source = graded([200.0, 200.0, 200.0]).replace("L sw=-10,-10", "L sw=-10,-10 100,-5")
    + "tolerance shrink 0.7"
  expect found("", source).map(line => Text(line.cut(':').0)) == ["piece a, size L"]
}

test "an area may fall by the shrink tolerance times half its own perimeter" {
  // At 194 by 100, size L is 600 square mm below size S, and half its perimeter is 294 mm.
  source = graded([200.0, 199.0, 194.0])
    + "may_shrink a:nw-ne a:sw-se\npiece b knit allowance 10\n"
    + ["S", "M", "L"].map(size => panel("b", size, 500.0, 500.0)).join("")
  expect found("piece", source + "tolerance shrink 2.05").is_empty()
  expect found("piece", source + "tolerance shrink 2.04")
    == ["piece a, size L: its area is 600 square mm less than in size S"]
}
