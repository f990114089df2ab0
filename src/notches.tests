import server/scenarios
import ./commands { printed, run_on }
import ./reader
import ./samples { Quarter, found, heading, panel, yoke }

test "notches that miss each other are one fault" {
  expect found("seam", yoke(200.0, "", [40.0], [each(38.0, 42.0)])).is_empty()
  expect found("seam", yoke(200.0, "", [40.0], [45.0]) + "tolerance notch 5").is_empty()
  expect found("seam", yoke(200.0, "", [40.0], [42.01])) == [
    "seam yoke, size M: the notch 40.00 mm along a:sw-se is 2.01 mm from the nearest mark opposite, the notch 42.01 mm along b:sw-se",
  ]
}

test "only the notch tolerance says how far a notch may miss" {
  (options, statement) = each(
    ("tolerance 9", ""),
    ("tolerance 0", ""),
    ("", "tolerance length 9 shrink 9"),
    ("", "tolerance length 0 shrink 0"),
  )

  // The notch is on the first side and then the second, beside the second's join or the first's
  // start.
  expect found("seam", yoke(200.0, options, [122.0]) + statement).is_empty()
  expect found("seam", yoke(200.0, options, [122.01]) + statement).size == 1
  expect found("seam", yoke(200.0, options, [], [2.0]) + statement).is_empty()
  expect found("seam", yoke(200.0, options, [], [2.01]) + statement).size == 1
}

test "a notch on either side needs a partner" {
  expect found("seam", yoke(200.0, "", [190.0], [30.0])) == [
    "seam yoke, size M: the notch 30.00 mm along b:sw-se is 30.00 mm from the nearest mark opposite, the start at a:sw",
    "seam yoke, size M: the notch 190.00 mm along a:sw-se is 10.00 mm from the nearest mark opposite, the end at c:sw",
  ]
  expect found("seam", yoke(200.0, "", [40.0, 46.0], [40.0])).size == 1
}

test "misses are only merged if each notch is the other's nearest mark" {
  expect found("seam", yoke(200.0, "", [105.0, 120.0], [114.0])).size == 2
  expect found("seam", yoke(200.0, "", [50.0], [45.0, 58.0])) == [
    "seam yoke, size M: the notch 50.00 mm along a:sw-se is 5.00 mm from the nearest mark opposite, the notch 45.00 mm along b:sw-se",
    "seam yoke, size M: the notch 58.00 mm along b:sw-se is 8.00 mm from the nearest mark opposite, the notch 50.00 mm along a:sw-se",
  ]
}

test "a notch's place is given along its own edge" {
  source = yoke(200.0, "", [], [30.0]).replace("b:sw-se c:se-sw", "c:sw-se b:se-sw")
  expect found("seam", source) == [
    "seam yoke, size M: the notch 90.00 mm along b:se-sw is 30.00 mm from the nearest mark opposite, the end at a:se",
  ]
}

test "a notch may line up with the join between two pieces" {
  expect found("seam", yoke(200.0, "", [120.0])).is_empty()
  expect found("seam", yoke(200.0, "", [126.0])) == [
    "seam yoke, size M: the notch 126.00 mm along a:sw-se is 6.00 mm from the nearest mark opposite, the join at c:se",
  ]
}

test "a notch that marks an allowance needs no partner" {
  expect found("seam", yoke(200.0, "", [-5.0, 200.0], [0.0, 120.0, 125.0])).is_empty()
}

test "a notch at the point of a V neck lines up with the band's, whether or not the point is named" {
  (point, path) = each(
    ("notch=150,80", "p:a-c"),
    ("v=150,80 notch=150,80", "p:a-v-c"),
    ("notch=150,80 v=150,80", "p:a-v-c"),
  )
  source = heading("M", ["band", "p"])
    + "outline p M 0,200 a=100,200 {point} c=200,200 300,200 d=300,0 0,0\n"
    + "seam neck band:sw-se to {path}\n"
  expect found("seam", source + panel("band", "M", 294.66, 30.0, [147.33])).is_empty()
  expect found("seam", source + panel("band", "M", 294.66, 30.0, [each(123.33, 171.33)])).size == 1
}

test "a corner within one piece is no mark" {
  source = heading("M", ["a", "b"])
    + panel("a", "M", 200.0, 50.0, [120.0])
    + panel("b", "M", 120.0, 80.0)
    + "seam s a:sw-se to b:sw-se-ne"
  expect found("seam", source).size == 1
  expect found("seam", source + " gather 5")[0].contains("the second (b) is 200.00 mm")
}

test "a side has a join where it skips part of one piece, as at a dart" {
  // Piece b's side leaves off at se, and takes up again at ne.
  source =
    heading("M", ["a", "b"]) + panel("b", "M", 120.0, 80.0) + "seam s a:sw-se to b:sw-se b:ne-nw\n"
  expect found("seam", source + panel("a", "M", 240.0, 50.0, [120.0])).is_empty()
  expect found("seam", source + panel("a", "M", 240.0, 50.0, [125.0])) == [
    "seam s, size M: the notch 125.00 mm along a:sw-se is 5.00 mm from the nearest mark opposite, the join at b:ne",
  ]
}

test "ease moves the notches evenly" {
  expect found("seam", yoke(300.0, "gather 50%", [60.0, 180.0], [40.0])).is_empty()
  expect found("seam", yoke(160.0, "stretch 40", [80.0, 96.0], [100.0])).is_empty()
  expect found("seam", yoke(300.0, "gather 50%", [40.0], [40.0])).size == 1
}

test "notches show a piece that's put in backwards" {
  source = yoke(200.0, "", [40.0], [40.0])
  expect found("seam", source.replace("to b:sw-se", "to b:se-sw")).size == 1
  expect found("seam", source.replace("a:sw-se to b:sw-se c:se-sw", "a:se-sw to c:sw-se b:se-sw"))
    .is_empty()
}

// A panel in a row of them, which may be turned end for end. Its notch is in quarters of its width.
data RowPanel { tens: Tens, notch: Quarter?, is_turned: Bool }
type Tens = Int where 1 <= it <= 4

// What the model knows of one side. `marks` includes its notches, joins and ends.
data ModelSide {
  source: Text = "",
  paths: Text = "",
  length: Int = 0,
  notches: List<Int> = [],
  marks: List<Int>,
}

fn model_side(prefix: Str, row: [RowPanel], scale: Int) -> ModelSide {
  var side = ModelSide { marks: [0] }
  for index, each_panel in row {
    (name, width) = ("{prefix}{index}", each_panel.tens * 40)
    var drawn = List<F64>()
    if each_panel.notch is some(quarter) {
      from_sw = width * quarter / 4
      drawn.push(F64(from_sw * scale))
      side.notches.push(side.length + if each_panel.is_turned { width - from_sw } else { from_sw })
    }

    side.source += "piece {name} knit allowance 10\n"
      + panel(name, "M", F64(width * scale), 50.0, drawn)
    side.paths += if each_panel.is_turned { " {name}:se-sw" } else { " {name}:sw-se" }
    side.length += width
    side.marks.push(side.length)
  }

  side.marks.extend(side.notches)
  side
}

test "seams across several panels match a plain model" (
  first_row: [RowPanel; 3],
  second_row: [RowPanel; 3],
  counts: (Quarter, Quarter),
  is_gathered: Bool,
) {
  first = model_side("a", first_row[..counts.0], if is_gathered { 2 } else { 1 })
  second = model_side("b", second_row[..counts.1], 1)
  source = heading("M", [])
    + first.source
    + second.source
    + "seam s{first.paths} to{second.paths} {if is_gathered { "gather 100%" } else { "" }}"
  lines = found("seam", source)
  expect lines.count(line => line.contains(" mm too "))
    == if first.length == second.length { 0 } else { 1 }

  // A stray notch is reported, or else named as the one that another notch misses.
  garment = reader.read_garment(source)
  missed = misses(garment, garment.seams[0], 0)
  unmatched = first.notches.filter(at => not second.marks.has(at))
    + second.notches.filter(at => not first.marks.has(at))
  expect lines.count(line => line.contains("the nearest mark")) == missed.size
  expect missed.all(miss => unmatched.any(at => Length(at) == miss.mark.at))
  for at in unmatched {
    expect missed.any(miss => miss.mark.at == Length(at) or miss.opposite.at == Length(at))
  }
}

test "notched yoke seams have to meet at the side seam" with scenarios {
  input = """
    sizes M
    fabric woven
    piece front woven allowance 10
    piece front_yoke woven allowance 10
    piece back woven allowance 10
    piece back_yoke woven allowance 10
    outline front M a=0,0 hem=220,0 notch=220,310 top=220,320 d=0,320
    outline front_yoke M a=0,0 low=220,0 notch=220,10 pit=220,120 d=0,120
    outline back M a=0,0 hem=220,0 notch=220,325 top=220,335 d=0,335
    outline back_yoke M a=0,0 low=220,0 notch=220,10 pit=220,105 d=0,105
    seam side front:hem-top front_yoke:low-pit to back:hem-top back_yoke:low-pit
    seam chest front:d-top to front_yoke:a-low
    seam blade back:d-top to back_yoke:a-low
    finished front:d-a-hem back:d-a-hem front_yoke:pit-d-a back_yoke:pit-d-a
    """
  expect run_on(input) == printed(1, [
    "seam side, size M: the join at front_yoke:low is 15.00 mm from the join opposite, at back_yoke:low",
    "1 fault in 3 seams and 1 size.",
  ])
}

test "notched yoke seams may be 2 mm apart, or staggered by over 25 mm" with scenarios {
  input = """
    sizes S M L
    fabric woven
    piece front woven allowance 10
    piece front_yoke woven allowance 10
    piece back woven allowance 10
    piece back_yoke woven allowance 10
    outline front S a=0,0 hem=220,0 notch=220,310 top=220,320 d=0,320
    outline front_yoke S a=0,0 low=220,0 notch=220,10 pit=220,120 d=0,120
    outline back S a=0,0 hem=220,0 notch=220,312 top=220,322 d=0,322
    outline back_yoke S a=0,0 low=220,0 notch=220,10 pit=220,118 d=0,118
    outline front M a=0,0 hem=220,0 notch=220,310 top=220,320 d=0,320
    outline front_yoke M a=0,0 low=220,0 notch=220,10 pit=220,120 d=0,120
    outline back M a=0,0 hem=220,0 notch=220,335 top=220,345 d=0,345
    outline back_yoke M a=0,0 low=220,0 notch=220,10 pit=220,95 d=0,95
    outline front L a=0,0 hem=220,0 notch=220,310 top=220,320 d=0,320
    outline front_yoke L a=0,0 low=220,0 notch=220,10 pit=220,120 d=0,120
    outline back L a=0,0 hem=220,0 notch=220,336 top=220,346 d=0,346
    outline back_yoke L a=0,0 low=220,0 notch=220,10 pit=220,94 d=0,94
    seam side front:hem-top front_yoke:low-pit to back:hem-top back_yoke:low-pit
    seam chest front:d-top to front_yoke:a-low
    seam blade back:d-top to back_yoke:a-low
    finished front:d-a-hem back:d-a-hem front_yoke:pit-d-a back_yoke:pit-d-a
    may_shrink back_yoke back_yoke:low-pit back_yoke:a-d
    """
  expect run_on(input) == printed(1, [
    "seam side, size M: the join at front_yoke:low is 25.00 mm from the join opposite, at back_yoke:low",
    "1 fault in 3 seams and 3 sizes.",
  ])
}

// A side of three panels, 300 mm long in all, whose joins are near its middle. Each join may have a
// notch, a little before or after it.
data JoinedSide { first_join: FirstJoin, between: Between, notches: [Nudge?; 2] }
type FirstJoin = Int where 120 <= it <= 150
type Between = Int where 10 <= it <= 40
type Nudge = Int where -4 <= it <= 4

fn JoinedSide.joins(self) -> [Int; 2] { [@first_join, @first_join + @between] }

fn JoinedSide.notch_places(self) -> List<Int> {
  [0, 1].filter_map(at => @notches[at].map(nudge => @joins()[at] + nudge))
}

fn JoinedSide.source(self, prefix: Str, scale: Int) -> Text {
  ends = [0, @joins()[0], @joins()[1], 300]
  List
    .filled_by(3, at => {
      (from, to) = (ends[at], ends[at + 1])
      drawn = @notch_places()
        .filter(notch => from <= notch < to)
        .map(notch => F64((notch - from) * scale))
      "piece {prefix}{at} knit allowance 10\n"
        + panel("{prefix}{at}", "M", F64((to - from) * scale), 50.0, drawn)
    })
    .join("")
}

fn JoinedSide.is_loose(self, join: Int, opposite: JoinedSide, tolerance: Int) -> Bool {
  is_near =
    (opposite.joins()[..] + opposite.notch_places()).any(mark => (mark - join).abs() <= tolerance)
  not is_near and @notch_places().any(notch => (notch - join).abs() <= tolerance)
}

test "each pair of loose joins within 25 mm is one fault, in order along the first side" (
  first: JoinedSide,
  second: JoinedSide,
  tolerance: Quarter,
  is_gathered: Bool,
) {
  var expected = List<Text>()
  for at, join in first.joins() {
    for other_at, other in second.joins() {
      gap = (join - other).abs()
      if gap <= 25
          and first.is_loose(join, second, tolerance)
          and second.is_loose(other, first, tolerance) {
        expected.push(
          "seam s, size M: the join at a{at + 1}:sw is {gap}.00 mm from the join opposite, at b{other_at + 1}:sw"
        )
      }
    }
  }

  source = heading("M", [])
    + first.source("a", if is_gathered { 2 } else { 1 })
    + second.source("b", 1)
    + "tolerance notch {tolerance}\n"
    + "seam s a0:sw-se a1:sw-se a2:sw-se to b0:sw-se b1:sw-se b2:sw-se {if is_gathered { "gather 100%" } else { "" }}"
  expect found("seam", source).filter(line => not line.contains("the nearest mark")) == expected
}

test "joins that miss are listed among the notches, at the place of the first side's" {
  source = heading("M", ["a", "b", "c", "d"])
    + panel("a", "M", 100.0, 50.0, [40.0, 100.0])
    + panel("b", "M", 100.0, 50.0, [60.0])
    + panel("c", "M", 80.0, 50.0, [80.0])
    + panel("d", "M", 120.0, 50.0, [10.0])
    + "seam s a:sw-se b:sw-se to c:sw-se d:sw-se"
  expect found("seam", source).map(line => Text(line.cut_text(" is ").0)) == [
    "seam s, size M: the notch 40.00 mm along a:sw-se",
    "seam s, size M: the notch 10.00 mm along d:sw-se",
    "seam s, size M: the join at b:sw",
    "seam s, size M: the notch 60.00 mm along b:sw-se",
  ]
}
