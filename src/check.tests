import ./reader
import ./samples { heading, panel }

// The findings whose subjects start with `kind`.
fn found(kind: Str, source: Str) -> List<Text> {
  findings(reader.read_garment(source))
    .filter(finding => finding.subject.starts_with(kind))
    .map(finding => "{finding.subject}: {finding.fault}")
}

// Piece a is sewn to b and c, which are 120 mm and 80 mm long.
fn yoke(length: F64, options: Str = "", notches: [F64] = [], b_notches: [F64] = []) -> Text {
  heading("M", ["a", "b", "c"])
    + panel("a", "M", length, 50.0, notches)
    + panel("b", "M", 120.0, 50.0, b_notches)
    + panel("c", "M", 80.0, 50.0)
    + "seam yoke a:sw-se to b:sw-se c:se-sw {options}\n"
}

test "a side that spans pieces is measured without the allowances between them" {
  expect found("seam", yoke(each(198.0, 200.0, 202.0))).is_empty()
  expect found("seam", yoke(202.01)) == [
    "seam yoke, size M: the first side (a) is 2.01 mm too long: it's 202.01 mm, and the second (b, c) is 200.00 mm",
  ]
}

test "gathering and stretching are allowed for, and have to be there" {
  (length, options) =
    each((212.0, "gather 12"), (300.0, "gather 50%"), (180.0, "stretch 20"), (170.0, "stretch 15%"))
  expect found("seam", yoke(length + each(-2.0, 2.0), options)).is_empty()
  expect found("seam", yoke(length + each(-2.1, 2.1), options)).size == 1
  expect found("seam", yoke(200.0, options)).size == 1
}

test "a seam's own tolerance comes before the file's" {
  expect found("seam", yoke(205.0) + "tolerance length 5").is_empty()
  expect found("seam", yoke(205.0, "tolerance 4") + "tolerance length 5").size == 1
}

test "every edge is joined or finished exactly once" {
  tube = heading("S M", ["a"])
    + panel("a", "S", 90.0, 50.0)
    + panel("a", "M", 90.0, 50.0)
    + "seam tube a:sw-nw to a:se-ne\nfinished a:ne-nw\n"
  expect found("", tube + each("finished a:sw-se", "finished a:se-sw")).is_empty()
  expect found("", tube) == ["edge a:se-sw: it's neither joined nor finished"]
  expect found("", tube + "finished a:sw-se-sw")
    == ["edge a:se-sw: it's listed 2 times: as finished, as finished"]
  expect found("", tube + "finished a:sw-se-ne")
    == ["edge a:ne-se: it's listed 2 times: in seam tube, as finished"]
  expect found("", tube + "seam itself a:sw-se to a:se-sw")
    == ["edge a:se-sw: it's listed 2 times: in seam itself, in seam itself"]
}

test "a fold is finished, and has no allowance" {
  source =
    heading("M", ["a"]) + panel("a", "M", 90.0, 50.0) + "fold a:sw-nw\nfinished a:sw-se-ne-nw"
  expect found("", source).is_empty()
  expect reader.read_garment(source).edges[0].by_size[0].length == 100
}
