import ./samples { heading, panel }

fn one_panel() -> Text { heading("M", ["a"]) + panel("a", "M", 200.0, 100.0, [30.0]) }

fn mistake_in(source: Str) -> Text {
  _ = read_garment(source) catch e { return "{e}" }
  "none"
}

test "edges are named and measured from the corner that sorts first" {
  garment = read_garment("allowance 25 a:ne-nw-sw\n" + one_panel())
  expect garment.edges.map(edge => "{edge.name} {edge.by_size[0].length}")
    == ["a:ne-nw 185.00", "a:ne-se 85.00", "a:nw-sw 85.00", "a:se-sw 185.00"]
  expect garment.edges[3].by_size[0].notches == [170]
}

test "the grain runs along y, unless the piece says otherwise" {
  expect read_garment(one_panel()).edges[0].by_size[0].with_grain == 0
  turned = one_panel().replace("allowance 10", "grain 0 allowance 10")
  expect read_garment(turned).edges[0].by_size[0].with_grain == 200
}

test "a mistake in a statement is reported with its line" {
  (added, message) = each(
    ("sizes L", "the sizes are listed twice"),
    ("fabric knit", "there are two fabrics named knit"),
    ("fabric rib across 80", "expected 0% to 10000%, but found `80`"),
    ("piece a knit allowance 5", "there are two pieces named a"),
    ("piece b silk allowance 5", "there's no fabric named silk"),
    ("piece b knit", "piece b needs an `allowance`"),
    ("piece b-c knit", "a name such as `b-c` can't contain : - = or a comma"),
    ("piece b knit allowance 5", "b has no outline in size M"),
    ("outline b M", "there's no piece named b"),
    ("outline a L", "there's no size L"),
    ("outline a M", "a has two outlines in size M"),
    ("allowance 5", "expected an edge after `5`"),
    ("allowance 5 a", "expected PIECE:CORNER-CORNER, but found `a`"),
    ("allowance 5 a:sw-ne", "a has no edge from `sw` to `ne`"),
    ("tolerance length 1 length 2", "`length` is given twice"),
    ("seam s a:sw-se and a:nw-ne", "expected `to`, but found `and`"),
    (
      "opening o needs 1 2 around a:sw-se",
      "expected one length, or one for each size, but found 2",
    ),
    (
      "opening o needs 1 a:sw-se",
      "expected `stitching` or `doubled` or `around`, but found `a:sw-se`",
    ),
    (
      "opening o needs 1 doubled",
      "expected `around` and the opening's seams or edges after `doubled`",
    ),
    ("opening o needs 1 around neck", "there's no seam named neck"),
    ("opening o needs 1 around a:sw-se a:se-sw", "`a:se-sw` repeats a part of the opening"),
    (
      "opening o needs 1 around a:se-sw\nseam s a:sw-se to a:nw-ne",
      "a:se-sw is in seam s, so list that seam instead",
    ),
    ("seam s a:sw-se to", "expected an edge after `to`"),
    ("seam s a:sw-se to a:nw-ne gather 1 stretch 1", "a seam can't both gather and stretch"),
    (
      "seam s a:sw-se to a:nw-ne stretch 100%",
      "the stretch is as long as the whole seam in size M",
    ),
    ("seam s a:sw-se to a:nw-ne stretch 200", "the stretch is as long as the whole seam in size M"),
  )
  expect mistake_in(one_panel() + added) == "line 5: {message}"
  expect mistake_in(one_panel() + "stitch").starts_with("line 5: expected one of sizes, ")
}

test "a file needs sizes and pieces, and one allowance for an edge" {
  expect mistake_in("") == "there are no sizes"
  expect mistake_in("sizes S") == "there are no pieces"
  expect mistake_in("sizes S S") == "line 1: size S is listed twice"
  expect mistake_in(one_panel() + "allowance 5 a:sw-se\nallowance 6 a:se-sw")
    == "line 6: a:se-sw has two different allowances"
}

test "an outline that can't be measured is refused" {
  (points, message) = each(
    ("sw=0,0 se=99,0 99,99", "it needs at least three named corners"),
    ("sw=0,0 ne=99,0 se=99,99 nw=0,99", "it needs the same corners, in the same order, as size S"),
    ("sw=0,0 se=99,99 ne=99,0 nw=0,99", "it crosses or touches itself near 0,0"),
    ("sw=0,0 se=99,0 ne=99,15 nw=0,15", "its allowances leave no sewing line from nw to sw"),
  )
  source = heading("S M", ["a"]) + panel("a", "S", 50.0, 50.0) + "outline a M {points}"
  expect mistake_in(source) == "line 5: a in size M: {message}"
}
