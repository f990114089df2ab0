import server/scenarios { CommandResult }
import ./commands { refused, run_on, run_with_export }
import ./exports { export, rectangle }
import ./garment { Measured, Tolerances }
import ./samples { headband, headband_corners, heading, panel }

fn one_panel() -> Text { heading("M", ["a"]) + panel("a", "M", 200.0, 100.0, [30.0]) }

fn mistake_in(source: Str) -> Text {
  _ = read_garment(source) catch e { return "{e}" }
  "none"
}

test "edges are named and measured from the corner that sorts first" {
  garment = read_garment("allowance 25 a:ne-nw-sw\n" + one_panel())
  expect garment.edges.map(edge => "{edge.name} {edge.by_size[0].length}")
    == ["a:ne-nw 185.00", "a:ne-se 85.00", "a:nw-sw 85.00", "a:se-sw 185.00"]
  expect garment.edges[3].by_size[0].notches == [170]
}

test "each piece has its own allowance and grain" {
  source = one_panel() + "piece b knit allowance 5 grain 0\n" + panel("b", "M", 200.0, 100.0)
  edges = read_garment(source).edges
  expect edges[0].by_size == [Measured { length: 200, with_grain: 0, notches: [] }]
  expect edges[4].by_size == [Measured { length: 210, with_grain: 210, notches: [] }]
}

test "a fabric has no stretch that isn't declared" {
  (options, along, across) = each(("", 0, 0), ("along 5%", 5, 0), ("across 5%", 0, 5))
  fabric = read_garment(one_panel().replace("along 20% across 50%", options)).pieces[0].fabric
  expect (fabric.along, fabric.across) == (Percent(along), Percent(across))
}

test "setting one tolerance leaves the others alone" {
  (added, tolerances) = each(
    ("", Tolerances { length: 2, notch: 2, shrink: 0.5 }),
    ("tolerance length 7", Tolerances { length: 7, notch: 2, shrink: 0.5 }),
    ("tolerance notch 7", Tolerances { length: 2, notch: 7, shrink: 0.5 }),
    ("tolerance shrink 7", Tolerances { length: 2, notch: 2, shrink: 7 }),
  )
  seams = "seam s a:sw-se to a:nw-ne tolerance 9\nseam t a:sw-nw to a:se-ne\n"
  garment = read_garment(one_panel() + seams + added)
  expect garment.tolerances == tolerances
  expect garment.seams.map(seam => seam.tolerance) == [9, tolerances.length]
}

test "folds, finishes and leave to shrink add up, and cover whole paths" {
  garment = read_garment(
    one_panel()
      + "fold a:ne-nw\nfold a:se-sw\nfinished a:ne-se\nfinished a:sw-nw-ne\nmay_shrink a:ne-nw-sw"
  )
  expect garment.finished.map(directed => directed.edge).sorted() == [0, 0, 1, 2, 3]
  expect garment.edges.map(edge => edge.may_shrink) == [true, false, true, false]
  expect not garment.pieces[0].may_shrink
}

test "the grain runs along y, unless the piece says otherwise" {
  expect read_garment(one_panel()).edges[0].by_size[0].with_grain == 0
  turned = one_panel().replace("allowance 10", "grain 0 allowance 10")
  expect read_garment(turned).edges[0].by_size[0].with_grain == 200
}

test "a mistake in a statement is reported with its line" {
  (added, message) = each(
    ("sizes L", "the sizes are listed twice"),
    ("fabric knit", "there are two fabrics named knit"),
    ("fabric rib across 80", "expected 0% to 10000%, but found `80`"),
    ("piece a knit allowance 5", "there are two pieces named a"),
    ("piece b silk allowance 5", "there's no fabric named silk"),
    ("piece b knit", "piece b needs an `allowance`"),
    ("piece b-c knit", "a name such as `b-c` can't contain : - = or a comma"),
    ("piece b knit allowance 5", "b has no outline in size M"),
    ("piece b knit grain 361", "expected -360 to 360 degrees, but found `361`"),
    ("outline b M", "there's no piece named b"),
    ("outline a L", "there's no size L"),
    ("outline a M", "a has two outlines in size M"),
    ("allowance 5", "expected an edge after `5`"),
    ("allowance 5 a", "expected PIECE:CORNER-CORNER, but found `a`"),
    ("allowance 5 a:sw-ne", "a has no edge from `sw` to `ne`"),
    ("tolerance length 1 length 2", "`length` is given twice"),
    ("finished a:sw-se nw-ne", "expected PIECE:CORNER-CORNER, but found `nw-ne`"),
    ("seam s a:sw-se and a:nw-ne", "expected `to`, but found `and`"),
    (
      "opening o needs 1 2 around a:sw-se",
      "expected one length, or one for each size, but found 2",
    ),
    (
      "opening o needs 1 a:sw-se",
      "expected `stitching` or `doubled` or `around`, but found `a:sw-se`",
    ),
    (
      "opening o needs 1 doubled",
      "expected `around` and the opening's seams or edges after `doubled`",
    ),
    ("opening o needs 1 around neck", "there's no seam named neck"),
    ("opening o needs 1 around a:sw-se a:se-sw", "`a:se-sw` repeats a part of the opening"),
    (
      "opening o needs 1 around a:se-sw\nseam s a:sw-se to a:nw-ne",
      "a:se-sw is in seam s, so list that seam instead",
    ),
    ("opening o needs 1 around a:sw-se-ne a:se-sw", "`a:se-sw` repeats a part of the opening"),
    ("seam s a:sw-se to", "expected an edge after `to`"),
    ("seam s a:sw-se to a:nw-ne gather 1 stretch 1", "a seam can't both gather and stretch"),
    (
      "seam s a:sw-se to a:nw-ne stretch 100%",
      "the stretch is as long as the whole seam in size M",
    ),
    ("seam s a:sw-se to a:nw-ne stretch 200", "the stretch is as long as the whole seam in size M"),
  )
  expect mistake_in(one_panel() + added) == "line 5: {message}"
  expect mistake_in(one_panel() + "stitch").starts_with("line 5: expected one of sizes, ")
}

test "no kind of statement goes unread" {
  keyword = each(Keyword.all)
  unfinished = if keyword is :tolerance { "tolerance notch" } else { keyword.name }
  expect mistake_in(one_panel() + unfinished).starts_with("line 5: ")
}

// One statement of each kind that a file of typed and graded outlines can have.
fn every_statement() -> List<Text> {
  source = heading("M", ["a"]) + panel("a", "M", 200.0, 100.0)
  source.lines().map(line => Text(line)) + [
    "tolerance notch 1",
    "skip label",
    "fold a:ne-nw",
    "allowance 25 a:sw-se",
    "finished a:sw-se",
    "seam s a:sw-nw to a:se-ne",
    "opening o needs 1 around s",
    "may_shrink a",
  ]
}

test "a statement that's indented by mistake is refused, whichever it's under" {
  statements = every_statement()
  expect mistake_in(statements.join("\n")) == "none"

  for above in statements {
    for slipped in statements.filter(other => other != above) {
      others = statements.filter(other => other != above and other != slipped)
      expect mistake_in("{above}\n {slipped}\n{others.join("\n")}") != "none"
    }
  }
}

test "a statement under `skip` is refused at its line, even if it's needed before `skip`" {
  keyword = each(Keyword.all).name
  indent = each(" ", "\t", "  M\n\n# note\n  ")
  expect mistake_in("piece a knit allowance 5\nskip label\n{indent}{keyword} x")
    == "line {3 + indent.count("\n")}: it's indented under `skip`, but `{keyword}` starts a statement"
  expect mistake_in(one_panel() + "skip {keyword}\n {keyword.upper_ascii()} {keyword}") == "none"
}

test "a statement that's indented under `skip` is refused" with scenarios {
  expect run_on(
    headband("M", "along 20% across 20%")
      + "outline band M {headband_corners}\n"
      + "skip LABEL\n opening head needs 740 around band:a-b\n"
  ) == refused("-: line 8: it's indented under `skip`, but `opening` starts a statement")
}

test "a statement's word is a name in `skip`, unless it starts a line" with scenarios {
  pattern = headband("M", "along 20% across 20%")
    + "corners band M {headband_corners}\n"
    + "skip opening\n  LABEL fold\nopening head needs 740 around band:a-b\n"
  blocks = rectangle("BAND", "M", 420, 80)
    + ["OPENING", "LABEL", "FOLD"].map(piece => rectangle(piece, "M", 30, 20)).join("")
  stdout = """
    opening head, size M: it's 260.00 mm too tight: it stretches to 480.00 mm, and needs 740.00 mm
    1 fault in 1 seam and 1 size.

    """
  expect run_with_export(pattern, export(blocks)) == CommandResult { exit_code: 1, stdout }
}

test "a file needs sizes and pieces, and one allowance for an edge" {
  expect mistake_in("") == "there are no sizes"
  expect mistake_in("sizes S") == "there are no pieces"
  expect mistake_in("sizes S S") == "line 1: size S is listed twice"
  expect mistake_in(one_panel() + "allowance 5 a:sw-se\nallowance 6 a:se-sw")
    == "line 6: a:se-sw has two different allowances"
}

test "a mistake is still found in a later size or statement" {
  source = heading("S M L", ["a"])
    + panel("a", "S", 200.0, 100.0)
    + panel("a", "M", 200.0, 100.0)
    + panel("a", "L", 150.0, 100.0)
    + "tolerance notch 1\nseam s a:sw-nw to a:se-ne\nopening o needs 1 around s\n"
  (added, message) = each(
    ("tolerance notch 3", "`notch` is given twice"),
    ("seam s a:sw-se to a:nw-ne", "there are two seams named s"),
    ("opening o needs 1 around s", "there are two openings named o"),
    ("opening p needs 1 2 around s", "expected one length, or one for each size, but found 2"),
    ("seam t a:sw-se to a:nw-ne stretch 150", "the stretch is as long as the whole seam in size L"),
    (
      "opening p needs 1 around a:nw-ne\nseam t a:sw-se to a:nw-ne",
      "a:ne-nw is in seam t, so list that seam instead",
    ),
  )
  expect mistake_in(source + added) == "line 10: {message}"
  expect mistake_in(source.replace("L sw=", "L corner="))
    == "line 6: a in size L: it needs the same corners, in the same order, as size S"
  expect mistake_in(source.replace("L sw=", "L s-w=")).starts_with("line 6: expected X,Y or ")
}

test "an outline that can't be measured is refused" {
  (points, message) = each(
    ("sw=0,0 se=99,0 99,99", "it needs at least three named corners"),
    ("sw=0,0 ne=99,0 se=99,99 nw=0,99", "it needs the same corners, in the same order, as size S"),
    ("sw=0,0 se=99,99 ne=99,0 nw=0,99", "it crosses or touches itself near 0,0"),
    ("sw=0,0 se=99,0 ne=99,15 nw=0,15", "its allowances leave no sewing line from nw to sw"),
  )
  source = heading("S M", ["a"]) + panel("a", "S", 50.0, 50.0) + "outline a M {points}"
  expect mistake_in(source) == "line 5: a in size M: {message}"
}
