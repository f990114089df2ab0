// An ungraded piece is cut from one outline in every size.
import server/scenarios { CommandResult }
import ./commands { printed, refused, run, run_on, run_with_export }
import ./exports {
  Redrawing, block, box, box_corners, export, import_mistake, imported, rectangle, sized,
}
import ./reader
import ./samples {
  OneOfThree, TypedOutline, headband, headband_corners, heading, subjects, tee_in_parts,
}

// The flap is on line 4, and its `ungraded` on line 5.
const flapped_pocket = """
  sizes S M L
  fabric woven
  piece pocket woven allowance 10
  piece flap woven allowance 10
  ungraded flap M
  outline pocket S a=0,0 b=140,0 c=140,150 d=0,150
  outline pocket M a=0,0 b=140,0 c=140,160 d=0,160
  outline pocket L a=0,0 b=140,0 c=140,170 d=0,170
  outline flap M a=0,0 b=140,0 c=140,60 d=0,60
  seam top flap:a-b to pocket:d-c
  finished flap:b-c-d-a pocket:c-b-a-d

  """

test "an ungraded piece needs just one outline" with scenarios {
  expect run_on(flapped_pocket) == printed(0, ["No faults in 1 seam and 3 sizes."])
}

test "an ungraded piece's seams are checked in each of the garment's sizes" with scenarios {
  input = """
    sizes S M L
    fabric woven
    piece sleeve woven allowance 10
    piece cuff woven allowance 10
    outline sleeve S a=0,0 notch=130,0 b=250,0 c=250,500 d=0,500
    outline sleeve M a=0,0 notch=130,0 b=260,0 c=260,500 d=0,500
    outline sleeve L a=0,0 notch=135,0 b=260,0 c=260,500 d=0,500
    outline cuff OS a=0,0 notch=130,0 b=260,0 c=260,80 d=0,80
    seam wrist sleeve:a-b to cuff:a-b
    finished sleeve:b-c-d-a cuff:b-c-d-a
    ungraded cuff OS
    """
  expect run_on(input) == printed(1, [
    "seam wrist, size S: the first side (sleeve) is 10.00 mm too short: it's 230.00 mm, and the second (cuff) is 240.00 mm",
    "seam wrist, size L: the notch 125.00 mm along sleeve:a-b is 5.00 mm from the nearest mark opposite, the notch 120.00 mm along cuff:a-b",
    "2 faults in 1 seam and 3 sizes.",
  ])
}

test "an ungraded piece's own size gets no column, and no length in an opening" with scenarios {
  input = headband("S M", "across 60%")
    + "opening head needs 560 580 around band:a-b\n"
    + "ungraded band OS\noutline band OS {headband_corners}"
  stdout = """
    edge           S       M
    band:a-b  400.00  400.00
    band:a-d   60.00   60.00
    band:b-c   60.00   60.00
    band:c-d  400.00  400.00

    seam                   S      M
    back, first side   60.00  60.00
    back, second side  60.00  60.00

    opening               S       M
    head, stretched  640.00  640.00

    No faults in 1 seam and 2 sizes.

    """
  expect run("in --measurements", [("in", Text(input))]) == CommandResult { stdout }
  expect run_on(input.replace("560 580", "560 580 600"))
    == refused("-: line 6: expected one length, or one for each size, but found 3")
}

// A piece's one outline is the tee's in the size `source`. It's given the size `label`, and it's
// typed unless it's redrawn in an export.
data Ungrading { source: OneOfThree, label: SizeLabel, redrawing: Redrawing? }
type SizeLabel = Int where 0 <= it <= 4

test "an ungraded piece is the same as one whose outline is copied into every size" (
  ungradings: [Ungrading?; 4],
) {
  (statements, outlines) = tee_in_parts()
  var pattern = copy statements, copied = statements, blocks = ""
  for index, outline in outlines {
    ungrading = ungradings[index / 3] else {
      pattern += outline.statement()
      copied += outline.statement()
      continue
    }

    if index % 3 != ungrading.source { continue }
    for size in ["S", "M", "L"] { copied += TypedOutline { ..outline, size }.statement() }

    size = ["S", "L", "m", "OS", "one-size"][ungrading.label]
    pattern += "\nungraded {outline.piece} {size}"
    if ungrading.redrawing is some(redrawing) {
      pattern += TypedOutline { ..outline, size: size.lower_ascii() }.corners()
      blocks += block(
        outline.piece,
        size.upper_ascii().replace("-", " "),
        redrawing.figures(outline.points),
      )
    } else {
      pattern += TypedOutline { ..outline, size }.statement()
    }
  }

  expect imported(pattern, blocks) == reader.read_garment(copied)
}

test "a mistake about an ungraded piece names its line and the piece" with scenarios {
  flap = "outline flap M a=0,0 b=140,0 c=140,60 d=0,60\n"
  (input, message) = each(
    (flapped_pocket + "ungraded tab M", "line 12: there's no piece named tab"),
    (flapped_pocket + "ungraded Pocket M", "line 12: there's no piece named Pocket"),
    (flapped_pocket + "ungraded pocket", "line 12: expected a size after `pocket`"),
    (
      flapped_pocket + "ungraded pocket S M",
      "line 12: pocket is ungraded, so it takes just one size",
    ),
    (
      flapped_pocket + "ungraded flap {each("M", "L")}",
      "line 12: `ungraded` is given twice for flap",
    ),
    (
      flapped_pocket.replace(flap, "").replace("flap M", "flap OS"),
      "line 5: flap has no outline in size OS",
    ),
    (
      flapped_pocket + "outline flap L a=0,0 b=150,0 c=150,60 d=0,60",
      "line 12: flap is ungraded, so its one outline is in size M, and not in L",
    ),
    (flapped_pocket + flap, "line 12: flap has two outlines in size M"),
    (
      flapped_pocket.replace("flap M", "flap OS").replace("c=140,60 d=0,60", "0,60"),
      "line 9: flap in size OS: it needs at least three named corners",
    ),
  )
  expect run_on(input) == refused("-: {message}")
}

test "another piece can't have an outline in an ungraded piece's size" with scenarios {
  expect run_on(flapped_pocket.replace("flap M", "flap OS").replace("pocket L", "pocket OS"))
    == refused("-: line 8: there's no size OS")
}

test "an ungraded piece needs one outline in its own size, with its corners there" {
  (drawn, named) = (sized("OS", box), "corners p OS {box_corners}\n")
  (added, blocks, mistake) = each(
    (Text("skip {each("p", "os")}"), drawn, "pattern: line 4: p has no outline in size OS"),
    (Text(), sized("S", box) + sized("M", box), "pattern: line 4: p has no outline in size OS"),
    (
      named + "skip OS",
      drawn,
      "pattern: line 5: p in size OS: it has `corners`, but isn't imported",
    ),
    (
      Text(),
      drawn,
      "pattern: line 3: p in size OS: it's imported from line 6 of x.dxf, but the piece has no `corners`",
    ),
    (
      Text("corners p M {box_corners}"),
      drawn + sized("M", box),
      "pattern: line 5: p is ungraded, so its one outline is in size OS, and not in M",
    ),
    (
      named + "outline p M {box_corners}",
      drawn,
      "pattern: line 6: p is ungraded, so its one outline is in size OS, and not in M",
    ),
    (
      named + "outline p OS {box_corners}",
      drawn,
      "pattern: line 6: p has two outlines in size OS, and the other is at line 6 of x.dxf",
    ),
    (
      named,
      drawn + drawn,
      "x.dxf: line 142: p has two outlines in size OS, and the other is at line 6 of x.dxf",
    ),
    (
      named + "piece P knit allowance 10",
      sized("M", box),
      "x.dxf: line 6: p could be either p or P",
    ),
  )
  expect import_mistake(heading("S M", ["p"]) + "ungraded p OS\n" + added, blocks) == mistake
}

test "ungraded pieces may share a size that's only in the export" with scenarios {
  pattern = """
    sizes S M
    fabric rib across 60%
    piece band rib allowance 10
    piece label rib allowance 0
    piece loop rib allowance 0
    corners band S a=0,0 b=420,0 c=420,80 d=0,80
    ungraded label one_size
    ungraded loop one_size
    corners label one_size a=0,0 b=30,0 c=30,20 d=0,20
    corners loop one_size a=0,0 b=60,0 c=60,20 d=0,20
    seam back band:a-d to band:b-c
    seam tag label:a-d to loop:a-d
    finished band:a-b band:c-d label:a-b-c-d loop:a-b-c-d
    """
  blocks = rectangle("BAND", "S", 420, 80)
    + rectangle("BAND", "M", 440, 80)
    + rectangle("LABEL", "One Size", 30, 20)
    + rectangle("LOOP", "One Size", 60, 20)
  expect run_with_export(pattern, export(blocks))
    == CommandResult { stdout: "No faults in 2 seams and 2 sizes.\n" }

  stdout = """
    piece BAND, size One_Size: it's in an export, but isn't checked
    piece LOOP, size M: it's in an export, but isn't checked
    2 faults in 2 seams and 2 sizes.

    """
  left_over = rectangle("BAND", "One Size", 300, 80) + rectangle("LOOP", "M", 60, 30)
  expect run_with_export(pattern, export(blocks + left_over))
    == CommandResult { exit_code: 1, stdout }
}

test "an ungraded piece has its block's grain in every size" with scenarios {
  pattern = headband("S M L", "along 20% across 60%")
    + "corners band M {headband_corners}\n"
    + "opening head needs 470 480 490 around band:a-b\nungraded band M"
  stdout = """
    opening head, size L: it's 10.00 mm too tight: it stretches to 480.00 mm, and needs 490.00 mm
    1 fault in 1 seam and 3 sizes.

    """
  exported = export(rectangle("BAND", "M", 420, 80, grain_end: "50,0"))
  expect run_with_export(pattern, exported) == CommandResult { exit_code: 1, stdout }
}

test "an ungraded piece's block in another size is a fault, even if it's a copy" with scenarios {
  pattern = """
    sizes S M
    fabric woven
    piece label woven allowance 0
    ungraded label S
    corners LABEL S a=0,0 b=30,0 c=30,20 d=0,20
    finished label:a-b-c-d-a
    """
  stdout = """
    piece LABEL, size M: it's in an export, but isn't checked
    1 fault in 0 seams and 2 sizes.

    """
  exported = export(rectangle("LABEL", "S", 30, 20) + rectangle("LABEL", "M", 30, 20))
  expect run_with_export(pattern, exported) == CommandResult { exit_code: 1, stdout }
}

type SizeName = Int where 0 <= it <= 3

// Every outline that's needed is typed, so a block that's picked shows itself by being refused.
test "beside an ungraded piece, every block is still checked, skipped or reported" (
  piece_index: OneOfThree,
  size_index: SizeName,
  own_index: SizeName,
  skips_size: Bool,
) {
  sizes = ["S", "M", "OS", "XL"]
  (piece, size, own) = (["p", "tab", "q"][piece_index], sizes[size_index], sizes[own_index])
  pattern = heading("S M", ["p", "tab"])
    + "ungraded tab {own}\nfinished p:a-b-c-d-a tab:a-b-c-d-a\n"
    + ["p S", "p M", "tab {own}"].map(place => "outline {place} {box_corners}\n").join("")
    + if skips_size { "skip {size}" } else { "" }
  blocks = block(piece, size)
  if not skips_size and ["p S", "p M", "tab {own}"].has("{piece} {size}") {
    expect import_mistake(pattern, blocks).contains("{piece} has two outlines in size {size}")
    return
  }

  var expected = List<Text>()
  if piece == "q" { expected.push("piece q") }
  if not ["S", "M", own].has(size) { expected.push("size {size}") }
  if expected.is_empty() { expected.push("piece {piece}, size {size}") }
  expect subjects(imported(pattern, blocks)) == if skips_size { [] } else { expected }
}
