// These tests run the real main on a simulated machine.
import server/scenarios { CommandResult, start_command }
import ./commands { printed, refused, run, run_on, run_with_export }
import ./exports {
  band, band_pattern, block, export, grain, light_polyline, padded, points, polygon, polyline,
  rectangle,
}
import ./samples { TypedOutline, headband, headband_corners, heading, panel, tee, tee_in_parts }

fn pocket() -> Text {
  heading("S M", ["a"])
    + panel("a", "S", 200.0, 90.0)
    + panel("a", "M", 210.5, 100.0)
    + "seam tube a:sw-nw to a:se-ne\nfinished a:sw-se a:nw-ne\n"
    + "opening top needs 300 around a:nw-ne\n"
}

test "every edge is measured in every size" with scenarios {
  stdout = """
    edge          S       M
    a:ne-nw  200.00  210.50
    a:ne-se   90.00  100.00
    a:nw-sw   90.00  100.00
    a:se-sw  200.00  210.50

    seam                   S       M
    tube, first side   90.00  100.00
    tube, second side  90.00  100.00

    opening              S       M
    top, stretched  300.00  315.75

    No faults in 1 seam and 2 sizes.

    """
  expect run("pocket --measurements", [("pocket", pocket())]) == CommandResult { stdout }
  expect run("--measurements -", input: pocket()) == CommandResult { stdout }
}

test "each side of a seam has its own row of measurements" {
  garment = reader.read_garment(pocket().replace("to a:se-ne", "to a:se-sw"))
  expect measurements.tables(garment)
    .contains("tube, first side    90.00  100.00\ntube, second side  200.00  210.50\n")
}

test "a fault ends with 1" with scenarios {
  stdout = """
    seam tube, size M: the first side (a) is 5.00 mm too short: it's 100.00 mm, and the second (a) is 100.00 mm, which calls for 105.00 mm
    1 fault in 1 seam and 2 sizes.

    """
  input = pocket().replace("a:se-ne", "a:se-ne gather 5% tolerance 4.5")
  expect run_on(input) == CommandResult { exit_code: 1, stdout }
}

test "the example has the three faults that were put in it" with scenarios {
  stdout = """
    seam side, size L: the first side (front) is 6.00 mm too short: it's 469.00 mm, and the second (back) is 475.00 mm
    seam armhole, size M: the notch 96.65 mm along sleeve:front_pit-back_pit is 5.00 mm from the nearest mark opposite, the notch 90.00 mm along front:pit-shoulder
    opening neck, size S: it's 10.16 mm too tight: it stretches to 584.84 mm, and needs 595.00 mm
    3 faults in 5 seams and 3 sizes.

    """
  expect run("tee", [("tee", tee())]) == CommandResult { exit_code: 1, stdout }
}

test "an opening can't go round both edges of a band" with scenarios {
  input = headband()
    + "outline band M {headband_corners}\nopening head needs 560 around band:a-b band:c-d"
  expect run_on(input) == refused(
    "-: line 7: opening head uses piece band in band:a-b and in band:c-d, which aren't linked end to end"
  )
}

test "nor round a neck's seam and the free edge of its band" with scenarios {
  expect run_on(tee().replace("around neckline", "around neckline\n  band:front_top-back_top"))
    == refused(
      "-: line 25: opening neck uses piece band in neckline and in band:front_top-back_top, which aren't linked end to end"
    )
}

test "two edges of one piece may be linked through an inset that's listed after them"
    with scenarios {
  input = """
    sizes M
    fabric rib across 20%
    piece front rib allowance 10
    piece inset rib allowance 10
    piece back rib allowance 10
    outline front M a=0,0 b=320,0 c=320,200 d=200,200 e=200,100 f=120,100 g=120,200 h=0,200
    outline inset M f=0,0 e=120,0 d=120,120 g=0,120
    outline back M a=0,0 b=320,0 c=320,200 h=0,200
    seam inset front:d-e-f-g to inset:d-e-f-g
    finished front:g-h-a-b-c-d inset:d-g back:a-b-c-h-a
    opening top needs 730 around front:g-h front:c-d back:c-h inset:d-g
    """
  expect run_on(input) == printed(1, [
    "opening top, size M: it's 10.00 mm too tight: it stretches to 720.00 mm, and needs 730.00 mm",
    "1 fault in 1 seam and 1 size.",
  ])
}

// All that's printed for a pattern, with no tolerance, so that the least difference would show.
fn strict_output(source: Str) -> Text {
  garment = reader.read_garment("{source}\ntolerance length 0 notch 0 shrink 0")
  measurements.tables(garment) + check.report(garment, check.findings(garment))
}

test "redrawing outlines in either direction, from any point, changes nothing" (
  redrawings: [(Bool, u8); 12],
) {
  (statements, outlines) = tee_in_parts()
  var redrawn = statements
  for index, typed in outlines {
    (is_reversed, start) = redrawings[index]
    var words = copy typed.points
    if is_reversed { words.reverse() }
    words.rotate_left(Int(start) % words.size)
    redrawn += TypedOutline { ..typed, points: words }.statement()
  }

  expect strict_output(redrawn) == strict_output(tee())
}

test "a file that can't be checked ends with 2" with scenarios {
  expect run("x") == refused("\"x\": no such file or folder")
  expect run("-", input: [0xff]) == refused("-: it isn't UTF-8 text")
  expect run("-", input: "sizes") == refused("-: line 1: expected a size after `sizes`")
  expect run("").exit_code == 2
}

test "a reader that goes away ends the tool with 141" with scenarios {
  scenarios.run(main, autostart: false, files: [("pocket", pocket().bytes)], () => {
    process = start_command("pocket")
    process.close_output()
    expect process.wait_for_exit(1m) == 141
  })
}

test "--corners prints a statement for each block, in the export's order" with scenarios {
  front = polyline("250,304.5 300,274.5 300,-25.5 0,-25.5 0,364.5 60,374.5 90,424.5 240,394.5")
    + points(2, "0,364.5 90,424.5 240,394.5 300,274.5 300,-25.5 0,-25.5 0,-25.5")
    + grain("200,20", "200,60")
    + polyline("100,150 180,150 180,240 100,240", layer: 8)
    + points(2, "100,150 180,150 180,240 100,240")
  pieces = export(block("TEE FRONT", "M", front) + band("M", 440, 1000, 500) + band("S", 420))
  stdout = """
    corners TEE_FRONT M p1=0.00,-25.50 p2=300.00,-25.50 p3=300.00,274.50 p4=240.00,394.50 p5=90.00,424.50 p6=0.00,364.50
    corners HEAD_BAND M p1=1000.00,500.00 p2=1440.00,500.00 p3=1440.00,580.00 p4=1000.00,580.00
    corners HEAD_BAND S p1=0.00,0.00 p2=420.00,0.00 p3=420.00,80.00 p4=0.00,80.00

    """
  expect run("pieces.dxf --corners", [("pieces.dxf", pieces)]) == CommandResult { stdout }
}

test "it prints millimetres, and goes on past a block that's badly drawn" with scenarios {
  label = block("Label", "os", polyline("0,0 1,0 1,1", is_closed: false))
  pieces = export(label + block("Tab", "x-l", polygon("-0.0001,0 0.125,0 0,1")), "ENGLISH")
  stdout = """
    corners Label os  # line 54: its cut edge doesn't close at 25.40,25.40
    corners Tab x_l p1=0.00,0.00 p2=3.18,0.00 p3=0.00,25.40

    """
  expect run("pieces.dxf --corners", [("pieces.dxf", pieces)]) == CommandResult { stdout }
}

test "it refuses what isn't an export, and any other option" with scenarios {
  message = "in: line 1: it's malformed: expected a DXF text file's group code"
  expect run("in --corners", [("in", pocket())]) == refused(message)
  expect run("x --corners").exit_code == 2
  expect run("- --corners", input: export("")) == CommandResult {}
  expect run("- --corners --measurements", input: export("")).exit_code == 2
}

test "outlines come from every export that's given" with scenarios {
  pattern = band_pattern + "corners head_band M a=0,0 b=410,0 c=410,80 d=0,80"
  files = [("in", pattern), ("s.dxf", export(band("S", 420))), ("m.dxf", export(band("M", 410)))]
  stdout = """
    edge head_band:a-b, size M: it's 10.00 mm shorter than in size S: 390.00 mm against 400.00 mm
    edge head_band:c-d, size M: it's 10.00 mm shorter than in size S: 390.00 mm against 400.00 mm
    2 faults in 1 seam and 2 sizes.

    """
  expect run("in --dxf s.dxf --dxf m.dxf", files) == CommandResult { exit_code: 1, stdout }
}

test "an export that's missing or cut short is refused by its name" with scenarios {
  whole = export(band("S", 420) + band("M", 440, 1000, 500))
  cut_short = Text(whole.cut_text("0\nENDSEC").0)
  files = [("in", Text(band_pattern)), ("band.dxf", cut_short)]
  (name, message) = each(
    ("band.dxf", "band.dxf: line {cut_short.lines().size}: it's cut short, before its EOF"),
    ("x.dxf", "\"x.dxf\": no such file or folder"),
  )
  expect run("in --dxf {name}", files) == refused(message)
}

test "a size with no corners follows one that has them" with scenarios {
  stdout = """
    edge                S       M
    head_band:a-b  400.00  420.00
    head_band:a-d   60.00   60.00
    head_band:b-c   60.00   60.00
    head_band:c-d  400.00  420.00

    seam                   S      M
    back, first side   60.00  60.00
    back, second side  60.00  60.00

    opening               S       M
    head, stretched  640.00  672.00

    No faults in 1 seam and 2 sizes.

    """
  exported = export(band("S", 420) + band("M", 440, 1000, 500))
  expect run_with_export(band_pattern, exported, "--measurements") == CommandResult { stdout }
}

test "an export in inches has a size that's cut across the grain" with scenarios {
  pattern = band_pattern
    .replace("allowance 10", "allowance 12.7")
    .replace("b=418,3 c=420,80 d=0,80", "b=406,0 c=406,76 d=0,76")
  small = polyline("0,0 16,0 16,3", is_closed: false)
    + polyline("0,0 0,3 16,3", is_closed: false)
    + points(2, "0,0 16,0 16,3 0,3 0,0 16,3")
    + grain("8,1", "8,2")
  medium =
    light_polyline("0,0 17,0 17,3 0,3") + points(2, "0,0 17,0 17,3 0,3") + grain("4,1", "12,1")
  exported = export(block("Head Band", "s", small) + block("Head Band", "m", medium), "ENGLISH")
    .replace("Piece Name", "PIECE NAME")
    .replace("Size", "SIZE")
    .replace("Units", "UNITS")
  stdout = """
    edge                S       M
    head_band:a-b  381.00  406.40
    head_band:a-d   50.80   50.80
    head_band:b-c   50.80   50.80
    head_band:c-d  381.00  406.40

    seam                   S      M
    back, first side   50.80  50.80
    back, second side  50.80  50.80

    opening               S       M
    head, stretched  609.60  487.68

    opening head, size M: it's 92.32 mm too tight: it stretches to 487.68 mm, and needs 580.00 mm
    1 fault in 1 seam and 2 sizes.

    """
  expect run_with_export(pattern, padded(exported), "--measurements")
    == CommandResult { exit_code: 1, stdout }
}

// It has a fifth turn point, in the middle of its lower edge.
fn split_band(size: Str, width: Int) -> Text {
  block(
    "HEAD-BAND",
    size,
    polygon("0,0 {width / 2},0 {width},0 {width},80 0,80")
      + points(4, "{width},40 0,40")
      + grain("200,20", "200,60"),
  )
}

test "a size with another turn point can't follow" with scenarios {
  message = "pattern.seams: line 4: head_band in size M: it can't follow size S, since it has "
    + "5 turn points against 4, so the block at line 232 of band.dxf needs `corners` of its own"
  exported = export(band("S", 420) + split_band("M", 440))
  expect run_with_export(band_pattern, exported) == refused(message)
}

test "but it can have corners of its own, for the next size to follow" with scenarios {
  pattern = band_pattern.replace("sizes S M", "sizes S M L").replace("560 580", "560 580 600")
    + "corners head_band M a=0,0 b=440,0 c=440,80 d=0,80"
  stdout = """
    edge head_band:a-b, size L: it's 10.00 mm shorter than in size M: 410.00 mm against 420.00 mm
    edge head_band:c-d, size L: it's 10.00 mm shorter than in size M: 410.00 mm against 420.00 mm
    2 faults in 1 seam and 3 sizes.

    """
  exported = export(band("S", 420) + split_band("M", 440) + split_band("L", 430))
  expect run_with_export(pattern, exported) == CommandResult { exit_code: 1, stdout }
}

// It has a nick that's marked too, and a notch that's on two layers and 1 mm inside the edge.
fn notched_front(size: Str, width: Int, height: Int, nick: Int, notch: Int) -> Text {
  cut = "{width},{nick - 2} {width - 5},{nick} {width},{nick + 2}"
  figures = polygon("0,0 {width},0 {cut} {width},{height} 0,{height}")
    + points(4, "{width},{nick} {width - 1},{notch}")
    + points(81, "{width - 1},{notch}")
  export(block("FRONT", size, figures))
}

test "an imported piece's notches are compared with a typed one's" with scenarios {
  pattern = """
    sizes S M
    fabric jersey along 20% across 60%
    piece front jersey allowance 10 grain 90
    piece back jersey allowance 10
    corners front M waist=0,0 hem=260,0 pit=260,440 top=0,440
    outline back S waist=0,0 hem=240,0 notch=240,150 notch=240,300 pit=240,420 top=0,420
    outline back M waist=0,0 hem=260,0 notch=260,160 notch=260,320 pit=260,440 top=0,440
    seam side front:hem-pit to back:hem-pit
    finished front:pit-top-waist-hem back:pit-top-waist-hem
    """
  files = [
    ("pattern.seams", Text(pattern)),
    ("small.dxf", notched_front("S", 240, 420, 150, 300)),
    ("medium.dxf", notched_front("M", 260, 440, 160, 326)),
  ]
  stdout = """
    seam side, size M: the notch 316.00 mm along front:hem-pit is 6.00 mm from the nearest mark opposite, the notch 310.00 mm along back:hem-pit
    1 fault in 1 seam and 2 sizes.

    """
  expect run("pattern.seams --dxf small.dxf --dxf medium.dxf", files)
    == CommandResult { exit_code: 1, stdout }
}

test "a piece and a size that aren't checked are faults, unless they're skipped" with scenarios {
  pocket_figures = polygon("0,0 90,0 90,70 0,70") + grain("200,20", "200,60")
  exported = export(
    band("S", 420)
      + band("M", 440, 1000, 500)
      + band("XL", 480)
      + block("KEY POCKET", "S", pocket_figures)
      + block("KEY POCKET", "M", pocket_figures)
      + block("LABEL", "OS", polyline("0,0 30,0 30,20 0,20", is_closed: false))
  )
  stdout = """
    piece KEY_POCKET: it's in an export, but isn't checked
    size XL: it's in an export, but isn't checked
    opening head, size M: it's 8.00 mm too tight: it stretches to 672.00 mm, and needs 680.00 mm
    3 faults in 1 seam and 2 sizes.

    """
  pattern = band_pattern.replace("560 580", "560 680") + "skip label"
  expect run_with_export(pattern, exported) == CommandResult { exit_code: 1, stdout }
}

const band_example: [u8] = embed "../examples/band.seams"
const band_export: [u8] = embed "../examples/band.dxf"

test "the example of an export prints what README.md says" with scenarios {
  listing = """
    corners HEAD_BAND S p1=0.00,0.00 p2=420.00,0.00 p3=420.00,80.00 p4=0.00,80.00
    corners HEAD_BAND M p1=0.00,0.00 p2=440.00,0.00 p3=440.00,80.00 p4=0.00,80.00
    corners HEAD_BAND XL p1=0.00,0.00 p2=480.00,0.00 p3=480.00,80.00 p4=0.00,80.00
    corners LABEL OS p1=0.00,0.00 p2=30.00,0.00 p3=30.00,20.00 p4=0.00,20.00

    """
  report = """
    size XL: it's in an export, but isn't checked
    1 fault in 1 seam and 2 sizes.

    """
  files = [
    ("band.seams", Text(band_example.utf8_lossy())),
    ("band.dxf", Text(band_export.utf8_lossy())),
  ]
  expect run("band.dxf --corners", files) == CommandResult { stdout: listing }
  expect run("band.seams --dxf band.dxf", files) == CommandResult { exit_code: 1, stdout: report }

  label = """
    piece label rib allowance 0 grain 90
    ungraded label OS
    corners LABEL OS a=0.00,0.00 b=30.00,0.00 c=30.00,20.00 d=0.00,20.00
    finished label:a-b-c-d-a
    """
  input = band_example.utf8_lossy().replace("skip LABEL", label)
  expect run("- --dxf band.dxf", files, input) == CommandResult { exit_code: 1, stdout: report }
}

test "a statement that's indented under `skip` is refused" with scenarios {
  expect run_on(
    headband("M", "along 20% across 20%")
      + "outline band M {headband_corners}\n"
      + "skip LABEL\n opening head needs 740 around band:a-b\n"
  ) == refused("-: line 8: it's indented under `skip`, but `opening` starts a statement")
}

test "anywhere else in `skip`, a statement's word is a name" with scenarios {
  pattern = headband("M", "along 20% across 20%")
    + "corners band M {headband_corners}\n"
    + "skip opening\n  LABEL fold\nopening head needs 740 around band:a-b\n"
  blocks = rectangle("BAND", "M", 420, 80)
    + ["OPENING", "LABEL", "FOLD"].map(piece => rectangle(piece, "M", 30, 20)).join("")
  stdout = """
    opening head, size M: it's 260.00 mm too tight: it stretches to 480.00 mm, and needs 740.00 mm
    1 fault in 1 seam and 1 size.

    """
  expect run_with_export(pattern, export(blocks)) == CommandResult { exit_code: 1, stdout }
}

test "a gathered side is faulted against the length that the gathering calls for" with scenarios {
  input = """
    sizes S M
    fabric woven
    piece skirt woven allowance 10
    piece yoke woven allowance 10
    outline skirt S a=0,0 notch=310,0 b=620,0 c=620,500 d=0,500
    outline skirt M a=0,0 notch=325,0 b=660,0 c=660,500 d=0,500
    outline yoke S a=0,0 notch=210,0 b=420,0 c=420,100 d=0,100
    outline yoke M a=0,0 notch=220,0 b=440,0 c=440,100 d=0,100
    seam waist skirt:a-b to yoke:a-b gather 50%
    finished skirt:b-c-d-a yoke:b-c-d-a
    """
  expect run_on(input) == printed(1, [
    "seam waist, size M: the first side (skirt) is 10.00 mm too long: it's 640.00 mm, and the second (yoke) is 420.00 mm, which calls for 630.00 mm",
    "1 fault in 1 seam and 2 sizes.",
  ])
}

test "a stretched cuff has to reach its sleeve, and its stitching holds back each opening"
    with scenarios {
  input = """
    sizes M
    fabric rib across 20%
    fabric jersey across 50%
    piece cuff rib allowance 10
    piece sleeve jersey allowance 10
    outline cuff M a=0,0 b=180,0 c=180,80 d=0,80
    outline sleeve M a=0,0 b=220,0 c=220,500 d=0,500
    seam wrist cuff:a-b to sleeve:a-b stretch 20%
    finished cuff:b-c-d-a sleeve:b-c-d-a
    opening hand needs 400 doubled stitching 10% around wrist
    opening arm needs 450 doubled stitching 10% around sleeve:c-d
    """
  expect run_on(input) == printed(1, [
    "seam wrist, size M: the first side (cuff) only stretches to 192.00 mm, and has to reach 200.00 mm",
    "opening hand, size M: it's 16.00 mm too tight: it stretches to 384.00 mm, and needs 400.00 mm",
    "opening arm, size M: it's 10.00 mm too tight: it stretches to 440.00 mm, and needs 450.00 mm",
    "3 faults in 1 seam and 1 size.",
  ])
}

test "an edge that's missed or listed twice is reported, whatever the statements' order"
    with scenarios {
  input = """
    finished band:a-b-c  # b-c is in the seam too
    seam back band:a-d to band:b-c
    outline band M d=0,80 c=420,80
      b=420,0 a=0,0
    piece band rib allowance 10
    fabric rib
    sizes M
    """
  expect run_on(input) == printed(1, [
    "edge band:b-c: it's listed 2 times: in seam back, as finished",
    "edge band:c-d: it's neither joined nor finished",
    "2 faults in 1 seam and 1 size.",
  ])
}

test "a shrinking edge is reported against the largest size below it, and so is an area"
    with scenarios {
  input = """
    sizes S M L
    fabric woven
    piece tab woven allowance 10
    piece patch woven allowance 10
    outline tab S a=0,0 b=220,0 c=220,120 d=0,120
    outline tab M a=0,0 b=219.6,0 c=219.6,120 d=0,120
    outline tab L a=0,0 b=219.2,0 c=219.2,120 d=0,120
    outline patch S a=0,0 b=220,0 c=220,120 d=0,120
    outline patch M a=0,0 b=230,0 c=230,120 d=0,120
    outline patch L a=0,0 b=225,0 c=225,120 d=0,120
    finished tab:a-b-c-d-a patch:a-b-c-d-a
    may_shrink tab:c-d patch:a-b patch:c-d
    """
  expect run_on(input) == printed(1, [
    "edge tab:a-b, size L: it's 0.80 mm shorter than in size S: 199.20 mm against 200.00 mm",
    "piece patch, size L: its area is 500 square mm less than in size M",
    "2 faults in 0 seams and 3 sizes.",
  ])
}

test "a seam's own tolerance comes before the file's, in the report" with scenarios {
  input = """
    sizes M
    tolerance length 5 notch 4
    fabric woven
    piece front woven allowance 10
    piece back woven allowance 10
    outline front M a=0,0 notch=110,0 b=425,0 c=425,225 d=0,225
    outline back M a=0,0 notch=114,0 b=420,0 c=420,220 d=0,220
    seam side front:a-b to back:a-b
    seam shoulder front:b-c to back:b-c tolerance 4
    finished front:c-d-a back:c-d-a
    """
  expect run_on(input) == printed(1, [
    "seam shoulder, size M: the first side (front) is 5.00 mm too long: it's 205.00 mm, and the second (back) is 200.00 mm",
    "1 fault in 2 seams and 1 size.",
  ])
}

test "an opening that's cut at an angle to the grain gets some of each stretch" with scenarios {
  input = headband("M", "along 20% across 60%").replace("allowance 10", "allowance 10 grain 30")
    + "outline band M {headband_corners}\nopening head needs 560 around band:a-b"
  expect run_on(input) == printed(1, [
    "opening head, size M: it's 40.00 mm too tight: it stretches to 520.00 mm, and needs 560.00 mm",
    "1 fault in 1 seam and 1 size.",
  ])
}
