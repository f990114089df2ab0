// Tests the command itself: its options, its exit codes and README.md's examples. The tests of a
// rule are beside its code, even if they run the whole command.
import server/scenarios { CommandResult, start_command }
import ./commands { printed, refused, run, run_on }
import ./exports { band, band_pattern, export }
import ./samples { heading, panel, tee }

fn pocket() -> Text {
  heading("S M", ["a"])
    + panel("a", "S", 200.0, 90.0)
    + panel("a", "M", 210.5, 100.0)
    + "seam tube a:sw-nw to a:se-ne\nfinished a:sw-se a:nw-ne\n"
    + "opening top needs 300 around a:nw-ne\n"
}

test "every edge is measured in every size" with scenarios {
  stdout = """
    edge          S       M
    a:ne-nw  200.00  210.50
    a:ne-se   90.00  100.00
    a:nw-sw   90.00  100.00
    a:se-sw  200.00  210.50

    seam                   S       M
    tube, first side   90.00  100.00
    tube, second side  90.00  100.00

    opening              S       M
    top, stretched  300.00  315.75

    No faults in 1 seam and 2 sizes.

    """
  expect run("pocket --measurements", [("pocket", pocket())]) == CommandResult { stdout }
  expect run("--measurements -", input: pocket()) == CommandResult { stdout }
}

test "each side of a seam has its own row of measurements" {
  garment = reader.read_garment(pocket().replace("to a:se-ne", "to a:se-sw"))
  expect measurements.tables(garment)
    .contains("tube, first side    90.00  100.00\ntube, second side  200.00  210.50\n")
}

test "a fault ends the command with exit code 1" with scenarios {
  stdout = """
    seam tube, size M: the first side (a) is 5.00 mm too short: it's 100.00 mm, and the second (a) is 100.00 mm, which calls for 105.00 mm
    1 fault in 1 seam and 2 sizes.

    """
  input = pocket().replace("a:se-ne", "a:se-ne gather 5% tolerance 4.5")
  expect run_on(input) == CommandResult { exit_code: 1, stdout }
}

const headband_example: [u8] = embed "../examples/headband.seams"

test "the headband prints what README.md says, before and after it's mended" with scenarios {
  source = headband_example.utf8_lossy()
  expect run_on(source) == printed(1, [
    "seam back, size M: the notch 30.00 mm along band:a-d is 5.00 mm from the nearest mark opposite, the notch 35.00 mm along band:b-c",
    "1 fault in 1 seam and 2 sizes.",
  ])
  expect run_on(source.replace("notch=440,45", "notch=440,40"))
    == printed(0, ["No faults in 1 seam and 2 sizes."])
}

test "the example has the three faults that were put in it" with scenarios {
  stdout = """
    seam side, size L: the first side (front) is 6.00 mm too short: it's 469.00 mm, and the second (back) is 475.00 mm
    seam armhole, size M: the notch 96.65 mm along sleeve:front_pit-back_pit is 5.00 mm from the nearest mark opposite, the notch 90.00 mm along front:pit-shoulder
    opening neck, size S: it's 10.16 mm too tight: it stretches to 584.84 mm, and needs 595.00 mm
    3 faults in 5 seams and 3 sizes.

    """
  expect run("tee", [("tee", tee())]) == CommandResult { exit_code: 1, stdout }
}

const band_example: [u8] = embed "../examples/band.seams"
const band_export: [u8] = embed "../examples/band.dxf"

test "the example of an export prints what README.md says" with scenarios {
  listing = """
    corners HEAD_BAND S p1=0.00,0.00 p2=420.00,0.00 p3=420.00,80.00 p4=0.00,80.00
    corners HEAD_BAND M p1=0.00,0.00 p2=440.00,0.00 p3=440.00,80.00 p4=0.00,80.00
    corners HEAD_BAND XL p1=0.00,0.00 p2=480.00,0.00 p3=480.00,80.00 p4=0.00,80.00
    corners LABEL OS p1=0.00,0.00 p2=30.00,0.00 p3=30.00,20.00 p4=0.00,20.00

    """
  report = """
    size XL: it's in an export, but isn't checked
    1 fault in 1 seam and 2 sizes.

    """
  files = [
    ("band.seams", Text(band_example.utf8_lossy())),
    ("band.dxf", Text(band_export.utf8_lossy())),
  ]
  expect run("band.dxf --corners", files) == CommandResult { stdout: listing }
  expect run("band.seams --dxf band.dxf", files) == CommandResult { exit_code: 1, stdout: report }

  label = """
    piece label rib allowance 0 grain 90
    ungraded label OS
    corners LABEL OS a=0.00,0.00 b=30.00,0.00 c=30.00,20.00 d=0.00,20.00
    finished label:a-b-c-d-a
    """
  input = band_example.utf8_lossy().replace("skip LABEL", label)
  expect run("- --dxf band.dxf", files, input) == CommandResult { exit_code: 1, stdout: report }
}

test "a file that can't be checked ends the command with exit code 2" with scenarios {
  expect run("x") == refused("\"x\": no such file or folder")
  expect run("-", input: [0xff]) == refused("-: it isn't UTF-8 text")
  expect run("-", input: "sizes") == refused("-: line 1: expected a size after `sizes`")
  expect run("").exit_code == 2
}

test "a reader that goes away ends the tool with 141" with scenarios {
  scenarios.run(main, autostart: false, files: [("pocket", pocket().bytes)], () => {
    process = start_command("pocket")
    process.close_output()
    expect process.wait_for_exit(1m) == 141
  })
}

test "--corners refuses what isn't an export, and any other option" with scenarios {
  message = "in: line 1: it's malformed: expected a DXF text file's group code"
  expect run("in --corners", [("in", pocket())]) == refused(message)
  expect run("x --corners").exit_code == 2
  expect run("- --corners", input: export("")) == CommandResult {}
  expect run("- --corners --measurements", input: export("")).exit_code == 2
}

test "outlines come from every export that's given" with scenarios {
  pattern = band_pattern + "corners head_band M a=0,0 b=410,0 c=410,80 d=0,80"
  files = [("in", pattern), ("s.dxf", export(band("S", 420))), ("m.dxf", export(band("M", 410)))]
  stdout = """
    edge head_band:a-b, size M: it's 10.00 mm shorter than in size S: 390.00 mm against 400.00 mm
    edge head_band:c-d, size M: it's 10.00 mm shorter than in size S: 390.00 mm against 400.00 mm
    2 faults in 1 seam and 2 sizes.

    """
  expect run("in --dxf s.dxf --dxf m.dxf", files) == CommandResult { exit_code: 1, stdout }
}

test "an export that's missing or cut short is refused by its name" with scenarios {
  whole = export(band("S", 420) + band("M", 440, 1000, 500))
  cut_short = Text(whole.cut_text("0\nENDSEC").0)
  files = [("in", Text(band_pattern)), ("band.dxf", cut_short)]
  (name, message) = each(
    ("band.dxf", "band.dxf: line {cut_short.lines().size}: it's cut short, before its EOF"),
    ("x.dxf", "\"x.dxf\": no such file or folder"),
  )
  expect run("in --dxf {name}", files) == refused(message)
}
