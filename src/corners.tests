// Listing an export's turn points, and naming them in a size that has no `corners` of its own.
import server/scenarios { CommandResult }
import ./commands { refused, run, run_with_export }
import ./exports {
  band, band_pattern, block, box, box_corners, export, grain, import_mistake, imported, points,
  polygon, polyline, sized,
}
import ./reader
import ./samples { heading }

test "--corners prints a statement for each block, in the export's order" with scenarios {
  front = polyline("250,304.5 300,274.5 300,-25.5 0,-25.5 0,364.5 60,374.5 90,424.5 240,394.5")
    + points(2, "0,364.5 90,424.5 240,394.5 300,274.5 300,-25.5 0,-25.5 0,-25.5")
    + grain("200,20", "200,60")
    + polyline("100,150 180,150 180,240 100,240", layer: 8)
    + points(2, "100,150 180,150 180,240 100,240")
  pieces = export(block("TEE FRONT", "M", front) + band("M", 440, 1000, 500) + band("S", 420))
  stdout = """
    corners TEE_FRONT M p1=0.00,-25.50 p2=300.00,-25.50 p3=300.00,274.50 p4=240.00,394.50 p5=90.00,424.50 p6=0.00,364.50
    corners HEAD_BAND M p1=1000.00,500.00 p2=1440.00,500.00 p3=1440.00,580.00 p4=1000.00,580.00
    corners HEAD_BAND S p1=0.00,0.00 p2=420.00,0.00 p3=420.00,80.00 p4=0.00,80.00

    """
  expect run("pieces.dxf --corners", [("pieces.dxf", pieces)]) == CommandResult { stdout }
}

test "--corners prints millimetres, and goes on past a block that's badly drawn" with scenarios {
  label = block("Label", "os", polyline("0,0 1,0 1,1", is_closed: false))
  pieces = export(label + block("Tab", "x-l", polygon("-0.0001,0 0.125,0 0,1")), "ENGLISH")
  stdout = """
    corners Label os  # line 54: its cut edge doesn't close at 25.40,25.40
    corners Tab x_l p1=0.00,0.00 p2=3.18,0.00 p3=0.00,25.40

    """
  expect run("pieces.dxf --corners", [("pieces.dxf", pieces)]) == CommandResult { stdout }
}

test "a size with no corners follows one that has them" with scenarios {
  stdout = """
    edge                S       M
    head_band:a-b  400.00  420.00
    head_band:a-d   60.00   60.00
    head_band:b-c   60.00   60.00
    head_band:c-d  400.00  420.00

    seam                   S      M
    back, first side   60.00  60.00
    back, second side  60.00  60.00

    opening               S       M
    head, stretched  640.00  672.00

    No faults in 1 seam and 2 sizes.

    """
  exported = export(band("S", 420) + band("M", 440, 1000, 500))
  expect run_with_export(band_pattern, exported, "--measurements") == CommandResult { stdout }
}

test "a size follows the nearest that has corners, and the smaller on a tie" {
  pattern = heading("1 2 3 4 5 6 7", ["p"])
  turned = "b=0,0 c=200,0 d=200,100 a=0,100"
  blocks = ["7", "6", "5", "4", "3", "2", "1"].map(size => sized(size, box)).join("")
  outlines =
    List.filled_by(7, at => "outline p {at + 1} {if at < 4 { box_corners } else { turned }}\n")
  expect imported(pattern + "corners p 6 {turned}\ncorners p 2 {box_corners}", blocks)
    == reader.read_garment(pattern + outlines.join(""))
}

test "a size is paired by its shape, wherever it lies and whichever turn point is lowest" {
  pattern = heading("S M", ["p"])
  blocks = sized("S", "0,0 200,1 200,100 0,100") + sized("M", "-900,701 -900,800 -680,800 -680,700")
  expect imported(pattern + "corners p S a=0,0 b=200,0 c=200,100", blocks) == reader.read_garment(
    pattern
      + "outline p S a=0,0 b=200,1 c=200,100 0,100\n"
      + "outline p M a=-900,701 b=-680,700 c=-680,800 -900,800"
  )
}

test "a size that can't be paired is refused" {
  pattern = heading("S M", ["p"]) + "corners p S a=0,0 b=200,0 c=200,200 d=0,200"
  (vertices, problem) = each(
    ("0,0 100,0 200,0 200,200 0,200", "it has 5 turn points against 4"),
    ("0,0 200,0 200,200", "it has 3 turn points against 4"),
    ("150,0 300,150 150,300 0,150", "two ways of pairing their turn points are equally good"),
  )
  expect import_mistake(pattern, sized("M", vertices) + sized("S", "0,0 200,0 200,200 0,200"))
    == "pattern: line 4: p in size M: it can't follow size S, since {problem}, "
      + "so the block at line 6 of x.dxf needs `corners` of its own"
}

// It has a fifth turn point, in the middle of its lower edge.
fn split_band(size: Str, width: Int) -> Text {
  block(
    "HEAD-BAND",
    size,
    polygon("0,0 {width / 2},0 {width},0 {width},80 0,80")
      + points(4, "{width},40 0,40")
      + grain("200,20", "200,60"),
  )
}

test "a size with an extra turn point can't follow another size's corners" with scenarios {
  message = "pattern.seams: line 4: head_band in size M: it can't follow size S, since it has "
    + "5 turn points against 4, so the block at line 232 of band.dxf needs `corners` of its own"
  exported = export(band("S", 420) + split_band("M", 440))
  expect run_with_export(band_pattern, exported) == refused(message)
}

test "a size with an extra turn point can have its own corners, for the next to follow"
    with scenarios {
  pattern = band_pattern.replace("sizes S M", "sizes S M L").replace("560 580", "560 580 600")
    + "corners head_band M a=0,0 b=440,0 c=440,80 d=0,80"
  stdout = """
    edge head_band:a-b, size L: it's 10.00 mm shorter than in size M: 410.00 mm against 420.00 mm
    edge head_band:c-d, size L: it's 10.00 mm shorter than in size M: 410.00 mm against 420.00 mm
    2 faults in 1 seam and 3 sizes.

    """
  exported = export(band("S", 420) + split_band("M", 440) + split_band("L", 430))
  expect run_with_export(pattern, exported) == CommandResult { exit_code: 1, stdout }
}
