// Compares which openings are accepted with a model that knows where each part lies on the body.
import server/scenarios
import ./commands { printed, refused, run_on }
import ./reader
import ./samples { Quarter, headband, headband_corners, heading, panel, tee }
import ./statement { Mistake }

// A tube of two rows of panels, each 200 mm square, whose top and bottom edges have a corner half
// way along. Its seams may each be declared in short parts, or as one that spans several pieces.
data Tube { columns: Quarter, has_long_sides: Bool, has_long_waist: Bool }

// `level` counts up from the hem, and `around` is in half panels.
data Place { level: Int, around: Int }

// An edge or a seam that an opening could list.
data Part { name: Text, declaration: Text = "", ends: [Place; 2], pieces: List<Text> }

fn Tube.place(self, level: Int, around: Int) -> Place {
  Place { level, around: around % (2 * @columns) }
}

fn Tube.piece(self, row: Int, column: Int) -> Text { "p{row}{column % @columns}" }

// A seam's sides are lists of paths. Every other seam is sewn from its far end.
fn seam(number: Int, sides: [List<Text>; 2], ends: [Place; 2]) -> Part {
  listed = sides.map(side => if number % 2 == 0 {
    side
  } else {
    side.reversed().map(path => backward(path))
  })

  Part {
    name: "s{number}",
    declaration: "seam s{number} {listed[0].join(" ")} to {listed[1].join(" ")}\n",
    ends,
    pieces: (sides[0] + sides[1]).map(path => Text(path.cut(':').0)),
  }
}

fn backward(path: Str) -> Text {
  (piece, corners) = path.cut(':')
  "{piece}:{(corners else "").split('-').list().reversed().join("-")}"
}

fn Tube.parts(self) -> List<Part> {
  var parts = List<Part>(), below = List<Text>(), above = List<Text>()
  for column in 0..@columns {
    (low, high) = (@piece(0, column), @piece(1, column))
    for half in 0..2 {
      (bottom, top) = (["sw-s", "s-se"][half], ["nw-n", "n-ne"][half])
      ends = [0, 1, 2].map(level => [
        @place(level, 2 * column + half),
        @place(level, 2 * column + half + 1),
      ])
      parts.push(Part { name: "{low}:{bottom}", ends: ends[0], pieces: [low] })
      parts.push(Part { name: "{high}:{top}", ends: ends[2], pieces: [high] })
      below.push("{low}:{top}")
      above.push("{high}:{bottom}")
      if not @has_long_waist {
        parts.push(seam(parts.size, [["{low}:{top}"], ["{high}:{bottom}"]], ends[1]))
      }
    }

    spans: List<(Int, Int)> = if @has_long_sides { [(0, 2)] } else { [(0, 1), (1, 2)] }
    for (from, to) in spans {
      left = List.filled_by(to - from, row => "{@piece(from + row, column)}:se-ne")
      right = List.filled_by(to - from, row => "{@piece(from + row, column + 1)}:sw-nw")
      parts.push(
        seam(parts.size, [left, right], [@place(from, 2 * column + 2), @place(to, 2 * column + 2)])
      )
    }
  }

  if @has_long_waist {
    parts.push(seam(parts.size, [below, above], [@place(1, 0), @place(1, 0)]))
  }

  parts
}

fn Tube.source(self) -> Text {
  names = List.filled_by(2 * @columns, at => @piece(at % 2, at / 2))
  points = "sw=0,0 s=110,0 se=220,0 ne=220,220 n=110,220 nw=0,220"
  heading("M", names.map(name => name[..]))
    + names.map(name => "outline {name} M {points}\n").join("")
    + @parts().map(part => part.declaration).join("")
}

// Whether a finger could run from one part to another, turning only at their ends.
fn are_linked(from: Part, to: Part, parts: [Part]) -> Bool {
  var reached = Set.of(from.ends)
  for _ in parts {
    for part in parts {
      if part.ends.any(end => reached.has(end)) { reached.extend(part.ends) }
    }
  }

  reached.has(to.ends[0])
}

type Choices = List<u8> where 1 <= it.size <= 8

test "an opening is refused just when it uses a piece in two places that it doesn't link" (
  tube: Tube,
  choices: Choices,
) {
  all = tube.parts()
  var listed = List<Part>()
  for choice in choices { listed.push_unique(all[choice % all.size]) }

  is_linked = listed.all(a => listed.all(b => {
    not a.pieces.any(piece => b.pieces.has(piece)) or are_linked(a, b, listed)
  }))

  source = tube.source() + "opening o needs 1 around {listed.map(part => part.name).join(" ")}"
  _ = reader.read_garment(source) catch e {
    expect not is_linked and e.message.starts_with("opening o uses piece ")
    return
  }

  expect is_linked
}

test "joins on opposite sides are only sewn together if they line up, after ease, in every size" {
  (heights, options, is_linked) = each(
    ([100.0, 102.0], "", true),
    ([100.0, 102.01], "", false),
    ([102.01, 100.0], "", false),
    ([100.0, 105.0], "\ntolerance notch 5", true),
    ([50.0, 50.0], "gather 100%", true),
    ([100.0, 100.0], "gather 100%", false),
  )
  var source = heading("S M", ["a", "b", "c", "d"])
  for at, size in ["S", "M"] {
    for piece in ["a", "b", "d"] { source += panel(piece, size, 200.0, 100.0) }
    source += panel("c", size, 200.0, heights[at])
  }

  // The two edges of a are linked by going round c, but only if c's top is sewn to a's.
  source += "opening o needs 1 around a:ne-nw c:nw-ne-se-sw a:se-sw\n"
    + "seam side a:se-ne b:se-ne to c:sw-nw d:sw-nw {options}"
  if is_linked {
    expect reader.read_garment(source) succeeds
  } else {
    expect reader.read_garment(source) fails Mistake
  }
}

test "a hem that's broken by vents is trusted, if each stretch of it is on its own piece" {
  source = heading("M", ["a", "b"]) + panel("a", "M", 200.0, 100.0) + panel("b", "M", 200.0, 100.0)
  expect reader.read_garment(source + "opening hem needs 1 around a:sw-se b:sw-se") succeeds
}

test "an opening can't go round both edges of a band" with scenarios {
  input = headband()
    + "outline band M {headband_corners}\nopening head needs 560 around band:a-b band:c-d"
  expect run_on(input) == refused(
    "-: line 7: opening head uses piece band in band:a-b and in band:c-d, which aren't linked end to end"
  )
}

test "an opening can't go round a neck's seam and the free edge of its band" with scenarios {
  expect run_on(tee().replace("around neckline", "around neckline\n  band:front_top-back_top"))
    == refused(
      "-: line 25: opening neck uses piece band in neckline and in band:front_top-back_top, which aren't linked end to end"
    )
}

test "two edges of one piece may be linked through an inset that's listed after them"
    with scenarios {
  input = """
    sizes M
    fabric rib across 20%
    piece front rib allowance 10
    piece inset rib allowance 10
    piece back rib allowance 10
    outline front M a=0,0 b=320,0 c=320,200 d=200,200 e=200,100 f=120,100 g=120,200 h=0,200
    outline inset M f=0,0 e=120,0 d=120,120 g=0,120
    outline back M a=0,0 b=320,0 c=320,200 h=0,200
    seam inset front:d-e-f-g to inset:d-e-f-g
    finished front:g-h-a-b-c-d inset:d-g back:a-b-c-h-a
    opening top needs 730 around front:g-h front:c-d back:c-h inset:d-g
    """
  expect run_on(input) == printed(1, [
    "opening top, size M: it's 10.00 mm too tight: it stretches to 720.00 mm, and needs 730.00 mm",
    "1 fault in 1 seam and 1 size.",
  ])
}
