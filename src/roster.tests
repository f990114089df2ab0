import ./check
import ./dxf
import ./exports { block, export }
import ./garment { Garment }

// The band is graded. The tab's one size is among the garment's, and the label's isn't.
fn sample() -> Roster {
  Roster {
    pieces: ["band", "tab", "label"].map(name => Name.of(name)),
    sizes: ["S", "M"].map(name => Name.of(name)),
    ungraded: Map.of_pairs([(1, Name.of("M")), (2, Name.of("one_size"))]),
    skipped: [Name.of("XS")],
  }
}

fn blocks_of(labels: [(Str, Str)]) -> List<Block> {
  dxf.read_blocks("x.dxf", export(labels.map(((piece, size)) => block(piece, size)).join("")))
}

test "an ungraded piece takes only the block in its own size" {
  blocks = blocks_of([
    ("band", "M"),
    ("tab", "m"),
    ("label", "One Size"),
    ("tab", "S"),
    ("label", "S"),
    ("band", "One Size"),
  ])
  expect blocks.map(given => sample().place_of(given))
    == [some((0, 1)), some((1, 0)), some((2, 0)), none, none, none]
}

test "a block that's left over is reported once, after the pieces and sizes that aren't declared" {
  blocks = blocks_of([
    ("label", "One Size"),
    ("BAND", "One Size"),
    ("tab", "S"),
    ("band", "one-size"),
    ("tab", "XS"),
    ("tab", "XL"),
    ("loop", "One Size"),
  ])
  garment = Garment { unchecked: sample().unchecked(blocks) }
  expect check.findings(garment).map(found => found.subject)
    == ["piece loop", "size XL", "piece BAND, size One_Size", "piece tab, size S"]
}
