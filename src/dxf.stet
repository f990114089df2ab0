// Reads the blocks of a DXF-AAMA export, each of which is one piece in one size.
import ./entities { Entities, Entity, malformed }
import ./figures { Figures }
import ./names { Name }
import ./statement { Mistake }
import ./units { Units }

pub data Block {
  file: Text,
  line: Int,
  piece: Name,
  size: Name,
  figures: Figures,
  units: Units = :metric,
}

const text_code = 1

// What follows the label in a text such as `Size: M`.
fn labelled(entity: Entity, label: Str) -> Text? {
  if entity.kind is not some(:text) { return none }
  (before, after) = (try entity.group(text_code)).value.cut(':')
  value = (try after).trim()
  if not before.trim().equals_no_case_ascii(label) or value.is_empty() { return none }
  if value.utf8() is some(text) { Text(text) } else { Text.from_latin1(value) }
}

fn name_in(contents: [Entity], label: Str) -> Name? {
  var name: Name? = none
  for entity in contents {
    given = Name.of(labelled(entity, label) else continue)
    if name is some(earlier) and earlier.key != given.key {
      fail malformed(entity.line, "a block's `{label}` is both {earlier} and {given}")
    }

    name = name else given
  }

  name
}

// It's none for a block that isn't a piece, such as a drawing's model space.
fn block_of(contents: [Entity], file: Str, line: Int) -> Block? {
  given_piece = name_in(contents, "Piece Name")
  if given_piece is none and not contents.any(entity => figures.is_cut_edge(entity)) { return none }
  given_size = name_in(contents, "Size")
  piece = given_piece else {
    in_size: Text = if given_size is some(size) { " in size {size}" } else { "" }
    fail Mistake { line, message: "a block{in_size} has a cut edge, but no `Piece Name:` text" }
  }

  size = given_size else fail Mistake { line, message: "a block of {piece} has no `Size:` text" }
  found = Figures.of(contents) catch mistake {
    fail Mistake { ..mistake, message: "{piece} in size {size}: {mistake.message}" }
  }

  Block { file, line, piece, size, figures: found }
}

type Export { file: Str, entities: Entities, units: Units? = none, blocks: List<Block> = [] }

// The units may be given anywhere, and usually come after the blocks.
fn Export.next_entity(edit self) -> Entity {
  entity = @entities.next()
  if labelled(entity, "Units") is some(name)
      and Units.from_name(name.lower_ascii()) is some(given) {
    if @units is some(earlier) and earlier != given {
      fail malformed(entity.line, "its units are both METRIC and ENGLISH")
    }

    @units = given
  }

  entity
}

fn Export.read_block(edit self, line: Int) {
  var contents = List<Entity>()
  loop {
    entity = @next_entity()
    match entity.kind {
      some(:endblk) => break
      some(:block | :section | :endsec | :eof) => fail malformed(line, "a BLOCK has no ENDBLK")
      else => contents.push(entity)
    }
  }

  if block_of(contents, @file, line) is some(block) { @blocks.push(block) }
}

fn Export.read_section(edit self, line: Int) {
  loop {
    entity = @next_entity()
    match entity.kind {
      some(:endsec) => return
      some(:block) => @read_block(entity.line)
      some(:endblk) => fail malformed(entity.line, "an ENDBLK has no BLOCK")
      some(:section | :eof) => fail malformed(line, "a SECTION has no ENDSEC")
      else => {}
    }
  }
}

fn Export.read_sections(edit self) {
  loop {
    entity = @next_entity()
    match entity.kind {
      some(:eof) => return
      some(:section) => @read_section(entity.line)
      else => fail malformed(entity.line, "expected a SECTION")
    }
  }
}

pub fn read_blocks(file: Str, source: [u8]) -> List<Block> {
  var export = Export { file, entities: Entities.of(source) }
  export.read_sections() catch mistake { fail Mistake { ..mistake, file } }
  given = export.units else fail Mistake {
    file,
    line: none,
    message: "it has no `Units: METRIC` or `Units: ENGLISH` text",
  }

  var blocks = take export.blocks
  for edit block in blocks { block.units = given }
  blocks
}
