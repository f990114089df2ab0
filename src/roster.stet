// Every piece and size in an export has to be checked, skipped by name or reported.
import ./dxf { Block }
import ./garment { Unchecked }
import ./names { Name }

// The pieces and sizes that the pattern file declares, in order, and the names that it skips.
pub data Roster { pieces: List<Name> = [], sizes: List<Name> = [], skipped: List<Name> = [] }

fn lists(listed: [Name], name: Name) -> Bool { names.find(name, listed) is not none }

fn Roster.skips(self, block: Block) -> Bool {
  lists(@skipped, block.piece) or lists(@skipped, block.size)
}

// The indexes of a block's piece and size, if it's to be checked.
pub fn Roster.place_of(self, block: Block) -> (Int, Int)? {
  if @skips(block) { return none }
  (try names.find(block.piece, @pieces), try names.find(block.size, @sizes))
}

// Each name that's wanted but isn't declared, once, and spelt as it first is among all that were
// read.
fn undeclared(wanted: [Name], declared: [Name], all: [Name]) -> List<Name> {
  var missing = List<Name>()
  for name in wanted {
    if lists(declared, name) or lists(missing, name) { continue }
    missing.push(all[names.find(name, all) else panic("it was read")])
  }

  missing
}

pub fn Roster.unchecked(self, blocks: [Block]) -> Unchecked {
  var pieces = List<Name>(), sizes = List<Name>()
  for block in blocks {
    if @skips(block) { continue }
    pieces.push(block.piece)
    sizes.push(block.size)
  }

  Unchecked {
    pieces: undeclared(pieces, @pieces, blocks.map(block => block.piece)),
    sizes: undeclared(sizes, @sizes, blocks.map(block => block.size)),
  }
}
