// Every piece and size in an export has to be checked, skipped by name or reported.
import ./dxf { Block }
import ./garment { Unchecked }
import ./names { Name }

// The pieces and sizes that the pattern file declares, in order, and the names that it skips.
pub data Roster { pieces: List<Name> = [], sizes: List<Name> = [], skipped: List<Name> = [] }

spec fn is_among(name: Name, listed: [Name]) -> Bool {
  any other in listed { other.key == name.key }
}

spec fn Roster.is_skipped(self, block: Block) -> Bool {
  is_among(block.piece, @skipped) or is_among(block.size, @skipped)
}

fn lists(listed: [Name], name: Name) -> Bool { names.find(name, listed) is not none }

fn Roster.skips(self, block: Block) -> Bool {
  lists(@skipped, block.piece) or lists(@skipped, block.size)
}

// The indexes of a block's piece and size, if it's to be checked.
pub fn Roster.place_of(self, block: Block) -> (Int, Int)? {
  claim (result is not none)
    == (not @is_skipped(block) and is_among(block.piece, @pieces) and is_among(block.size, @sizes))
  claim if result is some((piece, size)) {
    @pieces.get(piece)?.key == block.piece.key and @sizes.get(size)?.key == block.size.key
  }

  if @skips(block) { return none }
  (try names.find(block.piece, @pieces), try names.find(block.size, @sizes))
}

// Each name that's wanted but isn't declared, once, and spelt as it first is among all that were
// read.
fn undeclared(wanted: [Name], declared: [Name], all: [Name]) -> List<Name> {
  claim every name in wanted { is_among(name, declared) or is_among(name, result) }
  claim every name in result { is_among(name, wanted) and not is_among(name, declared) }

  var missing = List<Name>()
  for name in wanted {
    if lists(declared, name) or lists(missing, name) { continue }
    missing.push(all[names.find(name, all) else panic("it was read")])
  }

  missing
}

pub fn Roster.unchecked(self, blocks: [Block]) -> Unchecked {
  // Each piece and size of a block that isn't skipped is either declared or reported.
  claim every block in blocks {
    if not @is_skipped(block) {
      is_among(block.piece, @pieces) != is_among(block.piece, result.pieces)
        and is_among(block.size, @sizes) != is_among(block.size, result.sizes)
    }
  }

  // Nothing else is reported.
  claim every piece in result.pieces {
    any block in blocks { not @is_skipped(block) and block.piece.key == piece.key }
  }

  claim every size in result.sizes {
    any block in blocks { not @is_skipped(block) and block.size.key == size.key }
  }

  var pieces = List<Name>(), sizes = List<Name>()
  for at, block in blocks {
    invariant every done in blocks[..at] {
      @is_skipped(done) or (pieces.has(done.piece) and sizes.has(done.size))
    }

    if @skips(block) { continue }
    pieces.push(block.piece)
    sizes.push(block.size)
  }

  Unchecked {
    pieces: undeclared(pieces, @pieces, blocks.map(block => block.piece)),
    sizes: undeclared(sizes, @sizes, blocks.map(block => block.size)),
  }
}
