// Every piece and size in an export has to be checked, skipped by name or reported.
import ./dxf { Block }
import ./garment { Leftover, Unchecked }
import ./names { Name }

// The pieces and sizes that the pattern file declares, in order, and the names that it skips.
// `ungraded` has the one size of each piece that isn't graded, by the piece's index.
pub data Roster {
  pieces: List<Name> = [],
  sizes: List<Name> = [],
  ungraded: Map<Int, Name> = Map(),
  skipped: List<Name> = [],
}

spec fn is_among(name: Name, listed: [Name]) -> Bool {
  any other in listed { other.key == name.key }
}

spec fn Roster.is_skipped(self, block: Block) -> Bool {
  is_among(block.piece, @skipped) or is_among(block.size, @skipped)
}

spec fn Roster.is_declared_size(self, size: Name) -> Bool {
  is_among(size, @sizes) or is_among(size, @ungraded.values())
}

// Whether some piece needs its outline from this block.
spec fn Roster.is_needed(self, block: Block) -> Bool {
  any index, piece in @pieces {
    piece.key == block.piece.key and match @ungraded.get(index) {
      some(size) => size.key == block.size.key
      none => is_among(block.size, @sizes)
    }
  }
}

spec fn Roster.is_left_over(self, block: Block) -> Bool {
  not @is_skipped(block)
    and is_among(block.piece, @pieces)
    and @is_declared_size(block.size)
    and not @is_needed(block)
}

spec fn is_named_by(block: Block, leftover: Leftover) -> Bool {
  leftover.piece.key == block.piece.key and leftover.size.key == block.size.key
}

fn lists(listed: [Name], name: Name) -> Bool { names.find(name, listed) is not none }

fn Roster.skips(self, block: Block) -> Bool {
  lists(@skipped, block.piece) or lists(@skipped, block.size)
}

pub fn Roster.is_ungraded(self, piece: Int) -> Bool { @ungraded.has(piece) }

// The sizes that a piece has outlines in.
pub fn Roster.sizes_of(self, piece: Int) -> List<Name> {
  if @ungraded.get(piece) is some(size) { [size] } else { @sizes }
}

fn Roster.declared_sizes(self) -> List<Name> { @sizes + @ungraded.values() }

// The index of a block's piece, and that of its size among the piece's, if it's to be checked.
pub fn Roster.place_of(self, block: Block) -> (Int, Int)? {
  claim (result is not none) == (not @is_skipped(block) and @is_needed(block))
  claim if result is some((piece, size)) {
    @pieces.get(piece)?.key == block.piece.key and @sizes_of(piece).get(size)?.key == block.size.key
  }

  if @skips(block) { return none }
  for piece, name in @pieces {
    if name.key != block.piece.key { continue }
    if names.find(block.size, @sizes_of(piece)) is some(size) { return (piece, size) }
  }

  none
}

// Each is listed once, and spelt as its first block is.
fn Roster.leftovers(self, blocks: [Block]) -> List<Leftover> {
  claim every block in blocks {
    if @is_left_over(block) {
      any leftover in result { is_named_by(block, leftover) }
    }
  }

  claim every leftover in result {
    any block in blocks { @is_left_over(block) and is_named_by(block, leftover) }
  }

  sizes = @declared_sizes()
  var found = List<Leftover>()
  for block in blocks {
    if @skips(block) or @place_of(block) is not none { continue }
    if not lists(@pieces, block.piece) or not lists(sizes, block.size) { continue }
    if found.any(
      leftover => leftover.piece.key == block.piece.key and leftover.size.key == block.size.key
    ) {
      continue
    }

    found.push(Leftover { piece: block.piece, size: block.size })
  }

  found
}

// Each name that's wanted but isn't declared, once, and spelt as it first is among all that were
// read.
fn undeclared(wanted: [Name], declared: [Name], all: [Name]) -> List<Name> {
  claim every name in wanted { is_among(name, declared) or is_among(name, result) }
  claim every name in result { is_among(name, wanted) and not is_among(name, declared) }

  var missing = List<Name>()
  for name in wanted {
    if lists(declared, name) or lists(missing, name) { continue }
    missing.push(all[names.find(name, all) else panic("it was read")])
  }

  missing
}

pub fn Roster.unchecked(self, blocks: [Block]) -> Unchecked {
  // No block is passed over in silence.
  claim every block in blocks {
    @is_skipped(block)
      or @place_of(block) is not none
      or is_among(block.piece, result.pieces)
      or is_among(block.size, result.sizes)
      or any leftover in result.leftovers { is_named_by(block, leftover) }
  }

  // Each piece and size of a block that isn't skipped is either declared or reported.
  claim every block in blocks {
    if not @is_skipped(block) {
      is_among(block.piece, @pieces) != is_among(block.piece, result.pieces)
        and @is_declared_size(block.size) != is_among(block.size, result.sizes)
    }
  }

  // Nothing else is reported.
  claim every piece in result.pieces {
    any block in blocks { not @is_skipped(block) and block.piece.key == piece.key }
  }

  claim every size in result.sizes {
    any block in blocks { not @is_skipped(block) and block.size.key == size.key }
  }

  claim every leftover in result.leftovers {
    any block in blocks { @is_left_over(block) and is_named_by(block, leftover) }
  }

  var pieces = List<Name>(), sizes = List<Name>()
  for at, block in blocks {
    invariant every done in blocks[..at] {
      @is_skipped(done) or (pieces.has(done.piece) and sizes.has(done.size))
    }

    if @skips(block) { continue }
    pieces.push(block.piece)
    sizes.push(block.size)
  }

  Unchecked {
    pieces: undeclared(pieces, @pieces, blocks.map(block => block.piece)),
    sizes: undeclared(sizes, @declared_sizes(), blocks.map(block => block.size)),
    leftovers: @leftovers(blocks),
  }
}
