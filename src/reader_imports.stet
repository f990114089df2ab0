// Puts the outlines from exports in their places among the pattern file's pieces and sizes.
part of reader

fn Reader.read_skip(edit self, edit words: Statement) {
  loop {
    @roster.skipped.push(Name.of(words.word("a piece or a size")))
    if not words.has_more() { return }
  }
}

// A pattern file's own names may differ in ways that an export's can't.
fn ambiguity(name: Name, declared: [Name]) -> Text? {
  matches = declared.filter(other => other.key == name.key)
  if matches.size > 1 { "{name} could be either {matches[0]} or {matches[1]}" } else { none }
}

fn Reader.import_block(edit self, block: Block) {
  (piece, size) = @roster.place_of(block) else return
  doubt = ambiguity(block.piece, @roster.pieces) else ambiguity(block.size, @roster.sizes)
  if doubt is some(message) { fail Mistake { file: block.file, line: block.line, message } }

  twice = "{@garment.pieces[piece].name} has two outlines in size {@plans[piece].slots[size].size}"
  if @plans[piece].slots[size].drawing is some(typed) {
    message = "{twice}, and the other is at line {block.line} of {block.file}"
    fail Mistake { line: typed.line, message }
  }

  if @plans[piece].slots[size].imported is some(earlier) {
    message = "{twice}, and the other is at {earlier.origin()}"
    fail Mistake { file: block.file, line: block.line, message }
  }

  @plans[piece].slots[size].imported = BlockOutline.of(block, @plans[piece].grain_angle) catch e {
    fail Mistake { file: block.file, line: e.line, message: @about(piece, size, e.message) }
  }
}

fn Reader.import_blocks(edit self, blocks: [Block]) {
  for block in blocks { @import_block(block) }
  @garment.unchecked = @roster.unchecked(blocks)
}

fn corner_of(word: Str) -> Drawn? {
  drawn = try drawn_of(word)
  if drawn.is_corner() { drawn } else { none }
}

fn Reader.read_corners(edit self, edit words: Statement) {
  name = words.word("a piece")
  piece = names.find(Name.of(name), @roster.pieces)
    else fail words.mistake("there's no piece named {name}")
  size_name = words.word("a size")
  size = names.find(Name.of(size_name), @roster.sizes_of(piece))
    else fail words.mistake(@wrong_size(piece, size_name))
  if @plans[piece].slots[size].naming is not none {
    fail words.mistake(@about(piece, size, "its `corners` are given twice"))
  }

  imported = @plans[piece].slots[size].imported
    else fail words.mistake(@about(piece, size, "it has `corners`, but isn't imported"))
  turn_points = imported.turn_points()
  var corner_names = List.filled(turn_points.size, Text())
  while words.has_more() {
    corner = words.take_as("CORNER=X,Y, within 100000 of 0", corner_of)
    corners.place(corner, turn_points, edit corner_names) catch problem {
      fail words.mistake(@about(piece, size, "{problem}, in the block at {imported.origin()}"))
    }
  }

  @plans[piece].slots[size].naming = Naming { names: corner_names, line: words.line() }
  _ = imported.outline(corner_names).edges() catch outline.Problem(problem) {
    fail Mistake { line: words.line(), message: @about(piece, size, "{problem}") }
  }
}

// A size's own names for its turn points, or else those of the nearest size that has some.
fn Reader.naming(self, piece: Int, size: Int, imported: BlockOutline) -> Naming {
  plan = @plans[piece]
  leader = corners.leader(plan.slots.map(slot => slot.naming is not none), size) else {
    problem = "it's imported from {imported.origin()}, but the piece has no `corners`"
    fail Mistake { line: plan.line, message: @about(piece, size, problem) }
  }

  (some(naming), some(led_by)) = (plan.slots[leader].naming, plan.slots[leader].imported)
    else panic("a leader has `corners`, which only an imported size may have")
  if leader == size { return naming }

  shift = corners.pairing(led_by.turn_points(), imported.turn_points()) catch problem {
    message = "it can't follow size {plan.slots[leader].size}, since {problem}, "
      + "so the block at {imported.origin()} needs `corners` of its own"
    fail Mistake { line: naming.line, message: @about(piece, size, message) }
  }

  var followed = copy naming
  followed.names.rotate_right(shift)
  followed
}

// From here on, an imported outline is treated as a typed one is.
fn Reader.draw_imports(edit self) {
  for piece in 0..@plans.size {
    for size in 0..@plans[piece].slots.size {
      imported = @plans[piece].slots[size].imported else continue
      naming = @naming(piece, size, imported)
      @plans[piece].slots[size].drawing = Drawing {
        outline: imported.outline(naming.names),
        grain_angle: imported.grain_angle,
        line: naming.line,
      }
    }
  }
}
