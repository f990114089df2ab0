// Reads the pieces and their typed outlines, and has each outline measured.
part of reader

// The line is that of the statement that names its corners.
data Drawing { outline: Outline, grain_angle: F64, line: Int }

// A name for each of an imported outline's turn points. It's empty if the point isn't a corner.
data Naming { names: List<Text>, line: Int }

// The place for one of a piece's outlines. `line` is that of the statement that calls for it. A
// typed outline has just a drawing. An imported one gets its drawing once its corners have been
// named.
data Slot {
  size: Text,
  line: Int,
  imported: BlockOutline? = none,
  naming: Naming? = none,
  drawing: Drawing? = none,
}

// What's needed to measure a piece. It has a slot for each of the sizes that the roster gives it.
data Plan { line: Int, allowance: Amount, grain_angle: F64?, slots: List<Slot> = [] }

// The grain of a typed outline whose piece doesn't give one.
const default_grain_angle = 90.0

fn angle_of(word: Str) -> F64? {
  degrees = try word.to_float()
  if degrees.abs() <= 360.0 { degrees } else { none }
}

fn Reader.read_piece(edit self, edit words: Statement) {
  name = words.name("the piece's name")
  if @piece_indexes.has(name) { fail words.mistake("there are two pieces named {name}") }
  fabric_name = words.word("a fabric")
  fabric =
    @fabrics.get(fabric_name) else fail words.mistake("there's no fabric named {fabric_name}")

  var given_allowance: Amount? = none, grain_angle: F64? = none
  while words.option(["allowance", "grain"]) is some(option) {
    if option == "allowance" {
      given_allowance = words.amount()
    } else {
      grain_angle = words.take_as("-360 to 360 degrees", angle_of)
    }
  }

  allowance = given_allowance else fail words.mistake("piece {name} needs an `allowance`")
  @piece_indexes[name] = @plans.size
  @plans.push(Plan { line: words.line(), allowance, grain_angle })
  @roster.pieces.push(Name.of(name))
  @garment.pieces.push(Piece { name, fabric })
}

fn Reader.read_ungraded(edit self, edit words: Statement) {
  name = words.word("a piece")
  piece = @piece_named(name, words)
  if @roster.is_ungraded(piece) { fail words.mistake("`ungraded` is given twice for {name}") }
  size = words.word("a size")
  if words.has_more() {
    fail words.mistake("{name} is ungraded, so it takes just one size")
  }

  @roster.ungraded[piece] = Name.of(size)
  @plans[piece].slots.push(Slot { size, line: words.line() })
}

// Each piece that isn't ungraded needs an outline in every size.
fn Reader.add_graded_slots(edit self) {
  for piece in 0..@plans.size {
    if @roster.is_ungraded(piece) { continue }
    line = @plans[piece].line
    @plans[piece].slots = @garment.sizes.map(size => Slot { size, line })
  }
}

// Why a piece can't have an outline in a size.
fn Reader.wrong_size(self, piece: Int, size_name: Str) -> Text {
  if not @roster.is_ungraded(piece) { return "there's no size {size_name}" }
  own_size = @plans[piece].slots[0].size
  "{@garment.pieces[piece].name} is ungraded, so its one outline is in size {own_size}, "
    + "and not in {size_name}"
}

fn drawn_of(word: Str) -> Drawn? {
  (label, some(place)) = word.cut('=') else return Drawn { point: try statement.point_of(word) }
  point = try statement.point_of(place)
  if label == "notch" { return Drawn { point, is_notch: true } }
  if statement.is_name(label) { Drawn { corner: label, point } } else { none }
}

fn Reader.read_outline(edit self, edit words: Statement) {
  name = words.word("a piece")
  piece = @piece_named(name, words)
  size_name = words.word("a size")
  size = @plans[piece].slots.find_where(slot => slot.size == size_name)
    else fail words.mistake(@wrong_size(piece, size_name))
  if @plans[piece].slots[size].drawing is not none {
    fail words.mistake("{name} has two outlines in size {size_name}")
  }

  var points = List<Drawn>()
  while words.has_more() {
    points.push(words.take_as("X,Y or CORNER=X,Y or notch=X,Y, within 100000 of 0", drawn_of))
  }

  @plans[piece].slots[size].drawing = Drawing {
    outline: Outline.of(points),
    grain_angle: @plans[piece].grain_angle else default_grain_angle,
    line: words.line(),
  }
}

fn Reader.drawing(self, piece: Int, size: Int) -> read Drawing {
  slot = @plans[piece].slots[size]
  if slot.drawing is some(drawing) { return drawing }
  message = "{@garment.pieces[piece].name} has no outline in size {slot.size}"
  fail Mistake { line: slot.line, message }
}

fn Reader.about(self, piece: Int, size: Int, problem: Str) -> Text {
  "{@garment.pieces[piece].name} in size {@plans[piece].slots[size].size}: {problem}"
}

fn Reader.outline_mistake(self, piece: Int, size: Int, problem: Str) -> Mistake {
  Mistake { line: @drawing(piece, size).line, message: @about(piece, size, problem) }
}

// An imported outline's shape is in its export, though its corners are named in the pattern file.
fn Reader.shape_mistake(self, piece: Int, size: Int, problem: Str) -> Mistake {
  imported = @plans[piece].slots[size].imported else return @outline_mistake(piece, size, problem)
  Mistake { file: imported.file, line: imported.line, message: @about(piece, size, problem) }
}

fn Reader.edge_names(self, piece: Int, size: Int) -> List<Text> {
  edges = @drawing(piece, size).outline.edges() catch outline.Problem(problem) {
    fail @outline_mistake(piece, size, "{problem}")
  }

  edges.map(edge => edge_name(@garment.pieces[piece].name, edge.from, edge.to)).sorted()
}

// Lists each piece's edges, which have to be the same in every size.
fn Reader.find_edges(edit self) {
  if @plans.is_empty() { fail Mistake { line: none, message: "there are no pieces" } }
  for piece in 0..@plans.size {
    names = @edge_names(piece, 0)
    for size in 1..@plans[piece].slots.size {
      if @edge_names(piece, size) != names {
        problem =
          "it needs the same corners, in the same order, as size {@plans[piece].slots[0].size}"
        fail @outline_mistake(piece, size, problem)
      }
    }

    for name in names {
      @edge_indexes[name] = @garment.edges.size
      @garment.edges.push(Edge { name, piece })
    }
  }
}

fn Reader.measure(edit self, piece: Int, size: Int) {
  name = @garment.pieces[piece].name
  line = sewing_line.measure(
    @drawing(piece, size).outline,
    (from, to) => @allowances.get(edge_name(name, from, to)) else @plans[piece].allowance,
    @drawing(piece, size).grain_angle,
  ) catch e {
    fail match e {
      Mistake(mistake) => mistake
      outline.Problem(problem) => @outline_mistake(piece, size, "{problem}")
      sewing_line.Problem(problem) => @shape_mistake(piece, size, "{problem}")
    }
  }

  // An ungraded piece's one outline stands for every size.
  copies = if @roster.is_ungraded(piece) { @garment.sizes.size } else { 1 }
  @garment.pieces[piece].area_by_size.grow_by(copies, line.area)
  for edge in line.edges {
    index = @edge_indexes.get(edge_name(name, edge.from, edge.to))
      else panic("every size has the edges of the first")
    @garment.edges[index].by_size.grow_by(copies, edge.measured)
  }
}

fn Reader.measure_all(edit self) {
  for piece in 0..@plans.size {
    for size in 0..@plans[piece].slots.size { @measure(piece, size) }
  }
}
