// Reads a pattern file into a measured garment. README.md describes the format.
part reader_imports, reader_pieces

import ./block_outline { BlockOutline }
import ./corners
import ./dxf { Block }
import ./ease { Difference, Ease }
import ./garment {
  DirectedEdge, Edge, Fabric, Garment, Opening, OpeningPart, Piece, Seam, edge_name,
}
import ./links { Links }
import ./names { Name }
import ./outline { Drawn, Outline }
import ./roster { Roster }
import ./sewing_line
import ./statement { Mistake, Statement }
import ./units { Amount, Percent }

// The words that a statement can start with, in the order that they're read.
type Keyword =
  | sizes
  | tolerance
  | fabric
  | piece
  | ungraded
  | skip
  | outline
  | corners
  | fold
  | allowance
  | finished
  | seam
  | opening
  | may_shrink

// Any word can be a name in `skip`, so nothing else would notice a statement that slipped under it.
fn refuse_indented_statements(skip: Statement) {
  for word in skip.continuations() {
    if Keyword.from_name(word.text) is none { continue }
    message = "it's indented under `skip`, but `{word.text}` starts a statement"
    fail Mistake { line: word.line, message }
  }
}

// What kind of statement it is. This fails if it's of no kind, or is really two statements.
fn keyword_of(words: Statement) -> Keyword {
  keyword = Keyword.from_name(words.keyword()) else {
    known = Keyword.all.map(other => other.name).join(", ")
    fail words.mistake("expected one of {known}, but found `{words.keyword()}`")
  }

  if keyword is :skip { refuse_indented_statements(words) }
  keyword
}

// A file's statements by their keywords. Those of one kind are in the file's order.
type Statements = Map<Keyword, List<Statement>>

fn statements_in(source: Str) -> Statements {
  var statements = Statements()
  for words in take statement.split(source) {
    statements.get_or_insert(keyword_of(words), []).push(words)
  }

  statements
}

type Reader {
  garment: Garment = Garment {},
  fabrics: Map<Text, Fabric> = Map(),
  piece_indexes: Map<Text, Int> = Map(),
  plans: List<Plan> = [],
  roster: Roster = Roster {},
  edge_indexes: Map<Text, Int> = Map(),
  allowances: Map<Text, Amount> = Map(),
  tolerances_given: Set<Text> = Set(),
  seam_indexes: Map<Text, Int> = Map(),
  links: Links = Links.of(Garment {}),
}

fn Reader.read_sizes(edit self, edit words: Statement) {
  if not @garment.sizes.is_empty() { fail words.mistake("the sizes are listed twice") }
  loop {
    size = words.word("a size")
    if @garment.sizes.has(size) { fail words.mistake("size {size} is listed twice") }
    @roster.sizes.push(Name.of(size))
    @garment.sizes.push(size)
    if not words.has_more() { return }
  }
}

fn Reader.read_tolerance(edit self, edit words: Statement) {
  while words.option(["length", "notch", "shrink"]) is some(option) {
    if @tolerances_given.has(option) { fail words.mistake("`{option}` is given twice") }
    @tolerances_given.add(option)
    match option {
      "length" => @garment.tolerances.length = words.amount()
      "notch" => @garment.tolerances.notch = words.amount()
      else => @garment.tolerances.shrink = words.amount()
    }
  }
}

fn Reader.read_fabric(edit self, edit words: Statement) {
  name = words.name("the fabric's name")
  if @fabrics.has(name) { fail words.mistake("there are two fabrics named {name}") }
  var along: Percent = 0, across: Percent = 0
  while words.option(["along", "across"]) is some(option) {
    if option == "along" { along = words.percent() } else { across = words.percent() }
  }

  @fabrics[name] = Fabric { along, across }
}

fn Reader.piece_named(self, name: Str, words: Statement) -> Int {
  @piece_indexes.get(name) else fail words.mistake("there's no piece named {name}")
}

// The edges that a word such as `front:hem-armpit-shoulder` passes along.
fn Reader.path(self, word: Str, words: Statement) -> List<DirectedEdge> {
  (piece, after_piece) = word.cut(':')
  corners = (after_piece else "").split('-').list()
  if corners.size < 2 {
    fail words.mistake("expected PIECE:CORNER-CORNER, but found `{word}`")
  }

  _ = @piece_named(piece, words)

  List.filled_by(corners.size - 1, at => {
    (from, to) = (corners[at], corners[at + 1])
    edge = @edge_indexes.get(edge_name(piece, from, to))
      else fail words.mistake("{piece} has no edge from `{from}` to `{to}`")
    DirectedEdge { edge, from, to }
  })
}

// Reads one or more paths, up to a word that isn't one.
fn Reader.read_paths(self, edit words: Statement) -> List<DirectedEdge> {
  var path = List<DirectedEdge>()
  while path.is_empty() or (words.peek() is some(next) and next.has(':')) {
    word = words.word("an edge")
    path.append(@path(word, words))
  }

  path
}

// Reads one or more paths, to the end of the statement.
fn Reader.read_edges(self, edit words: Statement) -> List<DirectedEdge> {
  var path = @read_paths(edit words)
  while words.has_more() { path.append(@read_paths(edit words)) }
  path
}

fn Reader.set_allowance(edit self, path: [DirectedEdge], allowance: Amount, words: Statement) {
  for directed in path {
    name = @garment.edges[directed.edge].name
    if @allowances.get_or_insert(name, allowance) != allowance {
      fail words.mistake("{name} has two different allowances")
    }
  }
}

fn Reader.read_allowance(edit self, edit words: Statement) {
  allowance = words.amount()
  path = @read_edges(edit words)
  @set_allowance(path, allowance, words)
}

// A fold is a finished edge with no allowance.
fn Reader.read_fold(edit self, edit words: Statement) {
  path = @read_edges(edit words)
  @set_allowance(path, 0, words)
  @garment.finished.append(path)
}

fn Reader.read_finished(edit self, edit words: Statement) {
  @garment.finished.append(@read_edges(edit words))
}

fn difference_of(word: Str) -> Difference? {
  if statement.percent_of(word) is some(percent) { return :share(percent) }
  :fixed(try statement.amount_of(word))
}

fn Reader.read_seam(edit self, edit words: Statement) {
  name = words.name("the seam's name")
  if @seam_indexes.has(name) { fail words.mistake("there are two seams named {name}") }
  first = @read_paths(edit words)
  words.require_word("to")
  second = @read_paths(edit words)

  var ease = Ease.flat, tolerance = @garment.tolerances.length
  while words.option(["gather", "stretch", "tolerance"]) is some(option) {
    if option == "tolerance" {
      tolerance = words.amount()
      continue
    }

    if ease is not :flat { fail words.mistake("a seam can't both gather and stretch") }
    difference = words.take_as("0 to 100000 millimetres, or 0% to 10000%", difference_of)
    ease = if option == "gather" { :gather(difference) } else { :stretch(difference) }
  }

  for size, size_name in @garment.sizes {
    if ease.target(@garment.length(second, size)) <= 0 {
      fail words.mistake("the stretch is as long as the whole seam in size {size_name}")
    }
  }

  @seam_indexes[name] = @garment.seams.size
  @garment.seams.push(Seam { name, first, second, ease, tolerance })
}

// One length for every size, or one for each.
fn Reader.read_by_size(self, edit words: Statement) -> List<Amount> {
  var amounts: List<Amount> = [words.amount()]
  while words.peek() is some(next) and next.to_float() is not none { amounts.push(words.amount()) }

  count = @garment.sizes.size
  if amounts.size == 1 { return amounts.repeat(count) }
  if amounts.size != count {
    fail words.mistake("expected one length, or one for each size, but found {amounts.size}")
  }

  amounts
}

// A sewn edge can't be listed by itself, or the band that holds it in would be overlooked.
fn Reader.opening_parts(self, word: Str, words: Statement) -> List<OpeningPart> {
  if not word.has(':') {
    return [:seam(@seam_indexes.get(word) else fail words.mistake("there's no seam named {word}"))]
  }

  @path(word, words).map(directed => {
    for seam in @garment.seams {
      if (seam.first + seam.second).any(joined => joined.edge == directed.edge) {
        name = @garment.edges[directed.edge].name
        fail words.mistake("{name} is in seam {seam.name}, so list that seam instead")
      }
    }

    OpeningPart.edge(directed)
  })
}

fn Reader.part_name(self, part: OpeningPart) -> Text {
  match part {
    :edge(directed) => "{@garment.piece_of(directed).name}:{directed.from}-{directed.to}"
    :seam(index) => @garment.seams[index].name
  }
}

fn Reader.read_opening(edit self, edit words: Statement) {
  name = words.name("the opening's name")
  if @garment.openings.any(opening => opening.name == name) {
    fail words.mistake("there are two openings named {name}")
  }

  words.require_word("needs")
  needs_by_size = @read_by_size(edit words)
  var stitching: Percent? = none, is_doubled = false
  loop {
    match words.option(["stitching", "doubled", "around"]) {
      some("stitching") => stitching = words.percent()
      some("doubled") => is_doubled = true
      else => break
    }
  }

  var parts = List<OpeningPart>()
  while parts.is_empty() or words.has_more() {
    word = words.word("`around` and the opening's seams or edges")
    for part in @opening_parts(word, words) {
      if parts.any(other => other.is_same(part)) {
        fail words.mistake("`{word}` repeats a part of the opening")
      }

      parts.push(part)
    }
  }

  if @links.gap_in(@garment, parts) is some(gap) {
    message =
      "opening {name} uses piece {@garment.pieces[gap.piece].name} in {@part_name(gap.earlier)} "
        + "and in {@part_name(gap.later)}, which aren't linked end to end"
    fail Mistake { line: words.line(), message }
  }

  @garment.openings.push(Opening { name, parts, needs_by_size, stitching, is_doubled })
}

fn Reader.read_may_shrink(edit self, edit words: Statement) {
  loop {
    word = words.word("an edge or a piece")
    if word.has(':') {
      for directed in @path(word, words) { @garment.edges[directed.edge].may_shrink = true }
    } else {
      @garment.pieces[@piece_named(word, words)].may_shrink = true
    }

    if not words.has_more() { return }
  }
}

fn Reader.read_statement(edit self, keyword: Keyword, edit words: Statement) {
  match keyword {
    :sizes => @read_sizes(edit words)
    :tolerance => @read_tolerance(edit words)
    :fabric => @read_fabric(edit words)
    :piece => @read_piece(edit words)
    :ungraded => @read_ungraded(edit words)
    :skip => @read_skip(edit words)
    :outline => @read_outline(edit words)
    :corners => @read_corners(edit words)
    :fold => @read_fold(edit words)
    :allowance => @read_allowance(edit words)
    :finished => @read_finished(edit words)
    :seam => @read_seam(edit words)
    :opening => @read_opening(edit words)
    :may_shrink => @read_may_shrink(edit words)
  }
}

// Reads all the statements of each kind in turn.
fn Reader.read_all(edit self, keywords: [Keyword], edit statements: Statements) {
  for keyword in keywords {
    edit of_kind = statements.get(keyword) else continue
    for edit words in of_kind { @read_statement(keyword, edit words) }
  }
}

// Statements are read in this order, whatever their order in the file, so each can refer to the
// kinds before it. `blocks` are those of all the exports, in order.
pub fn read_garment(source: Str, blocks: [Block] = []) -> Garment {
  var statements = statements_in(source), reader = Reader {}
  reader.read_all([:sizes], edit statements)
  if reader.garment.sizes.is_empty() { fail Mistake { line: none, message: "there are no sizes" } }

  // The pieces, and the sizes that each needs an outline in.
  reader.read_all([:tolerance, :fabric, :piece, :ungraded], edit statements)
  reader.add_graded_slots()

  // Their outlines, typed or imported, and the edges between their corners.
  reader.read_all([:skip, :outline], edit statements)
  reader.import_blocks(blocks)
  reader.read_all([:corners], edit statements)
  reader.draw_imports()
  reader.find_edges()

  // Their sewing lines.
  reader.read_all([:fold, :allowance], edit statements)
  reader.measure_all()

  // How they're sewn together.
  reader.read_all([:finished, :seam], edit statements)
  reader.links = Links.of(reader.garment)

  // What's asked of the finished garment.
  reader.read_all([:opening, :may_shrink], edit statements)
  reader.garment
}
