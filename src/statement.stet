// Splits a pattern file into statements, and reads their words.
import ./units { Amount, Coordinate, Hundredths, Length, Percent, Point, Units }

// Something that keeps a garment from being checked. It's in the pattern file, unless it names an
// export.
pub data Mistake { file: Text? = none, line: Int?, message: Text }

Mistake is Shown {
  fn text(self) -> Text {
    if @line is some(line) { "line {line}: {@message}" } else { @message }
  }
}

pub data Word { text: Str, line: Int }

// A keyword, and the words after it on that line and on the indented lines below.
pub type Statement { words: List<Word>, taken: Size = 1, options: List<Text> = [] }

pub fn split(source: Str) -> List<Statement> {
  var statements = List<Statement>()
  for index, whole_line in source.trim_prefix("\u{feff}").lines() {
    line = index + 1
    (content, _) = whole_line.cut('#')
    if content.is_blank() { continue }
    if content.char_list().any(c => c != '\t' and c.is_unsafe_to_print()) {
      fail Mistake { line, message: "it has a control character" }
    }

    words = content.words().map(text => Word { text, line })
    if not content[0].is_space() {
      statements.push(Statement { words })
      continue
    }

    edit above = statements.last()
      else fail Mistake { line, message: "it's indented, but has no statement to continue" }
    above.words.append(words)
  }

  statements
}

pub fn Statement.keyword(self) -> Str { @words[0].text }
pub fn Statement.line(self) -> Int { @words[0].line }

// The first word of each indented line.
pub fn Statement.continuations(self) -> List<Word> {
  @words.chunks_by(word => word.line).map(words => words[0]).filter(word => word.line > @line())
}

// A mistake in the word that was read last.
pub fn Statement.mistake(self, message: Str) -> Mistake {
  Mistake { line: @words[@taken - 1].line, message }
}

pub fn Statement.peek(self) -> Str? { @words.get(@taken)?.text }
pub fn Statement.has_more(self) -> Bool { @taken < @words.size }

// Takes the next word, and converts it. `what` describes the word that's expected.
pub fn Statement.take_as<T: Owned>(edit self, what: Str, convert: fn(Str) -> T?) -> T {
  word = Text(@peek() else fail @mistake("expected {what} after `{@words[@taken - 1].text}`"))
  @taken += 1
  convert(word) else fail @mistake("expected {what}, but found `{word}`")
}

pub fn Statement.word(edit self, what: Str) -> Text { @take_as(what, word => some(Text(word))) }

// Takes the next word, which has to be this one.
pub fn Statement.require_word(edit self, keyword: Str) {
  _ = @take_as("`{keyword}`", word => if word == keyword { some(true) } else { none })
}

// These characters separate the names in an edge or a point.
pub fn is_name(word: Str) -> Bool {
  not word.is_empty() and not word.bytes.any(byte => byte is ':' | '-' | '=' | ',')
}

pub fn Statement.name(edit self, what: Str) -> Text {
  name = @word(what)
  if not is_name(name) {
    fail @mistake("a name such as `{name}` can't contain : - = or a comma")
  }

  name
}

// Takes the name of an option, or returns none at the statement's end.
pub fn Statement.option(edit self, allowed: [Str]) -> Text? {
  if not @has_more() { return none }
  option = @word("an option")
  if not allowed.has(option) {
    choices = allowed.map(choice => "`{choice}`").join(" or ")
    fail @mistake("expected {choices}, but found `{option}`")
  }

  if @options.has(option) { fail @mistake("`{option}` is given twice") }
  @options.push(option)
  option
}

pub fn amount_of(word: Str) -> Amount? {
  Amount.of(try Length.from_float(try word.to_float(), :half_up))
}

pub fn percent_of(word: Str) -> Percent? {
  number = try (try word.strip_suffix("%")).to_float()
  Percent.of(try Hundredths.from_float(number, :half_up))
}

fn coordinate_of(word: Str) -> Coordinate? { Units.metric.coordinate(try word.to_float()) }

pub fn point_of(word: Str) -> Point? {
  (x, y) = word.cut(',')
  Point { x: try coordinate_of(x), y: try coordinate_of(try y) }
}

pub fn Statement.amount(edit self) -> Amount { @take_as("0 to 100000 millimetres", amount_of) }
pub fn Statement.percent(edit self) -> Percent { @take_as("0% to 10000%", percent_of) }
