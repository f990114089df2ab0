// Splits a DXF text file into entities. The file is a list of groups, each of which is a code on
// one line and a value on the next. An entity runs from one group with the code 0 to the next.
import ./statement { Mistake }

// The line is that of its value.
pub data Group { code: Int, value: [u8], line: Int }

// The kinds that mean something here, named as the file names them.
pub type Kind =
  | section
  | endsec
  | block
  | endblk
  | eof
  | text
  | polyline
  | vertex
  | seqend
  | lwpolyline
  | point
  | line

pub data Entity { kind: Kind?, line: Int, groups: List<Group> }

pub fn Entity.group(self, code: Int) -> read Group? {
  @groups.first_where(group => group.code == code)
}

pub fn malformed(line: Int, problem: Str) -> Mistake {
  Mistake { line, message: "it's malformed: {problem}" }
}

const comment_code = 999

// `ahead` is the group that starts the next entity, once that has been read.
pub type Entities { rest: [u8], line: Int = 0, ahead: Group? = none }

pub fn Entities.of(source: [u8]) -> Entities {
  Entities { rest: source.strip_prefix("\u{feff}") else source }
}

fn Entities.next_line(edit self) -> [u8] {
  if @rest.is_empty() {
    fail Mistake { line: max(@line, 1), message: "it's cut short, before its EOF" }
  }

  (text, rest) = @rest.cut('\n')
  @rest = rest else @rest[..0]
  @line += 1
  text.trim()
}

fn Entities.next_group(edit self) -> Group {
  loop {
    code = @next_line().to_int() else fail malformed(@line, "expected a DXF text file's group code")
    value = @next_line()
    if code != comment_code { return Group { code, value, line: @line } }
  }
}

// The last entity is an EOF.
pub fn Entities.next(edit self) -> Entity {
  start = @ahead else @next_group()
  if start.code != 0 { fail malformed(start.line, "expected a SECTION") }
  kind = Kind.all.filter(known => start.value.equals_no_case_ascii(known.name)).first()
  var entity = Entity { kind, line: start.line, groups: [] }
  if kind is some(:eof) {
    // Padding is harmless, but the pieces in a second export would go unchecked.
    if @rest.split('\n').any(line => line.trim().equals_no_case_ascii("block")) {
      fail malformed(start.line, "there's a block after its EOF")
    }

    return entity
  }

  loop {
    group = @next_group()
    if group.code == 0 {
      @ahead = group
      return entity
    }

    entity.groups.push(group)
  }
}
