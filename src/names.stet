// How an export's names for pieces and sizes are spelt, and matched with a pattern file's.
import unicode

// The name as one word that a pattern file can hold.
fn spelling(name: Str) -> Text {
  var word = ""
  for c in name.chars {
    if c is ' ' | '\t' | ',' | ':' | '-' | '=' | '#' {
      word.push('_')
    } else if c.is_unsafe_to_print() {
      word.add("%{Int(c).hex(2)}")
    } else {
      word.push_char(c)
    }
  }

  word
}

// Two names match if they have the same key.
pub type Name { pub readonly spelling: Text, pub readonly key: Text }

Name is Shown {
  fn text(self) -> Text { @spelling }
}

pub fn Name.of(name: Str) -> Name {
  word = spelling(name)
  Name { key: unicode.name_key(word), spelling: word }
}

pub fn find(name: Name, listed: [Name]) -> Int? {
  listed.find_where(other => other.key == name.key)
}

expect spelling("Tee Front,2:a-b=c#d.e") == "Tee_Front_2_a_b_c_d.e"
expect spelling("a\u{1b}[2J") == "a%1b[2J"
expect Name.of("X-L").key == Name.of("x l").key and Name.of("RÜCKEN").key == Name.of("rücken").key
expect Name.of("XL").key != Name.of("X L").key and Name.of("RÜCKEN").key != Name.of("RUCKEN").key
