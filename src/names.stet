// How an export's names for pieces and sizes are spelt, and matched with a pattern file's.
import unicode

// The name as one word that a pattern file can hold.
pub fn spelling(name: Str) -> Text {
  var word = ""
  for c in name.chars {
    if c is ' ' | '\t' | ',' | ':' | '-' | '=' | '#' {
      word.push('_')
    } else if c.is_unsafe_to_print() {
      word.add("%{Int(c).hex(2)}")
    } else {
      word.push_char(c)
    }
  }

  word
}

// Two names match if they have the same key.
pub fn key(name: Str) -> Text { unicode.name_key(spelling(name)) }

expect spelling("Tee Front,2:a-b=c#d.e") == "Tee_Front_2_a_b_c_d.e"
expect spelling("a\u{1b}[2J") == "a%1b[2J"
expect key("X-L") == key("x l") and key("RÜCKEN") == key("rücken")
expect key("XL") != key("X L") and key("RÜCKEN") != key("RUCKEN")
