// Which of a script's characters are spaces, and which are refused. Most lines are ASCII, and it's
// quicker not to decode those.

// This is narrower than Unicode's white space, which includes some control characters.
fn is_space(char: Char) -> Bool {
  char is ' ' | '\t' | '\r' | '\u{c}' | '\u{a0}' | '\u{1680}' | '\u{2000}'..='\u{200a}' | '\u{202f}'
    | '\u{205f}' | '\u{3000}'
}

pub fn ends_in_word(text: Str) -> Bool { text.chars.last() is some(last) and not is_space(last) }

// Leaves one ordinary space between words, and none at either end.
pub fn single_spaced(text: Str) -> Text {
  if text.is_ascii() { join_words(text) } else { join_words(with_ordinary_spaces(text)) }
}

// This is quicker than making a list of the words to join.
fn join_words(text: Str) -> Text {
  var joined = ""
  joined.reserve(text.size)
  for word in text.words() {
    if not joined.is_empty() { joined.push(' ') }
    joined.add(word)
  }

  joined
}

fn with_ordinary_spaces(text: Str) -> Text {
  var plain = ""
  for char in text.chars {
    plain.push_char(if is_space(char) { ' ' } else { char })
  }

  plain
}

// Names are printed later, so they have to be safe to print.
pub fn has_control_character(text: Str) -> Bool {
  if text.bytes.all(byte => byte is ' '..='~') { return false }
  text.chars.any(char => char.is_unsafe_to_print())
}
