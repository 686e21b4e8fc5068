// Writes a character by its code point, for a person to read.

// Returns a word such as `U+00E9`.
pub fn name(c: Char) -> Text { "U+{Int(c).hex(4).upper_ascii()}" }

// The same, with spaces that part it from any word that the character was in.
pub fn as_word(c: Char) -> Text { " {name(c)} " }

// Replaces each character that passes a test by such a word.
pub fn spelled_out(text: Str, needs_code: fn(Char) -> Bool) -> Text {
  var spelled = ""
  for c in text.chars {
    if needs_code(c) { spelled.add(as_word(c)) } else { spelled.push_char(c) }
  }

  spelled
}
