// Spells prose in ASCII.

import unicode
import ./code_points

// A character with no plain form is written by its code, and so is any other that `needs_code`.
// Those are done in one pass, or else the `+` of one code could be given a code of its own.
pub fn spelled(text: Str, needs_code: fn(Char) -> Bool) -> Text {
  code_points.spelled_out(plain(text), c => c > '\u{7f}' or needs_code(c))
}

// Makes curly quotes, dashes and spaces plain, and drops accents. Other characters are left.
fn plain(text: Str) -> Text {
  if text.is_ascii() { return text }
  unicode.words(text).map(word => plain_word(word)).join(" ")
}

// A word with no ASCII letter keeps its accents, since one like `é` is likely to be about them.
fn plain_word(word: Str) -> Text {
  has_letter = word.bytes.any(byte => byte.is_letter())
  var text = ""
  for c in word.chars {
    match c {
      '\0'..='\u{7f}' => text.push_char(c)
      // These are the curly quotes, single and then double.
      '\u{2018}'..='\u{201b}' => text.push('\'')
      '\u{201c}'..='\u{201f}' => text.push('"')
      // This is an accent that's typed after its letter.
      '\u{300}'..='\u{36f}' if text.bytes.last() is some(last) and last.is_letter() => continue
      _ if unicode.category(c) is :dash_punctuation => text.push('-')
      else => text.push_char(if has_letter { without_accents(c) } else { c })
    }
  }

  text
}

// Only an ASCII letter is taken from under its marks. Otherwise `≠` would become `=`.
fn without_accents(c: Char) -> Char {
  parts = unicode.nfd("{c}")
  if parts.size > 1 and parts[0].is_letter() { Char(parts[0]) } else { c }
}
