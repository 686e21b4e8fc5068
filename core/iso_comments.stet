// Keeps a note's quotes and question marks to what ISO 14977 allows in a comment.

import ./code_points
import ./comments { CommentStyle }
import ./wrapping

// Whether a pair falls in one comment is only known once the lines are filled. If one doesn't, the
// whole note loses its quotes, and is filled again because that changes the words.
pub fn lines_of(words: [Text], style: CommentStyle, width: Int) -> List<Text> {
  lines = wrapping.lines_of(words, style, width)
  if lines.all(line => has_only_pairs(line)) { return lines }
  unquoted = words.map(word => without_quotes(word, style)).join(" ")
  wrapping.lines_of(wrapping.words_of(unquoted, style), style, width)
}

// A comment is made of whole symbols. So a quote starts a string, which can't be empty, and a `?`
// starts a special sequence. Inside either of those, nothing needs a partner.
fn has_only_pairs(line: Str) -> Bool {
  var opened_at: Int? = none
  for at, byte in line.bytes {
    if opened_at is some(start) {
      if byte != line[start] { continue }
      if at == start + 1 and byte != '?' { return false }
      opened_at = none
    } else if byte is '\'' | '"' | '?' {
      opened_at = at
    }
  }

  opened_at is none
}

// A quote with no letter or digit beside it is likely to be what the note is about.
fn without_quotes(word: Str, style: CommentStyle) -> Text {
  takes_backquotes =
    word.bytes.any(byte => byte.is_letter() or byte.is_digit()) and not style.is_barred_in_note('`')
  var text = ""
  for c in word.chars {
    match c {
      '\'' | '"' if takes_backquotes => text.push('`')
      '\'' | '"' | '?' => text.add(code_points.as_word(c))
      else => text.push_char(c)
    }
  }

  text
}
