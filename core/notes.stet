// Writes an author's note as lines that are each one whole comment, whatever the note has in it.

import unicode
import ../notations { CommentText, Notation }
import ./comments { CommentStyle }
import ./plain

// Returns the lines that go above a rule, each with its line break.
pub fn written(note: Str, notation: Notation, width: Int) -> Text {
  claim if note.is_empty() or notation.comment is none { result.is_empty() }

  if note.is_empty() { return "" }
  style = CommentStyle.of(notation) else return ""
  words = words_of(with_codes(note, style, notation.comment_text), style)
  var lines = filled(words, style, width)
  if notation.comment_text is :iso_14977 and not lines.all(line => has_only_pairs(line)) {
    unquoted = words_of(words.map(word => without_quotes(word, style)).join(" "), style)
    lines = filled(unquoted, style, width)
  }

  lines.map(line => style.note_line(line)).join("")
}

// Returns what goes between the brackets on each line.
fn filled(words: [Text], style: CommentStyle, width: Int) -> List<Text> {
  var lines = List<Text>(), next = 0
  while next < words.size {
    var line = copy words[next]
    var column = style.opened_width(line)
    next += 1
    while words.get(next) is some(word) {
      column += 1 + unicode.display_width(word)
      if column + style.closing_width(word) > width { break }
      line.add(" {word}")
      next += 1
    }

    lines.push(line)
  }

  lines
}

// In ISO 14977, a comment is made of whole symbols. So a quote starts a string, which can't be
// empty, and a `?` starts a special sequence. Either of those may have the other marks inside it.
fn has_only_pairs(line: Str) -> Bool {
  var opened_at: Int? = none
  for at, byte in line.bytes {
    if opened_at is some(start) {
      if byte != line[start] { continue }
      if at == start + 1 and byte != '?' { return false }
      opened_at = none
    } else if byte is '\'' | '"' | '?' {
      opened_at = at
    }
  }

  opened_at is none
}

// A quote with no letter or digit beside it is likely to be what the note is about.
fn without_quotes(word: Str, style: CommentStyle) -> Text {
  takes_backquotes =
    word.bytes.any(byte => byte.is_letter() or byte.is_digit()) and not is_unfit('`', style)
  var text = ""
  for c in word.chars {
    match c {
      '\'' | '"' if takes_backquotes => text.push('`')
      '\'' | '"' | '?' => text.add(code_word(c))
      else => text.push_char(c)
    }
  }

  text
}

// A delimiter of one character can't be split, so it's written by its code, as a control character
// is.
fn with_codes(note: Str, style: CommentStyle, allowed: CommentText) -> Text {
  is_ascii = allowed is not :unicode
  text: Text = if is_ascii { plain.spelled(note) } else { note }
  var coded = ""
  for c in text.chars {
    if (is_unfit(c, style) or (is_ascii and c > '\u{7f}')) and not c.is_space() {
      coded.add(code_word(c))
    } else {
      coded.push_char(c)
    }
  }

  coded
}

fn code_word(c: Char) -> Text { " U+{Int(c).hex(4).upper_ascii()} " }

// It can't end a comment or its line, or open another comment.
spec fn is_harmless(word: Str, style: CommentStyle) -> Bool {
  (every c in word.chars {
    c is not '\0'..=' ' | '\u{7f}'..='\u{9f}' | '\u{2028}' | '\u{2029}'
  }) and every each in style.inner_delimiters { each.is_empty() or not word.contains(each) }
}

spec fn fit_chars(text: Str, style: CommentStyle) -> List<Char> {
  text.char_list().filter(c => not is_unfit(c, style))
}

// Splits text at its spaces, and before the last character of each delimiter.
fn words_of(text: Str, style: CommentStyle) -> List<Text> {
  claim every word in result { word.size > 0 and is_harmless(word, style) }
  claim result.flat_map(word => word.char_list()) == fit_chars(text, style)

  var words = List<Text>(), word = ""
  for c in text.chars {
    invariant is_harmless(word, style)
    invariant words.flat_map(done => done.char_list()) + word.char_list() + fit_chars(_rest, style)
      == fit_chars(text, style)

    if is_unfit(c, style) {
      end_word(edit word, edit words)
    } else {
      if style.needs_space_in_note(word, c) { end_word(edit word, edit words) }
      word.push_char(c)
    }
  }

  end_word(edit word, edit words)
  words
}

fn end_word(edit word: Text, edit words: List<Text>) {
  if not word.is_empty() { words.push(replace(edit word, "")) }
}

// Whether no word may have this character. One may have a no-break space.
fn is_unfit(c: Char, style: CommentStyle) -> Bool {
  c is '\0'..='\u{1f}' | '\u{7f}'..='\u{9f}'
    or (c.is_space() and c is not '\u{a0}' | '\u{2007}' | '\u{202f}')
    or style.is_barred_in_note(c)
}
