// Writes an author's note as lines that are each one whole comment, whatever the note has in it.

import unicode
import ../notations { CommentText, Notation }
import ./plain

// Returns the lines that go above a rule, each with its line break.
pub fn written(note: Str, notation: Notation, width: Int) -> Text {
  claim if note.is_empty() or notation.comment is none { result.is_empty() }

  brackets = notation.comment else return ""
  if note.is_empty() { return "" }
  (open, close) = (brackets.open.trim_start(), brackets.close.trim_end())
  marks = marks_of(open, close, notation.comments_can_nest)
  words = words_of(with_codes(note, marks, notation.comment_text), marks)
  var lines = filled(words, open, close, marks, width)
  if notation.comment_text is :iso_14977 and not lines.all(line => has_only_pairs(line)) {
    unquoted = words_of(words.map(word => without_quotes(word, marks)).join(" "), marks)
    lines = filled(unquoted, open, close, marks, width)
  }

  lines
    .map(line => "{open}{gap(open, line, marks)}{line}{gap(line, close, marks)}{close}\n")
    .join("")
}

// Returns what goes between the brackets on each line.
fn filled(words: [Text], open: Str, close: Str, marks: [Text], width: Int) -> List<Text> {
  var lines = List<Text>(), next = 0
  while next < words.size {
    var line = copy words[next]
    var column = unicode.display_width("{open}{gap(open, line, marks)}{line}")
    next += 1
    while words.get(next) is some(word) {
      column += 1 + unicode.display_width(word)
      if column + gap(word, close, marks).size + unicode.display_width(close) > width { break }
      line.add(" {word}")
      next += 1
    }

    lines.push(line)
  }

  lines
}

// In ISO 14977, a comment is made of whole symbols. So a quote starts a string, which can't be
// empty, and a `?` starts a special sequence. Either of those may have the other marks inside it.
fn has_only_pairs(line: Str) -> Bool {
  var opened_at: Int? = none
  for at, byte in line.bytes {
    if opened_at is some(start) {
      if byte != line[start] { continue }
      if at == start + 1 and byte != '?' { return false }
      opened_at = none
    } else if byte is '\'' | '"' | '?' {
      opened_at = at
    }
  }

  opened_at is none
}

// A quote with no letter or digit beside it is likely to be what the note is about.
fn without_quotes(word: Str, marks: [Text]) -> Text {
  takes_backquotes =
    word.bytes.any(byte => byte.is_letter() or byte.is_digit()) and not is_unfit('`', marks)
  var text = ""
  for c in word.chars {
    match c {
      '\'' | '"' if takes_backquotes => text.push('`')
      '\'' | '"' | '?' => text.add(code_word(c))
      else => text.push_char(c)
    }
  }

  text
}

// What would end a comment, or open another inside it. One that ends with its line can't nest.
fn marks_of(open: Str, close: Str, can_nest: Bool) -> List<Text> {
  brackets = if can_nest and not close.is_empty() { "{open} {close}" } else { "{close}" }
  unicode.words(brackets).map(word => copy word)
}

// A mark of one character can't be split, so it's written by its code, as a control character is.
fn with_codes(note: Str, marks: [Text], allowed: CommentText) -> Text {
  is_ascii = allowed is not :unicode
  text: Text = if is_ascii { plain.spelled(note) } else { note }
  var coded = ""
  for c in text.chars {
    if (is_unfit(c, marks) or (is_ascii and c > '\u{7f}')) and not c.is_space() {
      coded.add(code_word(c))
    } else {
      coded.push_char(c)
    }
  }

  coded
}

fn code_word(c: Char) -> Text { " U+{Int(c).hex(4).upper_ascii()} " }

// It can't end a comment or its line, or open another comment.
spec fn is_harmless(word: Str, marks: [Text]) -> Bool {
  (every c in word.chars {
    c is not '\0'..=' ' | '\u{7f}'..='\u{9f}' | '\u{2028}' | '\u{2029}'
  }) and every mark in marks { mark.is_empty() or not word.contains(mark) }
}

spec fn fit_chars(text: Str, marks: [Text]) -> List<Char> {
  text.char_list().filter(c => not is_unfit(c, marks))
}

// Splits text at its spaces, and before the last character of each mark.
fn words_of(text: Str, marks: [Text]) -> List<Text> {
  claim every word in result { word.size > 0 and is_harmless(word, marks) }
  claim result.flat_map(word => word.char_list()) == fit_chars(text, marks)

  var words = List<Text>(), word = ""
  for c in text.chars {
    invariant is_harmless(word, marks)
    invariant words.flat_map(done => done.char_list()) + word.char_list() + fit_chars(_rest, marks)
      == fit_chars(text, marks)

    if is_unfit(c, marks) {
      end_word(edit word, edit words)
    } else {
      if marks.any(mark => completes(word, c, mark)) { end_word(edit word, edit words) }
      word.push_char(c)
    }
  }

  end_word(edit word, edit words)
  words
}

fn completes(word: Str, c: Char, mark: Str) -> Bool {
  claim if "{word}{c}".contains(mark) { result or word.contains(mark) }

  mark.chars.next_back() == c and word.bytes.ends_with(mark.bytes[..mark.size - c.utf8_size()])
}

fn end_word(edit word: Text, edit words: List<Text>) {
  if not word.is_empty() { words.push(replace(edit word, "")) }
}

// Whether no word may have this character. One may have a no-break space.
fn is_unfit(c: Char, marks: [Text]) -> Bool {
  c is '\0'..='\u{1f}' | '\u{7f}'..='\u{9f}'
    or (c.is_space() and c is not '\u{a0}' | '\u{2007}' | '\u{202f}')
    or marks.any(mark => mark.size == c.utf8_size() and mark.chars.first() == c)
}

// What goes between a bracket and a word. It's a space if they'd run together into part of a mark.
fn gap(left: Str, right: Str, marks: [Text]) -> Str {
  before = left.chars.next_back() else return ""
  after = right.chars.first() else return ""
  for mark in marks {
    var previous: Char? = none
    for c in mark.chars {
      if previous == before and c == after { return " " }
      previous = c
    }
  }

  ""
}
