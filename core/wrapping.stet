// Splits a note into words that are safe in a comment, and fills lines with them.

import unicode
import ./comments { CommentStyle }

// It can't end a comment or its line, or open another comment.
spec fn is_harmless(word: Str, style: CommentStyle) -> Bool {
  (every c in word.chars {
    c is not '\0'..=' ' | '\u{7f}'..='\u{9f}' | '\u{2028}' | '\u{2029}'
  }) and every each in style.inner_delimiters { each.is_empty() or not word.contains(each) }
}

spec fn fit_chars(text: Str, style: CommentStyle) -> List<Char> {
  text.chars.remaining().filter(c => not is_unfit(c, style))
}

// Splits text at each unfit character, which is dropped, and before the last character of each
// delimiter.
pub fn words_of(text: Str, style: CommentStyle) -> List<Text> {
  claim every word in result { word.size > 0 and is_harmless(word, style) }
  claim result.flat_map(word => word.chars.remaining()) == fit_chars(text, style)

  var words = List<Text>(), word = ""
  for c in text.chars {
    invariant is_harmless(word, style)
    invariant every done in words { done.size > 0 and is_harmless(done, style) }
    invariant words.flat_map(done => done.chars.remaining())
        + word.chars.remaining()
        + fit_chars(_rest, style)
      == fit_chars(text, style)

    if is_unfit(c, style) {
      end_word(edit word, edit words)
    } else {
      if style.needs_space_in_note(word, c) { end_word(edit word, edit words) }
      word.push_char(c)
    }
  }

  end_word(edit word, edit words)
  words
}

fn end_word(edit word: Text, edit words: List<Text>) {
  if not word.is_empty() { words.push(replace(edit word, "")) }
}

// Whether no word may have this character. One may have a no-break space.
fn is_unfit(c: Char, style: CommentStyle) -> Bool {
  c is '\0'..='\u{1f}' | '\u{7f}'..='\u{9f}'
    or (c.is_space() and c is not '\u{a0}' | '\u{2007}' | '\u{202f}')
    or style.is_barred_in_note(c)
}

// Whether `words_of` would lose a character that isn't just a space.
pub fn would_lose(c: Char, style: CommentStyle) -> Bool { is_unfit(c, style) and not c.is_space() }

// Returns what goes between the brackets on each line.
pub fn lines_of(words: [Text], style: CommentStyle, width: Int) -> List<Text> {
  var lines = List<Text>(), next = 0
  while next < words.size {
    var line = copy words[next]
    var column = style.opened_width(line)
    next += 1
    while words.get(next) is some(word) {
      column += 1 + unicode.display_width(word)
      if column + style.closing_width(word) > width { break }
      line.add(" {word}")
      next += 1
    }

    lines.push(line)
  }

  lines
}
