// Writes an author's note as lines that are each one whole comment.

import unicode
import ../notations { Notation }

// Returns the lines that go above a rule, each with its line break.
pub fn written(note: Str, notation: Notation, width: Int) -> Text {
  brackets = notation.comment else return ""
  (open, close) = (brackets.open.trim_start(), brackets.close.trim_end())
  words = note.words().list()
  var text = "", next = 0
  while next < words.size {
    var line = "{open}{words[next]}", column = unicode.display_width(line)
    next += 1
    while words.get(next) is some(word) {
      column += 1 + unicode.display_width(word)
      if column + unicode.display_width(close) > width { break }
      line.add(" {word}")
      next += 1
    }

    text.add("{line}{close}\n")
  }

  text
}
