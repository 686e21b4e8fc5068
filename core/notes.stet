// Writes an author's note as lines that are each one whole comment, whatever the note has in it.

import ../notations { Notation }
import ./ascii
import ./code_points
import ./comments { CommentStyle }
import ./iso_comments
import ./wrapping { would_lose }

// Returns the lines that go above a rule, each with its line break.
pub fn written(note: Str, notation: Notation, width: Int) -> Text {
  claim if note.is_empty() or notation.comment is none { result.is_empty() }

  if note.is_empty() { return "" }
  style = CommentStyle.of(notation) else return ""
  text = match notation.comment_text {
    :unicode => code_points.spelled_out(note, c => would_lose(c, style))
    :ascii | :iso_14977 => ascii.spelled(note, needs_code: c => would_lose(c, style))
  }

  words = wrapping.words_of(text, style)
  lines = match notation.comment_text {
    :unicode | :ascii => wrapping.lines_of(words, style, width)
    :iso_14977 => iso_comments.lines_of(words, style, width)
  }

  lines.map(line => style.note_line(line)).join("")
}
