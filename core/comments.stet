// Finds the text that a reader would take for a comment's bracket.

import unicode
import ../notations { Notation }

// The words of a notation's opening and closing brackets.
pub fn marks(notation: Notation) -> List<Text> {
  brackets = notation.comment else return []
  unicode.words("{brackets.open} {brackets.close}").map(word => copy word)
}

// Whether a mark would start in one text and end in the next, if nothing came between them.
pub fn would_join(left: [u8], right: [u8], mark: [u8]) -> Bool {
  for at in 1..mark.size {
    if left.ends_with(mark[..at]) and right.starts_with(mark[at..]) { return true }
  }

  false
}

// Returns a comment with this text in it, unless that would end early or open another.
pub fn around(text: Str, notation: Notation) -> Text? {
  brackets = try notation.comment
  comment = "{brackets.open}{text}{brackets.close}"
  (open, close) = (unicode.trim(brackets.open), unicode.trim(brackets.close))

  // One that ends with its line can do neither.
  if close.is_empty() { return comment }
  rest = unicode.trim(comment).trim_prefix(open)
  end = rest.size - close.size
  if rest.bytes.find_bytes(close) != end { return none }
  if notation.comments_can_nest and rest.bytes.find_bytes(open) is some(at) and at < end {
    return none
  }

  comment
}
