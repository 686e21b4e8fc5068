// Finds the text that a reader would take for a comment's bracket.

import unicode
import ../notations { Notation }

// The words of a notation's opening and closing brackets.
pub fn marks(notation: Notation) -> List<Text> {
  brackets = notation.comment else return []
  unicode.words("{brackets.open} {brackets.close}").map(word => copy word)
}

// Whether a mark would start in one text and end in the next, if nothing came between them.
pub fn would_join(left: [u8], right: [u8], mark: [u8]) -> Bool {
  for at in 1..mark.size {
    if left.ends_with(mark[..at]) and right.starts_with(mark[at..]) { return true }
  }

  false
}
