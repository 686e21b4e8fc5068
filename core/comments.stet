// Finds the text that a reader would take for a comment's bracket. A bracket may have several
// words, and each of those is called a delimiter.
//
// Three kinds of text are kept from the brackets, and their tests are meant to differ:
// - A rule is outside any comment, and gets a space only where a whole delimiter would form.
// - A note is prose inside a comment. Its words can be split, and a spare space does no harm.
// - A helper's comment has names in it, which can't be changed, so it's written whole or left out.

import unicode
import ../notations { Brackets, Notation }

pub type CommentStyle {
  // They're as the notation gives them, with any spaces.
  brackets: Brackets,
  can_nest: Bool,
  // Those of both brackets.
  delimiters: List<Text>,
  // Those that still mean something inside a comment, by ending it or opening another.
  pub readonly inner_delimiters: List<Text>,
}

// Returns none if the notation has no comments.
pub fn CommentStyle.of(notation: Notation) -> CommentStyle? {
  brackets = try notation.comment
  can_nest = notation.comments_can_nest
  (opening, closing) = (delimiters_of(brackets.open), delimiters_of(brackets.close))
  delimiters = opening + closing

  // A comment that ends with its line can't nest. For a note, that's one whose closing bracket has
  // nothing left in `note_close`, which trims only ASCII.
  is_opened_inside = can_nest and not brackets.close.trim_end().is_empty()
  inner_delimiters = if is_opened_inside { copy delimiters } else { closing }
  CommentStyle { brackets, can_nest, delimiters, inner_delimiters }
}

fn delimiters_of(bracket: Str) -> List<Text> { unicode.words(bracket).map(word => copy word) }

// Whether a delimiter would start in one piece of a rule and end in the next.
pub fn CommentStyle.needs_space_in_rule(self, left: [u8], right: [u8]) -> Bool {
  not left.is_empty() and @delimiters.any(delimiter => would_join(left, right, delimiter))
}

fn would_join(left: [u8], right: [u8], delimiter: [u8]) -> Bool {
  for at in 1..delimiter.size {
    if left.ends_with(delimiter[..at]) and right.starts_with(delimiter[at..]) { return true }
  }

  false
}

// Whether a character would end a note's comment, or open another, all by itself.
pub fn CommentStyle.is_barred_in_note(self, c: Char) -> Bool {
  @inner_delimiters.any(each => each.size == c.utf8_size() and each.chars.first() == c)
}

// Whether a word of a note would do either, if this character came next.
pub fn CommentStyle.needs_space_in_note(self, word: Str, next: Char) -> Bool {
  @inner_delimiters.any(delimiter => completes(word, next, delimiter))
}

fn completes(word: Str, next: Char, delimiter: Str) -> Bool {
  claim if "{word}{next}".contains(delimiter) { result or word.contains(delimiter) }

  delimiter.chars.next_back() == next
    and word.bytes.ends_with(delimiter.bytes[..delimiter.size - next.utf8_size()])
}

// Returns a line of a note as a comment. Any space outside the brackets is dropped, since it would
// indent the note or leave a blank line.
pub fn CommentStyle.note_line(self, line: Str) -> Text {
  "{@opened(line)}{@gap(line, @note_close())}{@note_close()}\n"
}

// The columns that the first word on a note's line takes, with the bracket before it.
pub fn CommentStyle.opened_width(self, word: Str) -> Int { unicode.display_width(@opened(word)) }

// The columns that the closing bracket takes after the last word.
pub fn CommentStyle.closing_width(self, word: Str) -> Int {
  @gap(word, @note_close()).size + unicode.display_width(@note_close())
}

fn CommentStyle.opened(self, line: Str) -> Text {
  open = @brackets.open.trim_start()
  "{open}{@gap(open, line)}{line}"
}

fn CommentStyle.note_close(self) -> Str { @brackets.close.trim_end() }

// What goes between a bracket and a note. It's a space if they'd make even a part of a delimiter,
// since a short line and the other bracket could supply the rest.
fn CommentStyle.gap(self, left: Str, right: Str) -> Str {
  before = left.chars.next_back() else return ""
  after = right.chars.first() else return ""
  for delimiter in @inner_delimiters {
    var previous: Char? = none
    for c in delimiter.chars {
      if previous == before and c == after { return " " }
      previous = c
    }
  }

  ""
}

// Returns a helper's comment, unless it would end early or open another. It looks for each whole
// bracket, as a reader does, so one delimiter of several may be in the text.
pub fn CommentStyle.helper_comment(self, text: Str) -> Text? {
  comment = "{@brackets.open}{text}{@brackets.close}"
  (open, close) = (unicode.trim(@brackets.open), unicode.trim(@brackets.close))

  // One that ends with its line can do neither.
  if close.is_empty() { return comment }
  rest = unicode.trim(comment).trim_prefix(open)
  end = rest.size - close.size
  if rest.bytes.find_bytes(close) != end { return none }
  if @can_nest and rest.bytes.find_bytes(open) is some(at) and at < end { return none }
  comment
}
