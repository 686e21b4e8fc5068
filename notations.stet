// Describes what a notation can express, and how it's written.

pub module

part presets

import ./core/char_sets
import ./core/counts

pub type CharSet = char_sets.CharSet
pub type CharRange = char_sets.CharRange
pub type Count = counts.Count
pub type Times = counts.Times

// Whatever is none is something that the notation lacks, and is written another way.
pub data Notation {
  terminals: Terminals = :characters,
  names: NameStyle = NameStyle {},
  literals: LiteralStyle,
  class: Class? = none,
  // Names for terminals, which are used where no quote, code or class can write one. A name is
  // written as it's given, in the brackets that names have. One that two terminals share isn't
  // used.
  tokens: Map<Char, Text> = Map(),
  // What goes between a rule's name and its body.
  defines: Text = "::=",
  // What ends a rule, with any space before it.
  terminator: Text = "",
  choice_mark: Text = "|",
  // What goes between the parts of a sequence, before the space.
  sequence_mark: Text = "",
  // An alternative that matches the empty string.
  empty: Text = `""`,
  // Whether a rule can carry on in indented lines.
  can_wrap: Bool = false,
  // If there are comments, notes go in them, and each helper gets one that says which rules need
  // it, unless those words would end it early or open another.
  comment: Brackets? = none,
  // Whether an opening bracket inside a comment may start another, and so can't be left in one.
  comments_can_nest: Bool = true,
  comment_text: CommentText = :unicode,
  group: Brackets? = none,
  optional: Form? = none,
  zero_or_more: Form? = none,
  one_or_more: Form? = none,
  // Returns how to write any other count, or none for one that the notation lacks.
  counted: fn(Count) -> Form? = no_counts,
  list_of_zero_or_more: ListForm? = none,
  list_of_one_or_more: ListForm? = none,
  // Which end of a helper refers back to it. LR parsers prefer left, and LL parsers need right.
  recursion: Side = :left,
}

// What a notation's quotes, codes, classes and tokens stand for. With `:utf8_bytes`, a rule matches
// the UTF-8 of its strings. The description then gives each byte as the character with its number,
// from '\0' to '\u{ff}', and quotes are only used for ASCII.
pub type Terminals = characters | utf8_bytes

// What a comment may hold. A note is changed to keep to it.
pub type CommentText =
  | unicode
  | ascii
  // ASCII in which each `'`, `"` and `?` is paired within one comment.
  | iso_14977

pub fn no_counts(_count: Count) -> Form? { none }

// How a repeat is written, as in `*item`, `item*` and `{ item }`.
pub type Form = prefix(Text) | suffix(Text) | around(Brackets)

// How a separated list is written, as in `item++","` and `separated_list(",", item)`.
pub data ListForm {
  before: Text = "",
  between: Text,
  after: Text = "",
  is_separator_first: Bool = false,
}

pub type Side = left | right

// Each has any space that goes inside it.
pub data Brackets { open: Text, close: Text }

pub fn Brackets.new(take open: Text, take close: Text) -> Brackets { Brackets { open, close } }

pub type LetterCase = as_written | lower | upper | capitalized

// How rules are named. A name is made of words of ASCII letters and digits, and starts with a
// letter.
pub data NameStyle {
  // What goes between two words.
  joiner: Text = "_",
  letter_case: LetterCase = :as_written,
  // Whether the notation takes `item` and `Item` for one name.
  ignores_case: Bool = false,
  // Names that already mean something in the notation. A mark that's just a name, such as `<empty>`
  // or `or`, needn't be listed. A word in a longer mark, a code or a `counted` form has to be.
  reserved: List<Text> = [],
  // What goes around a name, as in `<item>`.
  open: Text = "",
  close: Text = "",
}

// How literal text is written. Text that no one quote can hold is written in several pieces.
pub data LiteralStyle {
  // The quote that holds the most is used, or the first of those.
  quotes: List<Quote>,
  // For the characters that no quote can hold.
  code: Code? = none,
}

pub data Quote {
  open: Text,
  close: Text,
  // What may be written as it is. The character that starts `close` or an escape never is.
  holds: CharSet = CharSet.range(' ', '~'),
  escapes: Map<Char, Text> = Map(),
  // Whether the letters A to Z match in either case, as they do in ABNF's "abc".
  ignores_case: Bool = false,
  // Whether it holds just one character, as yacc's 'a' does.
  is_single: Bool = false,
}

// A character that's written by its code point in hexadecimal, as in `#x0A`.
pub data Code {
  before: Text,
  after: Text = "",
  min_digits: u8 = 2,
  // The characters that can be written this way.
  reaches: CharSet = CharSet.all(),
  // What joins the codes of several characters, as in ABNF's `%x0D.0A`.
  joiner: Text? = none,
}

// How a set of characters is written, as in `[a-z_]`, or just a range of them, as in `%x61-7A`.
pub data Class {
  brackets: Brackets,
  // For every character but those inside, as in `[^a-z]`.
  negated: Brackets? = none,
  // What goes between two members, or none if a class holds just one range.
  separator: Text? = "",
  // What goes between the ends of a range.
  dash: Text = "-",
  // How a character inside is written. If it's bare, the quote's `open` and `close` are empty, and
  // its `holds` has to leave out whatever has a meaning there, such as `]`, `^` and the dash.
  quote: Quote? = none,
  code: Code? = none,
  // The characters that may be inside a class. The others are listed as literals, unless a negated
  // class takes them in.
  covers: CharSet = CharSet.all(),
}
