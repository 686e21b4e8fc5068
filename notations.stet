// Describes what a notation can express, and how it's written.

pub module

pub type LetterCase = as_written | lower | upper | capitalized

// How rules are named. A name is made of words of ASCII letters and digits, and starts with a
// letter.
pub data NameStyle {
  // What goes between two words.
  joiner: Text = "_",
  letter_case: LetterCase = :as_written,
  // Whether the notation takes `item` and `Item` for one name.
  ignores_case: Bool = false,
  // Names that already mean something in the notation.
  reserved: List<Text> = [],
  // What goes around a name, as in `<item>`.
  open: Text = "",
  close: Text = "",
}
