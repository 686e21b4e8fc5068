// What a caller gets from rendering a grammar.

import ./rewriting { Purpose }

pub data Rendering {
  // They're in reading order. Each helper comes after the first rule that needs it.
  rules: List<WrittenRule>,
  // The tokens that the text uses and doesn't define, in order of value.
  tokens: List<Token> = [],
}

// A name, without any brackets around it, and the terminal that it stands for.
pub data Token { name: Text, value: Char }

pub data WrittenRule {
  // The rule's name in this notation, without any brackets around it.
  name: Text,
  origin: Origin,
  // The lines of any note, and then the whole definition, which ends with a line break.
  text: Text,
}

// The names here are the author's own, as they were before they were adapted.
pub type Origin =
  | author(Text)
  // It's needed by these rules, in reading order, directly or through other helpers.
  | helper(purpose: Purpose, needed_by: List<Text>)

// The text of all the rules.
pub fn Rendering.text(self) -> Text { @rules.map(rule => rule.text[..]).join("") }

// What one of the author's rules is called in this notation.
pub fn Rendering.name_of(self, authors_name: Str) -> Str? {
  found = try @rules.first_where(rule => rule.origin is :author(name) and name == authors_name)
  found.name
}
