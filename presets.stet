// Descriptions of well-known notations.

part of notations

// Classic BNF, which has only sequences and choices. It has no way to write a control character.
pub fn bnf() -> Notation {
  line_breaks = CharSet.of("\u{2028}\u{2029}")
  holds = CharSet.range(' ', '~').union(CharSet.range('\u{a0}', '\u{10ffff}')).without(line_breaks)
  Notation {
    names: NameStyle { joiner: "-", open: "<", close: ">" },
    literals: LiteralStyle {
      quotes: [Quote { open: `"`, close: `"`, holds }, Quote { open: "'", close: "'", holds }],
    },
    can_wrap: true,
  }
}
