// Descriptions of well-known notations.

part of notations

// Classic BNF, which has only sequences and choices. It has no way to write a control character.
pub fn bnf() -> Notation {
  line_breaks = CharSet.of("\u{2028}\u{2029}")
  holds = CharSet.range(' ', '~').union(CharSet.range('\u{a0}', '\u{10ffff}')).without(line_breaks)
  Notation {
    names: NameStyle { joiner: "-", open: "<", close: ">" },
    literals: LiteralStyle {
      quotes: [Quote { open: `"`, close: `"`, holds }, Quote { open: "'", close: "'", holds }],
    },
    can_wrap: true,
  }
}

// ABNF as in RFC 5234. Its quotes ignore case, so case-sensitive letters are written by their
// codes.
pub fn abnf() -> Notation {
  Notation {
    names: NameStyle { joiner: "-", ignores_case: true, reserved: abnf_core_rules },
    literals: LiteralStyle {
      quotes: [Quote { open: `"`, close: `"`, ignores_case: true }],
      code: Code { before: "%x", joiner: "." },
    },
    class: Class { brackets: Brackets("%x", ""), separator: none, code: Code { before: "" } },
    defines: "=",
    choice_mark: "/",
    can_wrap: true,
    comment: Brackets("; ", ""),
    group: Brackets("(", ")"),
    optional: :around(Brackets("[", "]")),
    counted: abnf_count,
  }
}

// ABNF with RFC 7405's case-sensitive strings, such as %s"true".
pub fn abnf_7405() -> Notation {
  var notation = abnf()
  notation.literals.quotes.push(Quote { open: `%s"`, close: `"` })
  notation
}

// Most tools define these for every grammar.
const abnf_core_rules: List<Text> = [
  "ALPHA", "BIT", "CHAR", "CR", "CRLF", "CTL", "DIGIT", "DQUOTE", "HEXDIG", "HTAB", "LF", "LWSP",
  "OCTET", "SP", "VCHAR", "WSP",
]

fn abnf_count(count: Count) -> Form? {
  if count.max == count.min { return :prefix("{count.min}") }
  min = if count.min == 0 { "" } else { "{count.min}" }
  max = count.max else return :prefix("{min}*")
  :prefix("{min}*{max}")
}
