// Descriptions of well-known notations.

part of notations

// Classic BNF, which has only sequences and choices. It has no way to write a control character.
pub fn bnf() -> Notation {
  line_breaks = CharSet.range('\u{2028}', '\u{2029}')
  holds = printable_ascii.union(CharSet.range('\u{a0}', '\u{10ffff}')).without(line_breaks)
  Notation {
    names: NameStyle { joiner: "-", open: "<", close: ">" },
    literals: LiteralStyle { quotes: both_quotes(holds) },
    can_wrap: true,
  }
}

// ABNF as in RFC 5234. Its quotes ignore case, so case-sensitive letters are written by their
// codes.
pub fn abnf() -> Notation {
  Notation {
    names: NameStyle { joiner: "-", ignores_case: true, reserved: abnf_core_rules },
    literals: LiteralStyle {
      quotes: [Quote { open: `"`, close: `"`, ignores_case: true }],
      code: Code { before: "%x", joiner: "." },
    },
    class: Class { brackets: Brackets("%x", ""), separator: none, code: Code { before: "" } },
    defines: "=",
    choice_mark: "/",
    can_wrap: true,
    comment: Brackets("; ", ""),
    comment_text: :ascii,
    group: Brackets("(", ")"),
    optional: :around(Brackets("[", "]")),
    counted: abnf_count,
  }
}

// ABNF with RFC 7405's case-sensitive strings, such as %s"true".
pub fn abnf_7405() -> Notation {
  var notation = abnf()
  notation.literals.quotes.push(Quote { open: `%s"`, close: `"` })
  notation
}

// ABNF as in RFC 5234, for a format that's specified in octets of UTF-8.
pub fn abnf_bytes() -> Notation { Notation { ..abnf(), terminals: :utf8_bytes } }

// Most tools define these for every grammar.
const abnf_core_rules: List<Text> = [
  "ALPHA", "BIT", "CHAR", "CR", "CRLF", "CTL", "DIGIT", "DQUOTE", "HEXDIG", "HTAB", "LF", "LWSP",
  "OCTET", "SP", "VCHAR", "WSP",
]

fn abnf_count(count: Count) -> Form? {
  if count.max == count.min { return :prefix("{count.min}") }
  min = if count.min == 0 { "" } else { "{count.min}" }
  max = count.max else return :prefix("{min}*")
  :prefix("{min}*{max}")
}

// EBNF as in ISO 14977. It has no ranges, so printable ASCII is listed. The standard leaves other
// characters to special sequences, which are written as `? U+000A ?` and `? U+0080..U+10FFFF ?`.
pub fn iso_ebnf() -> Notation {
  Notation {
    names: NameStyle { joiner: " " },
    literals: LiteralStyle {
      quotes: both_quotes(printable_ascii),
      code: Code { before: "? U+", after: " ?", min_digits: 4 },
    },
    class: Class {
      brackets: Brackets("? ", " ?"),
      separator: none,
      dash: "..",
      code: Code { before: "U+", min_digits: 4 },
      covers: printable_ascii.complement(),
    },
    defines: "=",
    terminator: " ;",
    sequence_mark: ",",
    empty: "(* empty *)",
    can_wrap: true,
    comment: Brackets("(* ", " *)"),
    comment_text: :iso_14977,
    group: Brackets("( ", " )"),
    optional: :around(Brackets("[ ", " ]")),
    zero_or_more: :around(Brackets("\{ ", " }")),
    counted: iso_count,
  }
}

fn iso_count(count: Count) -> Form? {
  if count.max == count.min { :prefix("{count.min} * ") } else { none }
}

// The EBNF of XML 1.0, section 6, which other W3C specifications use too.
pub fn w3c_ebnf() -> Notation {
  code = Code { before: "#x" }
  bare = Quote { open: "", close: "", holds: printable_ascii.without(CharSet.of(` #-[\]^`)) }
  Notation {
    literals: LiteralStyle { quotes: both_quotes(printable_ascii), code },
    class: Class { brackets: Brackets("[", "]"), negated: Brackets("[^", "]"), quote: bare, code },
    can_wrap: true,
    comment: Brackets("/* ", " */"),
    comments_can_nest: false,
    group: Brackets("(", ")"),
    optional: :suffix("?"),
    zero_or_more: :suffix("*"),
    one_or_more: :suffix("+"),
  }
}

// Invisible XML 1.0, which has separated lists of its own. Its parsers take any grammar.
pub fn ixml() -> Notation {
  // It's an error to write one of these by its code, so they go in quotes.
  noncharacters = unicode_noncharacters()
  quotes = both_quotes(printable_ascii.union(noncharacters))
  code = Code { before: "#", reaches: noncharacters.complement() }
  Notation {
    names: NameStyle { joiner: "-" },
    literals: LiteralStyle { quotes, code },
    class: Class {
      brackets: Brackets("[", "]"),
      negated: Brackets("~[", "]"),
      separator: "; ",
      quote: Quote { ..quotes[0], escapes: Map.of_pairs([('"', `""`)]) },
      code,
    },
    defines: "=",
    terminator: ".",
    sequence_mark: ",",
    empty: "()",
    can_wrap: true,
    comment: Brackets("\{ ", " }"),
    group: Brackets("(", ")"),
    optional: :suffix("?"),
    zero_or_more: :suffix("*"),
    one_or_more: :suffix("+"),
    list_of_zero_or_more: ListForm { between: "**" },
    list_of_one_or_more: ListForm { between: "++" },
  }
}

fn unicode_noncharacters() -> CharSet {
  claim every c: Char {
    result.has(c) == (c is '\u{fdd0}'..='\u{fdef}' or Int(c) % 0x10000 >= 0xfffe)
  }

  var set = CharSet.range('\u{fdd0}', '\u{fdef}')
  for plane in 0..17 {
    invariant every c: Char {
      set.has(c)
        == (c is '\u{fdd0}'..='\u{fdef}'
          or (Int(c) / 0x10000 < plane and Int(c) % 0x10000 >= 0xfffe))
    }

    last = u32(plane * 0x10000 + 0xffff)
    set = set.union(CharSet.range(Char(last - 1), Char(last)))
  }

  set
}

// The rules section of a Bison file, for a lexer that returns each character as a token. It has
// only ASCII, since a token's number isn't a code point beyond that, and no NUL, which ends the
// input.
pub fn bison() -> Notation {
  escapes: Map<Char, Text> =
    Map.of_pairs([('\'', `\'`), ('\\', `\\`), ('\n', `\n`), ('\r', `\r`), ('\t', `\t`)])
  Notation {
    names: NameStyle { letter_case: :lower, reserved: ["error"] },
    literals: LiteralStyle {
      quotes: [Quote { open: "'", close: "'", escapes, is_single: true }],
      code: bison_code(last: '\u{7f}'),
    },
    defines: ":",
    terminator: " ;",
    empty: "%empty",
    can_wrap: true,
    comment: Brackets("/* ", " */"),
    comments_can_nest: false,
  }
}

// The rules section of a Bison file, for a lexer that returns each byte of UTF-8 as a token. Zero
// would end the input, so the lexer returns `NUL` for it.
pub fn bison_bytes() -> Notation {
  var notation = bison()
  notation.terminals = :utf8_bytes
  notation.literals.code = bison_code(last: '\u{ff}')
  notation.tokens['\0'] = "NUL"
  notation
}

fn bison_code(last: Char) -> Code {
  Code { before: `'\x`, after: "'", reaches: CharSet.range('\u{1}', last) }
}

const printable_ascii = CharSet.range(' ', '~')

fn both_quotes(holds: CharSet) -> List<Quote> {
  [Quote { open: `"`, close: `"`, holds }, Quote { open: "'", close: "'", holds }]
}
