// The exact text, tokens and failures of a notation whose terminals are UTF-8 bytes. A test that
// reads the text back, to see which bytes it matches, goes in bytes_meaning.tests.
import grammars {
  CharSet, Count, Expr, Grammar, Origin, Purpose, Rule, Token, Unwritable, any_case, chars, literal,
  repeat, rule, sequence,
}
import grammars/notations { Brackets, Class, Code, LiteralStyle, Notation, Quote }
import ./helpers/dialects { notation_of }
import ./helpers/reading { Extras }
import ./helpers/rendered { body_lines }

test "a literal is written as its bytes, and the notations of characters are as they were" {
  grammar = Grammar([Rule("word", literal("né€😀"))])
  bison = grammar.render(notations.bison_bytes())
  expect bison.text().lines()
    == [`word : 'n' '\xC3' '\xA9' '\xE2' '\x82' '\xAC' '\xF0' '\x9F' '\x98' '\x80' ;`]
  expect bison.tokens.is_empty()
  expect grammar.render(notations.abnf_bytes()).text() == "word = %x6E.C3.A9.E2.82.AC.F0.9F.98.80\n"
  expect grammar.render(notations.abnf()).text() == "word = %x6E.E9.20AC.1F600\n"
  expect grammar.render(notations.bison()) fails Unwritable { rule: "word", character: 'é' }
}

test "Bison writes all characters in under 100 lines, with a token for zero" {
  name = each("a", "unescaped character")
  rendering = Grammar([Rule(name, chars(CharSet.all()))]).render(notations.bison_bytes(), 80)
  expect rendering.text().lines().size < 100
  expect rendering.tokens == [Token { name: "NUL", value: '\0' }]
}

test "a set is written by ranges of bytes, and never by a negated class" {
  expect body_lines(chars(CharSet.of("a").complement()), notation_of(:standard(:w3c), :utf8_bytes))
    == [
      "a ::= [#x00-#x60#x62-#x7F]",
      "    | [#xC2-#xDF] [#x80-#xBF]",
      "    | #xE0 [#xA0-#xBF] [#x80-#xBF]",
      "    | [#xE1-#xEC] [#x80-#xBF] [#x80-#xBF]",
      "    | #xED [#x80-#x9F] [#x80-#xBF]",
      "    | [#xEE-#xEF] [#x80-#xBF] [#x80-#xBF]",
      "    | #xF0 [#x90-#xBF] [#x80-#xBF] [#x80-#xBF]",
      "    | [#xF1-#xF3] [#x80-#xBF] [#x80-#xBF] [#x80-#xBF]",
      "    | #xF4 [#x80-#x8F] [#x80-#xBF] [#x80-#xBF]",
    ]
}

test "quotes are only used for ASCII, whatever they could hold" {
  quote = Quote {
    open: "'",
    close: "'",
    holds: CharSet.all(),
    escapes: Map.of_pairs([('©', "&c")]),
  }

  code = Code { before: "#" }
  notation = Notation {
    terminals: :utf8_bytes,
    literals: LiteralStyle { quotes: [quote], code },
    class: Class { brackets: Brackets("[", "]"), quote, code },
  }

  expect body_lines(literal("né"), notation) == ["a ::= 'n' #C3 #A9"]
  expect body_lines(chars(CharSet.of("xyéê")), notation) == ["a ::= ['x'-'y'] | #C3 [#A9-#AA]"]
  expect body_lines(literal("né"), notation_of(:bnf(Extras {}), :utf8_bytes)) fails Unwritable {
    character: 'é',
    ..,
  }
}

test "a count is of whole characters" {
  abnf = notations.abnf_bytes()
  expect body_lines(repeat(literal("é"), Count.exactly(2)), abnf) == ["a = 2%xC3.A9"]
  expect body_lines(repeat(chars(CharSet.of("éê")), Count.exactly(2)), abnf)
    == ["a      = 2a-char", "a-char = %xC3 %xA9-AA  ; for a"]
}

test "a helper for a part of a character is for bytes, and isn't the set with the same numbers" {
  body = sequence([chars(CharSet.of("02éë")), chars(CharSet.of("\u{a9}\u{ab}"))])
  rendering = Grammar([Rule("a", body)]).render(notations.abnf_bytes())
  expect rendering.text().lines() == [
    `a        = a-char a-char-3`,
    `a-char   = a-char-2 / %xC3 a-byte  ; for a`,
    `a-char-2 = "0" / "2"  ; for a`,
    `a-byte   = %xA9 / %xAB  ; for a`,
    `a-char-3 = %xC2 a-byte  ; for a`,
  ]

  expect rendering.rules[1..].map(written => written.origin)
    == [Purpose.chars, :chars, :bytes, :chars].map(purpose => Origin.helper(purpose, ["a"]))
}

fn without_byte(byte: Char) -> Notation {
  code = Code { before: "#", reaches: CharSet.of("{byte}").complement() }
  Notation { terminals: :utf8_bytes, literals: LiteralStyle { quotes: [], code } }
}

// The character that a failure names, if there is one.
fn refused(body: Expr, byte: Char) -> Char? {
  grammar = Grammar([Rule("a", rule("b")), Rule("b", body)])
  _ = grammar.render(without_byte(byte)) catch e {
    expect e.rule == "b"
    return e.character
  }

  none
}

test refused {
  literal("é€😀"), '\u{82}'                => '€'
  literal("é€😀"), '\u{e9}'                => none
  any_case("éx"), 'X'                      => 'X'
  chars(CharSet.of("é€😀")), '\u{98}'      => '😀'
  chars(CharSet.all()), '\u{ed}'           => '\u{d000}'
  chars(CharSet.all()), '\u{f4}'           => '\u{100000}'
  chars(CharSet.all()), '\u{c0}'           => none
  chars(CharSet.range('Ā', 'ſ')), '\u{bf}' => 'Ŀ'
}

test "a notation whose codes stop at 7F names the character that needs more" {
  var notation = notations.bison_bytes()
  notation.literals.code = Code {
    before: `'\x`,
    after: "'",
    reaches: CharSet.range('\u{1}', '\u{7f}'),
  }

  expect Grammar([Rule("price", literal("5€"))]).render(notation) fails Unwritable {
    rule: "price",
    character: '€',
  }
}

test "a token stands for a byte" {
  notation = Notation {
    ..without_byte('\u{a9}'),
    tokens: Map.of_pairs([('\u{a9}', "BYTE_A9"), ('é', "E_ACUTE")]),
  }

  rendering = Grammar([Rule("a", literal("é"))]).render(notation)
  expect rendering.text() == "a ::= #C3 BYTE_A9\n"
  expect rendering.tokens == [Token { name: "BYTE_A9", value: '\u{a9}' }]
}

fn with_escape(byte: Char, escape: Str) -> Notation {
  var notation = notation_of(:standard(:w3c), :utf8_bytes)
  escapes = Map.of_pairs([(byte, copy escape)])
  notation.literals.quotes = [Quote { open: `"`, close: `"`, escapes }]
  notation
}

test "a character that starts an escape isn't bare, even if that escape is never used" {
  expect body_lines(literal("%C3"), with_escape('\u{c3}', "%C3")) == [`a ::= #x25 "C3"`]
  expect body_lines(literal(`C:\`), with_escape('\u{e9}', `\xE9`)) == [`a ::= "C:" #x5C`]
}

test "nor is it bare in a class, and it's refused if there's no other way to write it" {
  var notation = with_escape('\u{c3}', "%C3")
  notation.class = Class { brackets: Brackets("[", "]"), quote: notation.literals.quotes[0] }
  expect body_lines(chars(CharSet.of("%x")), notation) == [`a ::= ["x"] | #x25`]

  notation.literals.code = none
  expect body_lines(literal("%"), notation) fails Unwritable { character: '%', .. }
  notation.tokens['%'] = "PERCENT"
  expect body_lines(literal("%"), notation) == ["a ::= PERCENT"]
  notation.literals.quotes[0].escapes['%'] = "%25"
  expect body_lines(literal("%C3"), notation) == [`a ::= "%25C3"`]
}
