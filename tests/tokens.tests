// A notation can name the terminals that it has no other way to write.
import grammars {
  CharSet, Count, Grammar, Rule, Token, Unwritable, any_case, chars, choice, literal, optional,
  repeat, rule, separated, sequence,
}
import grammars/notations { Brackets, Class, Code, LiteralStyle, Notation, bnf }
import ./helpers/rendered { render_body }

fn with_tokens(notation: Notation, take tokens: List<(Char, Text)>) -> Notation {
  Notation { ..notation, tokens: Map.of_pairs(tokens) }
}

fn tabular() -> Notation {
  with_tokens(bnf(), [('\r', "CR"), ('\t', "TAB"), (',', "COMMA")])
}

fn row(text: Str) -> Grammar {
  Grammar([Rule("row", sequence([literal(text), rule("TAB")])), Rule("TAB", literal("x"))])
}

test "a token is used for what no quote can hold, and a rule gives way to its name" {
  rendering = row(",\t").render(tabular())
  expect rendering.text().lines() == [`<row>   ::= "," <TAB> <TAB-2>`, `<TAB-2> ::= "x"`]
  expect rendering.tokens == [Token { name: "TAB", value: '\t' }]
  expect row(",\n").render(tabular()) fails Unwritable { rule: "row", character: '\n' }
}

test "a token isn't used if a code or a class can write its terminal" {
  var coded = tabular(), classed = tabular()
  coded.literals.code = Code { before: "#" }
  classed.class = Class { brackets: Brackets("[", "]"), code: Code { before: "#" } }
  expect render_body(literal("\t"), coded).text() == "<a> ::= #09\n"
  expect render_body(literal("\t"), classed).text() == "<a> ::= [#09]\n"
  expect render_body(literal("\t"), each(coded, classed)).tokens.is_empty()
}

test "a token's name is taken even if it isn't used, by rules and helpers alike" {
  notation = with_tokens(notations.abnf(), [('\t', "Item"), ('\n', "A-CHAR")])
  body = sequence([rule("item"), chars(CharSet.of("02"))])
  rendering = Grammar([Rule("a", body), Rule("item", literal("1"))]).render(notation)
  expect rendering.rules.map(written => written.name) == ["a", "a-char-2", "item-2"]
  expect rendering.tokens.is_empty()
}

test "a token's name isn't adapted, and may be one that the notation reserves" {
  name = each("yy.Zero-Byte", "error")
  expect render_body(literal("\0"), with_tokens(notations.bison(), [('\0', name)])).text()
    == "a : {name} ;\n"
}

test "each token is listed once, in order of value, wherever it's used" {
  (cr, tab) = (literal("\r"), literal("\t"))
  body = each(
    literal("\r\t\r\t"),
    chars(CharSet.of("\r\t,")),
    sequence([choice([cr, literal("x")]), optional(any_case("\t"))]),
    separated(cr, tab, Count.at_least(1)),
  )

  notation = each(tabular(), Notation {
    ..notations.ixml(),
    literals: bnf().literals,
    class: none,
    tokens: tabular().tokens,
  })

  expect render_body(body, notation).tokens
    == [Token { name: "TAB", value: '\t' }, Token { name: "CR", value: '\r' }]
}

test "a token that a count leaves out isn't listed" {
  expect render_body(repeat(literal("\t"), Count.exactly(0)), tabular()).tokens.is_empty()
  expect render_body(separated(literal("x"), literal("\t"), Count.at_most(1)), tabular()).tokens
    .is_empty()
}

test "tokens can stand for letters, which keep their case" {
  bare = Notation { ..bnf(), literals: LiteralStyle { quotes: [] } }
  notation = with_tokens(bare, [('x', "SMALL"), ('X', "BIG")])
  expect render_body(literal("x"), notation).text() == "<a> ::= <SMALL>\n"
  expect render_body(any_case("x"), notation).text() == "<a> ::= <BIG> | <SMALL>\n"
}

test "a name that two terminals share stands for neither" {
  var notation = with_tokens(bnf(), [('\r', "EOL"), ('\t', "TAB"), ('\n', each("EOL", "e ol"))])
  notation.names.ignores_case = true
  expect render_body(literal("\r"), notation) fails Unwritable { character: '\r', .. }
  expect render_body(literal("\n"), notation) fails Unwritable { character: '\n', .. }
  expect Grammar([Rule("EOL", literal("\t"))]).render(notation).text() == "<EOL-2> ::= <TAB>\n"
}

test "a class writes the rest of a range that ends in tokens, and spans those inside it" {
  code = Code { before: "#", reaches: CharSet.of("\0\u{1}\t\u{10ffff}").complement() }
  class = Class { brackets: Brackets("[", "]"), code }
  notation = with_tokens(
    Notation { literals: LiteralStyle { quotes: [] }, names: bnf().names, class },
    [('\0', "NUL"), ('\u{1}', "SOH"), ('\t', "TAB"), ('\u{10ffff}', "LAST")],
  )

  expect render_body(chars(CharSet.all()), notation).text()
    == "<a> ::= [#02-#10FFFE] | <NUL> | <SOH> | <LAST>\n"
  expect render_body(chars(CharSet.of("\0\u{1}")), notation).text() == "<a> ::= <NUL> | <SOH>\n"
}
