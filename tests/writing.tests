// What renderings look like.
import grammars { Grammar, Rule, Unwritable, choice, literal, rule, sequence }
import grammars/notations { Brackets, Notation, bnf }

fn lines(rules: [Rule], notation: Notation) -> List<Text> {
  Grammar(rules).render(notation).text().lines().map(line => copy line)
}

fn signed_rules() -> List<Rule> {
  sign = choice([literal("+"), literal("-"), literal("")])
  [
    Rule("number", sequence([sign, rule("one digit"), literal("e"), rule("exponent")])),
    Rule("exponent", sequence([sign, rule("one digit")])),
    Rule("one digit", choice([literal("0"), choice([literal("1"), literal("2")])])),
  ]
}

test "a choice in a sequence gets one helper, after the first rule that needs it" {
  expect lines(signed_rules(), bnf()) == [
    `<number>       ::= <number-group> <one-digit> "e" <exponent>`,
    `<number-group> ::= "+" | "-" | ""`,
    `<one-digit>    ::= "0" | "1" | "2"`,
    `<exponent>     ::= <number-group> <one-digit>`,
  ]
}

test "brackets need no helper" {
  expect lines(signed_rules(), Notation { ..bnf(), group: Brackets("(", ")") }) == [
    `<number>    ::= ("+" | "-" | "") <one-digit> "e" <exponent>`,
    `<one-digit> ::= "0" | "1" | "2"`,
    `<exponent>  ::= ("+" | "-" | "") <one-digit>`,
  ]
}

test "a choice of nothing matches nothing" {
  expect lines([Rule("a", sequence([literal("x"), choice([])]))], bnf())
    == [`<a>       ::= "x" <nothing>`, `<nothing> ::= <nothing>`]
}

test "a character that can't be written is named, with its rule" {
  rules = [Rule("file", rule("line")), Rule("line", literal("a\n"))]
  expect lines(rules, bnf()) fails Unwritable { rule: "line", character: '\n' }
  expect "{Unwritable { rule: "line", character: '\n' }}"
    == `the rule "line" needs U+000A, which this notation can't write`
}
