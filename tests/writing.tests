// What renderings look like.
import grammars {
  CharSet, Count, Grammar, Rule, Unwritable, any_case, chars, choice, literal, one_or_more,
  optional, repeat, rule, separated, sequence, zero_or_more,
}
import grammars/notations { Brackets, Form, Notation, bnf }
import ./helpers/rendered { lines }

fn signed_rules() -> List<Rule> {
  sign = choice([literal("+"), literal("-"), literal("")])
  [
    Rule("number", sequence([sign, rule("one digit"), literal("e"), rule("exponent")])),
    Rule("exponent", sequence([sign, rule("one digit")])),
    Rule("one digit", choice([literal("0"), choice([literal("1"), literal("2")])])),
  ]
}

test "a choice in a sequence gets one helper, after the first rule that needs it" {
  expect lines(signed_rules(), bnf()) == [
    `<number>       ::= <number-group> <one-digit> "e" <exponent>`,
    `<number-group> ::= "+" | "-" | ""`,
    `<one-digit>    ::= "0" | "1" | "2"`,
    `<exponent>     ::= <number-group> <one-digit>`,
  ]
}

test "brackets need no helper" {
  expect lines(signed_rules(), Notation { ..bnf(), group: Brackets("(", ")") }) == [
    `<number>    ::= ("+" | "-" | "") <one-digit> "e" <exponent>`,
    `<one-digit> ::= "0" | "1" | "2"`,
    `<exponent>  ::= ("+" | "-" | "") <one-digit>`,
  ]
}

test "a choice of nothing matches nothing" {
  expect lines([Rule("a", sequence([literal("x"), choice([])]))], bnf())
    == [`<a>       ::= "x" <nothing>`, `<nothing> ::= <nothing>`]
}

test "a rule isn't named like the mark for the empty string" {
  rules = [Rule("a", choice([literal("x"), rule("empty")])), Rule("empty", literal(""))]
  expect lines(rules, Notation { ..bnf(), empty: "<empty>" })
    == [`<a>       ::= "x" | <empty-2>`, `<empty-2> ::= <empty>`]
}

test "a character that can't be written is named, with its rule" {
  rules = [Rule("file", rule("line")), Rule("line", literal("a\n"))]
  expect lines(rules, bnf()) fails Unwritable { rule: "line", character: '\n' }
  expect "{Unwritable { rule: "line", character: '\n' }}"
    == `the rule "line" needs U+000A, which this notation can't write`
}

test "the first character that can't be written is the one that's named, in reading order" {
  rules = [
    Rule("a", sequence([rule("c"), rule("b")])),
    Rule("b", literal("\t")),
    Rule("c", literal("x\r\n")),
  ]

  message = lines(rules, bnf()).join("\n") catch e { "{e}" }
  expect message == `the rule "c" needs U+000D, which this notation can't write`
}

test "a repeat's helper is named for the rule that it repeats, or else the one that it's in" {
  digit = rule("digit")
  number = sequence([optional(literal("-")), one_or_more(digit), literal("."), zero_or_more(digit)])
  rules = [Rule("number", number), Rule("digit", literal("1"))]
  expect lines(rules, bnf()) == [
    `<number>     ::= <number-opt> <digit-plus> "." <digit-star>`,
    `<number-opt> ::= "" | "-"`,
    `<digit-plus> ::= <digit> | <digit-plus> <digit>`,
    `<digit-star> ::= "" | <digit-star> <digit>`,
    `<digit>      ::= "1"`,
  ]

  expect lines(rules, Notation { ..bnf(), recursion: :right })[2..4] == [
    `<digit-plus> ::= <digit> | <digit> <digit-plus>`,
    `<digit-star> ::= "" | <digit> <digit-star>`,
  ]
}

test "a short count is written out" {
  expect lines([Rule("a", repeat(literal("x"), Count.between(3, 5)))], bnf()) == [
    `<a>         ::= "x" "x" "x" <a-up-to-2>`,
    `<a-up-to-2> ::= "" | "x" <a-opt>`,
    `<a-opt>     ::= "" | "x"`,
  ]
}

// This is the README's example of a notation.
fn braces(count: Count) -> Form? { :suffix("\{{count.min},{try count.max}}") }

test "a count that a notation lacks is split into those that it has" {
  xs = repeat(literal("x"), Count.between(2, 5))
  ys = repeat(literal("y"), Count.at_least(2))
  expect lines([Rule("a", sequence([xs, ys]))], Notation {
    ..notations.w3c_ebnf(),
    counted: braces,
  }) == [`a ::= "x"{2,5} "y"{2,2} "y"*`]
}

test "a helper gives way to an author's name that differs only in its spaces" {
  rules = [Rule("a", sequence([any_case("x"), rule("letterx")])), Rule("letterx", literal("1"))]
  expect lines(rules, notations.iso_ebnf()) == [
    `a          = letter x 2, letterx ;`,
    `letter x 2 = "X" | "x" ;  (* for a *)`,
    `letterx    = "1" ;`,
  ]
}

test "nested repeats don't multiply" {
  var body = literal("x")
  for _ in 0..40 { body = repeat(body, Count.exactly(3)) }
  expect lines([Rule("a", body)], bnf()).size == 40
}

test "what's repeated no times needn't be writable" {
  expect lines([Rule("a", repeat(literal("\n"), Count.exactly(0)))], bnf()) == [`<a> ::= ""`]
}

test "a separated list is one recursive helper, where there's no repeat to build it from" {
  items = separated(rule("item"), literal(","), Count.at_least(0))
  rules = [Rule("array", sequence([literal("["), items, literal("]")])), Rule("item", literal("x"))]
  expect lines(rules, bnf()) == [
    `<array>         ::= "[" <item-opt-list> "]"`,
    `<item-opt-list> ::= "" | <item-list>`,
    `<item-list>     ::= <item> | <item-list> "," <item>`,
    `<item>          ::= "x"`,
  ]

  braces = Notation {
    ..bnf(),
    optional: :around(Brackets("[", "]")),
    zero_or_more: :around(Brackets("\{", "}")),
  }

  expect lines(rules, braces)[0] == `<array> ::= "[" [<item> {"," <item>}] "]"`
}

test "a list of at most one needn't have a writable separator" {
  list = separated(literal("x"), literal("\n"), Count.exactly(1))
  expect lines([Rule("a", list)], bnf()) == [`<a> ::= "x"`]
}

test "sets and letters in either case are listed, and shared however they were built" {
  body = sequence([any_case("0xX"), chars(CharSet.range('0', '2')), chars(CharSet.of("201"))])
  expect lines([Rule("a", body)], bnf()) == [
    `<a>        ::= "0" <letter-x> <letter-x> <a-char> <a-char>`,
    `<letter-x> ::= "X" | "x"`,
    `<a-char>   ::= "0" | "1" | "2"`,
  ]
}

test "a set is refused if one of its members can't be written" {
  rules = [Rule("a", chars(CharSet.of("x").complement()))]
  expect lines(rules, bnf()) fails Unwritable { rule: "a", character: '\0' }
}

test "a shared helper is traced to each rule that needs it, by the author's names" {
  digits = one_or_more(chars(CharSet.of("01")))
  rendering = Grammar([
    Rule("a ratio", sequence([digits, literal("/"), rule("the divisor")])),
    Rule("the divisor", sequence([literal("1"), digits])),
  ]).render(bnf())

  expect rendering.rules.map(each => each.origin) == [
    :author("a ratio"),
    :helper(:repeat(Count.at_least(1)), ["a ratio", "the divisor"]),
    :helper(:chars, ["a ratio", "the divisor"]),
    :author("the divisor"),
  ]

  expect rendering.name_of("the divisor") == "the-divisor"
  expect rendering.name_of("a-ratio-plus") is none
}

test "a part that spells out a recursive helper shares it" {
  x = literal("x")
  (star, list) = (zero_or_more(x), separated(x, literal(","), Count.at_least(1)))
  left = [optional(sequence([star, x])), choice([x, sequence([list, literal(","), x])])]
  expect lines([Rule("a", sequence(left))], bnf()) == [
    `<a>      ::= <a-star> <a-list>`,
    `<a-star> ::= "" | <a-star> "x"`,
    `<a-list> ::= "x" | <a-list> "," "x"`,
  ]

  right = sequence([optional(sequence([x, star])), literal(";")])
  expect lines([Rule("a", right)], Notation { ..bnf(), recursion: :right })
    == [`<a>      ::= <a-star> ";"`, `<a-star> ::= "" | "x" <a-star>`]
}

test "a rule is its own helper, unless another rule shares that" {
  bits = chars(CharSet.of("01"))
  expect lines([Rule("bits", one_or_more(rule("bit"))), Rule("bit", bits)], bnf())
    == [`<bits> ::= <bit> | <bits> <bit>`, `<bit>  ::= "0" | "1"`]

  expect lines([Rule("bit", bits), Rule("flag", bits)], bnf())
    == [`<bit>      ::= <bit-char>`, `<bit-char> ::= "0" | "1"`, `<flag>     ::= <bit-char>`]
}
