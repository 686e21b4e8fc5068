test "a grammar has to define each name once" {
  x = literal("x")
  expect Grammar([]) fails :no_rules
  expect Grammar([Rule("a", x), Rule("b", x), Rule("a", x)]) fails :defined_twice("a")
  expect Grammar([Rule("a", x), Rule("A", x)]) succeeds
}

test "an undefined name is found wherever it is" {
  x = literal("x")
  body = each(
    rule("b"),
    sequence([x, choice([x, rule("b")])]),
    repeat(rule("b"), Count.exactly(0)),
    separated(rule("b"), x, Count.at_least(1)),
    separated(x, rule("b"), Count.at_least(1)),
  )

  expect Grammar([Rule("a", body)]) fails :undefined("b", "a")
}

test "a failure names the rules" {
  expect "{GrammarError.no_rules}" == "a grammar needs at least one rule"
  expect "{GrammarError.defined_twice("a")}" == `the rule "a" is defined twice`
  expect "{GrammarError.undefined("b", "a")}" == `the rule "a" uses "b", which isn't defined`
}

test "rules are read from the top down, and unused ones come last" {
  grammar = Grammar([
    Rule("sum", sequence([rule("product"), rule("sign"), rule("sum")])),
    Rule("unused", rule("sign")),
    Rule("sign", literal("+")),
    Rule("digit", literal("1")),
    Rule("product", one_or_more(rule("digit"))),
  ])

  expect grammar.rules.map(each => each.name) == ["sum", "product", "digit", "sign", "unused"]
}
