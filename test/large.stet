// Renders grammars far larger than real ones. Work that's quadratic in their size would take hours.
import grammars {
  CharSet, Count, Grammar, Rule, any_case, chars, choice, literal, optional, repeat, rule,
  separated, sequence,
}
import grammars/notations { Code, Notation }

const many = 100_000

data WrongCount { what: Text, expected: Int, found: Int }

// Renders some rules, and checks how often a piece of text comes out.
fn check(what: Str, rules: [Rule], notation: Notation, piece: Str, expected: Int) {
  start = Clock.monotonic()
  found = Grammar(rules).render(notation).text().count(piece)
  if found != expected { fail WrongCount { what, expected, found } }
  Console.print("{what}: {Clock.monotonic() - start}")
}

// Each rule leads to the next, and all of them share the helpers for a number.
fn chain() -> List<Rule> {
  number = repeat(chars(CharSet.range('0', '9')), Count.between(2, 20))
  List.filled_by(many, at => {
    list = separated(rule("r{(at + 1) % many}"), literal(","), Count.at_least(0))
    Rule("r{at}", sequence([any_case("k{at}"), literal("@"), list, number]))
  })
}

fn main() {
  bnf = notations.bnf()
  presets = [
    bnf,
    notations.abnf(),
    notations.iso_ebnf(),
    notations.w3c_ebnf(),
    notations.ixml(),
    notations.bison(),
  ]
  for notation in presets { check("a chain of rules", chain(), notation, "@", many) }

  options = sequence(List.filled_by(many, at => optional(literal("{at}"))))
  check("helpers that want one name", [Rule("a", options)], bnf, "::=", many + 1)

  words = choice(List.filled_by(many, at => literal("{at}")))
  check("a long choice", [Rule("a", words)], bnf, "|", many - 1)

  text = literal("a\"b'".repeat(250_000))
  check("a long literal", [Rule("a", text)], notations.abnf(), "%x61.22.62", 250_000)

  var coded = copy bnf
  coded.literals.code = Code { before: "#x" }
  check("all of Unicode, listed", [Rule("a", chars(CharSet.all()))], coded, "| ", 1_112_063)

  var deep = literal("x")
  for _ in 0..10_000 { deep = optional(sequence([literal("<"), deep])) }
  check("deep nesting in helpers", [Rule("a", deep)], bnf, "::=", 10_000)
  check("deep nesting in brackets", [Rule("a", deep)], notations.w3c_ebnf(), ")?", 10_000)
}
