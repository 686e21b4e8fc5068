// Renders grammars far larger than real ones. Work that's quadratic in their size would take hours.
import grammars {
  CharSet, Count, Grammar, Rule, any_case, chars, choice, literal, optional, repeat, rule,
  separated, sequence, zero_or_more,
}
import grammars/notations { Code, Notation }

const many = 100_000

data WrongCount { what: Text, expected: Int, found: Int }

// Renders some rules, and checks how often a piece of text comes out.
fn check(what: Str, rules: [Rule], notation: Notation, piece: Str, expected: Int) {
  start = Clock.monotonic()
  found = Grammar(rules).render(notation).text().count(piece)
  if found != expected { fail WrongCount { what, expected, found } }
  Console.print("{what}: {Clock.monotonic() - start}")
}

// Each rule leads to the next, and all of them share the helpers for a number.
fn chain() -> List<Rule> {
  number = repeat(chars(CharSet.range('0', '9')), Count.between(2, 20))
  List.filled_by(many, at => {
    list = separated(rule("r{(at + 1) % many}"), literal(","), Count.at_least(0))
    Rule("r{at}", sequence([any_case("k{at}"), literal("@"), list, number]))
  })
}

fn check_bytes() {
  bison = notations.bison_bytes()
  any_but_quote = chars(CharSet.of(`"`).complement())
  strings = List.filled_by(many, at => {
    Rule("r{at}", sequence([literal("€"), zero_or_more(any_but_quote), rule("r{(at + 1) % many}")]))
  })

  check("rules that share most of Unicode", strings, bison, `'\xE2' '\x82' '\xAC'`, many)

  ranges = List.filled_by(many, at => {
    Rule("r{at}", chars(CharSet.range(astral(at), astral(3 * at + 5000))))
  })

  check("rules that each have a range", ranges, bison, "\nr1 ", 1)

  scattered = CharSet.of(Text.from_chars(List.filled_by(0x80000, at => astral(2 * at))))
  check("every other character", [Rule("a", chars(scattered))], bison, "a_byte", 0x4000 + 1)

  text = literal("é€😀\0".repeat(250_000))
  check("a long literal in bytes", [Rule("a", text)], bison, "NUL", 250_000)

  most = repeat(any_but_quote, Count.at_most(Int.max_value()))
  check("the largest count of a set", [Rule("a", most)], bison, "NUL", 1)
}

fn check_notes() {
  bison = notations.bison()
  noted = chain().map(each => Rule { ..each, note: "A long note on {each.name}. ".repeat(5) + "%" })
  check("a note on each rule", noted, bison, "% */\nr", many)

  x = literal("x")
  check("a long note", [Rule("a", x, note: "word ".repeat(1_500_000))], bison, "/*", many)
  check("a long word", [Rule("a", x, note: "é*".repeat(1_000_000))], bison, "/*", 1)
  check(
    "a note of brackets",
    [Rule("a", x, note: "}".repeat(500_000))],
    notations.ixml(),
    "7D",
    500_000,
  )

  // Each line keeps to ISO 14977 but the last, so all of them are filled twice.
  quoted = [Rule("a", x, note: "“café” ".repeat(1_000_000) + "it’s")]
  check("a long note with a lone quote", quoted, notations.iso_ebnf(), "`cafe`", 1_000_000)

  // This is every character beyond ASCII. None may be left as it is.
  beyond = Text.from_chars(List.filled_by(0x110000 - 0x80, at => Char.of(u32(at + 0x80)) else 'a'))
  grammar = Grammar([Rule("a", x, note: beyond)])
  for notation in [notations.abnf(), notations.iso_ebnf()] {
    text = grammar.render(notation).text()
    found = text.bytes.count(byte => byte is not ' '..='~' | '\n')
    if found > 0 {
      fail WrongCount { what: "bytes that aren't printable", expected: 0, found }
    }
  }
}

fn astral(offset: Int) -> Char { Char(u32(0x10000 + offset)) }

fn main() {
  bnf = notations.bnf()
  presets = [
    bnf,
    notations.abnf(),
    notations.iso_ebnf(),
    notations.w3c_ebnf(),
    notations.ixml(),
    notations.bison(),
    notations.abnf_bytes(),
    notations.bison_bytes(),
  ]
  for notation in presets { check("a chain of rules", chain(), notation, "@", many) }

  options = sequence(List.filled_by(many, at => optional(literal("{at}"))))
  check("helpers that want one name", [Rule("a", options)], bnf, "::=", many + 1)

  words = choice(List.filled_by(many, at => literal("{at}")))
  check("a long choice", [Rule("a", words)], bnf, "|", many - 1)

  text = literal("a\"b'".repeat(250_000))
  check("a long literal", [Rule("a", text)], notations.abnf(), "%x61.22.62", 250_000)

  var coded = copy bnf
  coded.literals.code = Code { before: "#x" }
  check("all of Unicode, listed", [Rule("a", chars(CharSet.all()))], coded, "| ", 1_112_063)

  var deep = literal("x")
  for _ in 0..10_000 { deep = optional(sequence([literal("<"), deep])) }
  check("deep nesting in helpers", [Rule("a", deep)], bnf, "::=", 10_000)
  check("deep nesting in brackets", [Rule("a", deep)], notations.w3c_ebnf(), ")?", 10_000)

  check_bytes()
  check_notes()
}
