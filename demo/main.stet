// Prints one grammar for a specification, a manual and a parser generator. It describes lists of
// colors, such as `[#FF8000,RGB(0,128,255),none]`.
import grammars {
  CharSet, Count, Grammar, Rule, any_case, chars, choice, literal, repeat, rule, separated,
  sequence,
}
import grammars/notations

fn palette_grammar() -> Grammar {
  digits = CharSet.range('0', '9')
  colors = separated(rule("color"), literal(","), Count.at_least(0))
  levels = separated(rule("level"), literal(","), Count.exactly(3))
  Grammar([
    Rule("palette", sequence([literal("["), colors, literal("]")])),
    Rule("color", choice([rule("hex color"), rule("rgb color"), literal("none")])),
    Rule("hex color", sequence([literal("#"), repeat(rule("hex digit"), Count.exactly(6))])),
    Rule("rgb color", sequence([any_case("rgb("), levels, literal(")")])),
    Rule("level", repeat(chars(digits), Count.between(1, 3))),
    Rule("hex digit", chars(digits.union(CharSet.range('A', 'F')))),
  ])
}

fn main() {
  grammar = palette_grammar()
  Console.print("ABNF, for the specification:\n\n{grammar.render(notations.abnf()).text()}")
  Console.print("EBNF, for the manual:\n\n{grammar.render(notations.w3c_ebnf()).text()}")

  parser = grammar.render(notations.bison())
  Console.print("Bison, for the parser:\n\n{parser.text()}")
  for written in parser.rules {
    if written.origin is :helper(_, needed_by) {
      Console.print("{written.name} was invented for {needed_by.join(" and ")}")
    }
  }
}
