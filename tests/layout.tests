// How rules are laid out in lines.
import grammars { CharSet, Rule, chars, choice, literal, optional, rule, sequence }
import grammars/notations { Brackets, NameStyle, Notation, bnf }
import ./helpers/rendered { lines }

fn commented() -> Notation {
  Notation { ..bnf(), terminator: " ;", comment: Brackets("/* ", " */") }
}

fn long_rules() -> List<Rule> {
  long = sequence(["begin", "middle", "more", "end"].map(word => literal(word)))
  [
    Rule("block", choice([rule("digit"), long, literal("")])),
    Rule("digit", chars(CharSet.range('0', '7'))),
  ]
}

test "long rules get a line for each alternative, and single words are packed" {
  expect lines(long_rules(), commented(), 35) == [
    `<block> ::= <digit>`,
    `          | "begin" "middle" "more"`,
    `            "end"`,
    `          | "" ;`,
    `<digit> ::= "0" | "1" | "2" | "3"`,
    `          | "4" | "5" | "6" | "7" ;`,
  ]
}

test "a rule that just fits stays on its line" {
  line = `<block> ::= <digit> | "begin" "middle" "more" "end" | "" ;`
  expect lines(long_rules(), commented(), line.size)[0] == line
  expect lines(long_rules(), commented(), line.size - 1)[0] == `<block> ::= <digit>`
}

test "nothing is wrapped in a notation whose rules end with their lines" {
  expect lines(long_rules(), Notation { ..bnf(), can_wrap: false }, 10).size == 2
}

test "a helper's comment names the rules that need it" {
  body = sequence([optional(literal("x")), literal("y")])
  rules = ["a */", "b", "c", "d", "e"].map(name => Rule(name, body))
  expect lines(rules[..1], commented(), 80)[1] == `<a-opt> ::= "" | "x" ;  /* for <a> */`
  expect lines(rules, commented(), 50)[1..3]
    == [`<a-opt> ::= "" | "x" ;`, `            /* for <a>, <b>, <c> and 2 more */`]
}

test "a helper's comment stays whole, even if it runs past the width" {
  bit = chars(CharSet.of("01"))
  rules = [
    Rule("first", sequence([bit, rule("second")])),
    Rule("second", sequence([literal("x"), bit])),
  ]

  expect lines(rules, notations.bison(), 30) == [
    "first      : first_char",
    "             second ;",
    "first_char : '0' | '1' ;",
    "             /* for first, second */",
    "second     : 'x' first_char ;",
  ]
}

test "columns are counted as they're seen, and a blank alternative leaves no stray space" {
  notation = Notation {
    ..bnf(),
    names: NameStyle { open: "⟨", close: "⟩" },
    defines: "→",
    empty: "",
  }

  rules = [Rule("a", choice([sequence([rule("a"), literal("x")]), literal("")]))]
  expect lines(rules, notation, 12) == [`⟨a⟩ → ⟨a⟩`, `      "x"`, `    |`]
}
