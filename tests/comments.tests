// A comment starts and ends only where one is meant to.
import grammars { Expr, Grammar, Rule, choice, literal, sequence, zero_or_more }
import grammars/notations { Brackets, Notation, abnf, w3c_ebnf }

fn text(body: Expr, notation: Notation) -> Text {
  Grammar([Rule("a", body)]).render(notation).text()
}

fn with_comments(notation: Notation, open: Str, close: Str) -> Notation {
  Notation { ..notation, comment: Brackets(open, close) }
}

test "a bracket and an operator don't run together into a comment's bracket" {
  (twos, three) = (zero_or_more(literal("2")), literal("3"))
  first = sequence([literal("1"), choice([twos, three])])
  last = sequence([literal("1"), choice([three, twos])])
  expect text(first, with_comments(abnf(), "(* ", " *)")) == `a = "1" ( *"2" / "3")` + "\n"
  expect text(last, with_comments(w3c_ebnf(), "(* ", " *)")) == `a ::= "1" ("3" | "2"* )` + "\n"
  expect text(first, abnf()) == `a = "1" (*"2" / "3")` + "\n"
  expect text(last, w3c_ebnf()) == `a ::= "1" ("3" | "2"*)` + "\n"
}
