// What an author's rules are made of.

import ./char_sets { CharSet }
import ./counts { Count }

// A set of strings. The functions in grammars.stet build each case.
pub type Expr =
  | literal(Text)
  | any_case(Text)
  | chars(CharSet)
  | rule(Text)
  | sequence(List<Expr>)
  | choice(List<Expr>)
  | repeat(item: Expr, count: Count)
  | separated(item: Expr, separator: Expr, count: Count)

// Any text can be a name, since it's adapted to each notation.
pub data Rule {
  name: Text,
  body: Expr,
  // It's written above the rule, in a notation that has comments.
  note: Text = "",
}

pub fn Rule.new(take name: Text, take body: Expr, take note: Text = "") -> Rule {
  Rule { name, body, note }
}

pub spec fn Expr.refers_to(self, name: Str) -> Bool {
  match self {
    :literal(_) | :any_case(_) | :chars(_) => false
    :rule(other) => other == name
    :sequence(parts) | :choice(parts) => any part in parts { part.refers_to(name) }
    :repeat(item, _) => item.refers_to(name)
    :separated(item, separator, _) => item.refers_to(name) or separator.refers_to(name)
  }
}

// Adds the name of each rule that this refers to, from left to right.
internal fn Expr.add_mentions(self, edit names: List<Text>) {
  claim every name: Text {
    names.has(name) == ((old names).has(name) or @refers_to(name))
  }

  match self {
    :literal(_) | :any_case(_) | :chars(_) => {}
    :rule(name) => names.push(name)
    :sequence(parts) | :choice(parts) => for part in parts { part.add_mentions(edit names) }
    :repeat(item, _) => item.add_mentions(edit names)
    :separated(item, separator, _) => {
      item.add_mentions(edit names)
      separator.add_mentions(edit names)
    }
  }
}
