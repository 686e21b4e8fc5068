// Renders a grammar, reads the text back, and has the model compare the two.
import grammars { Expr, Grammar, Rendering, Rule }
import grammars/notations { Notation }
import ./dialects { notation_of }
import ./model { World }
import ./reading { Definition, Dialect, Lexer, Standard }

pub fn expect_same_strings(
  rules: [Rule],
  world: World,
  notation: Notation,
  dialect: Dialect,
  width: Int = 50,
) {
  grammar = Grammar(rules)
  rendering = grammar.render(notation, width)
  lexer = Lexer { has_bytes: notation.terminals == :utf8_bytes, tokens: rendering.tokens }
  read_back = reading.read_rules(rendering.text(), dialect, lexer)
  expect read_back.size == rendering.rules.size

  wanted = if lexer.has_bytes { world.utf8_by_rule(rules) } else { world.strings_by_rule(rules) }
  found = world.strings_by_rule(read_back)
  expect rendering.rules[0].origin == :author(rules[0].name)
  for at, written in rendering.rules {
    if written.origin is :author(name) { expect found[read_back[at].name] == wanted[name] }
  }

  expect_true_traces(rendering, reading.read_definitions(rendering.text(), dialect, lexer))
}

pub fn expect_same_in_preset(rules: [Rule], world: World, standard: Standard, width: Int = 50) {
  expect_same_strings(rules, world, notation_of(:standard(standard)), :standard(standard), width)
}

// Follows each of the author's rules through the text, to see which helpers it really needs.
fn expect_true_traces(rendering: Rendering, read_back: [Definition]) {
  var users = Map<Int, List<Text>>(), bodies = List<Expr>(), latest = ""
  for at, written in rendering.rules {
    if written.origin is :author(name) {
      add_user(name, read_back[at].mentions, rendering, read_back, edit users)
    }
  }

  // The helpers are written in the order that a reader meets them.
  expect users.keys().is_sorted()

  for at, written in rendering.rules {
    match written.origin {
      :author(name) => latest = name
      :helper(_, needed_by) => {
        expect needed_by == users[at] and needed_by[0] == latest
        expect not bodies.has(read_back[at].body)
        bodies.push(read_back[at].body)
      }
    }
  }
}

fn add_user(
  user: Str,
  mentions: [Text],
  rendering: Rendering,
  read_back: [Definition],
  edit users: Map<Int, List<Text>>,
) {
  for name in mentions {
    at = read_back.find_where(rule => rule.name == name) else panic("the reader checked that")
    if rendering.rules[at].origin is :author(_) or users.get_or_insert(at, []).has(user) {
      continue
    }

    users[at].push(user)
    add_user(user, read_back[at].mentions, rendering, read_back, edit users)
  }
}
