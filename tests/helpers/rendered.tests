// Short ways to render a grammar and look at its text.
import grammars { Expr, Grammar, Rendering, Rule }
import grammars/notations { Notation }
import ./reading { Lexer, Standard }

pub fn lines(rules: [Rule], notation: Notation, width: Int = 80) -> List<Text> {
  Grammar(rules).render(notation, width).text().lines().map(line => copy line)
}

// Renders a grammar whose one rule is called `a`.
pub fn render_body(body: Expr, notation: Notation) -> Rendering {
  Grammar([Rule("a", body)]).render(notation)
}

pub fn body_lines(body: Expr, notation: Notation) -> List<Text> {
  lines([Rule("a", body)], notation)
}

// The lines that a note gets in a grammar of one rule.
pub fn note_lines(note: Str, notation: Notation, width: Int = 80) -> List<Text> {
  note_text(note, notation, width).lines().map(line => copy line)
}

// The same, with their line breaks.
pub fn note_text(note: Str, notation: Notation, width: Int) -> Text {
  bare = Grammar([Rule("a", :rule("a"))]).render(notation, width).text()
  noted = Grammar([Rule("a", :rule("a"), note)]).render(notation, width).text()
  expect noted.ends_with(bare)
  noted.trim_suffix(bare)
}

// Reads a rendering in a standard notation whose terminals are bytes.
pub fn read_back_bytes(rendering: Rendering, standard: Standard) -> List<Rule> {
  lexer = Lexer { has_bytes: true, tokens: rendering.tokens }
  reading.read_rules(rendering.text(), :standard(standard), lexer)
}
