// The work of rendering should grow in step with how deeply a rule nests. It's measured in bytes
// allocated, which don't depend on the machine.
import grammars { Expr, Grammar, Rule, literal, optional, zero_or_more }
import sim
import grammars/notations { Notation }

fn bytes_to_render(depth: Int, notation: Notation, level: fn(take Expr) -> Expr) -> Int {
  var body = literal("x")
  for _ in 0..depth { body = level(body) }
  grammar = Grammar([Rule("a", body)])
  sim.bytes_allocated(() => { _ = grammar.render(notation) })
}

// Four times the depth would take sixteen times the work if it were quadratic.
fn expect_steady_growth(notation: Notation, level: fn(take Expr) -> Expr) {
  expect bytes_to_render(128, notation, level) < 5 * bytes_to_render(32, notation, level)
}

test "repeats of brackets take work in step with their depth" {
  expect_steady_growth(notations.abnf(), inner => zero_or_more(optional(inner)))
}
