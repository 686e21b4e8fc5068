// The work of rendering should grow in step with how deeply a rule nests. It's measured in bytes
// allocated, which don't depend on the machine.
import grammars {
  Count, Expr, Grammar, Rule, choice, literal, optional, repeat, separated, sequence, zero_or_more,
}
import sim
import grammars/notations { Notation }
import ./helpers/dialects { notation_of, preset_dialects }
import ./helpers/reading { Extras }

fn bytes_to_render(depth: Int, notation: Notation, level: fn(take Expr) -> Expr) -> Int {
  var body = literal("x")
  for _ in 0..depth { body = level(body) }
  grammar = Grammar([Rule("a", body)])
  sim.bytes_allocated(() => { _ = grammar.render(notation) })
}

// Four times the depth would take sixteen times the work if it were quadratic.
fn expect_steady_growth(notation: Notation, level: fn(take Expr) -> Expr) {
  expect bytes_to_render(128, notation, level) < 5 * bytes_to_render(32, notation, level)
}

test "repeats of brackets take work in step with their depth" {
  expect_steady_growth(notations.abnf(), inner => zero_or_more(optional(inner)))
}

// The places where one expression can be inside another.
type Place =
  | in_sequence
  | before_empty
  | in_choice
  | repeated(Count)
  | as_item(Count)
  | as_separator(Count)

fn Place.around(self, take inner: Expr) -> Expr {
  match self {
    :in_sequence => sequence([literal("<"), inner])
    :before_empty => sequence([inner, literal("")])
    :in_choice => choice([inner, literal("y")])
    :repeated(count) => repeat(inner, count)
    :as_item(count) => separated(inner, literal(","), count)
    :as_separator(count) => separated(literal("y"), inner, count)
  }
}

fn places() -> List<Place> {
  var found: List<Place> = [:in_sequence, :before_empty, :in_choice]
  for count in [Count.at_most(1), Count.at_least(0), Count.at_least(1), Count.between(2, 3)] {
    found.extend([:repeated(count), :as_item(count), :as_separator(count)])
  }

  found
}

// Each level ends in an option, so that it's nested in the text too. Levels that merge into one
// sequence or choice are moved once for each level, as the README's limits say.
fn expect_steady_in_each_place(first: Place, notation: Notation) {
  for second in places() {
    expect_steady_growth(notation, inner => optional(second.around(first.around(inner))))
  }
}

test "in the standard notations, any nesting takes work in step with its depth" {
  first = each(places())
  for dialect in preset_dialects() { expect_steady_in_each_place(first, notation_of(dialect)) }
}

test "with any mix of features, nesting takes work in step with its depth" (
  extras: Extras,
  at: u8,
) {
  all = places()
  expect_steady_in_each_place(all[at % all.size], notation_of(:bnf(extras)))
}
