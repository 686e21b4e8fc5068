// A repeat or a list has to allow just the numbers of items that its count does.
import grammars { Count, Expr, Rule }
import grammars/notations { Notation, Side }
import ./helpers/comparing { expect_same_in_preset, expect_same_strings }
import ./helpers/dialects { notation_of, preset_dialects }
import ./helpers/inputs { counts_up_to }
import ./helpers/model { World }
import ./helpers/reading { Dialect, Extras, Standard }
import ./helpers/rendered { render_body }

type Few = Int where 0 <= it <= 40

test "a count allows the same numbers of repeats" (min: Few, more: Few?, extras: Extras) {
  count = Count { min, max: more.map(extra => min + extra) }
  rules = [Rule("a", :repeat(:literal("x"), count))]
  expect_same_strings(
    rules,
    World { alphabet: ['x'], max_size: 85 },
    notation_of(:bnf(extras)),
    :bnf(extras),
  )
}

type Couple = Int where 0 <= it <= 3

test "a list has the same numbers of items" (
  min: Couple,
  more: Couple?,
  extras: Extras,
  side: Side,
) {
  count = Count { min, max: more.map(extra => min + extra) }
  rules = [Rule("a", :separated(:choice([:literal("x"), :literal("y")]), :literal(","), count))]
  notation = Notation { ..notation_of(:bnf(extras)), recursion: side }
  expect_same_strings(
    rules,
    World { alphabet: ['x', 'y', ','], max_size: 13 },
    notation,
    :bnf(extras),
  )
}

test "each standard notation allows the same numbers of repeats" {
  standard = each(Standard.all)
  world = World { alphabet: ['0'], max_size: 26 }
  for count in counts_up_to(12) {
    rules = [Rule("a", :repeat(:literal("0"), count))]
    expect_same_in_preset(rules, world, standard)
  }
}

test "each standard notation allows the same numbers of items in a list" {
  standard = each(Standard.all)
  world = World { alphabet: ['0', ','], max_size: 27 }
  for count in counts_up_to(12) {
    rules = [Rule("a", :separated(:literal("0"), :literal(","), count))]
    expect_same_in_preset(rules, world, standard)
  }
}

// The fewest and the most 0s that a rule describes. It has to describe each number between them.
fn span(expr: Expr, rules: Map<Text, Expr>, edit known: Map<Text, Count>) -> Count {
  match expr {
    :literal(text) | :any_case(text) => Count.exactly(text.size)
    :rule(name) => {
      if not known.has(name) { known[name] = rule_span(name, rules, edit known) }
      known[name]
    }
    :sequence(parts) => {
      spans = parts.map(part => span(part, rules, edit known))
      if spans.any(each => each.max is none) { return Count.at_least(spans.sum(each => each.min)) }
      Count.between(spans.sum(each => each.min), spans.sum(each => each.max else 0))
    }
    :choice(alternatives) => {
      spans = alternatives.map(each => span(each, rules, edit known))
      for at in 1..spans.size { expect spans[at - 1].max == spans[at].min - 1 }
      Count { min: spans[0].min, max: spans[spans.size - 1].max }
    }
    :repeat(item, count) => {
      one = span(item, rules, edit known)
      if count == Count.exactly(1) { return one }
      expect one.min == 1
      if count == Count.at_most(1) { return Count { min: 0, max: one.max } }
      expect one.max == 1
      count
    }
    else => panic("a repeat of 0s needs nothing else")
  }
}

// The only recursive rules that are expected are those for `"0"*` and `"0"+`.
fn rule_span(name: Str, rules: Map<Text, Expr>, edit known: Map<Text, Count>) -> Count {
  (body, zero) = (rules[name], Expr.literal("0"))
  longer = Expr.sequence([:rule(name), zero])
  if body == :choice([:sequence([:sequence([])]), longer]) { return Count.at_least(0) }
  if body == :choice([:sequence([zero]), longer]) { return Count.at_least(1) }
  span(body, rules, edit known)
}

fn expect_exact_in_few_rules(count: Count, dialect: Dialect) {
  text = render_body(:repeat(:literal("0"), count), notation_of(dialect)).text()
  read_back = reading.read_rules(text, dialect)
  expect read_back.size < 250

  var known = Map<Text, Count>()
  rules = Map.of(read_back, rule => (copy rule.name, copy rule.body))
  expect span(:rule("a"), rules, edit known) == count
}

test "a huge count takes few helpers, and is exact" {
  count = each(
    Count.exactly(1_000_000),
    Count.at_most(Int.max_value()),
    Count.between(123_456_789, 987_654_321_012),
    Count.between(255, 256),
    Count.at_least(1_000_000),
    Count.at_least(Int.max_value()),
  )

  for dialect in preset_dialects() { expect_exact_in_few_rules(count, dialect) }
}

test "a count of any size is exact in each standard notation" (min: u32, more: u32?) {
  count = Count { min, max: more.map(extra => Int(min) + extra) }
  for standard in Standard.all { expect_exact_in_few_rules(count, :standard(standard)) }
}
