// A helper's purpose has to be true of the strings that the helper describes.
import grammars {
  CharSet, Count, Expr, Grammar, Purpose, Rule, any_case, chars, choice, literal, repeat, rule,
  separated, sequence,
}
import grammars/notations { Notation, Side }
import ./helpers/dialects { notation_of, preset_dialects }
import ./helpers/inputs { counts_up_to }
import ./helpers/model { World }
import ./helpers/reading { Dialect, Extras }

// What a helper for this purpose may describe, in a repeat of 0s or a list of them with commas.
fn meanings(purpose: Purpose, is_list: Bool) -> List<Expr> {
  match purpose {
    :repeat(count) if is_list => [repeat(literal("0"), count), repeat(literal(",0"), count)]
    :repeat(count) => [repeat(literal("0"), count)]
    :list(count) if is_list => [separated(literal("0"), literal(","), count)]
    :group if is_list => [literal(",0")]
    else => []
  }
}

// The notation has to have brackets if it has operators, or else any operand could be a group.
fn expect_true_purposes(count: Count, is_list: Bool, notation: Notation, dialect: Dialect) {
  zeros = if is_list {
    separated(literal("0"), literal(","), count)
  } else {
    repeat(literal("0"), count)
  }

  // With something after it, the rule doesn't take the outermost helper's place.
  rendering = Grammar([Rule("a", sequence([zeros, literal(";")]))]).render(notation)
  read_back = reading.read_rules(rendering.text(), dialect)
  world = World { alphabet: ['0', ','], max_size: 2 * (count.max else count.min) + 4 }
  found = world.strings_by_rule(read_back)
  for at, written in rendering.rules {
    :helper(purpose, _) = written.origin else continue
    wanted = meanings(purpose, is_list).map(body => world.strings_by_rule([Rule("a", body)])["a"])
    expect wanted.has(found[read_back[at].name])
  }
}

test "in the standard notations, a helper has the count that its purpose gives" {
  is_list = each(false, true)
  for count in counts_up_to(11) {
    for dialect in preset_dialects() {
      expect_true_purposes(count, is_list, notation_of(dialect), dialect)
    }
  }
}

type Few = Int where 0 <= it <= 20

test "with any mix of operators, a helper has the count that its purpose gives" (
  min: Few,
  more: Few?,
  is_list: Bool,
  operators: Extras,
  side: Side,
) {
  extras = Extras { ..operators, has_groups: true }
  count = Count { min, max: more.map(extra => min + extra) }
  notation = Notation { ..notation_of(:bnf(extras)), recursion: side }
  expect_true_purposes(count, is_list, notation, :bnf(extras))
}

// The name and purpose of each helper that BNF needs for an expression, in reading order.
fn helpers(expr: Expr) -> List<(Text, Purpose)> {
  rules = [Rule("a", sequence([expr, literal(";")])), Rule("x", literal("0"))]
  Grammar(rules).render(notations.bnf()).rules.filter_map(written => {
    :helper(purpose, _) = written.origin else return none
    (copy written.name, purpose)
  })
}

test "each kind of helper has its purpose, and is named for it" {
  x = rule("x")
  expect helpers(choice([x, literal("1")])) == [("a-group", :group)]
  expect helpers(chars(CharSet.of("01"))) == [("a-char", :chars)]
  expect helpers(any_case("Q")) == [("letter-q", :any_case('q'))]
  expect helpers(chars(CharSet.empty())) == [("nothing", :nothing)]
  expect helpers(repeat(x, Count.exactly(9))) == [("x-times-9", :repeat(Count.exactly(9)))]
  expect helpers(repeat(x, Count.at_most(9)))[0] == ("x-up-to-9", :repeat(Count.at_most(9)))
  expect helpers(separated(x, literal(","), Count.at_least(0)))
    == [("x-opt-list", :list(Count.at_least(0))), ("x-list", :list(Count.at_least(1)))]
}

test "a shared helper has the name and the purpose that it was first made for" {
  (either, bit) = (choice([literal("0"), literal("1")]), chars(CharSet.of("01")))
  as_group = Grammar([Rule("a", sequence([either, bit]))]).render(notations.bnf())
  expect as_group.text().lines() == ["<a>       ::= <a-group> <a-group>", `<a-group> ::= "0" | "1"`]
  expect as_group.rules[1].origin == :helper(:group, ["a"])

  as_set = Grammar([Rule("a", sequence([bit, either]))]).render(notations.bnf())
  expect as_set.text().lines() == ["<a>      ::= <a-char> <a-char>", `<a-char> ::= "0" | "1"`]
  expect as_set.rules[1].origin == :helper(:chars, ["a"])
}
