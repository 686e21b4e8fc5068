// A notation's own marks may be words, and a reader mustn't be able to take a rule for one.
import grammars {
  CharSet, Count, Grammar, Rule, any_case, chars, choice, literal, one_or_more, optional, rule,
  separated, sequence, zero_or_more,
}
import grammars/notations { Brackets, Class, Form, ListForm, NameStyle, Notation, Quote, Terminals }

type Shape = prefix | suffix | around

// Each mark is a different word, in whatever brackets a name has.
fn wordy(names: NameStyle, shape: Shape) -> Notation {
  Notation {
    ..notations.bnf(),
    names,
    defines: spelled("is", names),
    terminator: " {spelled("stop", names)}",
    choice_mark: spelled("or", names),
    sequence_mark: " {spelled("then", names)}",
    empty: spelled("empty", names),
    group: brackets("group", names),
    comment: brackets("note", names),
    optional: form("maybe", shape, names),
    zero_or_more: form("any", shape, names),
    one_or_more: form("some", shape, names),
    list_of_zero_or_more: list_form("list", names),
    list_of_one_or_more: list_form("series", names),
    class: Class {
      brackets: brackets("set", names),
      negated: brackets("but", names),
      separator: " {spelled("also", names)} ",
      dash: " {spelled("to", names)} ",
      quote: Quote { open: `"`, close: `"` },
    },
  }
}

fn spelled(word: Str, names: NameStyle) -> Text { "{names.open}{word}{names.close}" }

fn brackets(word: Str, names: NameStyle) -> Brackets {
  Brackets("{spelled(word, names)} ", " {spelled("end{word}", names)}")
}

fn form(word: Str, shape: Shape, names: NameStyle) -> Form {
  match shape {
    :prefix => :prefix("{spelled(word, names)} ")
    :suffix => :suffix(" {spelled(word, names)}")
    :around => :around(brackets(word, names))
  }
}

fn list_form(word: Str, names: NameStyle) -> ListForm {
  ends = brackets(word, names)
  ListForm { before: ends.open, between: " {spelled("in{word}", names)} ", after: ends.close }
}

// The words that a notation writes for itself, in a grammar that has each construct.
fn own_words(notation: Notation) -> Set<Text> {
  x = literal("x")
  body = sequence([
    choice([x, literal("")]),
    optional(x),
    zero_or_more(x),
    one_or_more(x),
    separated(x, x, Count.at_least(0)),
    separated(x, x, Count.at_least(1)),
    any_case("x"),
    chars(CharSet.of("abcx")),
    chars(CharSet.of("x").complement()),
    // This needs a helper, which has a comment.
    choice([]),
  ])

  rendering = Grammar([Rule("a", body)]).render(notation)
  names = rendering.rules.map(written => spelled(written.name, notation.names))
  words = rendering.text().words().map(word => copy word)

  // A comment's own "for" can't be taken for a rule.
  Set.of(words.filter(word => not names.has(word) and not word.starts_with(`"`) and word != "for"))
}

test "no rule is written as one of the notation's own words" {
  names = each(NameStyle {}, NameStyle { open: "<", close: ">" }, NameStyle { ignores_case: true })
  var notation = wordy(names, each(Shape.all))
  taken = own_words(notation)

  // A word still has its meaning over bytes, even if it's never written there.
  notation.terminals = each(Terminals.all)
  wanted = taken.keys().flat_map(word => [copy word, word.upper_ascii()])
  for written in Grammar(wanted.map(name => Rule(name, rule(name)))).render(notation).rules {
    seen = if names.ignores_case { written.name.lower_ascii() } else { copy written.name }
    expect not taken.has(spelled(seen, names))
  }
}

test "a mark that only has a word in it takes no name" {
  notation = each(notations.iso_ebnf(), notations.bison())
  expect Grammar([Rule("empty", literal(""))]).render(notation).name_of("empty") == "empty"
}

// Its ranges are written `"a" to "z"`.
fn with_wordy_ranges(negated: Brackets? = none) -> Notation {
  quote = Quote { open: `"`, close: `"` }
  class = Class { brackets: Brackets("", ""), negated, separator: none, dash: " to ", quote }
  Notation { ..notations.w3c_ebnf(), class }
}

test "a rule isn't named like a part of a class" {
  body = sequence([literal("a"), rule("to"), literal("z")])
  ranged = Grammar([Rule("a", body), Rule("to", literal("-"))])
  expect ranged.render(with_wordy_ranges()).text().lines()
    == [`a    ::= "a" to_2 "z"`, `to_2 ::= "-"`]

  negated = Grammar([Rule("not", literal("!"))])
  expect negated.render(with_wordy_ranges(Brackets("not ", ""))).name_of("not") == "not_2"
  expect negated.render(with_wordy_ranges()).name_of("not") == "not"

  expect ranged.render(notations.w3c_ebnf()).name_of("to") == "to"
  expect negated.render(notations.w3c_ebnf()).name_of("not") == "not"
}
