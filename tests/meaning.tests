// Every rendering has to describe the same strings as the grammar that it came from.
import grammars { CharSet, Count, Expr, Grammar, Rule, Unwritable }
import random
import grammars/notations { Notation, Side }
import ./helpers/comparing { expect_same_in_preset, expect_same_strings }
import ./helpers/dialects { notation_of, preset_dialects, with_all_byte_tokens }
import ./helpers/inputs { Dice, awkward_names, counts_up_to, printable }
import ./helpers/matching { as_char_set }
import ./helpers/model { World }
import ./helpers/reading { Dialect, Extras, Standard }
import ./helpers/rendered { note_text, render_body }

fn expect_same_for_drawn_rules(seed: u64, chars: Str, notation: Notation, dialect: Dialect) {
  var dice = Dice(seed, chars, can_negate: notation.class is not none)
  rules = dice.rules()
  expect_same_strings(rules, World { alphabet: dice.alphabet, max_size: 4 }, notation, dialect)
}

test "a notation with any mix of features keeps the meaning" (
  seed: u64,
  extras: Extras,
  side: Side,
) {
  chars = if extras.has_codes or extras.class != :lacking {
    printable + "\n\té"
  } else {
    printable + "é"
  }

  expect_same_for_drawn_rules(
    seed,
    chars,
    Notation { ..notation_of(:bnf(extras)), recursion: side },
    :bnf(extras),
  )
}

test "a notation with tokens keeps the meaning" (seed: u64, extras: Extras) {
  expect_same_for_drawn_rules(
    seed,
    "\0\t\n,é\u{80}",
    with_all_byte_tokens(notation_of(:bnf(extras))),
    :bnf(extras),
  )
}

// The strings have a lead byte and a continuation byte, which may or may not make a character.
fn expect_utf8_for_drawn_rules(seed: u64, notation: Notation, dialect: Dialect) {
  var rng = random.new(seed)
  ascii = "\0\t\"',-]\u{7f}"[rng.below(8)]
  lead = u8([0xc1, 0xc2, 0xc3, 0xdf, 0xe0, 0xe1, 0xed, 0xef, 0xf0, 0xf4, 0xf5][rng.below(11)])
  tail = u8([0x80, 0x8f, 0x90, 0x9f, 0xa0, 0xbf][rng.below(6)])
  (other, _) = [lead, tail, tail, tail].decode_char(0) else ('€', 3)

  var dice = Dice(seed, "{Char(ascii)}{other}", can_negate: true)
  world = World { alphabet: ['a', 'A', Char(ascii), Char(lead), Char(tail)], max_size: 5 }
  expect_same_strings(dice.rules(), world, notation, dialect)
}

test "the presets over bytes match just the UTF-8 of each rule's strings" (seed: u64) {
  expect_utf8_for_drawn_rules(seed, notations.bison_bytes(), :standard(:bison))
  expect_utf8_for_drawn_rules(seed, notations.abnf_bytes(), :standard(:abnf))
}

test "the other standards can be over bytes too" (seed: u64) {
  standard = [Standard.abnf_7405, :iso, :w3c, :ixml][Int(seed % 4)]
  notation = notation_of(:standard(standard), :utf8_bytes)
  expect_utf8_for_drawn_rules(seed, notation, :standard(standard))
}

test "a byte notation with any mix of features matches just the UTF-8" (
  seed: u64,
  extras: Extras,
  side: Side,
) {
  notation = Notation {
    ..with_all_byte_tokens(notation_of(:bnf(extras))),
    terminals: :utf8_bytes,
    recursion: side,
  }

  expect_utf8_for_drawn_rules(seed, notation, :bnf(extras))
}

fn expect_same_in_each_standard(seed: u64) {
  for standard in Standard.all {
    chars = printable + if standard == :bison { "\n\t\u{1}" } else { "\n\té" }
    expect_same_for_drawn_rules(seed, chars, notation_of(:standard(standard)), :standard(standard))
  }
}

test "each standard notation keeps the meaning" (seed: u64) { expect_same_in_each_standard(seed) }

test "a note keeps the meaning, and only adds lines above its own rule" (seed: u64) {
  var dice = Dice(seed, printable, can_negate: false)
  plain = dice.rules()
  rules = plain.map(rule => Rule { ..rule, note: dice.note() })
  width = dice.rng.below(40)
  world = World { alphabet: dice.alphabet, max_size: 3 }
  for standard in Standard.all {
    notation = notation_of(:standard(standard))
    expect_same_strings(rules, world, notation, :standard(standard), width)

    var expected = Grammar(plain).render(notation, width)
    for edit written in expected.rules {
      :author(name) = written.origin else continue
      own = rules.first_where(rule => rule.name == name) else panic("it's the author's")
      written.text = note_text(own.note, notation, width) + written.text
    }

    expect Grammar(rules).render(notation, width) == expected
  }
}

test "a drawn grammar that spells out a recursive helper shares it" {
  expect_same_in_each_standard(25_769_803_781)
}

test "no rule takes a name that the notation has for its own use, in any case" {
  standard = each(Standard.all)
  world = World { alphabet: ['0'], max_size: 4 }
  for word in reading.abnf_core_rules + ["error"] {
    for name in ["{word}!", word, word.upper_ascii(), word[..1].upper_ascii() + word[1..]] {
      rules = [Rule("a", :sequence([:rule(name), :rule(name)])), Rule(name, :literal("0"))]
      expect_same_in_preset(rules, world, standard)
    }
  }
}

test "any names can be read in each standard notation, at any width" (
  names: Set<Text>,
  width: Int,
) {
  all = names.keys() + awkward_names.filter(name => not names.has(name))

  // Each rule has its own literal, and refers to the next.
  rules = List.filled_by(all.size, at => {
    next = Expr.repeat(:rule(all[(at + 1) % all.size]), Count.at_most(1))
    Rule(all[at], :sequence([:literal(at.to_radix(2, 0)), next]))
  })

  for standard in Standard.all {
    expect_same_in_preset(rules, World { alphabet: ['0', '1'], max_size: 12 }, standard, width)
  }
}

fn expect_same_members(set: CharSet, standard: Standard) {
  grammar = Grammar([Rule("a", :chars(set))])
  if standard == :bison and not set.without(CharSet.range('\u{1}', '\u{7f}')).is_empty() {
    expect grammar.render(notation_of(:standard(standard))) fails Unwritable { .. }
    return
  }

  text = grammar.render(notation_of(:standard(standard))).text()
  expect as_char_set(reading.read_rules(text, :standard(standard))[0].body) == set
}

test "each ASCII character can be in a set, at either end of a range, or left out" {
  standard = each(Standard.all)
  for code in 2..128 {
    c = Char(u8(code))
    expect_same_members(CharSet.of("{c}"), standard)
    expect_same_members(CharSet.of("\t{c}x"), standard)
    expect_same_members(CharSet.range('\u{1}', c), standard)
    expect_same_members(CharSet.range(c, '\u{7f}'), standard)
    expect_same_members(CharSet.of("{c}").complement(), standard)
  }
}

test "sets reach the ends of Unicode, and cross the surrogates" {
  standard = each(Standard.all)
  ends = "\0a\u{80}\u{d7ff}\u{e000}\u{fffe}\u{10000}\u{10ffff}".char_list()
  for at, first in ends {
    for last in ends[at..] { expect_same_members(CharSet.range(first, last), standard) }
  }
}

test "each ASCII character can be in a literal, which keeps its case" {
  standard = each(Standard.all)
  for code in 1..128 {
    c = Char(u8(code))
    text = "{c}n{c}"
    rules = [Rule("exact", :literal(text)), Rule("either", :any_case(text))]
    alphabet = Set.of([c.lower_ascii(), c.upper_ascii(), 'n', 'N']).keys()
    expect_same_in_preset(rules, World { alphabet, max_size: 4 }, standard)
  }
}

type Few = Int where 0 <= it <= 40

test "a count allows the same numbers of repeats" (min: Few, more: Few?, extras: Extras) {
  count = Count { min, max: more.map(extra => min + extra) }
  rules = [Rule("a", :repeat(:literal("x"), count))]
  expect_same_strings(
    rules,
    World { alphabet: ['x'], max_size: 85 },
    notation_of(:bnf(extras)),
    :bnf(extras),
  )
}

type Couple = Int where 0 <= it <= 3

test "a list has the same numbers of items" (
  min: Couple,
  more: Couple?,
  extras: Extras,
  side: Side,
) {
  count = Count { min, max: more.map(extra => min + extra) }
  rules = [Rule("a", :separated(:choice([:literal("x"), :literal("y")]), :literal(","), count))]
  notation = Notation { ..notation_of(:bnf(extras)), recursion: side }
  expect_same_strings(
    rules,
    World { alphabet: ['x', 'y', ','], max_size: 13 },
    notation,
    :bnf(extras),
  )
}

test "each standard notation allows the same numbers of repeats" {
  standard = each(Standard.all)
  world = World { alphabet: ['0'], max_size: 26 }
  for count in counts_up_to(12) {
    rules = [Rule("a", :repeat(:literal("0"), count))]
    expect_same_in_preset(rules, world, standard)
  }
}

test "each standard notation allows the same numbers of items in a list" {
  standard = each(Standard.all)
  world = World { alphabet: ['0', ','], max_size: 27 }
  for count in counts_up_to(12) {
    rules = [Rule("a", :separated(:literal("0"), :literal(","), count))]
    expect_same_in_preset(rules, world, standard)
  }
}

// The fewest and the most 0s that a rule describes. It has to describe each number between them.
fn span(expr: Expr, rules: Map<Text, Expr>, edit known: Map<Text, Count>) -> Count {
  match expr {
    :literal(text) | :any_case(text) => Count.exactly(text.size)
    :rule(name) => {
      if not known.has(name) { known[name] = rule_span(name, rules, edit known) }
      known[name]
    }
    :sequence(parts) => {
      spans = parts.map(part => span(part, rules, edit known))
      if spans.any(each => each.max is none) { return Count.at_least(spans.sum(each => each.min)) }
      Count.between(spans.sum(each => each.min), spans.sum(each => each.max else 0))
    }
    :choice(alternatives) => {
      spans = alternatives.map(each => span(each, rules, edit known))
      for at in 1..spans.size { expect spans[at - 1].max == spans[at].min - 1 }
      Count { min: spans[0].min, max: spans[spans.size - 1].max }
    }
    :repeat(item, count) => {
      one = span(item, rules, edit known)
      if count == Count.exactly(1) { return one }
      expect one.min == 1
      if count == Count.at_most(1) { return Count { min: 0, max: one.max } }
      expect one.max == 1
      count
    }
    else => panic("a repeat of 0s needs nothing else")
  }
}

// The only recursive rules that are expected are those for `"0"*` and `"0"+`.
fn rule_span(name: Str, rules: Map<Text, Expr>, edit known: Map<Text, Count>) -> Count {
  (body, zero) = (rules[name], Expr.literal("0"))
  longer = Expr.sequence([:rule(name), zero])
  if body == :choice([:sequence([:sequence([])]), longer]) { return Count.at_least(0) }
  if body == :choice([:sequence([zero]), longer]) { return Count.at_least(1) }
  span(body, rules, edit known)
}

fn expect_exact_in_few_rules(count: Count, dialect: Dialect) {
  text = render_body(:repeat(:literal("0"), count), notation_of(dialect)).text()
  read_back = reading.read_rules(text, dialect)
  expect read_back.size < 250

  var known = Map<Text, Count>()
  rules = Map.of(read_back, rule => (copy rule.name, copy rule.body))
  expect span(:rule("a"), rules, edit known) == count
}

test "a huge count takes few helpers, and is exact" {
  count = each(
    Count.exactly(1_000_000),
    Count.at_most(Int.max_value()),
    Count.between(123_456_789, 987_654_321_012),
    Count.between(255, 256),
    Count.at_least(1_000_000),
    Count.at_least(Int.max_value()),
  )

  for dialect in preset_dialects() { expect_exact_in_few_rules(count, dialect) }
}

test "a count of any size is exact in each standard notation" (min: u32, more: u32?) {
  count = Count { min, max: more.map(extra => Int(min) + extra) }
  for standard in Standard.all { expect_exact_in_few_rules(count, :standard(standard)) }
}
