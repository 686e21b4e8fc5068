// A character is either written so that it reads back, or refused because the notation lacks it.
import grammars { CharSet, Expr, Grammar, Rule, Unwritable }
import ./helpers/comparing { expect_same_in_preset }
import ./helpers/dialects { notation_of, preset_dialects }
import ./helpers/matching { as_char_set, positions }
import ./helpers/model { World }
import ./helpers/reading { Dialect, Standard }

// The characters on both sides of each place where some notation treats them differently.
fn edges() -> List<Char> {
  var spans: List<(Int, Int)> = [(0, 0x101), (0x2027, 0x202a), (0xd7fe, 0xe001), (0xfdcf, 0xfdf0)]
  for plane in 1..=17 { spans.push((plane * 0x10000 - 3, plane * 0x10000)) }
  var chars = List<Char>()
  for (first, last) in spans {
    for code in first..=last {
      if Char.of(u32(code)) is some(c) { chars.push(c) }
    }
  }

  chars
}

// This is the README's table of what each notation can't write.
fn is_unwritable(c: Char, dialect: Dialect) -> Bool {
  match dialect {
    :bnf(_) => c is '\0'..='\u{1f}' | '\u{7f}'..='\u{9f}' | '\u{2028}' | '\u{2029}'
    :standard(:bison) => c == '\0' or c > '\u{7f}'
    :standard(:abnf | :abnf_7405 | :iso | :w3c | :ixml) => false
  }
}

// The body has to describe each of the members, which are in order, and nothing else.
fn expect_written_or_refused(body: Expr, members: [Char], dialect: Dialect) {
  notation = notation_of(dialect)
  grammar = Grammar([Rule("a", body)])
  if members.first_where(c => is_unwritable(c, dialect)) is some(c) {
    expect grammar.render(notation) fails Unwritable { rule: "a", character: found } and found == c
    return
  }

  read_back = reading.read_rules(grammar.render(notation).text(), dialect)
  expect as_char_set(read_back[0].body) == CharSet.of(Text.from_chars(members))
}

test "a literal is refused just if the notation lacks its character" {
  dialect = each(preset_dialects())
  for c in edges() {
    expect_written_or_refused(:literal("{c}"), [c], dialect)
    expect_written_or_refused(:any_case("{c}"), [c.upper_ascii(), c.lower_ascii()], dialect)
  }
}

test "a set is refused just if the notation lacks one of its members" {
  dialect = each(preset_dialects())
  chars = edges()
  for at, c in chars {
    expect_written_or_refused(:chars(CharSet.of("{c}")), [c], dialect)

    // Each character is at both ends of a range, and in the middle of one.
    run = chars[at..].first_items(3)
    expect_written_or_refused(:chars(CharSet.of(Text.from_chars(run))), run, dialect)
  }
}

test "each character can be the only one that a set leaves out" {
  standard = each(Standard.abnf, :abnf_7405, :iso, :w3c, :ixml)
  for c in edges() {
    set = CharSet.of("{c}").complement()
    text = Grammar([Rule("a", :chars(set))]).render(notation_of(:standard(standard))).text()
    expect as_char_set(reading.read_rules(text, :standard(standard))[0].body) == set
  }
}

test "a set of many ranges reads back" (members: List<Char>) {
  for dialect in preset_dialects() {
    writable = (members + ['0']).filter(c => not is_unwritable(c, dialect)).sorted()
    expect_written_or_refused(:chars(CharSet.of(Text.from_chars(writable))), writable, dialect)
  }
}

fn expect_same_literal(chars: [Char], width: Int) {
  for dialect in preset_dialects() {
    writable = Text.from_chars(chars.filter(c => not is_unwritable(c, dialect)))
    for body in [Expr.literal(writable), :any_case(writable)] {
      text = Grammar([Rule("a", body)]).render(notation_of(dialect), width).text()
      read_back = reading.read_rules(text, dialect)
      expect positions(read_back[0].body, read_back) == positions(body, [])
    }
  }
}

test "a literal of any length reads back" (chars: List<Char>, width: Int) {
  expect_same_literal(chars, width)
}

test "a literal of all the edges reads back" { expect_same_literal(edges(), each(0, 80, 100_000)) }

fn expect_same_members(set: CharSet, standard: Standard) {
  grammar = Grammar([Rule("a", :chars(set))])
  if standard == :bison and not set.without(CharSet.range('\u{1}', '\u{7f}')).is_empty() {
    expect grammar.render(notation_of(:standard(standard))) fails Unwritable { .. }
    return
  }

  text = grammar.render(notation_of(:standard(standard))).text()
  expect as_char_set(reading.read_rules(text, :standard(standard))[0].body) == set
}

test "each ASCII character can be in a set, at either end of a range, or left out" {
  standard = each(Standard.all)
  for code in 2..128 {
    c = Char(u8(code))
    expect_same_members(CharSet.of("{c}"), standard)
    expect_same_members(CharSet.of("\t{c}x"), standard)
    expect_same_members(CharSet.range('\u{1}', c), standard)
    expect_same_members(CharSet.range(c, '\u{7f}'), standard)
    expect_same_members(CharSet.of("{c}").complement(), standard)
  }
}

test "sets reach the ends of Unicode, and cross the surrogates" {
  standard = each(Standard.all)
  ends = "\0a\u{80}\u{d7ff}\u{e000}\u{fffe}\u{10000}\u{10ffff}".char_list()
  for at, first in ends {
    for last in ends[at..] { expect_same_members(CharSet.range(first, last), standard) }
  }
}

test "each ASCII character can be in a literal, which keeps its case" {
  standard = each(Standard.all)
  for code in 1..128 {
    c = Char(u8(code))
    text = "{c}n{c}"
    rules = [Rule("exact", :literal(text)), Rule("either", :any_case(text))]
    alphabet = Set.of([c.lower_ascii(), c.upper_ascii(), 'n', 'N']).keys()
    expect_same_in_preset(rules, World { alphabet, max_size: 4 }, standard)
  }
}
