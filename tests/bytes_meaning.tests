// Which bytes a rendering matches. Each test reads one back, and compares it with the UTF-8 that a
// Text has. A test of how one is spelled, or of a failure, goes in bytes_text.tests.
import grammars {
  CharSet, Count, Expr, Grammar, Origin, Purpose, Rendering, Rule, Token, any_case, chars, literal,
  repeat, rule, sequence,
}
import codec
import random
import grammars/notations { Notation, Side }
import ./helpers/comparing { expect_same_strings }
import ./helpers/dialects { notation_of, with_all_byte_tokens }
import ./helpers/inputs { Dice, Stretch }
import ./helpers/matching { as_char_set, positions }
import ./helpers/model { World }
import ./helpers/reading { Dialect, Extras, Standard }
import ./helpers/rendered { read_back_bytes, render_body }

// The standards that have a preset over bytes.
const both: List<Standard> = [:bison, :abnf]

fn render(body: Expr, standard: Standard) -> Rendering {
  render_body(body, notation_of(:standard(standard), :utf8_bytes))
}

// Each string of bytes that a finite rule matches, once for each way that it does.
fn parses(expr: Expr, rules: [Rule]) -> List<List<u8>> {
  match expr {
    :literal(text) => [text.char_list().map(c => u8(Int(c)))]
    :rule(name) => parses(rules[rules.find_where(rule => rule.name == name) else -1].body, rules)
    :choice(alternatives) => alternatives.flat_map(each => parses(each, rules))
    :repeat(item, count) if count == Count.exactly(1) => parses(item, rules)
    :sequence(parts) => {
      var found: List<List<u8>> = [[]]
      for part in parts {
        ends = parses(part, rules)
        found = found.flat_map(start => ends.map(end => start + end))
      }

      found
    }
    else => chars_in(as_char_set(expr)).map(c => copy [u8(Int(c))][..])
  }
}

fn chars_in(set: CharSet) -> List<Char> {
  var found = List<Char>()
  for range in set.ranges {
    for code in u32(Int(range.first))..=u32(Int(range.last)) {
      if Char.of(code) is some(c) { found.push(c) }
    }
  }

  found
}

fn all_matches(body: Expr, standard: Standard) -> List<List<u8>> {
  rules = read_back_bytes(render(body, standard), standard)
  parses(rules[0].body, rules).sorted()
}

fn bytes(hex: Str) -> List<u8> { codec.from_hex(hex.replace(" ", "")) else panic("it's hex") }

fn matches(body: Expr, standard: Standard, hex: Str) -> Bool {
  text = bytes(hex)
  alphabet = Set.of(text).keys()
  world = World { alphabet: alphabet.map(byte => Char(byte)), max_size: text.size }
  found = world.strings_by_rule(read_back_bytes(render(body, standard), standard))["a"]
  found.has(text.map(byte => u8(alphabet.find(byte) else panic("it's from the text"))))
}

fn all_but(left_out: Str) -> Expr { chars(CharSet.of(left_out).complement()) }

test "the set of all characters matches each one's UTF-8 in one way, and nothing else" {
  found = all_matches(chars(CharSet.all()), each(both))
  expect found.size == 1_112_064
  expect found == chars_in(CharSet.all()).map(c => copy "{c}".bytes)

  for hex in [
    "00", "7F", "C2 80", "DF BF", "E0 A0 80", "ED 9F BF", "EE 80 80", "EF BF BF", "F0 90 80 80",
    "F4 8F BF BF",
  ] {
    expect found.has(bytes(hex))
  }

  for hex in ["80", "C3", "FF", "C0 80", "E0 9F BF", "ED A0 80", "F0 8F BF BF", "F4 90 80 80"] {
    expect not found.has(bytes(hex))
  }
}

// A helper's strings are either all whole characters, or all single bytes that aren't.
fn expect_true_purpose(purpose: Purpose, strings: [List<u8>]) {
  match purpose {
    :chars => expect strings.all(string => string.utf8()?.char_count() == 1)
    :bytes => expect strings.all(string => string is [byte] and byte >= 0x80)
    else => panic("a set needs no other helpers")
  }
}

test "any set matches each member's UTF-8 in one way, with helpers that are true to their purposes" (
  first: Stretch,
  others: [Stretch],
) {
  set = first.union(others)
  wanted = chars_in(set).map(c => copy "{c}".bytes)
  for standard in both + [:w3c] {
    rendering = render(chars(set), standard)
    rules = read_back_bytes(rendering, standard)
    expect parses(rules[0].body, rules).sorted() == wanted
    for at, written in rendering.rules {
      if written.origin is :helper(purpose, _) {
        expect_true_purpose(purpose, parses(rules[at].body, rules))
      }
    }
  }
}

test "a literal of any length is its UTF-8" (text: Text) {
  exact = text.bytes.map(byte => CharSet.of("{Char(byte)}"))
  for standard in both {
    rules = read_back_bytes(render(literal(text), standard), standard)
    expect positions(rules[0].body, rules) == exact
  }
}

test "a range can run from one length into the next" {
  expect all_matches(chars(CharSet.range('\u{7fe}', '\u{801}')), each(both))
    == ["DF BE", "DF BF", "E0 A0 80", "E0 A0 81"].map(hex => bytes(hex))
}

test "only A to Z match in either case" {
  expect all_matches(any_case("né"), each(both)) == [bytes("4E C3 A9"), bytes("6E C3 A9")]
}

test "a count is of characters" {
  (two, standard) = (repeat(all_but(`"`), Count.exactly(2)), each(both))
  expect matches(two, standard, "E2 82 AC 61") and matches(two, standard, "00 00")
  expect not matches(two, standard, "C3 A9") and not matches(two, standard, "61 22")
}

test "two sets share the helper for continuation bytes" {
  rendering = Grammar([
    Rule("pair", sequence([rule("a"), rule("b")])),
    Rule("a", all_but(`"`)),
    Rule("b", all_but(",")),
  ]).render(notations.bison_bytes())

  rules = read_back_bytes(rendering, :bison)
  tails = List.filled_by(64, at => copy [u8(0x80 + at)][..])
  var origins = List<Origin>()
  for at, written in rendering.rules {
    if written.origin is :helper(_, _) and parses(rules[at].body, rules) == tails {
      origins.push(written.origin)
    }
  }

  expect origins == [Origin.helper(:bytes, ["a", "b"])]
  expect rendering.tokens == [Token { name: "NUL", value: '\0' }]
}

test "the W3C's EBNF can be over bytes" {
  expect matches(all_but("a"), :w3c, each("62", "C3 A9"))
  expect not matches(all_but("a"), :w3c, each("61", "C3", "FF"))
}

// The strings have a lead byte and a continuation byte, which may or may not make a character.
fn expect_utf8_for_drawn_rules(seed: u64, notation: Notation, dialect: Dialect) {
  var rng = random.new(seed)
  ascii = "\0\t\"',-]\u{7f}"[rng.below(8)]
  lead = u8([0xc1, 0xc2, 0xc3, 0xdf, 0xe0, 0xe1, 0xed, 0xef, 0xf0, 0xf4, 0xf5][rng.below(11)])
  tail = u8([0x80, 0x8f, 0x90, 0x9f, 0xa0, 0xbf][rng.below(6)])
  (other, _) = [lead, tail, tail, tail].decode_char(0) else ('€', 3)

  var dice = Dice(seed, "{Char(ascii)}{other}", can_negate: true)
  world = World { alphabet: ['a', 'A', Char(ascii), Char(lead), Char(tail)], max_size: 5 }
  expect_same_strings(dice.rules(), world, notation, dialect)
}

test "the presets over bytes match just the UTF-8 of each rule's strings" (seed: u64) {
  expect_utf8_for_drawn_rules(seed, notations.bison_bytes(), :standard(:bison))
  expect_utf8_for_drawn_rules(seed, notations.abnf_bytes(), :standard(:abnf))
}

test "the other standards can be over bytes too" (seed: u64) {
  standard = [Standard.abnf_7405, :iso, :w3c, :ixml][Int(seed % 4)]
  notation = notation_of(:standard(standard), :utf8_bytes)
  expect_utf8_for_drawn_rules(seed, notation, :standard(standard))
}

test "a byte notation with any mix of features matches just the UTF-8" (
  seed: u64,
  extras: Extras,
  side: Side,
) {
  notation = Notation {
    ..with_all_byte_tokens(notation_of(:bnf(extras))),
    terminals: :utf8_bytes,
    recursion: side,
  }

  expect_utf8_for_drawn_rules(seed, notation, :bnf(extras))
}
