// The presets over bytes, read back and compared with the UTF-8 that a Text has.
import codec
import grammars {
  CharSet, Count, Expr, Grammar, Origin, Purpose, Rendering, Rule, Token, Unwritable, any_case,
  chars, literal, repeat, rule, sequence,
}
import grammars/notations { Code }
import ./helpers/dialects { notation_of }
import ./helpers/inputs { Stretch }
import ./helpers/matching { as_char_set, positions }
import ./helpers/model { World }
import ./helpers/reading { Standard }
import ./helpers/rendered { read_back_bytes, render_body }

// The standards that have a preset over bytes.
const both: List<Standard> = [:bison, :abnf]

fn render(body: Expr, standard: Standard) -> Rendering {
  render_body(body, notation_of(:standard(standard), :utf8_bytes))
}

// Each string of bytes that a finite rule matches, once for each way that it does.
fn parses(expr: Expr, rules: [Rule]) -> List<List<u8>> {
  match expr {
    :literal(text) => [text.char_list().map(c => u8(Int(c)))]
    :rule(name) => parses(rules[rules.find_where(rule => rule.name == name) else -1].body, rules)
    :choice(alternatives) => alternatives.flat_map(each => parses(each, rules))
    :repeat(item, count) if count == Count.exactly(1) => parses(item, rules)
    :sequence(parts) => {
      var found: List<List<u8>> = [[]]
      for part in parts {
        ends = parses(part, rules)
        found = found.flat_map(start => ends.map(end => start + end))
      }

      found
    }
    else => chars_in(as_char_set(expr)).map(c => copy [u8(Int(c))][..])
  }
}

fn chars_in(set: CharSet) -> List<Char> {
  var found = List<Char>()
  for range in set.ranges {
    for code in u32(Int(range.first))..=u32(Int(range.last)) {
      if Char.of(code) is some(c) { found.push(c) }
    }
  }

  found
}

fn all_matches(body: Expr, standard: Standard) -> List<List<u8>> {
  rules = read_back_bytes(render(body, standard), standard)
  parses(rules[0].body, rules).sorted()
}

fn bytes(hex: Str) -> List<u8> { codec.from_hex(hex.replace(" ", "")) else panic("it's hex") }

fn matches(body: Expr, standard: Standard, hex: Str) -> Bool {
  text = bytes(hex)
  alphabet = Set.of(text).keys()
  world = World { alphabet: alphabet.map(byte => Char(byte)), max_size: text.size }
  found = world.strings_by_rule(read_back_bytes(render(body, standard), standard))["a"]
  found.has(text.map(byte => u8(alphabet.find(byte) else panic("it's from the text"))))
}

fn all_but(members: Str) -> Expr { chars(CharSet.of(members).complement()) }

test "a literal is written as its bytes, and the notations of characters are as they were" {
  grammar = Grammar([Rule("word", literal("né€😀"))])
  bison = grammar.render(notations.bison_bytes())
  expect bison.text().lines()
    == [`word : 'n' '\xC3' '\xA9' '\xE2' '\x82' '\xAC' '\xF0' '\x9F' '\x98' '\x80' ;`]
  expect bison.tokens.is_empty()
  expect grammar.render(notations.abnf_bytes()).text() == "word = %x6E.C3.A9.E2.82.AC.F0.9F.98.80\n"
  expect grammar.render(notations.abnf()).text() == "word = %x6E.E9.20AC.1F600\n"
  expect grammar.render(notations.bison()) fails Unwritable { rule: "word", character: 'é' }
}

test "the set of all characters matches each one's UTF-8 in one way, and nothing else" {
  found = all_matches(chars(CharSet.all()), each(both))
  expect found.size == 1_112_064
  expect found == chars_in(CharSet.all()).map(c => copy "{c}".bytes)

  for hex in [
    "00", "7F", "C2 80", "DF BF", "E0 A0 80", "ED 9F BF", "EE 80 80", "EF BF BF", "F0 90 80 80",
    "F4 8F BF BF",
  ] {
    expect found.has(bytes(hex))
  }

  for hex in ["80", "C3", "FF", "C0 80", "E0 9F BF", "ED A0 80", "F0 8F BF BF", "F4 90 80 80"] {
    expect not found.has(bytes(hex))
  }
}

test "Bison writes all characters in under 100 lines, with a token for zero" {
  name = each("a", "unescaped character")
  rendering = Grammar([Rule(name, chars(CharSet.all()))]).render(notations.bison_bytes(), 80)
  expect rendering.text().lines().size < 100
  expect rendering.tokens == [Token { name: "NUL", value: '\0' }]
}

// A helper's strings are either all whole characters, or all single bytes that aren't.
fn expect_true_purpose(purpose: Purpose, strings: [List<u8>]) {
  match purpose {
    :chars => expect strings.all(string => string.utf8()?.char_count() == 1)
    :bytes => expect strings.all(string => string is [byte] and byte >= 0x80)
    else => panic("a set needs no other helpers")
  }
}

test "any set matches each member's UTF-8 in one way, with helpers that are true to their purposes" (
  first: Stretch,
  others: [Stretch],
) {
  set = first.union(others)
  wanted = chars_in(set).map(c => copy "{c}".bytes)
  for standard in both + [:w3c] {
    rendering = render(chars(set), standard)
    rules = read_back_bytes(rendering, standard)
    expect parses(rules[0].body, rules).sorted() == wanted
    for at, written in rendering.rules {
      if written.origin is :helper(purpose, _) {
        expect_true_purpose(purpose, parses(rules[at].body, rules))
      }
    }
  }
}

test "a literal of any length is its UTF-8" (text: Text) {
  exact = text.bytes.map(byte => CharSet.of("{Char(byte)}"))
  for standard in both {
    rules = read_back_bytes(render(literal(text), standard), standard)
    expect positions(rules[0].body, rules) == exact
  }
}

test "a range can run from one length into the next" {
  expect all_matches(chars(CharSet.range('\u{7fe}', '\u{801}')), each(both))
    == ["DF BE", "DF BF", "E0 A0 80", "E0 A0 81"].map(hex => bytes(hex))
}

test "only A to Z match in either case" {
  expect all_matches(any_case("né"), each(both)) == [bytes("4E C3 A9"), bytes("6E C3 A9")]
}

test "a count is of characters" {
  (two, standard) = (repeat(all_but(`"`), Count.exactly(2)), each(both))
  expect matches(two, standard, "E2 82 AC 61") and matches(two, standard, "00 00")
  expect not matches(two, standard, "C3 A9") and not matches(two, standard, "61 22")
}

test "two sets share the helper for continuation bytes" {
  rendering = Grammar([
    Rule("pair", sequence([rule("a"), rule("b")])),
    Rule("a", all_but(`"`)),
    Rule("b", all_but(",")),
  ]).render(notations.bison_bytes())

  rules = read_back_bytes(rendering, :bison)
  tails = List.filled_by(64, at => copy [u8(0x80 + at)][..])
  var origins = List<Origin>()
  for at, written in rendering.rules {
    if written.origin is :helper(_, _) and parses(rules[at].body, rules) == tails {
      origins.push(written.origin)
    }
  }

  expect origins == [Origin.helper(:bytes, ["a", "b"])]
  expect rendering.tokens == [Token { name: "NUL", value: '\0' }]
}

test "the W3C's EBNF can be over bytes" {
  expect matches(all_but("a"), :w3c, each("62", "C3 A9"))
  expect not matches(all_but("a"), :w3c, each("61", "C3", "FF"))
}

test "a notation whose codes stop at 7F names the character that needs more" {
  var notation = notations.bison_bytes()
  notation.literals.code = Code {
    before: `'\x`,
    after: "'",
    reaches: CharSet.range('\u{1}', '\u{7f}'),
  }

  expect Grammar([Rule("price", literal("5€"))]).render(notation) fails Unwritable {
    rule: "price",
    character: '€',
  }
}
