// What a grammar means, worked out the slow way: all the short strings that each rule describes.
import grammars { CharSet, Count, Expr, Rule }

// The strings of at most `max_size` characters from an alphabet.
pub data World { alphabet: List<Char>, max_size: Int }

// A string is kept as its characters' positions in the alphabet.
pub type Strings = Set<List<u8>>

// Starts with no strings for any rule, and applies the rules until they add no more.
pub fn World.strings_by_rule(self, rules: [Rule]) -> Map<Text, Strings> {
  var known = Map.of(rules, rule => (copy rule.name, Strings()))
  loop {
    var has_grown = false
    for rule in reverse rules {
      found = @strings(rule.body, known)
      if found.size > known[rule.name].size { has_grown = true }
      known[rule.name] = found
    }

    if not has_grown { return known }
  }
}

// In a world whose alphabet is of bytes, the UTF-8 of the strings that each rule describes.
pub fn World.utf8_by_rule(self, rules: [Rule]) -> Map<Text, Strings> {
  // Each character that the bytes can spell, with its spelling.
  var chars = List<Char>(), spellings = List<List<u8>>()
  for string in @lists(@one_char(_ => true), empty_string(), Count.between(1, 4)) {
    bytes = string.map(at => u8(Int(@alphabet[at])))
    if bytes.utf8() is some(text) and text.char_list() is [c] {
      chars.push(c)
      spellings.push(string)
    }
  }

  decoded = World { ..self, alphabet: chars }.strings_by_rule(rules)
  Map.of(rules, rule => {
    encoded = decoded[rule.name].map(string => string.flat_map(at => spellings[at]))
    (copy rule.name, Set.of(encoded.filter(string => string.size <= @max_size)))
  })
}

fn World.strings(self, expr: Expr, known: Map<Text, Strings>) -> Strings {
  match expr {
    :literal(text) => @all_of(text.char_list().map(c => @one_char(other => other == c)))
    :any_case(text) =>
      @all_of(text.char_list().map(c => @one_char(other => other.lower_ascii() == c.lower_ascii())))
    :chars(set) => @one_char(c => set.has(c))
    :rule(name) => known[name]
    :sequence(parts) => @all_of(parts.map(part => @strings(part, known)))
    :choice(alternatives) => Set.of(alternatives.flat_map(each => @strings(each, known).keys()))
    :repeat(item, count) => @lists(@strings(item, known), empty_string(), count)
    :separated(item, separator, count) =>
      @lists(@strings(item, known), @strings(separator, known), count)
  }
}

fn empty_string() -> Strings { Set.of([List<u8>()]) }

fn World.one_char(self, matches: fn(Char) -> Bool) -> Strings {
  var found = Strings()
  for at, c in @alphabet {
    if matches(c) { found.add([u8(at)]) }
  }

  found
}

fn World.all_of(self, parts: [Strings]) -> Strings {
  var found = empty_string()
  for part in parts { found = @joined(found, part) }
  found
}

fn World.joined(self, starts: Strings, ends: Strings) -> Strings {
  shortest_first = ends.keys().sorted_by(end => end.size)
  var found = Strings()
  for start in starts {
    for end in shortest_first {
      if start.size + end.size > @max_size { break }
      found.add(start + end)
    }
  }

  found
}

// Any longer list than these has more empty items than the count calls for, and so adds nothing.
fn World.lists(self, items: Strings, separators: Strings, count: Count) -> Strings {
  var found = Strings(), lists = empty_string()
  for size in 0..=(count.max else (count.min + @max_size + 1)) {
    if size >= count.min { found.add_all(lists) }
    lists = if size == 0 { items } else { @joined(@joined(lists, separators), items) }
  }

  found
}

test "the model finds the balanced strings" {
  nested = Expr.sequence([:literal("("), :rule("s"), :literal(")")])
  rules = [Rule("s", :repeat(nested, Count.at_least(0)))]
  found = World { alphabet: ['(', ')'], max_size: 5 }.strings_by_rule(rules)
  expect found["s"].keys().sorted() == [[], [0, 0, 1, 1], [0, 1], [0, 1, 0, 1]]
}

test "the model finds the UTF-8 of two characters" {
  rules = [Rule("s", :repeat(:chars(CharSet.all()), Count.exactly(2)))]
  found = World { alphabet: ['a', '\u{c3}', '\u{a9}'], max_size: 3 }.utf8_by_rule(rules)
  expect found["s"].keys().sorted() == [[0, 0], [0, 1, 2], [1, 2, 0]]
}
