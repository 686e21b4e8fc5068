fn spelled(set: CharSet) -> List<Text> {
  patterns(set).map(pattern => pattern.map(bytes => spelled_bytes(bytes)).join(" "))
}

fn spelled_bytes(bytes: CharSet) -> Text {
  ranges = bytes.ranges.map(range => {
    (first, last) = (Int(range.first).hex(2), Int(range.last).hex(2))
    if first == last { first } else { "{first}-{last}" }
  })

  ranges.join(",").upper_ascii()
}

test "each character has the bytes that a Text gives it" {
  all = CharSet.all().members()
  expect all.flat_map(c => bytes_of(c)) == Text.from_chars(all).bytes.map(b => Char(b))
}

test "all of Unicode is the table in RFC 3629, section 4" {
  expect spelled(CharSet.all()) == [
    "00-7F",
    "C2-DF 80-BF",
    "E0 A0-BF 80-BF",
    "E1-EC 80-BF 80-BF",
    "ED 80-9F 80-BF",
    "EE-EF 80-BF 80-BF",
    "F0 90-BF 80-BF 80-BF",
    "F1-F3 80-BF 80-BF 80-BF",
    "F4 80-8F 80-BF 80-BF",
  ]
}

test spelled {
  CharSet.empty()                       => []
  CharSet.of("az\0éàè€")                => ["00,61,7A", "C3 A0,A8-A9", "E2 82 AC"]
  CharSet.range('\u{7fe}', '\u{801}')   => ["DF BE-BF", "E0 A0 80-81"]
  CharSet.range('\u{d7ff}', '\u{e000}') => ["ED 9F BF", "EE 80 80"]
  CharSet.range('\u{fff}', '\u{2040}')  => ["E0 BF BF", "E1 80-BF 80-BF", "E2 80 80-BF", "E2 81 80"]
}

// A character whose continuation bytes are each at or near an end of their range.
data Corner { plane: Plane, digits: [Digit; 3] }

type Plane = Int where 0 <= it <= 4
type Digit = Int where 0 <= it < 8

fn Corner.char(self) -> Char {
  var n = @plane
  for digit in @digits { n = n * 64 + [0, 1, 2, 13, 16, 31, 32, 63][digit] }
  Char.of(u32(n % 0x110000)) else '\u{e000}'
}

fn has(pattern: Pattern, bytes: [Char]) -> Bool {
  pattern.size == bytes.size and every at, byte in bytes { pattern[at].has(byte) }
}

fn string_count(pattern: Pattern) -> Int {
  var count = 1
  for bytes in pattern { count *= bytes.members().size }
  count
}

fn member_count(range: CharRange) -> Int {
  surrogates = if range.first < '\u{e000}' <= range.last { 0x800 } else { 0 }
  Int(range.last) - Int(range.first) + 1 - surrogates
}

test "patterns match each member once, and part ways at a byte" (
  kept: [(Corner, Corner)],
  probes: [Corner],
) {
  var set = CharSet.empty()
  for (a, b) in kept {
    range = CharSet.range(min(a.char(), b.char()), max(a.char(), b.char()))
    set = set.without(range).union(range.without(set))
  }

  found = patterns(set)
  expect found.sum(pattern => string_count(pattern)) == set.ranges.sum(each => member_count(each))
  for c in probes.map(each => each.char()) + set.ranges.flat_map(each => [each.first, each.last]) {
    expect found.count(pattern => has(pattern, bytes_of(c))) == if set.has(c) { 1 } else { 0 }
  }

  for at, later in found {
    for earlier in found[..at] {
      var place = 0
      while earlier[place] == later[place] { place += 1 }
      expect earlier[place].intersection(later[place]).is_empty()
    }
  }
}
