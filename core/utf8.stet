// The UTF-8 of characters and of sets. A byte is kept as the character with the same number, so
// that it can be written as any other terminal is.

import ./char_sets { CharRange, CharSet }

// The strings that have one byte from each of these sets in turn.
pub type Pattern = List<CharSet>

pub fn bytes_of(c: Char) -> List<Char> {
  n = Int(c)
  if n < 0x80 { return [c] }
  if n < 0x800 { return [byte(0xc0 + n / 64), tail(n)] }
  if n < 0x10000 { return [byte(0xe0 + n / 4096), tail(n / 64), tail(n)] }
  [byte(0xf0 + n / 262_144), tail(n / 4096), tail(n / 64), tail(n)]
}

// The continuation byte for a number's last six bits.
fn tail(n: Int) -> Char { byte(0x80 + n % 64) }

fn byte(n: Int) -> Char { Char(u8(n)) }

// Returns patterns for just the UTF-8 of a set's members. At the first place where two of them
// differ, they have no byte in common, so a parser never has to guess which one it's in.
pub fn patterns(set: CharSet) -> List<Pattern> {
  var found = List<Pattern>()
  for range in set.ranges { add_range(edit found, range) }
  found
}

fn add_range(edit found: List<Pattern>, range: CharRange) {
  var first = range.first
  loop {
    last = end_of_run(first, range.last)
    add_pattern(edit found, between(bytes_of(first), bytes_of(last)))
    if last == range.last { return }
    first = char_sets.next(last)
  }
}

// Joins it to the latest pattern if they differ only in their last bytes.
fn add_pattern(edit found: List<Pattern>, take pattern: Pattern) {
  end = pattern.size - 1
  if edit found.last() is some(latest)
      and latest.size == pattern.size
      and latest[..end] == pattern[..end] {
    latest[end] = pattern[end].union(latest[end])
  } else {
    found.push(pattern)
  }
}

fn between(low: [Char], high: [Char]) -> Pattern {
  List.filled_by(low.size, at => CharSet.range(low[at], high[at]))
}

// Returns the end of the longest run of characters from `first` that one pattern can match. Such a
// run has some fixed bytes, then a range of them, and then any continuation bytes.
fn end_of_run(first: Char, limit: Char) -> Char {
  require first <= limit

  last = min(limit, end_of_block(first))
  if first < '\u{80}' { return last }
  (from, to) = (Int(first), Int(last) + 1)

  // It's the number of characters for each byte of the range.
  var step = 1
  while from % (step * 64) == 0 and from + step * 64 <= to { step *= 64 }
  carry = from - from % (step * 64) + step * 64
  Char(u32(min(carry, to - to % step) - 1))
}

// The last character before the encoding gets longer, or before the surrogates.
table end_of_block(c: Char) -> Char {
  '\0'..='\u{7f}'         => '\u{7f}'
  '\u{80}'..='\u{7ff}'    => '\u{7ff}'
  '\u{800}'..='\u{d7ff}'  => '\u{d7ff}'
  '\u{e000}'..='\u{ffff}' => '\u{ffff}'
  else                    => '\u{10ffff}'
}
