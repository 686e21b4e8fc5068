// The UTF-8 of characters and of sets. A byte is kept as the character with the same number, so
// that it can be written as any other terminal is.

part proofs/decoding, proofs/strings

import ./char_sets { CharRange, CharSet }

// The strings that have one byte from each of these sets in turn.
pub type Pattern = List<CharSet>

pub spec fn matches(pattern: [CharSet], bytes: [Char]) -> Bool {
  pattern.size == bytes.size and every at in 0..bytes.size { pattern[at].has(bytes[at]) }
}

spec fn any_matches(patterns: [Pattern], bytes: [Char]) -> Bool {
  any pattern in patterns { matches(pattern, bytes) }
}

pub fn bytes_of(c: Char) -> List<Char> {
  claim result == encoded(c)

  n = Int(c)
  if n < 0x80 { return [c] }
  if n < 0x800 { return [byte(0xc0 + n / 64), tail(n)] }
  if n < 0x10000 { return [byte(0xe0 + n / 4096), tail(n / 64), tail(n)] }
  [byte(0xf0 + n / 262_144), tail(n / 4096), tail(n / 64), tail(n)]
}

// The continuation byte for a number's last six bits.
fn tail(n: Int) -> Char { byte(0x80 + n % 64) }

fn byte(n: Int) -> Char { Char(u8(n)) }

// Returns patterns for just the UTF-8 of a set's members. At the first place where two of them
// differ, they have no byte in common, so a parser never has to guess which one it's in.
pub fn patterns(set: CharSet) -> List<Pattern> {
  claim every bytes: List<Char> {
    (any pattern in result { matches(pattern, bytes) }) == is_member(bytes, set)
  }

  claim result.is_empty() == set.ranges.is_empty()

  var found = List<Pattern>()
  for range in set.ranges { add_range(edit found, range) }
  found
}

fn add_range(edit found: List<Pattern>, range: CharRange) {
  claim found.size > 0
  claim every bytes: List<Char> {
    any_matches(found, bytes)
      == (any_matches(old found, bytes) or is_between(bytes, range.first, range.last))
  }

  var first = range.first
  loop {
    invariant range.first <= first <= range.last
    invariant every bytes: List<Char> {
      any_matches(found, bytes)
        == (any_matches(old found, bytes)
          or (decoded(bytes) is some(c) and range.first <= c < first))
    }

    last = end_of_run(first, range.last)
    add_pattern(edit found, run_pattern(first, last))
    if last == range.last { return }
    first = char_sets.next(last)
  }
}

// Joins it to the latest pattern if they differ only in their last bytes.
fn add_pattern(edit found: List<Pattern>, take pattern: Pattern) {
  claim found.size > 0
  claim every bytes: List<Char> {
    any_matches(found, bytes) == (any_matches(old found, bytes) or matches(pattern, bytes))
  }

  end = pattern.size - 1
  if edit found.last() is some(latest)
      and latest.size == pattern.size
      and latest[..end] == pattern[..end] {
    latest[end] = pattern[end].union(latest[end])
  } else {
    found.push(pattern)
  }
}

fn run_pattern(first: Char, last: Char) -> Pattern {
  proved require is_run(first, last)
  claim every bytes: List<Char> { matches(result, bytes) == is_between(bytes, first, last) } by {
    run_has_its_ranges(first, last, bytes)
  }

  (low, high) = (bytes_of(first), bytes_of(last))
  List.filled_by(low.size, at => CharSet.range(low[at], high[at]))
}

// Returns the end of the longest run of characters from `first` that one pattern can match. Such a
// run has some fixed bytes, then a range of them, and then any continuation bytes.
fn end_of_run(first: Char, limit: Char) -> Char {
  require first <= limit
  claim result <= limit and is_run(first, result)

  last = min(limit, end_of_block(first))
  if first < '\u{80}' { return last }
  (from, to) = (Int(first), Int(last) + 1)

  // It's the number of characters for each byte of the range.
  var step = 1
  while from % (step * 64) == 0 and from + step * 64 <= to {
    invariant step is 1 | 64 | 4096 | 262_144

    step *= 64
  }

  carry = from - from % (step * 64) + step * 64
  Char(u32(min(carry, to - to % step) - 1))
}

// The last character before the encoding gets longer, or before the surrogates.
table end_of_block(c: Char) -> Char {
  '\0'..='\u{7f}'         => '\u{7f}'
  '\u{80}'..='\u{7ff}'    => '\u{7ff}'
  '\u{800}'..='\u{d7ff}'  => '\u{d7ff}'
  '\u{e000}'..='\u{ffff}' => '\u{ffff}'
  else                    => '\u{10ffff}'
}
