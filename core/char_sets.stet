// Sets of Unicode characters, kept as ranges.

const last_char = '\u{10ffff}'
const before_surrogates = '\u{d7ff}'
const after_surrogates = '\u{e000}'

// The characters from `first` to `last`, including both.
pub data CharRange { first: Char, last: Char } where first <= last

pub fn CharRange.has(self, c: Char) -> Bool { @first <= c <= @last }

// The ranges are in order, and neither overlap nor touch. So two sets with the same members are
// equal, however they were built, and can share a helper rule.
pub type CharSet { pub readonly ranges: List<CharRange> }
  claim are_in_order(@ranges)

pub CharSet is Equal

spec fn are_in_order(ranges: [CharRange]) -> Bool {
  every j in 0..ranges.size {
    every i in 0..j { ranges[i].last < ranges[j].first }
  }
}

spec fn is_covered(c: Char, ranges: [CharRange]) -> Bool {
  any i in 0..ranges.size { ranges[i].first <= c <= ranges[i].last }
}

pub fn CharSet.empty() -> CharSet {
  claim every c: Char { not result.has(c) }

  CharSet { ranges: [] }
}

// Every Unicode character.
pub fn CharSet.all() -> CharSet {
  claim every c: Char { result.has(c) }

  CharSet.range('\u{0}', last_char)
}

// The characters from `first` to `last`, including both.
pub fn CharSet.range(first: Char, last: Char) -> CharSet {
  require first <= last
  claim every c: Char { result.has(c) == (first <= c <= last) }

  CharSet { ranges: [CharRange { first, last }] }
}

// The characters that are in a text. A dash in it is only a dash.
pub fn CharSet.of(members: Str) -> CharSet {
  merged(members.char_list().map(c => CharRange { first: c, last: c }))
}

pub fn CharSet.has(self, c: Char) -> Bool { @ranges.any(range => range.has(c)) }

pub fn CharSet.is_empty(self) -> Bool {
  claim if not result { @has(@ranges[0].first) }

  @ranges.is_empty()
}

pub fn CharSet.union(take self, other: CharSet) -> CharSet {
  claim every c: Char { result.has(c) == ((old self).has(c) or other.has(c)) }

  merged(@ranges + other.ranges)
}

pub fn CharSet.intersection(self, other: CharSet) -> CharSet {
  claim every c: Char { result.has(c) == (@has(c) and other.has(c)) }

  @without(other.complement())
}

pub fn CharSet.without(self, other: CharSet) -> CharSet {
  claim every c: Char { result.has(c) == (@has(c) and not other.has(c)) }

  @complement().union(other).complement()
}

// Every Unicode character that isn't in this set.
pub fn CharSet.complement(self) -> CharSet {
  claim every c: Char { result.has(c) == not @has(c) }

  var gaps = List<CharRange>(), first = '\u{0}'
  for at, range in @ranges {
    invariant every i in 0..at { @ranges[i].last < first }
    invariant every i in at..@ranges.size { first <= @ranges[i].first }
    invariant every c: Char {
      is_covered(c, gaps) == (c < first and not is_covered(c, @ranges))
    }

    if first < range.first { gaps.push(CharRange { first, last: previous(range.first) }) }
    if range.last == last_char { return CharSet { ranges: gaps } }
    first = next(range.last)
  }

  gaps.push(CharRange { first, last: last_char })
  CharSet { ranges: gaps }
}

// The set of just those ranges that pass a test.
internal fn CharSet.ranges_where(self, keep: fn(CharRange) -> Bool) -> CharSet {
  claim every c: Char {
    if result.has(c) { @has(c) }
  }

  merged(@ranges.filter(keep))
}

// The set without the characters at the ends of its ranges that pass a test.
internal fn CharSet.trimmed(self, drop: fn(Char) -> Bool) -> CharSet {
  claim every c: Char {
    if result.has(c) { @has(c) }
  }

  merged(@ranges.filter_map(range => range.trimmed(drop)))
}

fn CharRange.trimmed(self, drop: fn(Char) -> Bool) -> CharRange? {
  claim if result is some(rest) { @first <= rest.first and rest.last <= @last }

  var first = @first, last = @last
  while first < last and drop(first) { first = next(first) }
  while first < last and drop(last) { last = previous(last) }
  if drop(first) { none } else { CharRange { first, last } }
}

internal fn CharSet.members(self) -> List<Char> {
  claim every c: Char { result.has(c) == @has(c) }

  var chars = List<Char>()
  for range in @ranges {
    for code in Int(range.first)..=Int(range.last) {
      if Char.of(u32(code)) is some(c) { chars.push(c) }
    }
  }

  chars
}

fn merged(ranges: [CharRange]) -> CharSet {
  claim every c: Char { result.has(c) == ranges.any(range => range.has(c)) }

  sorted = ranges.sorted_by(range => Int(range.first))
  var apart = List<CharRange>()
  for at, range in sorted {
    invariant every i in at..sorted.size {
      every each in apart { each.first <= sorted[i].first }
    }

    invariant every c: Char { is_covered(c, apart) == is_covered(c, sorted[..at]) }

    if edit apart.last() is some(latest) and not is_gap_between(latest.last, range.first) {
      if range.last > latest.last { latest.last = range.last }
    } else {
      apart.push(range)
    }
  }

  CharSet { ranges: apart }
}

fn is_gap_between(low: Char, high: Char) -> Bool { low < high and next(low) < high }

internal fn next(c: Char) -> Char {
  require c < last_char

  if c == before_surrogates { return after_surrogates }
  Char.of(u32(Int(c) + 1)) else panic("only surrogates are missing from the characters")
}

fn previous(c: Char) -> Char {
  require c > '\u{0}'

  if c == after_surrogates { return before_surrogates }
  Char.of(u32(Int(c) - 1)) else panic("only surrogates are missing from the characters")
}
