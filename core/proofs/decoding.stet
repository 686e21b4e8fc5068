// What UTF-8 is, and when a range of characters is a range of bytes in each place.

part of utf8

// The character that these bytes are, if they're just one in its shortest form (RFC 3629, section
// 3). Surrogates and numbers above U+10FFFF aren't characters.
pub spec fn decoded(bytes: [Char]) -> Char? {
  opaque

  n = try code_point(bytes)
  Char.of(try u32.of(n))
}

spec fn code_point(bytes: [Char]) -> Int? {
  match bytes {
    [a] if a <= '\u{7f}' => Int(a)
    [a, b] if a is '\u{c0}'..='\u{df}' and is_tail(b) =>
      at_least(0x80, (Int(a) - 0xc0) * 64 + bits(b))
    [a, b, c] if a is '\u{e0}'..='\u{ef}' and is_tail(b) and is_tail(c) =>
      at_least(0x800, (Int(a) - 0xe0) * 4096 + bits(b) * 64 + bits(c))
    [a, b, c, d] if a is '\u{f0}'..='\u{f7}' and is_tail(b) and is_tail(c) and is_tail(d) =>
      at_least(0x10000, (Int(a) - 0xf0) * 262_144 + bits(b) * 4096 + bits(c) * 64 + bits(d))
    else => none
  }
}

spec fn is_tail(byte: Char) -> Bool { byte is '\u{80}'..='\u{bf}' }

spec fn bits(tail: Char) -> Int { Int(tail) - 0x80 }

spec fn at_least(least: Int, n: Int) -> Int? {
  if n >= least { n } else { none }
}

pub spec fn encoded(c: Char) -> [Char] {
  opaque

  claim 1 <= result.size <= 4 and every byte in result { byte <= '\u{ff}' }
  claim if c <= '\u{7f}' {
    result == [c]
  } else {
    every byte in result { byte > '\u{7f}' }
  }

  n = Int(c)
  (one, two, three) =
    (Char(u8(0x80 + n / 4096 % 64)), Char(u8(0x80 + n / 64 % 64)), Char(u8(0x80 + n % 64)))
  if n < 0x80 { return [c] }
  if n < 0x800 { return [Char(u8(0xc0 + n / 64)), three] }
  if n < 0x10000 { return [Char(u8(0xe0 + n / 4096)), two, three] }
  [Char(u8(0xf0 + n / 262_144)), one, two, three]
}

// Each character has just one encoding, which no other has.
pub proof fn decodes_to(bytes: [Char], c: Char) {
  claim (decoded(bytes) == c) == (bytes == encoded(c))
}

// Whether some bytes are the UTF-8 of one of a set's members.
pub spec fn is_member(bytes: [Char], set: CharSet) -> Bool {
  decoded(bytes) is some(c) and set.has(c)
}

spec fn is_between(bytes: [Char], first: Char, last: Char) -> Bool {
  decoded(bytes) is some(c) and first <= c <= last
}

// Whether these characters have some fixed bytes, then a range, and then any continuation bytes.
spec fn is_run(first: Char, last: Char) -> Bool {
  (from, to) = (Int(first), Int(last))
  first <= last
    and last <= end_of_block(first)
    and (from < 0x80
      or (is_even(from, to, 64) and is_even(from, to, 4096) and is_even(from, to, 262_144)))
}

// Whether a range is inside one block of this size, or is made of whole blocks.
spec fn is_even(from: Int, to: Int, size: Int) -> Bool {
  require size > 0

  from / size == to / size or (from % size == 0 and to % size == size - 1)
}

proof fn run_has_its_ranges(first: Char, last: Char, bytes: [Char]) {
  require is_run(first, last)

  spec low = encoded(first)
  spec high = encoded(last)
  claim low.size == high.size
  claim is_between(bytes, first, last)
    == (bytes.size == low.size and every at in 0..bytes.size { low[at] <= bytes[at] <= high[at] })
}
