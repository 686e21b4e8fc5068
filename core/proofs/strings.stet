// The UTF-8 of a string, and where its characters start.

part of utf8

pub spec fn encoded_text(chars: [Char]) -> [Char] { chars.flat_map(c => encoded(c)) }

// The characters that some bytes start with, up to the first that's ill-formed.
pub spec fn readable(bytes: [Char]) -> [Char] {
  size = first_size(bytes)
  if size > bytes.size { return [] }
  c = decoded(bytes[..size]) else return []
  [c] + readable(bytes[size..])
}

// So every string is what's readable of its own UTF-8, and none is left out of a claim about bytes.
pub proof fn all_of_an_encoding_is_readable(text: [Char]) {
  claim readable(encoded_text(text)) == text

  if text.first() is some(c) {
    prove text == [c] + text[1..]
    decodes_to(encoded(c), c)
    all_of_an_encoding_is_readable(text[1..])
  }
}

// How many bytes the first character would have.
spec fn first_size(bytes: [Char]) -> Int {
  claim 1 <= result <= 4

  lead = bytes.first() else return 1
  if lead < '\u{c0}' { 1 } else if lead < '\u{e0}' { 2 } else if lead < '\u{f0}' { 3 } else { 4 }
}

// Whether some bytes start with a text's UTF-8, and have no character right after it.
pub spec fn spell(bytes: [Char], text: [Char]) -> Bool {
  size = encoded_text(text).size
  encoded_text(text).is_prefix_of(bytes)
    and every end in size..=bytes.size { decoded(bytes[size..end]) is none }
}

pub proof fn spell_what_is_readable(bytes: [Char]) {
  claim spell(bytes, readable(bytes))

  size = first_size(bytes)
  if size <= bytes.size and decoded(bytes[..size]) is not none {
    spell_what_is_readable(bytes[size..])
  }
}

// Where each character's bytes start, and then where the last one's end.
pub spec fn starts(text: [Char]) -> List<Int> {
  opaque

  claim result.size == text.size + 1
  claim every i in 0..=text.size { result[i] == encoded_text(text[..i]).size }

  range_list(0, text.size + 1).map(i => encoded_text(text[..i]).size)
}

proof fn bytes_of_one(text: [Char], i: Int) {
  require 0 <= i < text.size

  spec at = starts(text)
  claim 0 <= at[i] < at[i + 1] <= encoded_text(text).size
  claim encoded_text(text)[at[i]..at[i + 1]] == encoded(text[i])
}

pub proof fn starts_are_inside(bytes: [Char], text: [Char]) {
  require spell(bytes, text)

  spec at = starts(text)
  claim at[0] == 0 and at[text.size] == encoded_text(text).size and at[text.size] <= bytes.size
  claim every i in 0..text.size { 0 <= at[i] < at[i + 1] <= bytes.size }
}

// From where a character starts, the only one that can be read is that one.
pub proof fn read_from_start(bytes: [Char], text: [Char], i: Int, end: Int) {
  require spell(bytes, text), 0 <= i <= text.size
  require 0 <= starts(text)[i] <= end <= bytes.size

  spec at = starts(text)
  claim decoded(bytes[at[i]..end])
    == if i < text.size and end == at[i + 1] { text.get(i) } else { none }

  if i < text.size { bytes_of_one(text, i) }
}
