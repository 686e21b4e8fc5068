// Writes as much of a character set as a notation's classes and ranges can.

import ../notations { Class }
import ./char_sets { CharRange, CharSet }
import ./expressible { has_class }
import ./literals

pub data Plan {
  // What goes between the class's brackets.
  inside: CharSet,
  is_negated: Bool = false,
  // What's left over, to be listed one character at a time.
  listed: CharSet,
}

pub spec fn Plan.suits(self, class: Class) -> Bool {
  if @is_negated {
    has_class(class, @inside, true)
  } else {
    every c: Char {
      if @inside.has(c) { class.covers.has(c) }
    }
  }
}

pub fn plan(set: CharSet, class: Class, tokens: Map<Char, Text>) -> Plan {
  claim every c: Char {
    set.has(c) == (result.inside.has(c) != result.is_negated or result.listed.has(c))
  }

  claim result.suits(class)

  // A set that runs to the end of Unicode was nearly always meant as "anything but".
  others = set.complement()
  if set.has('\u{10ffff}') and can_negate(others, class) {
    return Plan { inside: others, is_negated: true, listed: CharSet.empty() }
  }

  // If a range ends in a token, the class can still have the rest of it.
  covered = set.intersection(class.covers).trimmed(c => tokens.has(c))

  // A character by itself reads better as a literal than as a range.
  inside = covered.ranges_where(range => {
    can_write(range, class) and (class.separator is not none or range.first < range.last)
  })

  Plan { inside, listed: set.without(inside) }
}

fn can_negate(others: CharSet, class: Class) -> Bool {
  if class.negated is none or others.is_empty() { return false }
  if class.separator is none and others.ranges.size > 1 { return false }
  others.without(class.covers).is_empty() and others.ranges.all(range => can_write(range, class))
}

// What goes inside each class. There's one for each range, if a class can't hold several.
pub fn Plan.insides(self, class: Class) -> List<CharSet> {
  claim every c: Char {
    result.any(inside => inside.has(c) != @is_negated)
      == (not @inside.is_empty() and @inside.has(c) != @is_negated)
  }

  claim result.is_empty() == @inside.is_empty()
  claim if @suits(class) {
    every inside in result { has_class(class, inside, @is_negated) }
  }

  if @inside.is_empty() { return [] }
  if @is_negated or class.separator is not none { return [@inside] }
  codes_last(@inside, class).map(range => CharSet.range(range.first, range.last))
}

// Returns the pieces that a space could go between. Among bare characters, it would be one of them.
pub fn spell(inside: CharSet, is_negated: Bool, class: Class) -> List<Text> {
  brackets = if is_negated { class.negated else panic("it was planned") } else { class.brackets }
  var pieces: List<Text> = [brackets.open]
  for at, range in codes_last(inside, class) {
    if at > 0 { pieces.push(class.separator else "") }
    pieces.append(member(range, class) else panic("only writable ranges are planned"))
  }

  pieces.push(brackets.close)
  if class.quote?.open == "" { [pieces.join("")] } else { pieces }
}

// Whether a class can be of just this character, for one that no literal can hold.
pub fn can_hold(c: Char, class: Class) -> Bool {
  class.covers.has(c) and can_write(CharRange { first: c, last: c }, class)
}

// A bare digit or letter after a code would be read as part of it: `[#x9A]`.
fn codes_last(set: CharSet, class: Class) -> List<CharRange> {
  set.ranges.sorted_by(range => not is_quoted(range, class))
}

fn can_write(range: CharRange, class: Class) -> Bool { member(range, class) is not none }

fn is_quoted(range: CharRange, class: Class) -> Bool {
  quoted(range.first, class) is not none and quoted(range.last, class) is not none
}

fn member(range: CharRange, class: Class) -> List<Text>? {
  first = try end_of(range, range.first, class)
  if range.first == range.last { return [first] }
  [first, class.dash, try end_of(range, range.last, class)]
}

// Both ends are written the same way, unless a separator keeps a mixed range apart from a code.
fn end_of(range: CharRange, end: Char, class: Class) -> Text? {
  if is_quoted(range, class) { return quoted(end, class) }
  if class.code is some(code) and code.reaches.has(end) { return literals.in_codes([end], code) }
  if class.separator == "" { none } else { quoted(end, class) }
}

fn quoted(c: Char, class: Class) -> Text? {
  quote = try class.quote
  if literals.fits(c, false, quote) { literals.in_quotes([c], quote) } else { none }
}
