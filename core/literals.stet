// Splits a literal into pieces that a notation can write, and spells them. Each `Char` here is one
// of the notation's terminals, so it may stand for a byte.

import ../notations { Code, LiteralStyle, Quote }
import ./char_sets { CharSet }

pub type Way =
  // In the style's quote with this position.
  | quoted(Int)
  | coded
  // One letter that may be in either case, which the notation can only write as a set of two.
  | both_cases
  // One terminal that no literal can hold, though a class or a token may be able to.
  | class_or_token

pub data Piece { way: Way, chars: List<Char> }

// Whether a piece's letters match in either case, once it's written.
spec fn matches_any_case(way: Way, style: LiteralStyle) -> Bool {
  match way {
    :quoted(at) => 0 <= at < style.quotes.size and style.quotes[at].ignores_case
    :coded | :class_or_token => false
    :both_cases => true
  }
}

spec fn keeps_case(way: Way, chars: [Char], is_any_case: Bool, style: LiteralStyle) -> Bool {
  every c in chars {
    if c is 'a'..='z' | 'A'..='Z' { matches_any_case(way, style) == is_any_case }
  }
}

// Whether a reader would take this character for itself, and not for the start of something else.
pub spec fn can_be_bare(c: Char, quote: Quote) -> Bool {
  quote.holds.has(c)
    and not starts_with(quote.close, c)
    and every _, escape in quote.escapes { not starts_with(escape, c) }
}

// Whether the style has this way, and lets it be used for these characters.
pub spec fn can_write(way: Way, chars: [Char], style: LiteralStyle) -> Bool {
  match way {
    :quoted(at) => style.quotes.get(at) is some(quote)
      and (chars.size == 1 or (chars.size > 1 and not quote.is_single))
      and every c in chars {
        (can_be_bare(c, quote) or quote.escapes.has(c))
          and (c <= '\u{7f}' or not quote.ignores_case)
      }
    :coded => style.code is some(code)
      and (chars.size == 1 or (chars.size > 1 and code.joiner is not none))
      and every c in chars { code.reaches.has(c) }
    :both_cases | :class_or_token => chars.size == 1
  }
}

// Whether no quote and no code can be of exactly this terminal.
pub spec fn no_literal_holds(style: LiteralStyle, c: Char) -> Bool {
  not (style.code is some(code) and code.reaches.has(c))
    and every quote in style.quotes { not fits(c, false, quote) }
}

// A terminal is only left to a class or a token if it has to be.
pub spec fn Piece.is_last_resort(self, style: LiteralStyle) -> Bool {
  if @way is :class_or_token {
    every c in @chars { no_literal_holds(style, c) }
  } else {
    true
  }
}

pub spec fn Piece.is_right(self, is_any_case: Bool, style: LiteralStyle) -> Bool {
  can_write(@way, @chars, style)
    and keeps_case(@way, @chars, is_any_case, style)
    and (is_any_case or @way is not :both_cases)
}

pub fn split(chars: [Char], is_any_case: Bool, style: LiteralStyle) -> List<Piece> {
  claim result.flat_map(piece => piece.chars) == chars
  claim every piece in result { piece.is_right(is_any_case, style) }
  claim every piece in result { piece.is_last_resort(style) }

  var pieces = List<Piece>(), at = 0
  while at < chars.size {
    (way, size) = first_piece(chars[at..], is_any_case, style)
    pieces.push(Piece { way, chars: copy chars[at..at + size] })
    at += size
  }

  pieces
}

// Returns how to write the start of some characters, and how many of them that covers.
fn first_piece(chars: [Char], is_any_case: Bool, style: LiteralStyle) -> (Way, Int) {
  require not chars.is_empty()
  claim 1 <= result.1 <= chars.size and keeps_case(result.0, chars[..result.1], is_any_case, style)
  claim can_write(result.0, chars[..result.1], style)
    and (is_any_case or result.0 is not :both_cases)
  claim if result.0 is :class_or_token { no_literal_holds(style, chars[0]) }

  sizes = style.quotes.map(quote => quotable_size(chars, is_any_case, quote))
  if sizes.max() is some(most) and most > 0 and sizes.find(most) is some(at) {
    return (:quoted(at), most)
  }

  if is_any_case and is_letter(chars[0]) { return (:both_cases, 1) }
  if not needs_code(chars[0], is_any_case, style) { return (:class_or_token, 1) }
  if style.code?.joiner is none { return (:coded, 1) }
  (:coded, chars.find_where(c => not needs_code(c, is_any_case, style)) else chars.size)
}

// How many of the first characters fit in one pair of these quotes.
fn quotable_size(chars: [Char], is_any_case: Bool, quote: Quote) -> Int {
  most = if quote.is_single { chars.first_items(1) } else { chars }
  most.find_where(c => not fits(c, is_any_case, quote)) else most.size
}

fn needs_code(c: Char, is_any_case: Bool, style: LiteralStyle) -> Bool {
  code = style.code else return false
  if is_any_case and is_letter(c) { return false }
  code.reaches.has(c) and not style.quotes.any(quote => fits(c, is_any_case, quote))
}

pub fn fits(c: Char, is_any_case: Bool, quote: Quote) -> Bool {
  if is_letter(c) and quote.ignores_case != is_any_case { return false }

  // Notations disagree on whether é matches É, so it's kept out of quotes that ignore case.
  if quote.ignores_case and c > '\u{7f}' { return false }
  quote.escapes.has(c) or (quote.holds.has(c) and not is_special(c, quote))
}

fn is_special(c: Char, quote: Quote) -> Bool {
  starts_with(quote.close, c) or quote.escapes.any((_, escape) => starts_with(escape, c))
}

// The characters that start a quote's escapes.
pub fn escape_starts(quote: Quote) -> CharSet {
  claim every c: Char {
    result.has(c) == any _, escape in quote.escapes { starts_with(escape, c) }
  }

  var starts = CharSet.empty()
  for _, escape in quote.escapes {
    if first_char(escape) is some(c) { starts = starts.union(CharSet.range(c, c)) }
  }

  starts
}

fn starts_with(text: Str, c: Char) -> Bool { first_char(text) == c }

fn first_char(text: Str) -> Char? {
  var rest = text
  rest.next_char()
}

fn is_letter(c: Char) -> Bool { c is 'a'..='z' | 'A'..='Z' }

pub fn in_quotes(chars: [Char], quote: Quote) -> Text {
  var text = copy quote.open
  for c in chars {
    if quote.escapes.get(c) is some(escape) { text.add(escape) } else { text.push_char(c) }
  }

  text + quote.close
}

pub fn in_codes(chars: [Char], code: Code) -> Text {
  require chars.size == 1 or code.joiner is not none

  numbers = chars.map(c => Int(c).hex(code.min_digits).upper_ascii())
  "{code.before}{numbers.join(code.joiner else "")}{code.after}"
}
