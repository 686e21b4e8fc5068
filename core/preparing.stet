// Prepares a notation's description for rendering, by narrowing it to what may be used and
// reserving the names that it has taken.

import ../notations { Class, Code, LiteralStyle, NameStyle, Notation, Quote }
import ./char_sets { CharSet }
import ./classes
import ./expressible { needs_token }
import ./literals
import ./naming

const ascii = CharSet.range('\0', '\u{7f}')
const bytes = CharSet.range('\0', '\u{ff}')

pub fn prepared(notation: Notation) -> Notation {
  claim identical(result, Notation {
    ..notation,
    names: NameStyle { ..notation.names, reserved: result.names.reserved },
    literals: result.literals,
    class: result.class,
    tokens: result.tokens,
  })

  claim result.names.reserved
    == notation.names.reserved + notation.tokens.values() + naming.names_of_marks(notation)
  claim every c: Char {
    result.tokens.get(c)
      == if naming.is_alone(c, notation.tokens, notation.names) and needs_token(result, c) {
        notation.tokens.get(c)
      } else {
        none
      }
  }

  claim if notation.terminals is :characters {
    identical(result.literals, notation.literals) and identical(result.class, notation.class)
  } else {
    are_byte_literals(result.literals, notation.literals)
      and is_byte_class(result.class, notation.class)
  }

  var usable = narrowed(notation)
  usable.names.reserved = taken_names(notation)
  usable
}

// It's given the whole notation, since a reader still knows the tokens and marks that aren't used.
fn taken_names(notation: Notation) -> List<Text> {
  notation.names.reserved + notation.tokens.values() + naming.names_of_marks(notation)
}

// Leaves out what can't be used over bytes, and any token whose terminal has another spelling.
fn narrowed(notation: Notation) -> Notation {
  var usable = copy notation
  if notation.terminals is :utf8_bytes {
    usable.literals = byte_literals(notation.literals)
    usable.class = notation.class.map(class => byte_class(class))
  }

  tokens = naming.unambiguous(notation.tokens, notation.names)
  usable.tokens = tokens.filter((c, _) => not has_other_way(usable, c))
  usable
}

fn has_other_way(notation: Notation, c: Char) -> Bool {
  claim result == not needs_token(notation, c)

  style = notation.literals
  style.quotes.any(quote => literals.fits(c, false, quote))
    or (style.code is some(code) and code.reaches.has(c))
    or (notation.class is some(class) and classes.can_hold(c, class))
}

fn byte_literals(style: LiteralStyle) -> LiteralStyle {
  LiteralStyle {
    quotes: style.quotes.map(quote => ascii_quote(quote)),
    code: style.code.map(code => byte_code(code)),
  }
}

// A negated class would match bytes that UTF-8 never has, such as FF.
fn byte_class(class: Class) -> Class {
  Class {
    ..class,
    negated: none,
    quote: class.quote.map(quote => ascii_quote(quote)),
    code: class.code.map(code => byte_code(code)),
    covers: class.covers.intersection(bytes),
  }
}

fn byte_code(code: Code) -> Code { Code { ..code, reaches: code.reaches.intersection(bytes) } }

// An escape that's left out here still means something to a reader, so its start can't be bare.
fn ascii_quote(quote: Quote) -> Quote {
  claim is_ascii_quote(result, quote)

  Quote {
    ..quote,
    holds: quote.holds.intersection(ascii).without(literals.escape_starts(quote)),
    escapes: quote.escapes.filter((c, _) => ascii.has(c)),
  }
}

// Each of these says that a part is as it was given, apart from what a byte notation can't use.
spec fn are_byte_literals(usable: LiteralStyle, given: LiteralStyle) -> Bool {
  is_byte_code(usable.code, given.code)
    and usable.quotes.size == given.quotes.size
    and every at, quote in given.quotes { is_ascii_quote(usable.quotes[at], quote) }
}

spec fn is_byte_class(usable: Class?, given: Class?) -> Bool {
  class = usable else return given is none
  own = given else return false
  class.negated is none
    and (class.brackets, class.separator, class.dash) == (own.brackets, own.separator, own.dash)
    and is_up_to('\u{ff}', class.covers, own.covers)
    and is_byte_code(class.code, own.code)
    and is_ascii_quote(class.quote, own.quote)
}

spec fn is_byte_code(usable: Code?, given: Code?) -> Bool {
  code = usable else return given is none
  own = given else return false
  identical(code, Code { ..own, reaches: code.reaches })
    and is_up_to('\u{ff}', code.reaches, own.reaches)
}

spec fn is_ascii_quote(usable: Quote?, given: Quote?) -> Bool {
  quote = usable else return given is none
  own = given else return false
  identical(quote, Quote { ..own, holds: quote.holds, escapes: quote.escapes })
    and (every c: Char {
      literals.can_be_bare(c, quote) == (c <= '\u{7f}' and literals.can_be_bare(c, own))
    })
    and every c: Char {
      quote.escapes.get(c) == if c <= '\u{7f}' { own.escapes.get(c) } else { none }
    }
}

spec fn is_up_to(last: Char, usable: CharSet, given: CharSet) -> Bool {
  every c: Char { usable.has(c) == (c <= last and given.has(c)) }
}
