// Narrows a notation's description to the part of it that a rendering may use.

import ../notations { Class, Code, LiteralStyle, Notation, Quote }
import ./char_sets { CharSet }
import ./naming

const ascii = CharSet.range('\0', '\u{7f}')
const bytes = CharSet.range('\0', '\u{ff}')

// Every token's name is taken, whether or not the token can be used.
pub fn narrowed(notation: Notation) -> Notation {
  var usable = copy notation
  usable.names.reserved.append(notation.tokens.values())
  usable.tokens = naming.unambiguous(notation.tokens, notation.names)
  if notation.terminals is :utf8_bytes {
    usable.literals = byte_literals(notation.literals)
    usable.class = notation.class.map(class => byte_class(class))
  }

  usable
}

fn byte_literals(style: LiteralStyle) -> LiteralStyle {
  LiteralStyle {
    quotes: style.quotes.map(quote => ascii_quote(quote)),
    code: style.code.map(code => byte_code(code)),
  }
}

// A negated class would match bytes that UTF-8 never has, such as FF.
fn byte_class(class: Class) -> Class {
  Class {
    ..class,
    negated: none,
    quote: class.quote.map(quote => ascii_quote(quote)),
    code: class.code.map(code => byte_code(code)),
    covers: class.covers.intersection(bytes),
  }
}

fn byte_code(code: Code) -> Code { Code { ..code, reaches: code.reaches.intersection(bytes) } }

fn ascii_quote(quote: Quote) -> Quote {
  Quote {
    ..quote,
    holds: quote.holds.intersection(ascii),
    escapes: quote.escapes.filter((c, _) => ascii.has(c)),
  }
}
