// Narrows a notation's description to the part of it that a rendering may use.

import ../notations { Notation }
import ./naming

// Every token's name is taken, whether or not the token can be used.
pub fn narrowed(notation: Notation) -> Notation {
  var usable = copy notation
  usable.names.reserved.append(notation.tokens.values())
  usable.tokens = naming.unambiguous(notation.tokens, notation.names)
  usable
}
