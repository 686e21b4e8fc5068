// What each preset can write, for every character.

import ./core/expressible { lacks_character }
import ./core/preparing { prepared }
import ./notations

// With `Grammar.render`'s claims, this shows that these notations never refuse a grammar.
pub proof fn most_presets_write_everything(c: Char) {
  claim not lacks_character(prepared(notations.abnf()), c)
  claim not lacks_character(prepared(notations.abnf_7405()), c)
  claim not lacks_character(prepared(notations.iso_ebnf()), c)
  claim not lacks_character(prepared(notations.w3c_ebnf()), c)
}

pub proof fn ixml_writes_everything(c: Char) {
  claim not lacks_character(prepared(notations.ixml()), c)
}

pub proof fn byte_presets_write_everything(c: Char) {
  claim not lacks_character(prepared(notations.abnf_bytes()), c)
  claim not lacks_character(prepared(notations.bison_bytes()), c)
}

// It's an error in Invisible XML to write a noncharacter by its code.
pub proof fn ixml_has_no_code_for_noncharacters(c: Char) {
  require c is '\u{fdd0}'..='\u{fdef}' or Int(c) % 0x10000 >= 0xfffe

  spec ixml = notations.ixml()
  claim ixml.literals.code is some(code) and not code.reaches.has(c)
  claim ixml.class?.code is some(code) and not code.reaches.has(c)
}

pub proof fn bison_writes_ascii(c: Char) {
  claim lacks_character(prepared(notations.bison()), c) == (c == '\0' or c > '\u{7f}')
}

pub proof fn bnf_writes_all_but_controls(c: Char) {
  claim lacks_character(prepared(notations.bnf()), c)
    == (c is '\0'..='\u{1f}' | '\u{7f}'..='\u{9f}' | '\u{2028}' | '\u{2029}')
}
