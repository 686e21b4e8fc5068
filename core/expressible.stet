// For claims: whether rewritten terms use only what a notation has.

import ../notations { Class, Notation }
import ./char_sets { CharSet }
import ./classes
import ./literals
import ./terms { Body, Choice, Sequence, Term }
import ./utf8

pub spec fn has_choice(notation: Notation, choice: Choice) -> Bool {
  choice.size > 0 and every sequence in choice { has_sequence(notation, sequence) }
}

pub spec fn has_sequence(notation: Notation, sequence: Sequence) -> Bool {
  every term in sequence { has_term(notation, term) }
}

pub spec fn has_term(notation: Notation, term: Term) -> Bool {
  match term {
    :quoted(at, chars) => literals.can_write(:quoted(at), chars, notation.literals)
    :coded(chars) => literals.can_write(:coded, chars, notation.literals)
    :class(inside, is_negated) =>
      notation.class is some(class) and has_class(class, inside, is_negated)
    :token(c) => notation.tokens.has(c)
    :rule(_) => true
    :group(choice) => notation.group is not none and has_choice(notation, choice)
    :repeat(item, count) => terms.repeat_form(count, notation) is some(form)
      and has_choice(notation, item)
      and (form is :around(_) or (item is [[operand]] and is_operand(notation, operand)))
    :list(first, second, count) => terms.list_form(count, notation) is not none
      and has_term(notation, first)
      and is_operand(notation, first)
      and has_term(notation, second)
      and is_operand(notation, second)
  }
}

pub spec fn has_body(notation: Notation, body: Body) -> Bool {
  match body {
    :plain(choice) => has_choice(notation, choice)
    :recursive(base, step, _) => has_sequence(notation, step)
      and every sequence in base { has_sequence(notation, sequence) }
  }
}

pub spec fn has_class(class: Class, inside: CharSet, is_negated: Bool) -> Bool {
  (inside.ranges.size == 1 or (inside.ranges.size > 1 and class.separator is not none))
    and (class.negated is not none or not is_negated)
    and every c: Char {
      if inside.has(c) { class.covers.has(c) }
    }
}

// An operator is never put straight on another's result, since `item*?` can mean something else.
pub spec fn is_operand(notation: Notation, term: Term) -> Bool {
  if term is :repeat(_, count) {
    return terms.repeat_form(count, notation) is some(:around(_))
  }

  term is not :list(_, _, _)
}

// Whether no quote, no code and no class of the notation's can hold a terminal.
pub spec fn needs_token(notation: Notation, c: Char) -> Bool {
  literals.no_literal_holds(notation.literals, c)
    and not (notation.class is some(class) and classes.can_hold(c, class))
}

// Whether the notation has no way at all to write a terminal.
pub spec fn lacks_terminal(notation: Notation, c: Char) -> Bool {
  needs_token(notation, c) and not notation.tokens.has(c)
}

// Whether one of the author's characters needs a terminal that the notation lacks.
pub spec fn lacks_character(notation: Notation, c: Char) -> Bool {
  match notation.terminals {
    :characters => lacks_terminal(notation, c)
    :utf8_bytes => any byte in utf8.encoded(c) { lacks_terminal(notation, byte) }
  }
}
