// A rule's body once it has been rewritten for a notation, and before it's spelled.

import ../notations { Form, ListForm, Notation, Side }
import ./char_sets { CharSet }
import ./counts { Count }
import ./expressible { has_body, has_choice }
import ./languages
import ./meaning { Reading }

// One part of a sequence.
pub type Term =
  // In the notation's quote with this position.
  | quoted(quote: Int, chars: List<Char>)
  | coded(List<Char>)
  | class(inside: CharSet, is_negated: Bool)
  // The notation's name for this terminal.
  | token(Char)
  // The rule with this position. The author's rules come first, and then the helpers.
  | rule(Int)
  | group(Choice)
  // In the notation's own form for the count.
  | repeat(item: Choice, count: Count)
  // The item and the separator, in the order that the notation's form has them.
  | list(first: Term, second: Term, count: Count)

pub type Sequence = List<Term>

// There's always at least one alternative.
pub type Choice = List<Sequence>

// What a rule is to match. It doesn't name the rule, so that two recursive helpers can be compared
// before they have positions.
pub type Body =
  | plain(Choice)
  // It's `rule ::= base | rule step` on the left, and `rule ::= base | step rule` on the right.
  | recursive(base: Choice, step: Sequence, side: Side)

// The body as it's written for the rule with this position.
pub fn Body.alternatives(take self, rule: Int) -> Choice {
  claim if self is :plain(choice) { result == choice }
  claim every other: Int {
    refers_to(result, other)
      == (@refers_to(other) or (other == rule and self is :recursive(_, _, _)))
  }

  claim every reading: Reading {
    reading.choice(result) == languages.unrolled(reading, self, rule)
  }

  claim every notation: Notation {
    if has_body(notation, self) { has_choice(notation, result) }
  }

  match take self {
    :plain(choice) => choice
    :recursive(base, step, :left) => base + [[Term.rule(rule)] + step]
    :recursive(base, step, :right) => base + [step + [Term.rule(rule)]]
  }
}

// The other rules that a body refers to.
pub fn Body.mentions(self) -> List<Int> {
  match self {
    :plain(choice) => mentions(choice)
    :recursive(base, step, _) => mentions(base) + mentions([step])
  }
}

// The choice that matches only the empty string.
pub fn empty() -> Choice { [[]] }

pub fn only(take term: Term) -> Choice { [[term]] }

// Returns the term, if a choice is just one.
pub fn sole_term(choice: Choice) -> read Term? {
  if choice.size == 1 and choice[0].size == 1 { choice[0][0] } else { none }
}

// Returns the rule's position, if a choice is just its name.
pub fn sole_rule(choice: Choice) -> Int? {
  :rule(rule) = try sole_term(choice) else return none
  rule
}

// How the notation itself writes a count, if it can.
pub fn repeat_form(count: Count, notation: Notation) -> Form? {
  special = match (count.min, count.max) {
    (0, some(1)) => notation.optional
    (0, none) => notation.zero_or_more
    (1, none) => notation.one_or_more
    else => none
  }

  special else notation.counted(count)
}

// How the notation itself writes a list of so many items, if it can.
pub fn list_form(count: Count, notation: Notation) -> ListForm? {
  match (count.min, count.max) {
    (0, none) => notation.list_of_zero_or_more
    (1, none) => notation.list_of_one_or_more
    else => none
  }
}

// An operator can only be put on an atom. Its result isn't one, since `item*?` and `2*3item` can
// mean other things.
pub fn Term.is_atom(self, notation: Notation) -> Bool {
  match self {
    :quoted(_, _) | :coded(_) | :class(_, _) | :token(_) | :rule(_) | :group(_) => true
    :repeat(_, count) => repeat_form(count, notation) is some(:around(_))
    :list(_, _, _) => false
  }
}

// Whether it's one name or terminal.
pub fn Term.is_word(self) -> Bool {
  self is :quoted(_, _) | :coded(_) | :class(_, _) | :token(_) | :rule(_)
}

pub spec fn refers_to(choice: Choice, rule: Int) -> Bool {
  any sequence in choice {
    any term in sequence { term.refers_to(rule) }
  }
}

pub spec fn Term.refers_to(self, rule: Int) -> Bool {
  match self {
    :quoted(_, _) | :coded(_) | :class(_, _) | :token(_) => false
    :rule(other) => other == rule
    :group(choice) | :repeat(choice, _) => refers_to(choice, rule)
    :list(first, second, _) => first.refers_to(rule) or second.refers_to(rule)
  }
}

pub spec fn Body.refers_to(self, rule: Int) -> Bool {
  match self {
    :plain(choice) => refers_to(choice, rule)
    :recursive(base, step, _) => refers_to(base, rule) or any term in step { term.refers_to(rule) }
  }
}

// The rules that a choice refers to by their positions, from left to right.
pub fn mentions(choice: Choice) -> List<Int> {
  claim every rule: Int { result.has(rule) == refers_to(choice, rule) }

  var rules = List<Int>()
  add_mentions(choice, edit rules)
  rules
}

fn add_mentions(choice: Choice, edit rules: List<Int>) {
  claim every rule: Int {
    rules.has(rule) == ((old rules).has(rule) or refers_to(choice, rule))
  }

  for sequence in choice {
    for term in sequence { term.add_mentions(edit rules) }
  }
}

fn Term.add_mentions(self, edit rules: List<Int>) {
  claim every rule: Int {
    rules.has(rule) == ((old rules).has(rule) or @refers_to(rule))
  }

  match self {
    :quoted(_, _) | :coded(_) | :class(_, _) | :token(_) => {}
    :rule(other) => rules.push(other)
    :group(choice) | :repeat(choice, _) => add_mentions(choice, edit rules)
    :list(first, second, _) => {
      first.add_mentions(edit rules)
      second.add_mentions(edit rules)
    }
  }
}

// Whether it refers only to the first so many rules.
pub spec fn Term.refers_only_below(self, rule_count: Int) -> Bool {
  every rule: Int {
    if @refers_to(rule) { 0 <= rule < rule_count }
  }
}

pub spec fn Body.refers_only_below(self, rule_count: Int) -> Bool {
  every rule: Int {
    if @refers_to(rule) { 0 <= rule < rule_count }
  }
}

pub spec fn uses_token(choice: Choice, c: Char) -> Bool {
  any sequence in choice {
    any term in sequence { term.uses_token(c) }
  }
}

pub spec fn Term.uses_token(self, c: Char) -> Bool {
  match self {
    :quoted(_, _) | :coded(_) | :class(_, _) | :rule(_) => false
    :token(other) => other == c
    :group(choice) | :repeat(choice, _) => uses_token(choice, c)
    :list(first, second, _) => first.uses_token(c) or second.uses_token(c)
  }
}

// Adds the terminals that a choice writes as tokens.
pub fn add_tokens(choice: Choice, edit used: Set<Char>) {
  claim every c: Char { used.has(c) == ((old used).has(c) or uses_token(choice, c)) }

  for at, sequence in choice {
    for done, term in sequence {
      invariant every c: Char {
        used.has(c)
          == ((old used).has(c)
            or uses_token(choice[..at], c)
            or any i in 0..done { sequence[i].uses_token(c) })
      }

      term.add_tokens(edit used)
    }
  }
}

fn Term.add_tokens(self, edit used: Set<Char>) {
  claim every c: Char { used.has(c) == ((old used).has(c) or @uses_token(c)) }

  match self {
    :quoted(_, _) | :coded(_) | :class(_, _) | :rule(_) => {}
    :token(c) => used.add(c)
    :group(choice) | :repeat(choice, _) => add_tokens(choice, edit used)
    :list(first, second, _) => {
      first.add_tokens(edit used)
      second.add_tokens(edit used)
    }
  }
}
