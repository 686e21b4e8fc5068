// A rule's body once it has been rewritten for a notation. All but the names is already spelled.

import ../notations { Brackets, Notation, Side }

pub type Token =
  | word(Text)
  // The rule with this position. The author's rules come first, and then the helpers.
  | rule(Int)
  | space

// One part of a sequence. An operator can only be put on an atom.
pub data Term { tokens: List<Token>, is_atom: Bool = true }

pub type Sequence = List<Term>

// There's always at least one alternative.
pub type Choice = List<Sequence>

// What a rule is to match. It doesn't name the rule, so that two recursive helpers can be compared
// before they have positions.
pub type Body =
  | plain(Choice)
  // It's `rule ::= base | rule step` on the left, and `rule ::= base | step rule` on the right.
  | recursive(base: Choice, step: Sequence, side: Side)

// The body as it's written for the rule with this position.
pub fn Body.alternatives(take self, rule: Int) -> Choice {
  match take self {
    :plain(choice) => choice
    :recursive(base, step, :left) => base + [[reference(rule)] + step]
    :recursive(base, step, :right) => base + [step + [reference(rule)]]
  }
}

// The other rules that a body refers to.
pub fn Body.mentions(self) -> List<Int> {
  match self {
    :plain(choice) => mentions(choice)
    :recursive(base, step, _) => mentions(base) + mentions([step])
  }
}

pub fn word(take text: Text) -> Term { Term { tokens: [:word(text)] } }

pub fn reference(rule: Int) -> Term { Term { tokens: [:rule(rule)] } }

// The choice that matches only the empty string.
pub fn empty() -> Choice { [[]] }

pub fn only(take term: Term) -> Choice { [[term]] }

// Returns the term, if a choice is just one.
pub fn sole_term(choice: Choice) -> read Term? {
  if choice.size == 1 and choice[0].size == 1 { choice[0][0] } else { none }
}

// Returns the rule's position, if a choice is just its name.
pub fn sole_rule(choice: Choice) -> Int? {
  [:rule(rule)] = (try sole_term(choice)).tokens else return none
  rule
}

pub fn bracketed(choice: Choice, brackets: Brackets, notation: Notation) -> Term {
  var tokens: List<Token> = [:word(brackets.open)]
  tokens.append(choice_tokens(choice, notation))
  tokens.push(:word(brackets.close))
  Term { tokens }
}

// An operator's result isn't an atom, since `item*?` and `2*3item` can mean other things.
pub fn operation(take tokens: List<Token>) -> Term { Term { tokens, is_atom: false } }

pub fn choice_tokens(choice: Choice, notation: Notation) -> List<Token> {
  between: List<Token> = [:space, :word(notation.choice_mark), :space]
  choice.map(sequence => sequence_tokens(sequence, notation)).join(between)
}

pub fn sequence_tokens(sequence: Sequence, notation: Notation) -> List<Token> {
  if sequence.is_empty() { return [:word(notation.empty)] }
  between: List<Token> = [:word(notation.sequence_mark), :space]
  sequence.map(term => term.tokens).join(between)
}

// The rules that a choice refers to by their positions, from left to right.
pub fn mentions(choice: Choice) -> List<Int> {
  var rules = List<Int>()
  for sequence in choice {
    for term in sequence {
      for token in term.tokens {
        if token is :rule(rule) { rules.push(rule) }
      }
    }
  }

  rules
}
