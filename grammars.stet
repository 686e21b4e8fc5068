// Writes one grammar in several notations, inventing helper rules for what a notation lacks.

pub module

import ./core/arranging
import ./core/char_sets
import ./core/checking { defines_all_mentions, has_unique_names }
import ./core/counts
import ./core/expressible
import ./core/expressions
import ./core/languages
import ./core/naming { clash }
import ./core/notes
import ./core/preparing
import ./core/rendering
import ./core/rewriting
import ./core/writing
import ./notations { Notation }

pub type CharSet = char_sets.CharSet
pub type CharRange = char_sets.CharRange
pub type Count = counts.Count
pub type Times = counts.Times
pub type Expr = expressions.Expr
pub type Rule = expressions.Rule
pub type GrammarError = checking.GrammarError
pub type Unwritable = rewriting.Unwritable
pub type Rendering = rendering.Rendering
pub type WrittenRule = rendering.WrittenRule
pub type Token = rendering.Token
pub type Origin = rendering.Origin
pub type Purpose = rewriting.Purpose

// Rules that have been checked, in reading order.
pub type Grammar { pub readonly rules: List<Rule> }
  claim has_unique_names(@rules) and defines_all_mentions(@rules)

// The first rule is the start rule. Fails if a name is defined twice, or is used and not defined.
pub fn Grammar.new(rules: [Rule]) -> Grammar fails GrammarError {
  claim succeeds == (rules.size > 0 and has_unique_names(rules) and defines_all_mentions(rules))

  // The rules are only put in another order, and the start rule stays first.
  claim if succeeds {
    every own in rules { result.rules.has(own) }
  }

  claim if succeeds {
    every kept in result.rules { rules.has(kept) }
  }

  claim if succeeds { result.rules.first() == rules[0] }

  Grammar { rules: checking.in_reading_order(rules) }
}

// Fails only if the grammar needs a character that the notation has no way to write. Lines are
// wrapped at `width` columns, but never inside a name, a terminal or a note's word.
pub fn Grammar.render(self, notation: Notation, width: Int = 80) -> Rendering fails Unwritable {
  // Each of the author's rules is written.
  claim if succeeds {
    every own in @rules {
      any written in result.rules { written.origin is :author(name) and name == own.name }
    }
  }

  // No name is defined twice, or is one of the notation's own.
  claim if succeeds {
    every j in 0..result.rules.size {
      every i in 0..j {
        not clash(result.rules[i].name, result.rules[j].name, notation.names)
      }
    }
  }

  claim if succeeds {
    every written in result.rules {
      every word in notation.names.reserved { not clash(written.name, word, notation.names) }
    }
  }

  // An invented name isn't one of the author's, even as that was before it was adapted.
  claim if succeeds {
    every written in result.rules {
      if written.origin is :helper(_, _) {
        every own in @rules { not clash(written.name, own.name, notation.names) }
      }
    }
  }

  // No rule has a token's name, whether or not it's used, and no two listed tokens have one name.
  claim if succeeds {
    every written in result.rules {
      every _, name in notation.tokens { not clash(written.name, name, notation.names) }
    }
  }

  claim if succeeds {
    every token in result.tokens {
      notation.tokens.get(token.value) == token.name
        and naming.is_alone(token.value, notation.tokens, notation.names)
    }
  }

  // The text is spelled from an outline. There, each rule that's referred to is defined once, each
  // of the author's rules describes the same strings, only what the notation has is used, and no
  // two helpers have the same body. The result lists just its tokens. The spelling is only tested.
  spec prepared = preparing.prepared(notation)
  spec outline = arranging.outline(@rules, prepared)
  claim if succeeds { result == writing.write(outline, prepared, width) }
  claim if succeeds { outline.defines_each_mention_once() }
  claim if succeeds { outline.means_the_same_as(@rules, prepared) }
  claim if succeeds { outline.keeps_to(prepared) }
  claim if succeeds { outline.has_distinct_helpers() }
  claim if succeeds { outline.has_just(result.tokens, prepared) }

  // The text of each of the author's rules starts with its own note, and no helper is given one.
  claim if succeeds { outline.has_the_notes_of(@rules) }
  claim if succeeds {
    every written in result.rules {
      every own in @rules {
        if written.origin is :author(name) and name == own.name {
          written.text.starts_with(notes.written(own.note, prepared, width))
        }
      }
    }
  }

  // In a byte notation, each rule describes just the UTF-8 of its strings.
  claim if succeeds and notation.terminals is :utf8_bytes {
    outline.as_rewritten(prepared).is_the_utf8_of(@rules)
  } by {
    languages.bytes_are_the_utf8(outline.as_rewritten(prepared), @rules)
  }

  // A token is only used where no quote, code or class can write its terminal.
  claim if succeeds {
    every token in result.tokens { expressible.needs_token(prepared, token.value) }
  }

  // It's never refused for a character that the notation can write.
  claim if fails Unwritable { character, .. } { expressible.lacks_character(prepared, character) }

  // The start rule is written first.
  claim if succeeds and @rules.first() is some(start) {
    result.rules.first()?.origin is some(:author(name)) and name == start.name
  }

  prepared = preparing.prepared(notation)
  writing.write(arranging.outline(@rules, prepared), prepared, width)
}

// Exactly this text, in this case.
pub fn literal(take text: Text) -> Expr { :literal(text) }

// This text, with each of the letters A to Z in either case. Other letters match only themselves.
pub fn any_case(take text: Text) -> Expr { :any_case(text) }

// One character from a set.
pub fn chars(take set: CharSet) -> Expr { :chars(set) }

// Whatever the rule with this name describes.
pub fn rule(take name: Text) -> Expr { :rule(name) }

// Each part in turn. With no parts, it's the empty string.
pub fn sequence(take parts: List<Expr>) -> Expr { :sequence(parts) }

// Any one of the alternatives, with no preference among them. With none, it matches nothing.
pub fn choice(take alternatives: List<Expr>) -> Expr { :choice(alternatives) }

pub fn repeat(take item: Expr, count: Count) -> Expr { :repeat(item, count) }

pub fn optional(take item: Expr) -> Expr { repeat(item, Count.at_most(1)) }

pub fn zero_or_more(take item: Expr) -> Expr { repeat(item, Count.at_least(0)) }

pub fn one_or_more(take item: Expr) -> Expr { repeat(item, Count.at_least(1)) }

// Items with a separator between each two, and none at the ends. The count is of the items.
pub fn separated(take item: Expr, take separator: Expr, count: Count) -> Expr {
  :separated(item, separator, count)
}
