// A rendering before it's spelled, and what the claims say of one.

import ../notations { Notation }
import ./expressible
import ./expressions { Rule }
import ./languages { Rewritten }
import ./rendering { Origin, Token }
import ./terms { Choice }

// A rule that will be written.
pub data Entry {
  // Its position in the draft.
  rule: Int,
  name: Text,
  origin: Origin,
  // For a helper, the positions of the author's rules that need it.
  users: List<Int> = [],
  note: Text = "",
}

// The rules to write, and their bodies by position.
pub data Outline { entries: List<Entry>, bodies: List<Choice> }

// No position is written twice, and each one that a written body refers to is written.
pub spec fn Outline.defines_each_mention_once(self) -> Bool {
  are_distinct(@entries) and are_closed(@entries, @bodies)
}

// Whether a written body uses this terminal's token.
pub spec fn Outline.uses_token(self, c: Char) -> Bool {
  any entry in @entries {
    @bodies.get(entry.rule) is some(body) and terms.uses_token(body, c)
  }
}

// Whether these are just the tokens that are used, each once and in order, with the names given.
pub spec fn Outline.has_just(self, tokens: [Token], notation: Notation) -> Bool {
  (every c: Char {
    @uses_token(c) == any token in tokens { token.value == c }
  })
    and (every token in tokens { notation.tokens.get(token.value) == token.name })
    and every j in 0..tokens.size {
      every i in 0..j { tokens[i].value < tokens[j].value }
    }
}

// The bodies use only what the notation has.
pub spec fn Outline.keeps_to(self, notation: Notation) -> Bool {
  every body in @bodies { expressible.has_choice(notation, body) }
}

// No two helpers are written with the same body.
pub spec fn Outline.has_distinct_helpers(self) -> Bool {
  every j, later in @entries {
    every earlier in @entries[..j] {
      if earlier.origin is :helper(_, _) and later.origin is :helper(_, _) {
        @bodies.get(earlier.rule) != @bodies.get(later.rule)
      }
    }
  }
}

// Each of the author's rules is written, and describes the same strings as it did.
pub spec fn Outline.means_the_same_as(self, rules: [Rule], notation: Notation) -> Bool {
  have_authors(@entries, rules) and @as_rewritten(notation).means_the_same_as(rules)
}

// Each of the author's rules has its own note, and a helper has none.
pub spec fn Outline.has_the_notes_of(self, rules: [Rule]) -> Bool { have_notes(@entries, rules) }

pub spec fn have_notes(entries: [Entry], rules: [Rule]) -> Bool {
  every entry in entries {
    if rules.get(entry.rule) is some(rule) { entry.note == rule.note } else { entry.note == "" }
  }
}

pub spec fn Outline.as_rewritten(self, notation: Notation) -> Rewritten {
  Rewritten { bodies: @bodies, defined: @entries.map(entry => entry.rule), notation }
}

// Each of the author's rules has an entry, and an entry's origin is true of its position.
pub spec fn have_authors(entries: [Entry], rules: [Rule]) -> Bool {
  (every at in 0..rules.size {
    any entry in entries { entry.rule == at }
  })
    and every entry in entries {
      if rules.get(entry.rule) is some(rule) {
        entry.origin is :author(name) and name == rule.name
      } else {
        entry.origin is :helper(_, _)
      }
    }
}

pub spec fn are_distinct(entries: [Entry]) -> Bool {
  every j in 0..entries.size {
    every i in 0..j { entries[i].rule != entries[j].rule }
  }
}

pub spec fn are_closed(entries: [Entry], bodies: [Choice]) -> Bool {
  every user in entries {
    0 <= user.rule < bodies.size and every rule: Int {
      if terms.refers_to(bodies[user.rule], rule) {
        any entry in entries { entry.rule == rule }
      }
    }
  }
}
