// Puts the author's rules and their helpers in order, names them, and writes them out.

import ../notations { NameStyle, Notation }
import ./checking
import ./expressible
import ./expressions { Rule }
import ./languages { Rewritten }
import ./layout
import ./naming
import ./notes
import ./order
import ./rewriting { Draft, Purpose, Unwritable }
import ./stems { stem }
import ./terms { Choice }
import ./tracing

pub data Rendering {
  // They're in reading order. Each helper comes after the first rule that needs it.
  rules: List<WrittenRule>,
  // The tokens that the text uses and doesn't define, in order of value.
  tokens: List<Token> = [],
}

// A name, without any brackets around it, and the terminal that it stands for.
pub data Token { name: Text, value: Char }

pub data WrittenRule {
  // The rule's name in this notation, without any brackets around it.
  name: Text,
  origin: Origin,
  // The lines of any note, and then the whole definition, which ends with a line break.
  text: Text,
}

// The names here are the author's own, as they were before they were adapted.
pub type Origin =
  | author(Text)
  // It's needed by these rules, in reading order, directly or through other helpers.
  | helper(purpose: Purpose, needed_by: List<Text>)

// The text of all the rules.
pub fn Rendering.text(self) -> Text { @rules.map(rule => rule.text[..]).join("") }

// What one of the author's rules is called in this notation.
pub fn Rendering.name_of(self, authors_name: Str) -> Str? {
  found = try @rules.first_where(rule => rule.origin is :author(name) and name == authors_name)
  found.name
}

// A rule that will be written.
pub data Entry {
  // Its position in the draft.
  rule: Int,
  name: Text,
  origin: Origin,
  users: List<Int> = [],
  note: Text = "",
}

// A rendering before it's spelled: the rules to write, and their bodies by position.
pub data Outline { entries: List<Entry>, bodies: List<Choice> }

// No position is written twice, and each one that a written body refers to is written.
pub spec fn Outline.defines_each_mention_once(self) -> Bool {
  are_distinct(@entries) and are_closed(@entries, @bodies)
}

// Whether a written body uses this terminal's token.
pub spec fn Outline.uses_token(self, c: Char) -> Bool {
  any entry in @entries {
    @bodies.get(entry.rule) is some(body) and terms.uses_token(body, c)
  }
}

// Whether these are just the tokens that are used, each once and in order, with the names given.
pub spec fn Outline.has_just(self, tokens: [Token], notation: Notation) -> Bool {
  (every c: Char {
    @uses_token(c) == any token in tokens { token.value == c }
  })
    and (every token in tokens { notation.tokens.get(token.value) == token.name })
    and every j in 0..tokens.size {
      every i in 0..j { tokens[i].value < tokens[j].value }
    }
}

// The bodies use only what the notation has.
pub spec fn Outline.keeps_to(self, notation: Notation) -> Bool {
  every body in @bodies { expressible.has_choice(notation, body) }
}

// No two helpers are written with the same body.
pub spec fn Outline.has_distinct_helpers(self) -> Bool {
  every j, later in @entries {
    every earlier in @entries[..j] {
      if earlier.origin is :helper(_, _) and later.origin is :helper(_, _) {
        @bodies.get(earlier.rule) != @bodies.get(later.rule)
      }
    }
  }
}

// Each of the author's rules is written, and describes the same strings as it did.
pub spec fn Outline.means_the_same_as(self, rules: [Rule], notation: Notation) -> Bool {
  have_authors(@entries, rules) and @as_rewritten(notation).means_the_same_as(rules)
}

// Each of the author's rules has its own note, and a helper has none.
pub spec fn Outline.has_the_notes_of(self, rules: [Rule]) -> Bool { have_notes(@entries, rules) }

spec fn have_notes(entries: [Entry], rules: [Rule]) -> Bool {
  every entry in entries {
    if rules.get(entry.rule) is some(rule) { entry.note == rule.note } else { entry.note == "" }
  }
}

pub spec fn Outline.as_rewritten(self, notation: Notation) -> Rewritten {
  Rewritten { bodies: @bodies, defined: @entries.map(entry => entry.rule), notation }
}

// Each of the author's rules has an entry, and an entry's origin is true of its position.
spec fn have_authors(entries: [Entry], rules: [Rule]) -> Bool {
  (every at in 0..rules.size {
    any entry in entries { entry.rule == at }
  })
    and every entry in entries {
      if rules.get(entry.rule) is some(rule) {
        entry.origin is :author(name) and name == rule.name
      } else {
        entry.origin is :helper(_, _)
      }
    }
}

spec fn are_distinct(entries: [Entry]) -> Bool {
  every j in 0..entries.size {
    every i in 0..j { entries[i].rule != entries[j].rule }
  }
}

spec fn are_closed(entries: [Entry], bodies: [Choice]) -> Bool {
  every user in entries {
    0 <= user.rule < bodies.size and every rule: Int {
      if terms.refers_to(bodies[user.rule], rule) {
        any entry in entries { entry.rule == rule }
      }
    }
  }
}

pub fn outline(rules: [Rule], notation: Notation) -> Outline fails Unwritable {
  proved require checking.has_unique_names(rules)
  claim if succeeds {
    result.defines_each_mention_once()
      and result.keeps_to(notation)
      and result.has_distinct_helpers()
      and result.has_the_notes_of(rules)
  }

  claim if fails Unwritable { character, .. } { expressible.lacks_character(notation, character) }

  claim if succeeds { result.means_the_same_as(rules, notation) } by {
    languages.unused_rules_dont_matter(result.as_rewritten(notation), rules)
  }

  draft = rewriting.rewrite(rules, notation)
  Outline { entries: arrange(rules, draft, notation.names), bodies: draft.bodies }
}

pub fn Outline.write(self, notation: Notation, width: Int) -> Rendering {
  proved require @defines_each_mention_once()
  claim result.rules.size == @entries.size
  claim every at, entry in @entries {
    result.rules[at].name == entry.name and result.rules[at].origin == entry.origin
  }

  claim every at, entry in @entries {
    result.rules[at].text.starts_with(notes.written(entry.note, notation, width))
  }

  claim @has_just(result.tokens, notation)

  // Each rule is written with its own body.
  claim before layout.Page.definition(_, rule, body, _) { @bodies.get(rule) == body }

  // Wherever a body refers to a rule, the page has the name that the rule is defined by.
  claim before layout.Page.definition(page, own, body, _) {
    every rule: Int {
      if rule == own or terms.refers_to(body, rule) {
        any entry in @entries {
          entry.rule == rule and page.has_name(rule, entry.name, notation.names)
        }
      }
    }
  }

  page = layout.Page.new(Map.of(@entries, entry => (entry.rule, copy entry.name)), notation, width)
  written = @entries.map(entry => WrittenRule {
    name: entry.name,
    origin: entry.origin,
    text: notes.written(entry.note, notation, width)
      + page.definition(entry.rule, @bodies[entry.rule], entry.users),
  })

  Rendering { rules: written, tokens: @tokens(notation) }
}

fn Outline.tokens(self, notation: Notation) -> List<Token> {
  claim @has_just(result, notation)

  var used = Set<Char>()
  for at, entry in @entries {
    invariant every c: Char {
      used.has(c) == any i in 0..at {
        @bodies.get(@entries[i].rule) is some(body) and terms.uses_token(body, c)
      }
    }

    terms.add_tokens(@bodies[entry.rule], edit used)
  }

  used.keys().sorted_by(c => Int(c)).map(c => Token { name: notation.tokens[c], value: c })
}

// Names the rules, and returns them in reading order.
fn arrange(rules: [Rule], draft: Draft, style: NameStyle) -> List<Entry> {
  proved require draft.bodies.size == rules.size + draft.helpers.size and draft.has_all_mentions()
  claim are_distinct(result) and are_closed(result, draft.bodies) and have_authors(result, rules)
  claim have_notes(result, rules)
  claim rules.is_empty() or (result.first() is some(start) and start.rule == 0)
  claim every j in 0..result.size {
    every i in 0..j { not naming.clash(result[i].name, result[j].name, style) }
  }

  claim every entry in result {
    every word in style.reserved { not naming.clash(entry.name, word, style) }
  }

  claim every entry in result {
    if entry.origin is :helper(_, _) {
      every rule in rules { not naming.clash(entry.name, rule.name, style) }
    }
  }

  claim every rule in rules {
    any entry in result { entry.origin is :author(name) and name == rule.name }
  }

  needs = tracing.needs_of(draft, rules.size)
  stems = needs.map(need => stem(draft.helpers[need.helper - rules.size], need.users[0], rules))
  names = naming.assign(rules.map(rule => rule.name), stems, style)

  // The positions here are those of the names.
  var followers = List.filled(names.size, List<Int>())
  for at, need in needs { followers[need.users[0]].push(rules.size + at) }

  in_order = order.depth_first(followers, List.filled_by(rules.size, at => at))
  prove every at, need in needs { followers[need.users[0]].has(rules.size + at) }
  prove every at in 0..names.size { in_order.has(at) } by {
    if at >= rules.size { prove in_order.has(needs[at - rules.size].users[0]) }
  }

  entries = in_order.map(at => {
    if at < rules.size {
      own = rules[at]
      return Entry { rule: at, name: names[at], origin: :author(own.name), note: own.note }
    }

    need = needs[at - rules.size]
    purpose = draft.helpers[need.helper - rules.size].purpose
    origin = Origin.helper(purpose, need.users.map(user => rules[user].name))
    Entry { rule: need.helper, name: names[at], origin, users: need.users }
  })

  prove every at in 0..rules.size {
    any entry in entries { entry.rule == at }
  }

  prove every at, need in needs {
    any entry in entries { entry.rule == need.helper }
  } by {
    prove in_order.has(rules.size + at)
  }

  entries
}
