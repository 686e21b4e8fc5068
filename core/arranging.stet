// Makes an outline, by naming the author's rules and their helpers and putting them in order.

import ../notations { NameStyle, Notation }
import ./checking
import ./expressible
import ./expressions { Rule }
import ./languages
import ./naming
import ./order
import ./outlines { Entry, Outline, are_closed, are_distinct, have_authors, have_notes }
import ./rendering { Origin }
import ./rewriting { Draft, Unwritable }
import ./stems { stem }
import ./tracing

pub fn outline(rules: [Rule], notation: Notation) -> Outline fails Unwritable {
  proved require checking.has_unique_names(rules)
  claim if succeeds {
    result.defines_each_mention_once()
      and result.keeps_to(notation)
      and result.has_distinct_helpers()
      and result.has_the_notes_of(rules)
  }

  claim if fails Unwritable { character, .. } { expressible.lacks_character(notation, character) }

  claim if succeeds { result.means_the_same_as(rules, notation) } by {
    languages.unused_rules_dont_matter(result.as_rewritten(notation), rules)
  }

  draft = rewriting.rewrite(rules, notation)
  Outline { entries: arrange(rules, draft, notation.names), bodies: draft.bodies }
}

// Names the rules, and returns them in reading order.
fn arrange(rules: [Rule], draft: Draft, style: NameStyle) -> List<Entry> {
  proved require draft.bodies.size == rules.size + draft.helpers.size and draft.has_all_mentions()
  claim are_distinct(result) and are_closed(result, draft.bodies) and have_authors(result, rules)
  claim have_notes(result, rules)
  claim rules.is_empty() or (result.first() is some(start) and start.rule == 0)
  claim every j in 0..result.size {
    every i in 0..j { not naming.clash(result[i].name, result[j].name, style) }
  }

  claim every entry in result {
    every word in style.reserved { not naming.clash(entry.name, word, style) }
  }

  claim every entry in result {
    if entry.origin is :helper(_, _) {
      every rule in rules { not naming.clash(entry.name, rule.name, style) }
    }
  }

  claim every rule in rules {
    any entry in result { entry.origin is :author(name) and name == rule.name }
  }

  needs = tracing.needs_of(draft, rules.size)
  stems = needs.map(need => stem(draft.helpers[need.helper - rules.size], need.users[0], rules))
  names = naming.assign(rules.map(rule => rule.name), stems, style)

  // The positions here are those of the names.
  var followers = List.filled(names.size, List<Int>())
  for at, need in needs { followers[need.users[0]].push(rules.size + at) }

  in_order = order.depth_first(followers, List.filled_by(rules.size, at => at))
  prove every at, need in needs { followers[need.users[0]].has(rules.size + at) }
  prove every at in 0..names.size { in_order.has(at) } by {
    if at >= rules.size { prove in_order.has(needs[at - rules.size].users[0]) }
  }

  entries = in_order.map(at => {
    if at < rules.size {
      own = rules[at]
      return Entry { rule: at, name: names[at], origin: :author(own.name), note: own.note }
    }

    need = needs[at - rules.size]
    purpose = draft.helpers[need.helper - rules.size].purpose
    origin = Origin.helper(purpose, need.users.map(user => rules[user].name))
    Entry { rule: need.helper, name: names[at], origin, users: need.users }
  })

  prove every at in 0..rules.size {
    any entry in entries { entry.rule == at }
  }

  prove every at, need in needs {
    any entry in entries { entry.rule == need.helper }
  } by {
    prove in_order.has(rules.size + at)
  }

  entries
}
