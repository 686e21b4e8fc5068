// Puts the author's rules and their helpers in order, names them, and writes them out.

import ../notations { Notation }
import ./counts { Count }
import ./expressions { Rule }
import ./layout
import ./naming
import ./order
import ./rewriting { Draft, Helper, Unwritable }
import ./terms

// The rules in reading order. Each helper comes after the first rule that needs it.
pub data Rendering { rules: List<WrittenRule> }

pub data WrittenRule {
  // The rule's name in this notation, without any brackets around it.
  name: Text,
  // The whole definition, which ends with a line break.
  text: Text,
}

// The text of all the rules.
pub fn Rendering.text(self) -> Text { @rules.map(rule => rule.text[..]).join("") }

// The rules have to be a checked grammar's.
pub fn render(rules: [Rule], notation: Notation) -> Rendering fails Unwritable {
  draft = rewriting.rewrite(rules, notation)
  needs = helpers_needed(draft, rules.size)
  stems = needs.map((helper, users) => stem(draft.helpers[helper - rules.size], users[0], rules))
  names = naming.assign(rules.map(rule => rule.name), stems, notation.names)

  var names_by_position = Map<Int, Text>()
  for at, name in names {
    names_by_position[if at < rules.size { at } else { needs.key_at(at - rules.size) }] = name
  }

  page = layout.Page.new(names_by_position, notation)
  written = reading_order(needs, rules.size).map(rule => WrittenRule {
    name: names_by_position[rule],
    text: page.definition(rule, draft.bodies[rule]),
  })

  Rendering { rules: written }
}

// Returns the helpers in reading order, each with the author's rules that need it, directly or
// through other helpers.
fn helpers_needed(draft: Draft, author_count: Int) -> Map<Int, List<Int>> {
  mentions = draft.bodies.map(body => terms.mentions(body).filter(rule => rule >= author_count))
  var needs = Map<Int, List<Int>>()
  for user in 0..author_count {
    for helper in order.depth_first(mentions, mentions[user]) {
      needs.get_or_insert(helper, []).push(user)
    }
  }

  needs
}

fn reading_order(needs: Map<Int, List<Int>>, author_count: Int) -> List<Int> {
  var sections: List<List<Int>> = List.filled_by(author_count, rule => [rule])
  for helper, users in needs { sections[users[0]].push(helper) }
  sections.flat_map(section => section)
}

// The name that a helper would like.
fn stem(helper: Helper, first_user: Int, rules: [Rule]) -> Text {
  subject = rules[helper.subject else first_user].name
  match helper.purpose {
    :group => "{subject} group"
    :repeat(count) => "{subject} {count_words(count)}"
    :list(count) => if count.min == 0 { "{subject} opt list" } else { "{subject} list" }
    :chars => "{subject} char"
    :any_case(letter) => "letter {letter}"
    :nothing => "nothing"
  }
}

fn count_words(count: Count) -> Text {
  max = count.max else return if count.min == 0 { "star" } else { "plus" }
  if count.min == max { "times {max}" } else if max == 1 { "opt" } else { "up to {max}" }
}
