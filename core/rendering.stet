// Puts the author's rules and their helpers in order, names them, and writes them out.

import ../notations { NameStyle, Notation }
import ./counts { Count }
import ./expressions { Rule }
import ./layout
import ./naming
import ./order
import ./rewriting { Draft, Helper, Purpose, Unwritable }
import ./terms

// The rules in reading order. Each helper comes after the first rule that needs it.
pub data Rendering { rules: List<WrittenRule> }

pub data WrittenRule {
  // The rule's name in this notation, without any brackets around it.
  name: Text,
  origin: Origin,
  // The whole definition, which ends with a line break.
  text: Text,
}

// The names here are the author's own, as they were before they were adapted.
pub type Origin =
  | author(Text)
  // It's needed by these rules, in reading order, directly or through other helpers.
  | helper(purpose: Purpose, needed_by: List<Text>)

// The text of all the rules.
pub fn Rendering.text(self) -> Text { @rules.map(rule => rule.text[..]).join("") }

// What one of the author's rules is called in this notation.
pub fn Rendering.name_of(self, authors_name: Str) -> Str? {
  found = try @rules.first_where(rule => rule.origin is :author(name) and name == authors_name)
  found.name
}

// A rule that will be written.
data Entry {
  // Its position in the draft.
  rule: Int,
  name: Text,
  origin: Origin,
  users: List<Int> = [],
}

// A helper's position in the draft, and those of the author's rules that need it.
data Need { helper: Int, users: List<Int> }

// The rules have to be a checked grammar's.
pub fn render(rules: [Rule], notation: Notation, width: Int) -> Rendering fails Unwritable {
  draft = rewriting.rewrite(rules, notation)
  entries = arrange(rules, draft, notation.names)
  page = layout.Page.new(Map.of(entries, entry => (entry.rule, copy entry.name)), notation, width)
  written = entries.map(entry => WrittenRule {
    name: entry.name,
    origin: entry.origin,
    text: page.definition(entry.rule, draft.bodies[entry.rule], entry.users),
  })

  Rendering { rules: written }
}

// Names the rules, and returns them in reading order.
fn arrange(rules: [Rule], draft: Draft, style: NameStyle) -> List<Entry> {
  claim every j in 0..result.size {
    every i in 0..j { not naming.clash(result[i].name, result[j].name, style) }
  }

  claim every entry in result {
    every word in style.reserved { not naming.clash(entry.name, word, style) }
  }

  claim every entry in result {
    if entry.origin is :helper(_, _) {
      every rule in rules { not naming.clash(entry.name, rule.name, style) }
    }
  }

  claim every rule in rules {
    any entry in result { entry.origin is :author(name) and name == rule.name }
  }

  needs = needs_of(draft, rules.size)
  stems = needs.map(need => stem(draft.helpers[need.helper - rules.size], need.users[0], rules))
  names = naming.assign(rules.map(rule => rule.name), stems, style)

  // The positions here are those of the names.
  var followers = List.filled(names.size, List<Int>())
  for at, need in needs { followers[need.users[0]].push(rules.size + at) }

  order.depth_first(followers, List.filled_by(rules.size, at => at)).map(at => {
    if at < rules.size {
      return Entry { rule: at, name: names[at], origin: :author(rules[at].name) }
    }

    need = needs[at - rules.size]
    purpose = draft.helpers[need.helper - rules.size].purpose
    origin = Origin.helper(purpose, need.users.map(user => rules[user].name))
    Entry { rule: need.helper, name: names[at], origin, users: need.users }
  })
}

// Returns the helpers in the order that they're first needed.
fn needs_of(draft: Draft, author_count: Int) -> List<Need> {
  mentions = draft.bodies.map(body => terms.mentions(body).filter(rule => rule >= author_count))
  var users_by_helper = Map<Int, List<Int>>()
  for user in 0..author_count {
    for helper in order.depth_first(mentions, mentions[user]) {
      users_by_helper.get_or_insert(helper, []).push(user)
    }
  }

  users_by_helper.map((helper, users) => Need { helper, users })
}

// The name that a helper would like.
fn stem(helper: Helper, first_user: Int, rules: [Rule]) -> Text {
  subject = rules[helper.subject else first_user].name
  match helper.purpose {
    :group => "{subject} group"
    :repeat(count) => "{subject} {count_words(count)}"
    :list(count) => if count.min == 0 { "{subject} opt list" } else { "{subject} list" }
    :chars => "{subject} char"
    :any_case(letter) => "letter {letter}"
    :nothing => "nothing"
  }
}

fn count_words(count: Count) -> Text {
  max = count.max else return if count.min == 0 { "star" } else { "plus" }
  if count.min == max { "times {max}" } else if max == 1 { "opt" } else { "up to {max}" }
}
