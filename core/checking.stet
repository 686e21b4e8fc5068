// Turns a list of rules into a grammar, in which each rule that's mentioned is defined once.

import ./expressions { Rule }
import ./order

pub type GrammarError = no_rules | defined_twice(Text) | undefined(name: Text, used_by: Text)

GrammarError is Shown {
  fn text(self) -> Text {
    match self {
      :no_rules => "a grammar needs at least one rule"
      :defined_twice(name) => "the rule \"{name}\" is defined twice"
      :undefined(name, used_by) => "the rule \"{used_by}\" uses \"{name}\", which isn't defined"
    }
  }
}

pub spec fn has_unique_names(rules: [Rule]) -> Bool {
  every j in 0..rules.size {
    every i in 0..j { rules[i].name != rules[j].name }
  }
}

pub spec fn defines_all_mentions(rules: [Rule]) -> Bool {
  every user in rules {
    every name: Text {
      if user.body.refers_to(name) {
        any rule in rules { rule.name == name }
      }
    }
  }
}

// Returns each rule's position, by its name.
pub fn positions_of(rules: [Rule]) -> Map<Text, Int> fails GrammarError {
  claim succeeds == has_unique_names(rules)
  claim if succeeds { result.size == rules.size }
  claim if succeeds {
    every name, at in result { 0 <= at < rules.size and rules[at].name == name }
  }

  claim if succeeds {
    every at, rule in rules { result.get(rule.name) == at }
  }

  var positions = Map<Text, Int>()
  for at, rule in rules {
    invariant every name, i in positions { 0 <= i < at and rules[i].name == name }

    if positions.has(rule.name) { fail :defined_twice(rule.name) }
    positions[rule.name] = at
  }

  positions
}

// Checks the rules, and returns them in reading order.
pub fn in_reading_order(rules: [Rule]) -> List<Rule> fails GrammarError {
  if rules.is_empty() { fail :no_rules }
  positions = positions_of(rules)
  mentions = rules.map(rule => mentions_of(rule, positions))
  order.depth_first(mentions, List.filled_by(rules.size, at => at)).map(at => rules[at])
}

fn mentions_of(rule: Rule, positions: Map<Text, Int>) -> List<Int> fails GrammarError {
  var names = List<Text>()
  rule.body.add_mentions(edit names)
  names.map(name => positions.get(name) else fail GrammarError.undefined(name, rule.name))
}
