// Rewrites an author's rules with only what a notation can express, inventing helpers for the rest.

part encoding, lists, repeats, terminals

import ../notations { Class, Notation }
import ./char_sets { CharSet }
import ./checking
import ./classes { Plan }
import ./code_points
import ./counts { Count }
import ./expressible { has_body, has_choice, has_term, lacks_terminal, lacks_character }
import ./expressions { Expr, Rule }
import ./languages { have_valid_mentions, match_alike }
import ./literals { Piece }
import ./meaning { Chart, Reading }
import ./spans { Spans }
import ./utf8 { Pattern }
import ./terms { Body, Choice, Sequence, Term }

// A rule needs a character that the notation has no way to write.
pub data Unwritable { rule: Text, character: Char }

Unwritable is Shown {
  fn text(self) -> Text {
    "the rule \"{@rule}\" needs {code_points.name(@character)}, which this notation can't write"
  }
}

// Why a helper was invented.
pub type Purpose =
  // To name a part of a rule, for lack of brackets or because it's needed more than once.
  | group
  | repeat(Count)
  // For a separated list.
  | list(Count)
  // For a character set.
  | chars
  // For a set of bytes, each of which is only a part of a character.
  | bytes
  // For this lower-case letter and its capital.
  | any_case(Char)
  // To match no string at all.
  | nothing

// The bodies are those of the author's rules, followed by one for each helper.
pub data Draft { bodies: List<Choice>, helpers: List<Helper> }

// Whether there's a body for each rule that one refers to.
pub spec fn Draft.has_all_mentions(self) -> Bool {
  every body in @bodies {
    every rule: Int {
      if terms.refers_to(body, rule) { 0 <= rule < @bodies.size }
    }
  }
}

pub data Helper {
  purpose: Purpose,
  // The position of the author's rule that it repeats, if it repeats one.
  subject: Int? = none,
}

type Rewriter {
  notation: read Notation,
  rules: ProofOnly<List<Rule>>,
  positions: Map<Text, Int>,
  // Keeping the helpers by their bodies is what shares the identical ones.
  helpers: Map<Body, Helper> = Map(),
  // The recursive helpers, by their alternatives. A part of a rule can come to just those, as
  // `(x* x)?` comes to `"" | x-star x`.
  recursions: Map<Choice, Int> = Map(),
  // Both halves of a long repeat ask for the same shorter ones.
  long_repeats: Map<(Term, Count), Term> = Map(),
  // A large set is only listed once, however often it's used.
  terminal_sets: Map<TerminalSet, Term> = Map(),
  // It's only filled in a byte notation. In any other, the author's sets are sets of terminals.
  authors_sets: Map<CharSet, Term> = Map(),
}
  claim @positions.size == @rules.size
  claim every name, at in @positions { @rules.find_where(rule => rule.name == name) == at }
  // A helper only refers to the rules before it.
  claim every at, entry in @helpers.entry_list() {
    entry.key.refers_only_below(@positions.size + at)
  }
  claim every body, _ in @helpers { has_body(@notation, body) }
  // No helper spells out a recursive one.
  claim every choice, _ in @recursions { not @helpers.has(:plain(choice)) }
  claim every at, entry in @helpers.entry_list() {
    if entry.key.alternatives(@positions.size + at) returns choice {
      entry.key is :plain(_) or @recursions.has(choice)
    }
  }
  // What's remembered can still be written, and still matches what it was made for.
  claim every _, rule in @recursions { 0 <= rule < @positions.size + @helpers.size }
  claim every _, term in @long_repeats { @can_write_one(term) }
  claim every _, term in @terminal_sets { @can_write_one(term) }
  claim every _, term in @authors_sets { @can_write_one(term) }
  claim every choice, rule in @recursions {
    every reading: Reading {
      if @admits(reading) { reading.chart.rule(rule) == reading.choice(choice) }
    }
  }
  claim every set, term in @terminal_sets {
    every reading: Reading {
      if @admits(reading) { reading.term(term) == reading.chart.class(set, false) }
    }
  }
  claim every set, term in @authors_sets {
    every reading: Reading {
      if @admits(reading) { reading.term(term) == reading.chart.encoded_class(set) }
    }
  }
  claim every key, term in @long_repeats {
    every reading: Reading {
      if @admits(reading) { reading.term(term) == reading.term(key.0).repeated(key.1) }
    }
  }
  // Helpers are only ever added.
  claim every method {
    @rules == old @rules
      and identical(@notation, old @notation)
      and @helpers.size >= old @helpers.size
  }
  claim every method {
    every reading: Reading {
      if @admits(reading) { (old self).admits(reading) }
    }
  }

// Whether a reading is in this notation, and has each helper match just what its body does. The
// author's rules may match anything. Each method claims what its result matches in such a reading.
spec fn Rewriter.admits(self, reading: Reading) -> Bool {
  identical(reading.notation, @notation) and every at, entry in @helpers.entry_list() {
    reading.chart.rule(@positions.size + at) == reading.body(entry.key)
  }
}

// Whether it uses only what the notation has, and only the rules that there are so far.
spec fn Rewriter.can_write(self, choice: Choice) -> Bool {
  choice.size > 0 and every sequence in choice { @can_write_all(sequence) }
}

spec fn Rewriter.can_write_all(self, sequence: Sequence) -> Bool {
  every term in sequence { @can_write_one(term) }
}

spec fn Rewriter.can_write_one(self, term: Term) -> Bool {
  term.refers_only_below(@positions.size + @helpers.size) and has_term(@notation, term)
}

pub fn rewrite(rules: [Rule], notation: Notation) -> Draft fails Unwritable {
  proved require checking.has_unique_names(rules)
  claim if succeeds { result.bodies.size == rules.size + result.helpers.size }
  claim if succeeds { result.has_all_mentions() }
  claim if succeeds {
    every j in rules.size..result.bodies.size {
      every i in rules.size..j { result.bodies[i] != result.bodies[j] }
    }
  }

  claim if succeeds {
    languages.all_defined(result.bodies, notation).means_the_same_as(rules)
  }

  claim if fails Unwritable { character, .. } { lacks_character(notation, character) }

  claim if succeeds {
    every body in result.bodies { has_choice(notation, body) }
  }

  var (bodies, helpers) = bodies_and_helpers(rules, notation)
  absorb_helpers(edit bodies, rules.size)
  spec absorbed = bodies
  draft = Draft { bodies: alternatives_of(bodies), helpers }
  proof languages.same_strings(rules, absorbed, draft.bodies, notation)
  draft
}

// Returns the bodies of the author's rules and then the helpers', and why each helper was invented.
fn bodies_and_helpers(rules: [Rule], notation: Notation) -> (List<Body>, List<Helper>)
    fails Unwritable {
  proved require checking.has_unique_names(rules)
  claim if succeeds { result.0.size == rules.size + result.1.size }
  claim if succeeds {
    every j in rules.size..result.0.size {
      every i in rules.size..j {
        if result.0[i].alternatives(i) returns earlier {
          if result.0[j].alternatives(j) returns later { earlier != later }
        }
      }
    }
  }

  claim if succeeds {
    have_valid_mentions(result.0, rules.size) and match_alike(result.0, rules, notation)
  }

  claim if fails Unwritable { character, .. } { lacks_character(notation, character) }

  claim if succeeds {
    every body in result.0 { has_body(notation, body) }
  }

  var rewriter = Rewriter { notation, rules: proof_only(rules), positions: positions_of(rules) }
  var bodies = List<Body>()
  for at, rule in rules {
    invariant bodies.size == at
      and rewriter.rules == rules
      and identical(rewriter.notation, notation)
    invariant every reading: Reading {
      if rewriter.admits(reading) {
        every i in 0..at {
          reading.body(bodies[i]) == reading.chart.expr(rules[i].body, rules, notation.terminals)
        }
      }
    }

    invariant every body in bodies { has_body(notation, body) }
    invariant every body in bodies { body.refers_only_below(rules.size + rewriter.helpers.size) }

    choice = rewriter.rewrite(rule.body) catch e {
      fail Unwritable { rule: rule.name, character: e.character }
    }

    bodies.push(:plain(choice))
  }

  (helper_bodies, helpers) = taken_apart(rewriter.helpers)
  (bodies + helper_bodies, helpers)
}

// It moves the bodies, which `keys` would copy.
fn taken_apart(take helpers: Map<Body, Helper>) -> (List<Body>, List<Helper>) {
  claim result.0 == helpers.keys() and result.1 == helpers.values()

  var keys = List<Body>(), values = List<Helper>()
  for (body, helper) in helpers.into_list() {
    keys.push(body)
    values.push(helper)
  }

  (keys, values)
}

fn positions_of(rules: [Rule]) -> Map<Text, Int> {
  checking.positions_of(rules) catch _ { panic("the names were checked") }
}

// Gives a rule the body of the helper that it's only a name for, so that nothing mentions the
// helper any more. A shared helper stays, or `year ::= pin` could come of two rules that only look
// alike.
fn absorb_helpers(edit bodies: List<Body>, author_count: Int) {
  proved require have_valid_mentions(bodies, author_count)
  claim bodies.size == old bodies.size and have_valid_mentions(bodies, author_count)
  claim every at, body in bodies { at < author_count or body == (old bodies)[at] }
  claim every reading: Reading {
    if languages.solves(reading, old bodies, author_count) {
      every at, body in bodies { reading.body(body) == reading.body((old bodies)[at]) }
    }
  }

  claim every body in bodies { (old bodies).has(body) }

  var uses = List.filled(bodies.size, 0)
  for rule in bodies.flat_map(body => body.mentions()) { uses[rule] += 1 }
  for rule in 0..author_count {
    :plain(choice) = bodies[rule] else continue
    helper = terms.sole_rule(choice) else continue
    if helper >= author_count and uses[helper] == 1 { bodies[rule] = bodies[helper] }
  }
}

fn alternatives_of(take bodies: List<Body>) -> List<Choice> {
  claim result.size == bodies.size
  claim every at, body in bodies { result[at] == body.alternatives(at) }
  claim languages.are_unrolled(result, bodies)

  var choices = List<Choice>()
  for rule, body in take bodies { choices.push(body.alternatives(rule)) }
  choices
}

fn Rewriter.rewrite(edit self, expr: Expr) -> Choice fails MissingCharacter {
  claim if succeeds { @can_write(result) }
  claim every reading: Reading {
    if succeeds and @admits(reading) {
      reading.choice(result) == reading.chart.expr(expr, @rules, @notation.terminals)
    }
  } by {
    meaning.short_counts(reading.chart, expr, @rules, @notation.terminals)
  }

  claim if fails MissingCharacter { character } { lacks_character(@notation, character) }

  match expr {
    :literal(text) => [@authors_text(text.char_list(), is_any_case: false)]
    :any_case(text) => [@authors_text(text.char_list(), is_any_case: true)]
    :chars(set) => terms.only(@authors_set(set))
    :rule(name) => terms.only(:rule(@positions[name]))
    :sequence(parts) => @sequence(parts)
    :choice(alternatives) => @choice(alternatives)
    // What a count leaves out isn't rewritten, since the notation may not be able to write it.
    :repeat(_, count) | :separated(_, _, count) if count.max == 0 => terms.empty()
    :separated(item, _, count) if count.max == 1 => @repeat(@rewrite(item), count)
    :repeat(item, count) => @repeat(@rewrite(item), count)
    :separated(item, separator, count) => @separated(@rewrite(item), @rewrite(separator), count)
  }
}

fn Rewriter.sequence(edit self, parts: [Expr]) -> Choice fails MissingCharacter {
  claim if succeeds { @can_write(result) }
  claim every reading: Reading {
    if succeeds and @admits(reading) {
      reading.choice(result) == reading.chart.all_of(parts, @rules, @notation.terminals)
    }
  } by {
    if parts.size == 1 {
      spans.then_empty(reading.chart.expr(parts[0], @rules, @notation.terminals))
    }
  }

  claim if fails MissingCharacter { character } { lacks_character(@notation, character) }

  if parts.size == 1 { return @rewrite(parts[0]) }
  var sequence = Sequence()
  for at, part in parts {
    invariant every reading: Reading {
      if @admits(reading) {
        (old self).admits(reading)
          and reading.sequence(sequence)
            == reading.chart.all_of(parts[..at], @rules, @notation.terminals)
      }
    }

    sequence.append(@as_sequence(@rewrite(part)))
  }

  [sequence]
}

fn Rewriter.choice(edit self, alternatives: [Expr]) -> Choice fails MissingCharacter {
  claim if succeeds { @can_write(result) }
  claim every reading: Reading {
    if succeeds and @admits(reading) {
      reading.choice(result) == reading.chart.any_of(alternatives, @rules, @notation.terminals)
    }
  }

  claim if fails MissingCharacter { character } { lacks_character(@notation, character) }

  if alternatives.is_empty() { return terms.only(@nothing()) }
  var choice = Choice()
  for at, each in alternatives {
    invariant if at == 0 { choice.is_empty() } else { @can_write(choice) }

    choice.append(@rewrite(each))
  }

  choice
}

// Few notations can write a choice of nothing, but in all of them `a ::= a` matches nothing.
fn Rewriter.nothing(edit self) -> Term {
  claim every reading: Reading {
    if @admits(reading) {
      reading.term(result) == spans.nothing(reading.chart.text.size)
    }
  } by {
    spans.nothing_then(reading.sequence([]).star())
  }

  claim @can_write_one(result)

  @helper(:recursive([], [], :left), Helper { purpose: :nothing })
}

fn Rewriter.as_sequence(edit self, take choice: Choice) -> Sequence {
  proved require @can_write(choice)
  claim @can_write_all(result)
  claim every reading: Reading {
    if @admits(reading) { reading.sequence(result) == reading.choice(choice) }
  }

  if choice.size == 1 { choice.remove(0) } else { [@as_atom(choice)] }
}

fn Rewriter.as_atom(edit self, take choice: Choice) -> Term {
  proved require @can_write(choice)
  claim @can_write_one(result) and expressible.is_operand(@notation, result)
  claim every reading: Reading {
    if @admits(reading) { reading.term(result) == reading.choice(choice) }
  }

  if terms.sole_term(choice) is some(term) and term.is_atom(@notation) {
    return choice[0].remove(0)  // Returning `term` would copy all that's nested in it.
  }

  if @notation.group is not none { return :group(choice) }
  @helper(:plain(choice), Helper { purpose: :group })
}

// Returns one name or terminal, which is cheap to write many times. Otherwise nested repeats would
// double in size at each level.
fn Rewriter.as_unit(edit self, take choice: Choice) -> Term {
  proved require @can_write(choice)
  claim @can_write_one(result)
  claim every reading: Reading {
    if @admits(reading) { reading.term(result) == reading.choice(choice) }
  }

  if terms.sole_term(choice) is some(term) and term.is_word() { return term }
  @helper(:plain(choice), Helper { purpose: :group })
}

// Refers to the helper with this body, which is invented if it's new.
fn Rewriter.helper(edit self, body: Body, take helper: Helper) -> Term {
  proved require body.refers_only_below(@positions.size + @helpers.size), has_body(@notation, body)
  claim @can_write_one(result)
  claim every reading: Reading {
    if @admits(reading) { reading.term(result) == reading.body(body) }
  }

  if body is :plain(choice) and @recursions.get(choice) is some(known) { return :rule(known) }
  rule = @positions.size + @helpers.position_or_insert(body, helper)
  prove every reading: Reading {
    if reading.chart.rule(rule) == reading.body(body) {
      languages.unrolled(reading, body, rule) == reading.body(body)
    }
  } by {
    languages.unrolls_to_itself(reading, body, rule)
  }

  if body is :recursive(_, _, _) {
    alternatives = (copy body).alternatives(rule)
    prove terms.refers_to(alternatives, rule)
    prove not @helpers.has(:plain(alternatives)) by {
      if (old @helpers).has(body) {
        prove (old @helpers).entry_list()[rule - @positions.size].key == body
        prove @recursions.has(alternatives)
      } else {
        prove every entry in old @helpers.entry_list() { not entry.key.refers_to(rule) }
        prove Body.plain(alternatives).refers_to(rule)
      }
    }

    @recursions[alternatives] = rule
  }

  :rule(rule)
}
