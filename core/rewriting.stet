// Rewrites an author's rules with only what a notation can express, inventing helpers for the rest.

part lists, repeats, terminals

import ../notations { Notation }
import ./char_sets { CharSet }
import ./classes
import ./counts { Count }
import ./expressions { Expr, Rule }
import ./literals { Piece }
import ./terms { Body, Choice, Sequence, Term }

// A rule needs a character that the notation has no way to write.
pub data Unwritable { rule: Text, character: Char }

Unwritable is Shown {
  fn text(self) -> Text {
    code = Int(@character).hex(4).upper_ascii()
    "the rule \"{@rule}\" needs U+{code}, which this notation can't write"
  }
}

// Why a helper was invented.
pub type Purpose =
  // To name a part of a rule, for lack of brackets or because it's needed more than once.
  | group
  | repeat(Count)
  // For a separated list.
  | list(Count)
  // For a character set.
  | chars
  // For this lower-case letter and its capital.
  | any_case(Char)
  // To match no string at all.
  | nothing

// The bodies are those of the author's rules, followed by one for each helper.
pub data Draft { bodies: List<Choice>, helpers: List<Helper> }

pub data Helper {
  purpose: Purpose,
  // The position of the author's rule that it repeats, if it repeats one.
  subject: Int? = none,
}

type Rewriter {
  notation: read Notation,
  positions: Map<Text, Int>,
  // Keeping the helpers by their bodies is what shares the identical ones.
  helpers: Map<Body, Helper> = Map(),
  // Both halves of a long repeat ask for the same shorter ones.
  long_repeats: Map<(Term, Count), Term> = Map(),
  // A large set is only listed once, however often it's used.
  sets: Map<CharSet, Term> = Map(),
}

// The rules have to be a checked grammar's.
pub fn rewrite(rules: [Rule], notation: Notation) -> Draft fails Unwritable {
  var rewriter = Rewriter { notation, positions: Map() }
  for at, rule in rules { rewriter.positions[rule.name] = at }

  var bodies = List<Body>(), helpers = List<Helper>()
  for rule in rules {
    choice = rewriter.rewrite(rule.body) catch e {
      fail Unwritable { rule: rule.name, character: e.character }
    }

    bodies.push(:plain(choice))
  }

  for (body, helper) in rewriter.helpers.into_list() {
    bodies.push(body)
    helpers.push(helper)
  }

  absorb_helpers(edit bodies, rules.size)
  Draft { bodies: alternatives_of(bodies), helpers }
}

// Gives a rule the body of the helper that it's only a name for, so that nothing mentions the
// helper any more. A shared helper stays, or `year ::= pin` could come of two rules that only look
// alike.
fn absorb_helpers(edit bodies: List<Body>, author_count: Int) {
  var uses = List.filled(bodies.size, 0)
  for rule in bodies.flat_map(body => body.mentions()) { uses[rule] += 1 }
  for rule in 0..author_count {
    :plain(choice) = bodies[rule] else continue
    helper = terms.sole_rule(choice) else continue
    if helper >= author_count and uses[helper] == 1 { bodies[rule] = bodies[helper] }
  }
}

fn alternatives_of(take bodies: List<Body>) -> List<Choice> {
  var choices = List<Choice>()
  for rule, body in take bodies { choices.push(body.alternatives(rule)) }
  choices
}

fn Rewriter.rewrite(edit self, expr: Expr) -> Choice fails Unspellable {
  match expr {
    :literal(text) => [@literal(text, is_any_case: false)]
    :any_case(text) => [@literal(text, is_any_case: true)]
    :chars(set) => terms.only(@chars(set, :chars))
    :rule(name) => terms.only(:rule(@positions[name]))
    :sequence(parts) => @sequence(parts)
    :choice(alternatives) => @choice(alternatives.flat_map(each => @rewrite(each)))
    // What a count leaves out isn't rewritten, since the notation may not be able to write it.
    :repeat(_, count) | :separated(_, _, count) if count.max == 0 => terms.empty()
    :separated(item, _, count) if count.max == 1 => @repeat(@rewrite(item), count)
    :repeat(item, count) => @repeat(@rewrite(item), count)
    :separated(item, separator, count) => @separated(@rewrite(item), @rewrite(separator), count)
  }
}

fn Rewriter.sequence(edit self, parts: [Expr]) -> Choice fails Unspellable {
  if parts.size == 1 { return @rewrite(parts[0]) }
  [parts.flat_map(part => @as_sequence(@rewrite(part)))]
}

fn Rewriter.choice(edit self, take alternatives: List<Sequence>) -> Choice {
  if alternatives.is_empty() { terms.only(@nothing()) } else { alternatives }
}

// Few notations can write a choice of nothing, but in all of them `a ::= a` matches nothing.
fn Rewriter.nothing(edit self) -> Term {
  @helper(:recursive([], [], :left), Helper { purpose: :nothing })
}

fn Rewriter.as_sequence(edit self, take choice: Choice) -> Sequence {
  if choice.size == 1 { choice.remove(0) } else { [@as_atom(choice)] }
}

fn Rewriter.as_atom(edit self, take choice: Choice) -> Term {
  if terms.sole_term(choice) is some(term) and term.is_atom(@notation) { return term }
  if @notation.group is not none { return :group(choice) }
  @helper(:plain(choice), Helper { purpose: :group })
}

// Returns one name or terminal, which is cheap to write many times. Otherwise nested repeats would
// double in size at each level.
fn Rewriter.as_unit(edit self, take choice: Choice) -> Term {
  if terms.sole_term(choice) is some(term) and term.is_word() { return term }
  @helper(:plain(choice), Helper { purpose: :group })
}

// Refers to the helper with this body, which is invented if it's new.
fn Rewriter.helper(edit self, body: Body, take helper: Helper) -> Term {
  :rule(@positions.size + @helpers.position_or_insert(body, helper))
}
