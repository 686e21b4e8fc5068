// From what each body matches to what the whole grammar describes.

part of languages

// An author's rule may refer to any rule, and a helper to those before it.
pub spec fn have_valid_mentions(bodies: [Body], author_count: Int) -> Bool {
  every at, body in bodies {
    body.refers_only_below(if at < author_count { bodies.size } else { at })
  }
}

// Whether each helper, from this position on, matches just what its body does.
pub spec fn solves(reading: Reading, bodies: [Body], from: Int) -> Bool {
  every at, body in bodies {
    if at >= from { reading.chart.rule(at) == reading.body(body) }
  }
}

// Whether each of the author's rules has a body that matches what the author's own does.
pub spec fn match_alike(bodies: [Body], rules: [Rule], notation: Notation) -> Bool {
  bodies.size >= rules.size and every chart: Chart {
    reading = Reading { chart, notation }
    if solves(reading, bodies, rules.size) {
      every at, rule in rules {
        reading.body(bodies[at]) == chart.expr(rule.body, rules, notation.terminals)
      }
    }
  }
}

// What a body matches once it names its own rule, which has this position.
pub spec fn unrolled(reading: Reading, body: Body, rule: Int) -> Spans {
  match body {
    :plain(choice) => reading.choice(choice)
    :recursive(base, step, :left) =>
      reading.choice(base).either(reading.chart.rule(rule).then(reading.sequence(step)))
    :recursive(base, step, :right) =>
      reading.choice(base).either(reading.sequence(step).then(reading.chart.rule(rule)))
  }
}

pub spec fn are_unrolled(choices: [Choice], bodies: [Body]) -> Bool {
  choices.size == bodies.size and every at, body in bodies {
    every reading: Reading { reading.choice(choices[at]) == unrolled(reading, body, at) }
  }
}

// A helper that matches just what its body does also matches just what its alternatives do.
pub proof fn unrolls_to_itself(reading: Reading, body: Body, rule: Int) {
  require reading.chart.rule(rule) == reading.body(body)
  claim unrolled(reading, body, rule) == reading.body(body)

  if body is :recursive(base, step, _) {
    spans.star_unrolls(reading.choice(base), reading.sequence(step))
  }
}

pub proof fn same_strings(rules: [Rule], bodies: [Body], choices: [Choice], notation: Notation) {
  require have_valid_mentions(bodies, rules.size), match_alike(bodies, rules, notation)
  require are_unrolled(choices, bodies)

  spec rewritten = all_defined(choices, notation)
  claim rewritten.means_the_same_as(rules)

  prove every chart: Chart {
    if rewritten.is_followed_by(chart) { follows(chart, rules, notation.terminals) }
  } by {
    nothing_is_lost(chart, rules, bodies, choices, notation)
  }

  prove every rule in 0..rules.size {
    every chart: Chart {
      if follows(chart, rules, notation.terminals) and rewritten.describes(rule, chart.text) {
        chart.rule(rule).has(0, chart.text.size)
      }
    }
  } by {
    nothing_is_added(chart, rules, bodies, choices, notation)
  }
}

// A chart that follows the rewritten rules also follows the author's.
proof fn nothing_is_lost(
  chart: Chart,
  rules: [Rule],
  bodies: [Body],
  choices: [Choice],
  notation: Notation,
) {
  require have_valid_mentions(bodies, rules.size), match_alike(bodies, rules, notation)
  require are_unrolled(choices, bodies), all_defined(choices, notation).is_followed_by(chart)
  claim follows(chart, rules, notation.terminals)

  given = Reading { chart, notation }
  exact = solved(given, bodies, rules.size)
  prove every at, body in bodies { given.body(body).is_within(chart.rule(at)) } by {
    prove range_list(0, choices.size)[at] == at
    prove given.choice(choices[at]).is_within(chart.rule(at))
    if body is :recursive(base, step, _) {
      spans.star_is_least(given.choice(base), given.sequence(step), chart.rule(at))
    }
  }

  solved_solves(given, bodies, rules.size)
  solved_is_least(given, bodies, rules.size)
  prove every at, rule in rules {
    chart.expr(rule.body, rules, notation.terminals).is_within(chart.rule(at))
  } by {
    meaning.same_expr(chart, exact.chart, rule.body, rules, notation.terminals)
    meaning.body_grows(exact, given, bodies[at])
    prove identical(exact, Reading { chart: exact.chart, notation })
    prove exact.body(bodies[at]) == exact.chart.expr(rule.body, rules, notation.terminals)
  }
}

// For a chart that follows the author's rules, one that matches no more follows the rewritten ones.
proof fn nothing_is_added(
  chart: Chart,
  rules: [Rule],
  bodies: [Body],
  choices: [Choice],
  notation: Notation,
) {
  require have_valid_mentions(bodies, rules.size), match_alike(bodies, rules, notation)
  require are_unrolled(choices, bodies), follows(chart, rules, notation.terminals)

  spec exact = solved(Reading { chart, notation }, bodies, rules.size)
  spec tight = charted(exact, bodies.size, at => if bodies.get(at) is some(body) {
    exact.body(body)
  } else {
    exact.chart.rule(at)
  })

  claim tight.chart.text == chart.text
    and all_defined(choices, notation).is_followed_by(tight.chart)
  claim every at in 0..rules.size { tight.chart.rule(at).is_within(chart.rule(at)) }

  solved_solves(Reading { chart, notation }, bodies, rules.size)
  prove identical(exact, Reading { chart: exact.chart, notation })
  prove every at, rule in rules {
    exact.body(bodies[at]) == chart.expr(rule.body, rules, notation.terminals)
  } by {
    meaning.same_expr(chart, exact.chart, rule.body, rules, notation.terminals)
  }

  prove every at, body in bodies { unrolled(tight, body, at).is_within(tight.chart.rule(at)) } by {
    unrolled_within(tight, exact, body, at)
  }
}

proof fn unrolled_within(tight: Reading, exact: Reading, body: Body, at: Int) {
  require tight.is_like(exact), tight.chart.rule(at) == exact.body(body)
  require every rule: Int {
    if body.refers_to(rule) { tight.chart.rule(rule).is_within(exact.chart.rule(rule)) }
  }

  claim unrolled(tight, body, at).is_within(tight.chart.rule(at))

  own = tight.chart.rule(at)
  if body is :plain(choice) { meaning.choice_grows(tight, exact, choice) }
  if body is :recursive(base, step, _) {
    meaning.choice_grows(tight, exact, base)
    meaning.sequence_grows(tight, exact, step)
    spans.star_solves(exact.choice(base), exact.sequence(step))
    spans.then_grows(own, tight.sequence(step), own, exact.sequence(step))
    spans.then_grows(tight.sequence(step), own, exact.sequence(step), own)
  }
}

// The same text and notation, with these rows for the first so many rules.
spec fn charted(reading: Reading, count: Int, row: fn(Int) -> Spans) -> Reading {
  opaque

  claim result.is_like(reading)
  claim every at in 0..count {
    if row(at).size == reading.chart.text.size { result.chart.rule(at) == row(at) }
  }

  Reading {
    ..reading,
    chart: Chart { ..reading.chart, rows: range_list(0, count).map(at => row(at)) },
  }
}

// Works out each helper in turn, from what the author's rules are given to match.
spec fn solved(given: Reading, bodies: [Body], author_count: Int) -> Reading {
  claim result.is_like(given)

  last = bodies.last() else return given
  if bodies.size <= author_count { return given }
  earlier = solved(given, bodies[..bodies.size - 1], author_count)
  charted(earlier, bodies.size, at => if at == bodies.size - 1 {
    earlier.body(last)
  } else {
    earlier.chart.rule(at)
  })
}

spec fn helpers_look_back(bodies: [Body], author_count: Int) -> Bool {
  every at, body in bodies {
    if at >= author_count { body.refers_only_below(at) }
  }
}

proof fn solved_solves(given: Reading, bodies: [Body], author_count: Int) {
  require author_count >= 0, helpers_look_back(bodies, author_count)

  spec exact = solved(given, bodies, author_count)
  claim every at in 0..author_count { exact.chart.rule(at) == given.chart.rule(at) }
  claim solves(exact, bodies, author_count)

  if bodies.size > author_count {
    earlier = solved(given, bodies[..bodies.size - 1], author_count)
    solved_solves(given, bodies[..bodies.size - 1], author_count)
    prove every at in author_count..bodies.size {
      exact.body(bodies[at]) == earlier.body(bodies[at])
    } by {
      // No helper refers to the last one, so each body matches neither more nor less than it did.
      meaning.body_grows(earlier, exact, bodies[at])
      meaning.body_grows(exact, earlier, bodies[at])
      spans.same_spans(exact.body(bodies[at]), earlier.body(bodies[at]))
    }
  }
}

proof fn solved_is_least(given: Reading, bodies: [Body], author_count: Int) {
  require author_count >= 0, helpers_look_back(bodies, author_count)
  require every at, body in bodies { given.body(body).is_within(given.chart.rule(at)) }

  spec exact = solved(given, bodies, author_count)
  claim every at in 0..bodies.size { exact.chart.rule(at).is_within(given.chart.rule(at)) }

  if bodies.size > author_count {
    earlier = solved(given, bodies[..bodies.size - 1], author_count)
    solved_is_least(given, bodies[..bodies.size - 1], author_count)
    meaning.body_grows(earlier, given, bodies[bodies.size - 1])
  }
}

// Leaving out the rules that no defined one refers to changes nothing for those.
pub proof fn unused_rules_dont_matter(used: Rewritten, rules: [Rule]) {
  require all_defined(used.bodies, used.notation).means_the_same_as(rules)
  require every at in 0..rules.size { used.defined.has(at) }
  require every at in used.defined {
    0 <= at < used.bodies.size and every rule: Int {
      if terms.refers_to(used.bodies[at], rule) { used.defined.has(rule) }
    }
  }

  claim used.means_the_same_as(rules)

  all = all_defined(used.bodies, used.notation)
  prove every chart: Chart {
    if all.is_followed_by(chart) { used.is_followed_by(chart) }
  } by {
    prove every at in used.defined { all.defined[at] == at }
  }

  prove every rule in 0..rules.size {
    every chart: Chart {
      if used.is_followed_by(chart) and all.describes(rule, chart.text) {
        chart.rule(rule).has(0, chart.text.size)
      }
    }
  } by {
    given = Reading { chart, notation: used.notation }
    anything = spans.spans_where(chart.text.size, (_, _) => true)
    filled = charted(given, used.bodies.size, at => if used.defined.has(at) {
      chart.rule(at)
    } else {
      anything
    })

    prove every at in used.defined {
      filled.choice(used.bodies[at]).is_within(given.choice(used.bodies[at]))
    } by {
      meaning.choice_grows(filled, given, used.bodies[at])
    }

    prove all.is_followed_by(filled.chart)
  }
}
