// What something matches depends only on the rules that it refers to, and grows when they do.

part of meaning

pub spec fn Reading.is_like(self, other: Reading) -> Bool {
  @chart.text == other.chart.text and identical(@notation, other.notation)
}

pub proof fn same_literal(a: Chart, b: Chart, chars: [Char], is_any_case: Bool) {
  require a.text == b.text
  claim a.literal(chars, is_any_case) == b.literal(chars, is_any_case)
}

pub proof fn same_expr(a: Chart, b: Chart, expr: Expr, rules: [Rule], terminals: Terminals) {
  require a.text == b.text, every at in 0..rules.size { a.rule(at) == b.rule(at) }
  claim a.expr(expr, rules, terminals) == b.expr(expr, rules, terminals)

  if expr is :chars(set) { spans.same_spans(a.encoded_class(set), b.encoded_class(set)) }
  if expr is :sequence(parts) | :choice(parts) {
    prove every part in parts {
      a.expr(part, rules, terminals) == b.expr(part, rules, terminals)
    } by {
      same_expr(a, b, part, rules, terminals)
    }
  }

  if expr is :repeat(item, _) | :separated(item, _, _) { same_expr(a, b, item, rules, terminals) }
  if expr is :separated(_, separator, _) { same_expr(a, b, separator, rules, terminals) }
}

proof fn term_grows(a: Reading, b: Reading, term: Term) {
  require a.is_like(b)
  require every rule: Int {
    if term.refers_to(rule) { a.chart.rule(rule).is_within(b.chart.rule(rule)) }
  }

  claim a.term(term).is_within(b.term(term))

  // A term with others inside it matches more because they do.
  if term is :group(choice) { choice_grows(a, b, choice) }
  if term is :repeat(item, count) {
    choice_grows(a, b, item)
    spans.repeated_grows(a.choice(item), b.choice(item), count)
  }

  if term is :list(first, second, count) {
    term_grows(a, b, first)
    term_grows(a, b, second)
    spans.separated_grows(a.term(first), a.term(second), b.term(first), b.term(second), count)
  }
}

pub proof fn sequence_grows(a: Reading, b: Reading, sequence: Sequence) {
  require a.is_like(b)
  require every rule: Int {
    if any term in sequence { term.refers_to(rule) } {
      a.chart.rule(rule).is_within(b.chart.rule(rule))
    }
  }

  claim a.sequence(sequence).is_within(b.sequence(sequence))

  prove every term in sequence { a.term(term).is_within(b.term(term)) } by {
    term_grows(a, b, term)
  }

  spans.all_of_grows(
    sequence.map(term => a.term(term)),
    sequence.map(term => b.term(term)),
    a.chart.text.size,
  )
}

pub proof fn choice_grows(a: Reading, b: Reading, choice: Choice) {
  require a.is_like(b)
  require every rule: Int {
    if terms.refers_to(choice, rule) { a.chart.rule(rule).is_within(b.chart.rule(rule)) }
  }

  claim a.choice(choice).is_within(b.choice(choice))

  prove every sequence in choice { a.sequence(sequence).is_within(b.sequence(sequence)) } by {
    sequence_grows(a, b, sequence)
  }
}

pub proof fn body_grows(a: Reading, b: Reading, body: Body) {
  require a.is_like(b)
  require every rule: Int {
    if body.refers_to(rule) { a.chart.rule(rule).is_within(b.chart.rule(rule)) }
  }

  claim a.body(body).is_within(b.body(body))

  if body is :plain(choice) { choice_grows(a, b, choice) }
  if body is :recursive(base, step, _) {
    (steps, wider_steps) = (a.sequence(step).star(), b.sequence(step).star())

    // The base and the steps both grow, on whichever side the steps are.
    choice_grows(a, b, base)
    sequence_grows(a, b, step)
    spans.repeated_grows(a.sequence(step), b.sequence(step), Count { min: 0, max: none })
    spans.then_grows(a.choice(base), steps, b.choice(base), wider_steps)
  }
}
