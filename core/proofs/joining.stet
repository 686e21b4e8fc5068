// What terms match when they're put together.

part of meaning

pub proof fn short_sequence(reading: Reading, sequence: Sequence) {
  about reading.sequence(sequence)
  claim if sequence.size == 0 {
    reading.sequence(sequence) == spans.empty(reading.chart.text.size)
  }

  claim if sequence.size == 1 { reading.sequence(sequence) == reading.term(sequence[0]) }

  if sequence.size == 1 { spans.then_empty(reading.term(sequence[0])) }
}

pub proof fn choice_has(reading: Reading, choice: Choice, from: Int, to: Int) {
  about reading.choice(choice).has(from, to)
  claim reading.choice(choice).has(from, to)
    == any sequence in choice { reading.sequence(sequence).has(from, to) }
}

pub proof fn short_choice(reading: Reading, choice: Choice) {
  about reading.choice(choice)
  claim if choice.size == 0 {
    reading.choice(choice) == spans.nothing(reading.chart.text.size)
  }

  claim if choice.size == 1 { reading.choice(choice) == reading.sequence(choice[0]) }

  if choice.size == 1 {
    spans.same_spans(reading.choice(choice), reading.sequence(choice[0]))
  }
}

pub proof fn joined_sequences(reading: Reading, a: Sequence, b: Sequence) {
  about reading.sequence(a + b)
  claim reading.sequence(a + b) == reading.sequence(a).then(reading.sequence(b))

  (first, second) = (a.map(term => reading.term(term)), b.map(term => reading.term(term)))
  spans.all_of_joined(first, second, reading.chart.text.size)
}

pub proof fn joined_choices(reading: Reading, a: Choice, b: Choice) {
  about reading.choice(a + b)
  claim reading.choice(a + b) == reading.choice(a).either(reading.choice(b))

  spans.same_spans(reading.choice(a + b), reading.choice(a).either(reading.choice(b)))
}

pub proof fn last_alternative(
  chart: Chart,
  alternatives: [Expr],
  rules: [Rule],
  terminals: Terminals,
) {
  about chart.any_of(alternatives, rules, terminals)
  claim chart.any_of(alternatives, rules, terminals)
    == if alternatives.last() is some(last) {
      chart.any_of(alternatives[..alternatives.size - 1], rules, terminals)
        .either(chart.expr(last, rules, terminals))
    } else {
      spans.nothing(chart.text.size)
    }

  unfold chart.any_of(alternatives, rules, terminals)
  if alternatives.last() is some(last) {
    earlier = chart.any_of(alternatives[..alternatives.size - 1], rules, terminals)
    unfold chart.any_of(alternatives[..alternatives.size - 1], rules, terminals)
    spans.same_spans(
      chart.any_of(alternatives, rules, terminals),
      earlier.either(chart.expr(last, rules, terminals)),
    )
  } else {
    spans.same_spans(chart.any_of(alternatives, rules, terminals), spans.nothing(chart.text.size))
  }
}

// What a count of at most one leaves out makes no difference.
pub proof fn short_counts(chart: Chart, expr: Expr, rules: [Rule], terminals: Terminals) {
  claim if expr is :repeat(_, count) | :separated(_, _, count) and count.max == 0 {
    chart.expr(expr, rules, terminals) == spans.empty(chart.text.size)
  }

  claim if expr is :separated(item, _, count) and count.max == 1 {
    chart.expr(expr, rules, terminals) == chart.expr(item, rules, terminals).repeated(count)
  }

  if expr is :separated(item, separator, count) and (count.max == 0 or count.max == 1) {
    spans.repeated_simply(chart.expr(item, rules, terminals), count)
    spans.separated_briefly(
      chart.expr(item, rules, terminals),
      chart.expr(separator, rules, terminals),
      count,
    )
  }
}
