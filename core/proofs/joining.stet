// What terms match when they're put together.

part of meaning

pub proof fn short_sequence(reading: Reading, sequence: Sequence) {
  about reading.sequence(sequence)
  claim if sequence.size == 0 {
    reading.sequence(sequence) == spans.empty(reading.chart.text.size)
  }

  claim if sequence.size == 1 { reading.sequence(sequence) == reading.term(sequence[0]) }

  unfold reading.sequence(sequence)
  if sequence.size == 1 { spans.then_empty(reading.term(sequence[0])) }
}

pub proof fn choice_has(reading: Reading, choice: Choice, from: Int, to: Int) {
  about reading.choice(choice).has(from, to)
  claim reading.choice(choice).has(from, to)
    == any sequence in choice { reading.sequence(sequence).has(from, to) }

  unfold reading.choice(choice)
}

pub proof fn short_choice(reading: Reading, choice: Choice) {
  about reading.choice(choice)
  claim if choice.size == 0 {
    reading.choice(choice) == spans.nothing(reading.chart.text.size)
  }

  claim if choice.size == 1 { reading.choice(choice) == reading.sequence(choice[0]) }

  if choice.size == 0 {
    spans.same_spans(reading.choice(choice), spans.nothing(reading.chart.text.size))
  }

  if choice.size == 1 {
    spans.same_spans(reading.choice(choice), reading.sequence(choice[0]))
  }
}

pub proof fn joined_sequences(reading: Reading, a: Sequence, b: Sequence) {
  about reading.sequence(a + b)
  claim reading.sequence(a + b) == reading.sequence(a).then(reading.sequence(b))

  (first, second) = (a.map(term => reading.term(term)), b.map(term => reading.term(term)))
  prove (a + b).map(term => reading.term(term)) == first + second
  spans.all_of_joined(first, second, reading.chart.text.size)
}

pub proof fn joined_choices(reading: Reading, a: Choice, b: Choice) {
  about reading.choice(a + b)
  claim reading.choice(a + b) == reading.choice(a).either(reading.choice(b))

  spans.same_spans(reading.choice(a + b), reading.choice(a).either(reading.choice(b)))
}

pub proof fn pushed_term(reading: Reading, sequence: Sequence, term: Term) {
  claim reading.sequence(sequence + [term]) == reading.sequence(sequence).then(reading.term(term))

  joined_sequences(reading, sequence, [term])
}
