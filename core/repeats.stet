// Rewrites repeats.

part of rewriting

// allow(may-not-terminate): each call has a simpler count, and a long one is halved, so it goes
// a few hundred calls deep at most.
fn Rewriter.repeat(edit self, take item: Choice, count: Count) -> Choice {
  proved require @can_write(item)
  claim @can_write(result)
  claim every reading: Reading {
    if @admits(reading) {
      reading.choice(result) == reading.choice(item).repeated(count)
    }
  } by {
    spans.repeated_simply(reading.choice(item), count)
  }

  if count.max == 0 or item == terms.empty() { return terms.empty() }
  if count == Count.exactly(1) { return item }
  if @has_form(count) { return terms.only(@in_form(item, count)) }
  if count == Count.at_most(1) { return @optional(item, @repeat_helper(item, count)) }
  if count == Count.at_least(0) { return @zero_or_more(item) }

  unit = @as_unit(item)
  if count == Count.at_least(1) and not @has_form(Count.at_least(0)) {
    helper = @repeat_helper(terms.only(unit), count)
    return terms.only(@recursive_helper([unit], [unit], helper))
  }

  if is_long(count) { terms.only(@long_repeat(unit, count)) } else { @split_repeat(unit, count) }
}

fn Rewriter.has_form(self, count: Count) -> Bool { terms.repeat_form(count, @notation) is not none }

fn Rewriter.in_form(edit self, take item: Choice, count: Count) -> Term {
  proved require @can_write(item), terms.repeat_form(count, @notation) is not none
  claim @can_write_one(result)
  claim every reading: Reading {
    if @admits(reading) { reading.term(result) == reading.choice(item).repeated(count) }
  }

  if terms.repeat_form(count, @notation) is some(:around(_)) { return :repeat(item, count) }
  :repeat(terms.only(@as_atom(item)), count)
}

// The helper is only invented if the notation has no form for this.
fn Rewriter.optional(edit self, take item: Choice, helper: Helper) -> Choice {
  proved require @can_write(item)
  claim @can_write(result)
  claim every reading: Reading {
    if @admits(reading) {
      reading.choice(result) == reading.choice(item).repeated(Count.at_most(1))
    }
  } by {
    spans.repeated_simply(reading.choice(item), Count.at_most(1))
  }

  if @has_form(Count.at_most(1)) { return terms.only(@in_form(item, Count.at_most(1))) }
  terms.only(@helper(:plain(terms.empty() + item), helper))
}

fn Rewriter.zero_or_more(edit self, take item: Choice) -> Choice {
  proved require @can_write(item)
  claim @can_write(result)
  claim every reading: Reading {
    if @admits(reading) { reading.choice(result) == reading.choice(item).star() }
  } by {
    spans.repeated_simply(reading.choice(item), Count.at_least(0))
    spans.repeated_simply(reading.choice(item).repeated(Count.at_least(1)), Count.at_most(1))
    spans.then_empty(reading.choice(item).star())
  }

  helper = @repeat_helper(item, Count.at_least(0))
  if @has_form(Count.at_least(1)) { return @optional(@repeat(item, Count.at_least(1)), helper) }
  terms.only(@recursive_helper([], @as_sequence(item), helper))
}

// Invents `list ::= base | list step`, or `list ::= base | step list`.
fn Rewriter.recursive_helper(
  edit self,
  take base: Sequence,
  take step: Sequence,
  helper: Helper,
) -> Term {
  proved require @can_write_all(base), @can_write_all(step)
  claim @can_write_one(result)
  claim every reading: Reading {
    (first, steps) = (reading.sequence(base), reading.sequence(step).star())
    if @admits(reading) {
      reading.term(result)
        == if @notation.recursion == :left { first.then(steps) } else { steps.then(first) }
    }
  }

  @helper(:recursive([base], step, @notation.recursion), helper)
}

// Whether a count is halved, which takes a helper.
fn is_long(count: Count) -> Bool {
  count.max is some(max) and max > counts.most_written_out and (count.min == 0 or count.min == max)
}

fn Rewriter.long_repeat(edit self, unit: Term, count: Count) -> Term {
  proved require @can_write_one(unit)
  claim @can_write_one(result)
  claim every reading: Reading {
    if @admits(reading) { reading.term(result) == reading.term(unit).repeated(count) }
  }

  key = (copy unit, count)
  if @long_repeats.get(key) is some(known) { return known }
  term = @helper(:plain(@split_repeat(unit, count)), @repeat_helper(terms.only(unit), count))
  @long_repeats[key] = term
  term
}

fn Rewriter.split_repeat(edit self, unit: Term, count: Count) -> Choice {
  proved require @can_write_one(unit)
  claim @can_write(result)
  claim every reading: Reading {
    if @admits(reading) { reading.choice(result) == reading.term(unit).repeated(count) }
  }

  item = terms.only(unit)
  split = count.split(open_min: if @has_form(Count.at_least(0)) { 0 } else { 1 })
  prove every a: Spans { a.repeated(count) == a.split_up(split) } by {
    spans.repeated_split(a, count, split)
  }

  match split {
    :after(times, rest) => @concatenation(@repeat(item, Count.exactly(times)), @repeat(item, rest))
    :either(fewer, more) if fewer.max == 0 =>
      @optional(@repeat(item, more), @repeat_helper(item, count))
    :either(fewer, more) => @repeat(item, fewer) + @repeat(item, more)
  }
}

fn Rewriter.concatenation(edit self, take first: Choice, take second: Choice) -> Choice {
  proved require @can_write(first), @can_write(second)
  claim @can_write(result)
  claim every reading: Reading {
    if @admits(reading) {
      reading.choice(result) == reading.choice(first).then(reading.choice(second))
    }
  }

  [@as_sequence(first) + @as_sequence(second)]
}

fn Rewriter.repeat_helper(self, item: Choice, count: Count) -> Helper {
  Helper { purpose: :repeat(count), subject: @authors_rule(item) }
}

// The position of the author's rule that a choice is just the name of.
fn Rewriter.authors_rule(self, choice: Choice) -> Int? {
  rule = try terms.sole_rule(choice)
  if rule < @positions.size { rule } else { none }
}
