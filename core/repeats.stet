// Rewrites repeats.

part of rewriting

// allow(may-not-terminate): each call has a simpler count, and a long one is halved, so it goes
// a few hundred calls deep at most.
fn Rewriter.repeat(edit self, take item: Choice, count: Count) -> Choice {
  proved require @can_write(item)
  claim @can_write(result)

  if count.max == 0 or item == terms.empty() { return terms.empty() }
  if count == Count.exactly(1) { return item }
  if @has_form(count) { return terms.only(@in_form(item, count)) }
  if count == Count.at_most(1) { return @optional(item, @repeat_helper(item, count)) }
  if count == Count.at_least(0) { return @zero_or_more(item) }

  unit = @as_unit(item)
  if count == Count.at_least(1) and not @has_form(Count.at_least(0)) {
    helper = @repeat_helper(terms.only(unit), count)
    return terms.only(@recursive_helper([unit], [unit], helper))
  }

  if is_long(count) { terms.only(@long_repeat(unit, count)) } else { @split_repeat(unit, count) }
}

fn Rewriter.has_form(self, count: Count) -> Bool { terms.repeat_form(count, @notation) is not none }

fn Rewriter.in_form(edit self, take item: Choice, count: Count) -> Term {
  proved require @can_write(item)
  claim @can_write_one(result)

  if terms.repeat_form(count, @notation) is some(:around(_)) { return :repeat(item, count) }
  :repeat(terms.only(@as_atom(item)), count)
}

// The helper is only invented if the notation has no form for this.
fn Rewriter.optional(edit self, take item: Choice, helper: Helper) -> Choice {
  proved require @can_write(item)
  claim @can_write(result)

  if @has_form(Count.at_most(1)) { return terms.only(@in_form(item, Count.at_most(1))) }
  terms.only(@helper(:plain(terms.empty() + item), helper))
}

fn Rewriter.zero_or_more(edit self, take item: Choice) -> Choice {
  proved require @can_write(item)
  claim @can_write(result)

  helper = @repeat_helper(item, Count.at_least(0))
  if @has_form(Count.at_least(1)) { return @optional(@repeat(item, Count.at_least(1)), helper) }
  terms.only(@recursive_helper([], @as_sequence(item), helper))
}

// Invents `list ::= base | list step`, or `list ::= base | step list`.
fn Rewriter.recursive_helper(
  edit self,
  take base: Sequence,
  take step: Sequence,
  helper: Helper,
) -> Term {
  proved require @can_write_all(base), @can_write_all(step)
  claim @can_write_one(result)

  @helper(:recursive([base], step, @notation.recursion), helper)
}

// Whether a count is halved, which takes a helper.
fn is_long(count: Count) -> Bool {
  count.max is some(max) and max > counts.most_written_out and (count.min == 0 or count.min == max)
}

fn Rewriter.long_repeat(edit self, unit: Term, count: Count) -> Term {
  proved require @can_write_one(unit)
  claim @can_write_one(result)

  key = (copy unit, count)
  if @long_repeats.get(key) is some(known) { return known }
  term = @helper(:plain(@split_repeat(unit, count)), @repeat_helper(terms.only(unit), count))
  @long_repeats[key] = term
  term
}

fn Rewriter.split_repeat(edit self, unit: Term, count: Count) -> Choice {
  proved require @can_write_one(unit)
  claim @can_write(result)

  item = terms.only(unit)
  match count.split(open_min: if @has_form(Count.at_least(0)) { 0 } else { 1 }) {
    :after(times, rest) => @concatenation(@repeat(item, Count.exactly(times)), @repeat(item, rest))
    :either(fewer, more) if fewer.max == 0 =>
      @optional(@repeat(item, more), @repeat_helper(item, count))
    :either(fewer, more) => @repeat(item, fewer) + @repeat(item, more)
  }
}

fn Rewriter.concatenation(edit self, take first: Choice, take second: Choice) -> Choice {
  proved require @can_write(first), @can_write(second)
  claim @can_write(result)

  [@as_sequence(first) + @as_sequence(second)]
}

fn Rewriter.repeat_helper(self, item: Choice, count: Count) -> Helper {
  Helper { purpose: :repeat(count), subject: @authors_rule(item) }
}

// The position of the author's rule that a choice is just the name of.
fn Rewriter.authors_rule(self, choice: Choice) -> Int? {
  rule = try terms.sole_rule(choice)
  if rule < @positions.size { rule } else { none }
}
