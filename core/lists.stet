// Rewrites separated lists.

part of rewriting

fn Rewriter.separated(
  edit self,
  take item: Choice,
  take separator: Choice,
  count: Count,
) -> Choice {
  proved require @can_write(item), @can_write(separator)
  proved require count.max != 0
  claim @can_write(result)
  claim every reading: Reading {
    if @admits(reading) {
      reading.choice(result) == reading.choice(item).separated(reading.choice(separator), count)
    }
  } by {
    spans.separated_from_first(
      reading.choice(item),
      reading.choice(separator),
      count,
      count.after_first(),
    )
    spans.repeated_simply(
      reading.choice(item)
        .then(reading.choice(separator).then(reading.choice(item)).repeated(count.after_first())),
      Count.at_most(1),
    )
  }

  if terms.list_form(count, @notation) is not none {
    return terms.only(@in_list_form(item, separator, count))
  }

  helper = Helper { purpose: :list(count), subject: @authors_rule(item) }
  list = @nonempty_list(item, separator, count)
  if count.min == 0 { @optional(list, helper) } else { list }
}

// The lists that the count allows, apart from the empty one.
fn Rewriter.nonempty_list(
  edit self,
  take item: Choice,
  take separator: Choice,
  count: Count,
) -> Choice {
  proved require @can_write(item), @can_write(separator)
  proved require count.max != 0
  claim @can_write(result)
  claim every reading: Reading {
    if @admits(reading) {
      reading.choice(result) == reading.choice(item)
        .then(reading.choice(separator).then(reading.choice(item)).repeated(count.after_first()))
    }
  } by {
    spans.separated_from_first(
      reading.choice(item),
      reading.choice(separator),
      Count.at_least(1),
      Count.at_least(0),
    )
    spans.star_slides(reading.choice(item), reading.choice(separator))
  }

  further = count.after_first()
  is_any_length = further == Count.at_least(0)
  if is_any_length and @notation.list_of_one_or_more is not none {
    return terms.only(@in_list_form(item, separator, Count.at_least(1)))
  }

  unit = terms.only(@as_unit(item))
  if is_any_length and not @has_form(Count.at_least(0)) and not @has_form(Count.at_least(1)) {
    step = match @notation.recursion {
      :left => @concatenation(separator, unit)
      :right => @concatenation(unit, separator)
    }

    helper = Helper { purpose: :list(Count.at_least(1)), subject: @authors_rule(unit) }
    return terms.only(@recursive_helper(unit[0], step[0], helper))
  }

  @concatenation(unit, @repeat(@concatenation(separator, unit), further))
}

fn Rewriter.in_list_form(
  edit self,
  take item: Choice,
  take separator: Choice,
  count: Count,
) -> Term {
  proved require @can_write(item), @can_write(separator)
  proved require terms.list_form(count, @notation) is not none
  claim @can_write_one(result)
  claim every reading: Reading {
    if @admits(reading) {
      reading.term(result) == reading.choice(item).separated(reading.choice(separator), count)
    }
  }

  var first = @as_atom(item), second = @as_atom(separator)
  if terms.list_form(count, @notation)?.is_separator_first == true { swap(edit first, edit second) }
  :list(first, second, count)
}
