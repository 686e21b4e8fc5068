// The laws of sequences, choices, repeats and lists.

part of spans

// Two sets with the same spans are equal, so each law can be an equation.
pub proof fn same_spans(a: Spans, b: Spans) {
  require a.size == b.size, a.is_within(b), b.is_within(a)
  claim a == b
}

pub proof fn empty_has(size: Int, from: Int, to: Int) {
  about empty(size).has(from, to)

  require size >= 0

  claim empty(size).has(from, to) == (0 <= from <= size and from == to)
}

pub proof fn nothing_has(size: Int, from: Int, to: Int) {
  about nothing(size).has(from, to)

  require size >= 0

  claim not nothing(size).has(from, to)
}

pub proof fn either_has(a: Spans, b: Spans, from: Int, to: Int) {
  about a.either(b).has(from, to)

  require a.size == b.size

  claim a.either(b).has(from, to) == (a.has(from, to) or b.has(from, to))
}

pub proof fn then_has(a: Spans, b: Spans, from: Int, to: Int) {
  about a.then(b).has(from, to)

  require a.size == b.size

  claim a.then(b).has(from, to)
    == any middle in from..=to { a.has(from, middle) and b.has(middle, to) }
}

pub proof fn any_of_has(alternatives: [Spans], size: Int, from: Int, to: Int) {
  about any_of(alternatives, size).has(from, to)

  require size >= 0

  claim any_of(alternatives, size).has(from, to)
    == (to <= size and any each in alternatives { each.has(from, to) })
}

pub proof fn repeated_has(a: Spans, count: Count, from: Int, to: Int) {
  about a.repeated(count).has(from, to)
  claim a.repeated(count).has(from, to)
    == any times: Tally { count.allows(times.n) and a.times(times.n).has(from, to) }
}

pub proof fn separated_has(a: Spans, separator: Spans, count: Count, from: Int, to: Int) {
  about a.separated(separator, count).has(from, to)
  claim a.separated(separator, count).has(from, to) == any items: Tally {
    count.allows(items.n) and a.listed(separator, items.n).has(from, to)
  }
}

pub proof fn then_regroups(a: Spans, b: Spans, c: Spans) {
  require a.size == b.size, b.size == c.size
  claim a.then(b).then(c) == a.then(b.then(c))

  same_spans(a.then(b).then(c), a.then(b.then(c)))
}

pub proof fn then_empty(a: Spans) {
  claim a.then(empty(a.size)) == a and empty(a.size).then(a) == a
}

pub proof fn nothing_then(a: Spans) { claim nothing(a.size).then(a) == nothing(a.size) }

pub proof fn all_of_joined(a: [Spans], b: [Spans], size: Int) {
  require size >= 0, every part in b { part.size == size }
  claim all_of(a + b, size) == all_of(a, size).then(all_of(b, size))

  if b.last() is some(last) {
    all_of_joined(a, b[..b.size - 1], size)
    then_regroups(all_of(a, size), all_of(b[..b.size - 1], size), last)
  } else {
    then_empty(all_of(a, size))
  }
}

proof fn times_add(a: Spans, m: Int, n: Int) {
  require m >= 0, n >= 0
  decreases n
  claim a.times(m).then(a.times(n)) == a.times(m + n)

  if n == 0 {
    then_empty(a.times(m))
  } else {
    times_add(a, m, n - 1)
    then_regroups(a.times(m), a.times(n - 1), a)
  }
}

// A count that allows a number has all that so many repeats match.
pub proof fn times_within(a: Spans, count: Count, n: Int) {
  require count.allows(n)
  claim a.times(n).is_within(a.repeated(count))
}

pub proof fn repeated_exactly(a: Spans, count: Count) {
  require count.max == count.min
  claim a.repeated(count) == a.times(count.min)
}

pub proof fn repeated_either(a: Spans, count: Count, fewer: Count, more: Count) {
  require every times: Tally {
    count.allows(times.n) == (fewer.allows(times.n) or more.allows(times.n))
  }

  claim a.repeated(count) == a.repeated(fewer).either(a.repeated(more))

  same_spans(a.repeated(count), a.repeated(fewer).either(a.repeated(more)))
}

// If `rest` is what's left of a count after the first few, those can stand before it or after it.
pub proof fn repeated_after(a: Spans, count: Count, first: Int, rest: Count) {
  require first >= 0
  require every times: Tally { count.allows(times.n) == rest.allows(times.n - first) }
  claim a.times(first).then(a.repeated(rest)) == a.repeated(count)
  claim a.repeated(rest).then(a.times(first)) == a.repeated(count)

  prove every times: Tally {
    if rest.allows(times.n) {
      a.times(first).then(a.times(times.n)).is_within(a.repeated(count))
        and a.times(times.n).then(a.times(first)).is_within(a.repeated(count))
    }
  } by {
    times_add(a, first, times.n)
    times_add(a, times.n, first)
    total = Tally { n: first + times.n }
    prove count.allows(total.n)
    times_within(a, count, total.n)
  }

  prove every times: Tally {
    if count.allows(times.n) {
      a.times(times.n).is_within(a.times(first).then(a.repeated(rest)))
        and a.times(times.n).is_within(a.repeated(rest).then(a.times(first)))
    }
  } by {
    times_add(a, first, times.n - first)
    times_add(a, times.n - first, first)
    times_within(a, rest, times.n - first)
  }

  same_spans(a.times(first).then(a.repeated(rest)), a.repeated(count))
  same_spans(a.repeated(rest).then(a.times(first)), a.repeated(count))
}

internal spec fn Spans.split_up(self, split: Split) -> Spans {
  match split {
    :after(times, rest) => @repeated(Count { min: times, max: times }).then(@repeated(rest))
    :either(fewer, more) if fewer.max == 0 => @repeated(more).repeated(Count { min: 0, max: 1 })
    :either(fewer, more) => @repeated(fewer).either(@repeated(more))
  }
}

internal proof fn repeated_split(a: Spans, count: Count, split: Split) {
  require every times: Tally {
    split.ways(times.n) == if count.allows(times.n) { 1 } else { 0 }
  }

  claim a.repeated(count) == a.split_up(split)

  if split is :after(times, rest) {
    repeated_exactly(a, Count { min: times, max: times })
    repeated_after(a, count, times, rest)
  }

  if split is :either(fewer, more) {
    repeated_either(a, count, fewer, more)
    repeated_simply(a.repeated(more), Count { min: 0, max: 1 })
  }
}

// The counts that have simpler forms.
pub proof fn repeated_simply(a: Spans, count: Count) {
  spec none_of_it = empty(a.size)
  claim if count.max == 0 or a == none_of_it { a.repeated(count) == none_of_it }
  claim if count.min == 1 and count.max == 1 { a.repeated(count) == a }
  claim if count.min == 0 and count.max == 1 { a.repeated(count) == none_of_it.either(a) }
  claim if count.min == 0 and count.max is none {
    a.repeated(count) == none_of_it.either(a.repeated(Count { min: 1, max: none }))
  }

  claim if count.min == 1 and count.max is none {
    a.repeated(count) == a.then(a.star()) and a.repeated(count) == a.star().then(a)
  }

  zero = Count { min: 0, max: 0 }
  one = Count { min: 1, max: 1 }
  then_empty(a)
  repeated_exactly(a, zero)
  repeated_either(a, Count { min: 0, max: 1 }, zero, one)
  repeated_either(a, Count { min: 0, max: none }, zero, Count { min: 1, max: none })
  repeated_after(a, Count { min: 1, max: none }, 1, Count { min: 0, max: none })
  if a == empty(a.size) {
    prove every times: Tally { a.times(times.n) == a } by { times_empty(a.size, times.n) }
    times_within(a, count, count.min)
    same_spans(a.repeated(count), a)
  }
}

proof fn times_empty(size: Int, n: Int) {
  require size >= 0
  claim empty(size).times(n) == empty(size)
}

// A list is its first item and then the rest, unless it's empty.
pub proof fn separated_from_first(a: Spans, separator: Spans, count: Count, further: Count) {
  require a.size == separator.size
  require every times: Tally {
    further.allows(times.n) == (times.n >= 0 and count.allows(times.n + 1))
  }

  spec nonempty = a.then(separator.then(a).repeated(further))
  claim a.separated(separator, count)
    == if count.min == 0 { empty(a.size).either(nonempty) } else { nonempty }

  step = separator.then(a)
  whole = a.separated(separator, count)
  prove every items: Tally {
    if count.allows(items.n) and items.n > 0 { a.listed(separator, items.n).is_within(nonempty) }
  } by {
    times_within(step, further, items.n - 1)
  }

  if count.min == 0 {
    listed_within(a, separator, count, 0)
    same_spans(whole, empty(a.size).either(nonempty))
  } else {
    same_spans(whole, nonempty)
  }
}

proof fn listed_within(a: Spans, separator: Spans, count: Count, n: Int) {
  require count.allows(n)
  claim a.listed(separator, n).is_within(a.separated(separator, count))
}

// A list of at most one has no separators.
pub proof fn separated_briefly(a: Spans, separator: Spans, count: Count) {
  require a.size == separator.size, count.max == 0 or count.max == 1
  claim a.separated(separator, count) == a.repeated(count)

  then_empty(a)
  prove every items: Tally {
    if count.allows(items.n) { a.listed(separator, items.n) == a.times(items.n) }
  }
}

// A separator can go with the item before it, or the one after it.
pub proof fn star_slides(a: Spans, separator: Spans) {
  require a.size == separator.size
  claim a.then(separator).star().then(a) == a.then(separator.then(a).star())

  any_number = Count { min: 0, max: none }
  left = a.then(separator).star().then(a)
  right = a.then(separator.then(a).star())
  prove every times: Tally {
    if times.n >= 0 {
      a.then(separator).times(times.n).then(a).is_within(right)
        and a.then(separator.then(a).times(times.n)).is_within(left)
    }
  } by {
    times_slide(a, separator, times.n)
    times_within(a.then(separator), any_number, times.n)
    times_within(separator.then(a), any_number, times.n)
  }

  star_then_within(a.then(separator), a, right)
  then_star_within(a, separator.then(a), left)
  same_spans(left, right)
}

proof fn star_then_within(step: Spans, last: Spans, whole: Spans) {
  require step.size == last.size
  require every times: Tally {
    if times.n >= 0 { step.times(times.n).then(last).is_within(whole) }
  }

  claim step.star().then(last).is_within(whole)

  prove every from in 0..=step.size {
    every to in 0..=step.size {
      if step.star().then(last).has(from, to) {
        any times: Tally {
          times.n >= 0 and step.times(times.n).then(last).has(from, to)
        }
      }
    }
  }
}

proof fn then_star_within(first: Spans, step: Spans, whole: Spans) {
  require step.size == first.size
  require every times: Tally {
    if times.n >= 0 { first.then(step.times(times.n)).is_within(whole) }
  }

  claim first.then(step.star()).is_within(whole)
}

proof fn times_slide(a: Spans, separator: Spans, n: Int) {
  require a.size == separator.size, n >= 0
  decreases n
  claim a.then(separator).times(n).then(a) == a.then(separator.then(a).times(n))

  if n == 0 {
    then_empty(a)
  } else {
    times_slide(a, separator, n - 1)
    then_regroups(a, separator.then(a).times(n - 1), separator.then(a))
  }
}
