// When what's matched in one string is also matched in another that spells it differently.

part of spans

// Places that go together in two strings: `here[i]` in one, and `there[i]` in the other.
pub spec data Cuts { here: List<Int>, there: List<Int> }

pub spec fn Cuts.fit(self, size_here: Int, size_there: Int) -> Bool {
  @here.size == @there.size
    and every i in 0..@here.size { 0 <= @here[i] <= size_here and 0 <= @there[i] <= size_there }
}

// Whether `end` is at a cut, and `other` has the span from this cut to that one.
pub spec fn Cuts.reach(self, cut: Int, end: Int, other: Spans) -> Bool {
  @here.size == @there.size
    and 0 <= cut < @here.size
    and any j in 0..@here.size { @here[j] == end and other.has(@there[cut], @there[j]) }
}

// Whether each span of `a` that starts at a cut also ends at one, and `b` has the same span there.
pub spec fn Cuts.carry(self, a: Spans, b: Spans) -> Bool {
  opaque

  every i in 0..@here.size {
    every end in 0..=a.size {
      if a.has(@here[i], end) { @reach(i, end, b) }
    }
  }
}

// The most spans that are carried to `b`.
pub spec fn Cuts.source(self, b: Spans, size: Int) -> Spans {
  opaque

  require size >= 0
  claim result.size == size

  spans_where(size, (from, to) => every i in 0..@here.size {
    if @here[i] == from { @reach(i, to, b) }
  })
}

pub proof fn source_is_most(cuts: Cuts, a: Spans, b: Spans, wider: Spans) {
  require cuts.carry(a, b), b.is_within(wider)
  claim a.is_within(cuts.source(wider, a.size))
}

proof fn carries_to_wider(cuts: Cuts, a: Spans, b: Spans, wider: Spans) {
  require cuts.carry(a, b), b.is_within(wider)
  claim cuts.carry(a, wider)
}

pub proof fn then_carries(cuts: Cuts, a: Spans, next_a: Spans, b: Spans, next_b: Spans) {
  require a.size == next_a.size, b.size == next_b.size
  require cuts.carry(a, b), cuts.carry(next_a, next_b)
  claim cuts.carry(a.then(next_a), b.then(next_b))
}

pub proof fn all_of_carries(cuts: Cuts, a: [Spans], b: [Spans], size_here: Int, size_there: Int) {
  require size_here >= 0, size_there >= 0, cuts.fit(size_here, size_there), a.size == b.size
  require every at in 0..a.size {
    a[at].size == size_here and b[at].size == size_there and cuts.carry(a[at], b[at])
  }

  claim cuts.carry(all_of(a, size_here), all_of(b, size_there))

  if a.size > 0 {
    last = a.size - 1
    all_of_carries(cuts, a[..last], b[..last], size_here, size_there)
    then_carries(
      cuts,
      all_of(a[..last], size_here),
      a[last],
      all_of(b[..last], size_there),
      b[last],
    )
  }
}

pub proof fn any_of_carries(cuts: Cuts, a: [Spans], b: [Spans], size_here: Int, size_there: Int) {
  require size_here >= 0, size_there >= 0, a.size == b.size
  require every at in 0..a.size {
    a[at].size == size_here and b[at].size == size_there and cuts.carry(a[at], b[at])
  }

  claim cuts.carry(any_of(a, size_here), any_of(b, size_there))
}

proof fn times_carries(cuts: Cuts, a: Spans, b: Spans, n: Int) {
  require cuts.fit(a.size, b.size), cuts.carry(a, b)
  claim cuts.carry(a.times(n), b.times(n))

  if n > 0 {
    times_carries(cuts, a, b, n - 1)
    then_carries(cuts, a.times(n - 1), a, b.times(n - 1), b)
  }
}

pub proof fn repeated_carries(cuts: Cuts, a: Spans, b: Spans, count: Count) {
  require cuts.fit(a.size, b.size), cuts.carry(a, b)
  claim cuts.carry(a.repeated(count), b.repeated(count))

  prove every times: Tally { cuts.carry(a.times(times.n), b.times(times.n)) } by {
    times_carries(cuts, a, b, times.n)
  }
}

pub proof fn separated_carries(
  cuts: Cuts,
  a: Spans,
  separator_a: Spans,
  b: Spans,
  separator_b: Spans,
  count: Count,
) {
  require a.size == separator_a.size, b.size == separator_b.size, cuts.fit(a.size, b.size)
  require cuts.carry(a, b), cuts.carry(separator_a, separator_b)
  claim cuts.carry(a.separated(separator_a, count), b.separated(separator_b, count))

  (step_a, step_b) = (separator_a.then(a), separator_b.then(b))
  then_carries(cuts, separator_a, a, separator_b, b)
  prove every items: Tally {
    cuts.carry(a.listed(separator_a, items.n), b.listed(separator_b, items.n))
  } by {
    times_carries(cuts, step_a, step_b, items.n - 1)
  }

  whole = b.separated(separator_b, count)
  prove every items: Tally {
    if count.allows(items.n) { cuts.carry(a.listed(separator_a, items.n), whole) }
  } by {
    carries_to_wider(cuts, a.listed(separator_a, items.n), b.listed(separator_b, items.n), whole)
  }
}
