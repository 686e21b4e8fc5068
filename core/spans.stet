// For claims: the parts of one string that something matches, and how those combine. The rewriting
// relies on some laws about them, which are in proofs/.

part proofs/bounds, proofs/cuts, proofs/laws

import ./counts { Count, Split, Tally }

// A set of spans `from..to` in a string of this size.
pub spec type Spans { pub readonly size: Int, marks: List<List<Bool>> }
  claim @size >= 0 and @marks.size == @size + 1
  claim every row in @marks { row.size == @size + 1 }
  claim every from in 0..=@size {
    every to in 0..from { not @marks[from][to] }
  }

pub spec fn Spans.has(self, from: Int, to: Int) -> Bool {
  opaque

  claim if result { 0 <= from <= to <= @size }

  0 <= from <= to <= @size and @marks[from][to]
}

pub spec fn Spans.is_within(self, other: Spans) -> Bool {
  every from in 0..=@size {
    every to in 0..=@size {
      if @has(from, to) { other.has(from, to) }
    }
  }
}

pub spec fn spans_where(size: Int, holds: fn(Int, Int) -> Bool) -> Spans {
  opaque

  require size >= 0
  claim result.size == size
  claim every from in 0..=size {
    every to in 0..=size { result.has(from, to) == (from <= to and holds(from, to)) }
  }

  ends = range_list(0, size + 1)
  Spans { size, marks: ends.map(from => ends.map(to => from <= to and holds(from, to))) }
}

// Where the empty string matches.
pub spec fn empty(size: Int) -> Spans {
  opaque

  require size >= 0
  claim result.size == size

  spans_where(size, (from, to) => from == to)
}

pub spec fn nothing(size: Int) -> Spans {
  opaque

  require size >= 0
  claim result.size == size

  spans_where(size, (_, _) => false)
}

pub spec fn Spans.either(self, other: Spans) -> Spans {
  opaque

  claim result.size == @size

  spans_where(@size, (from, to) => @has(from, to) or other.has(from, to))
}

pub spec fn Spans.then(self, next: Spans) -> Spans {
  opaque

  claim result.size == @size

  spans_where(@size, (from, to) => any middle in from..=to {
    @has(from, middle) and next.has(middle, to)
  })
}

// Each part in turn.
pub spec fn all_of(parts: [Spans], size: Int) -> Spans {
  require size >= 0
  claim result.size == size

  last = parts.last() else return empty(size)
  all_of(parts[..parts.size - 1], size).then(last)
}

pub spec fn any_of(alternatives: [Spans], size: Int) -> Spans {
  opaque

  require size >= 0
  claim result.size == size

  spans_where(size, (from, to) => any each in alternatives { each.has(from, to) })
}

// Exactly so many in a row.
pub spec fn Spans.times(self, n: Int) -> Spans {
  claim result.size == @size

  if n <= 0 { empty(@size) } else { @times(n - 1).then(self) }
}

pub spec fn Spans.repeated(self, count: Count) -> Spans {
  opaque

  claim result.size == @size

  spans_where(@size, (from, to) => any times: Tally {
    count.allows(times.n) and @times(times.n).has(from, to)
  })
}

pub spec fn Spans.star(self) -> Spans { @repeated(Count { min: 0, max: none }) }

// Exactly so many, with a separator between each two.
pub spec fn Spans.listed(self, separator: Spans, n: Int) -> Spans {
  if n <= 0 { empty(@size) } else { @then(separator.then(self).times(n - 1)) }
}

pub spec fn Spans.separated(self, separator: Spans, count: Count) -> Spans {
  opaque

  claim result.size == @size

  spans_where(@size, (from, to) => any items: Tally {
    count.allows(items.n) and @listed(separator, items.n).has(from, to)
  })
}
