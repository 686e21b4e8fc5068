// When one set of spans is within another.

part of spans

pub proof fn then_grows(a: Spans, b: Spans, wider_a: Spans, wider_b: Spans) {
  require a.size == b.size, wider_a.size == a.size, wider_b.size == a.size
  require a.is_within(wider_a), b.is_within(wider_b)
  claim a.then(b).is_within(wider_a.then(wider_b))
}

pub proof fn all_of_grows(parts: [Spans], wider: [Spans], size: Int) {
  require size >= 0, parts.size == wider.size
  require every at, part in parts {
    part.size == size and wider[at].size == size and part.is_within(wider[at])
  }

  claim all_of(parts, size).is_within(all_of(wider, size))

  if parts.size > 0 {
    last = parts.size - 1
    all_of_grows(parts[..last], wider[..last], size)
    then_grows(all_of(parts[..last], size), parts[last], all_of(wider[..last], size), wider[last])
  }
}

proof fn times_grows(a: Spans, wider: Spans, n: Int) {
  require a.size == wider.size, a.is_within(wider)
  claim a.times(n).is_within(wider.times(n))

  if n > 0 {
    times_grows(a, wider, n - 1)
    then_grows(a.times(n - 1), a, wider.times(n - 1), wider)
  }
}

pub proof fn repeated_grows(a: Spans, wider: Spans, count: Count) {
  require a.size == wider.size, a.is_within(wider)
  claim a.repeated(count).is_within(wider.repeated(count))

  prove every times: Tally { a.times(times.n).is_within(wider.times(times.n)) } by {
    times_grows(a, wider, times.n)
  }
}

pub proof fn separated_grows(a: Spans, b: Spans, wider_a: Spans, wider_b: Spans, count: Count) {
  require a.size == b.size, wider_a.size == a.size, wider_b.size == a.size
  require a.is_within(wider_a), b.is_within(wider_b)
  claim a.separated(b, count).is_within(wider_a.separated(wider_b, count))

  (step, wider_step) = (b.then(a), wider_b.then(wider_a))
  then_grows(b, a, wider_b, wider_a)
  prove every items: Tally {
    a.listed(b, items.n).is_within(wider_a.listed(wider_b, items.n))
  } by {
    times_grows(step, wider_step, items.n - 1)
  }
}

// A base with any number of steps is a solution of `x ::= base | x step`, and of its mirror image.
pub proof fn star_solves(base: Spans, step: Spans) {
  require base.size == step.size

  spec left = base.then(step.star())
  spec right = step.star().then(base)
  claim base.is_within(left) and left.then(step).is_within(left)
  claim base.is_within(right) and step.then(right).is_within(right)

  steps = step.star()
  repeated_simply(step, Count { min: 0, max: none })
  repeated_simply(step, Count { min: 1, max: none })
  then_regroups(base, steps, step)
  then_grows(base, empty(base.size), base, steps)
  then_grows(base, steps.then(step), base, steps)
}

// It's also the least solution.
pub proof fn star_is_least(base: Spans, step: Spans, x: Spans) {
  require base.size == step.size, x.size == step.size, base.is_within(x)
  claim if x.then(step).is_within(x) { base.then(step.star()).is_within(x) }
  claim if step.then(x).is_within(x) { step.star().then(base).is_within(x) }

  if x.then(step).is_within(x) {
    prove every times: Tally { base.then(step.times(times.n)).is_within(x) } by {
      steps_after(base, step, x, times.n)
    }

    then_star_within(base, step, x)
  }

  if step.then(x).is_within(x) {
    prove every times: Tally { step.times(times.n).then(base).is_within(x) } by {
      steps_before(base, step, x, times.n)
    }

    star_then_within(step, base, x)
  }
}

// Each of those two is also exactly its base, or itself with one more step.
pub proof fn star_unrolls(base: Spans, step: Spans) {
  require base.size == step.size

  spec left = base.then(step.star())
  spec right = step.star().then(base)
  claim base.either(left.then(step)) == left and base.either(step.then(right)) == right

  (longer_left, longer_right) = (base.either(left.then(step)), base.either(step.then(right)))
  star_solves(base, step)
  star_is_least(base, step, longer_left)
  same_spans(longer_left, left)
  star_is_least(base, step, longer_right)
  same_spans(longer_right, right)
}

proof fn steps_after(base: Spans, step: Spans, x: Spans, n: Int) {
  require base.size == step.size, x.size == step.size, base.is_within(x), x.then(step).is_within(x)
  claim base.then(step.times(n)).is_within(x)

  if n > 0 {
    steps_after(base, step, x, n - 1)
    then_regroups(base, step.times(n - 1), step)
    then_grows(base.then(step.times(n - 1)), step, x, step)
  }
}

proof fn steps_before(base: Spans, step: Spans, x: Spans, n: Int) {
  require base.size == step.size, x.size == step.size, base.is_within(x), step.then(x).is_within(x)
  decreases n
  claim step.times(n).then(base).is_within(x)

  if n > 0 {
    steps_before(step.then(base), step, x, n - 1)
    then_regroups(step.times(n - 1), step, base)
  }
}
