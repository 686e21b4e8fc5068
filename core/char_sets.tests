// The characters at each end of Unicode, on each side of the surrogates, and a few neighbors.
const landmarks: List<Char> = [
  '\u{0}', '\u{1}', 'a', 'b', 'c', 'd', '\u{d7fe}', '\u{d7ff}', '\u{e000}', '\u{e001}',
  '\u{10fffe}', '\u{10ffff}',
]

type Landmark = Int where 0 <= it < 12

fn set_of(spans: [(Landmark, Landmark)]) -> CharSet {
  var set = CharSet.empty()
  for (a, b) in spans {
    set = set.union(CharSet.range(landmarks[min(a, b)], landmarks[max(a, b)]))
  }

  set
}

fn is_in(spans: [(Landmark, Landmark)], at: Int) -> Bool {
  spans.any(((a, b)) => min(a, b) <= at <= max(a, b))
}

test "sets agree with lists of spans" (a: [(Landmark, Landmark)], b: [(Landmark, Landmark)]) {
  left = set_of(a)
  right = set_of(b)
  for at, c in landmarks {
    expect left.union(right).has(c) == (is_in(a, at) or is_in(b, at))
    expect left.intersection(right).has(c) == (is_in(a, at) and is_in(b, at))
    expect left.without(right).has(c) == (is_in(a, at) and not is_in(b, at))
    expect left.complement().has(c) == not is_in(a, at)
  }

  expect left.union(right) == right.union(left)
  expect left.union(left.complement()) == CharSet.all()
}

test "sets with the same members are equal" {
  expect CharSet.of("cabba") == CharSet.range('a', 'c')
  expect CharSet.of("\u{e000}\u{d7ff}") == CharSet.range('\u{d7ff}', '\u{e000}')
  expect CharSet.of("") == CharSet.all().complement()
}

test "a dash is only a dash" { expect not CharSet.of("a-c").has('b') }
