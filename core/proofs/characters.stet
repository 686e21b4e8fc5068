// What literals and sets match.

part of meaning

pub proof fn char_has(chart: Chart, c: Char, is_any_case: Bool, from: Int, to: Int) {
  about chart.char(c, is_any_case).has(from, to)
  claim chart.char(c, is_any_case).has(from, to)
    == (to == from + 1
      and chart.text.get(from) is some(found)
      and (found == c or (is_any_case and found.lower_ascii() == c.lower_ascii())))
}

pub proof fn class_has(chart: Chart, set: CharSet, is_negated: Bool, from: Int, to: Int) {
  about chart.class(set, is_negated).has(from, to)
  claim chart.class(set, is_negated).has(from, to)
    == (to == from + 1 and chart.text.get(from) is some(found) and set.has(found) != is_negated)
}

pub proof fn short_literal(chart: Chart, chars: [Char], is_any_case: Bool) {
  about chart.literal(chars, is_any_case)
  claim if chars.size == 0 {
    chart.literal(chars, is_any_case) == spans.empty(chart.text.size)
  }

  claim if chars.size == 1 {
    chart.literal(chars, is_any_case) == chart.char(chars[0], is_any_case)
  }
}

pub proof fn joined_literals(chart: Chart, a: [Char], b: [Char], is_any_case: Bool) {
  claim chart.literal(a + b, is_any_case)
    == chart.literal(a, is_any_case).then(chart.literal(b, is_any_case))

  (first, second) = (a.map(c => chart.char(c, is_any_case)), b.map(c => chart.char(c, is_any_case)))
  spans.all_of_joined(first, second, chart.text.size)
}

pub proof fn only_letters_have_case(chart: Chart, chars: [Char]) {
  claim if every c in chars { c is not 'a'..='z' | 'A'..='Z' } {
    chart.literal(chars, true) == chart.literal(chars, false)
  }

  if every c in chars { c is not 'a'..='z' | 'A'..='Z' } {
    prove every c in chars { chart.char(c, true) == chart.char(c, false) }
  }
}
