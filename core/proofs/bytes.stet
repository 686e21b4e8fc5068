// What patterns of bytes match.

part of meaning

pub spec fn Chart.pattern(self, pattern: [CharSet]) -> Spans {
  opaque

  claim result.size == @text.size

  spans.spans_where(
    @text.size,
    (from, to) => 0 <= from <= to <= @text.size and utf8.matches(pattern, @text[from..to]),
  )
}

pub proof fn pattern_has(chart: Chart, pattern: [CharSet], from: Int, to: Int) {
  about chart.pattern(pattern).has(from, to)
  claim chart.pattern(pattern).has(from, to)
    == (0 <= from <= to <= chart.text.size and utf8.matches(pattern, chart.text[from..to]))
}

pub proof fn encoded_class_has(chart: Chart, set: CharSet, from: Int, to: Int) {
  about chart.encoded_class(set).has(from, to)
  claim chart.encoded_class(set).has(from, to)
    == (0 <= from <= to <= chart.text.size and utf8.is_member(chart.text[from..to], set))
}

pub proof fn last_byte(chart: Chart, pattern: [CharSet]) {
  about chart.pattern(pattern)
  claim chart.pattern(pattern)
    == if pattern.last() is some(last) {
      chart.pattern(pattern[..pattern.size - 1]).then(chart.class(last, false))
    } else {
      spans.empty(chart.text.size)
    }

  if pattern.last() is some(last) {
    earlier = chart.pattern(pattern[..pattern.size - 1])
    prove every from in 0..=chart.text.size {
      every to in 0..=chart.text.size {
        chart.pattern(pattern).has(from, to)
          == (earlier.has(from, to - 1) and chart.class(last, false).has(to - 1, to))
      }
    }

    spans.same_spans(chart.pattern(pattern), earlier.then(chart.class(last, false)))
  }
}

proof fn literal_has(chart: Chart, chars: [Char], is_any_case: Bool, from: Int, to: Int) {
  claim chart.literal(chars, is_any_case).has(from, to)
    == (0 <= from
      and to == from + chars.size
      and to <= chart.text.size
      and every i in 0..chars.size { is_like(chart.text[from + i], chars[i], is_any_case) })

  if chars.last() is some(last) {
    earlier = chars[..chars.size - 1]
    literal_has(chart, earlier, is_any_case, from, to - 1)
  }
}

pub spec fn is_like(found: Char, c: Char, is_any_case: Bool) -> Bool {
  found == c or (is_any_case and found.lower_ascii() == c.lower_ascii())
}

// Only a whole character of ASCII has a byte that's a letter.
pub proof fn encoded_char_has(chart: Chart, c: Char, is_any_case: Bool, from: Int, to: Int) {
  require 0 <= from <= to <= chart.text.size
  claim chart.literal(utf8.encoded(c), is_any_case).has(from, to)
    == (utf8.decoded(chart.text[from..to]) is some(found) and is_like(found, c, is_any_case))

  literal_has(chart, utf8.encoded(c), is_any_case, from, to)
}
