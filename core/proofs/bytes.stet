// What patterns of bytes match.

part of meaning

pub spec fn Chart.pattern(self, pattern: [CharSet]) -> Spans {
  opaque

  claim result.size == @text.size

  spans.spans_where(
    @text.size,
    (from, to) => 0 <= from <= to <= @text.size and utf8.matches(pattern, @text[from..to]),
  )
}

pub proof fn pattern_has(chart: Chart, pattern: [CharSet], from: Int, to: Int) {
  about chart.pattern(pattern).has(from, to)
  claim chart.pattern(pattern).has(from, to)
    == (0 <= from <= to <= chart.text.size and utf8.matches(pattern, chart.text[from..to]))
}

pub proof fn encoded_class_has(chart: Chart, set: CharSet, from: Int, to: Int) {
  about chart.encoded_class(set).has(from, to)
  claim chart.encoded_class(set).has(from, to)
    == (0 <= from <= to <= chart.text.size and utf8.is_member(chart.text[from..to], set))
}

pub proof fn last_byte(chart: Chart, pattern: [CharSet]) {
  about chart.pattern(pattern)
  claim chart.pattern(pattern)
    == if pattern.last() is some(last) {
      chart.pattern(pattern[..pattern.size - 1]).then(chart.class(last, false))
    } else {
      spans.empty(chart.text.size)
    }

  if pattern.last() is some(last) {
    earlier = chart.pattern(pattern[..pattern.size - 1])
    prove every from in 0..=chart.text.size {
      every to in 0..=chart.text.size {
        chart.pattern(pattern).has(from, to)
          == (earlier.has(from, to - 1) and chart.class(last, false).has(to - 1, to))
      }
    }

    spans.same_spans(chart.pattern(pattern), earlier.then(chart.class(last, false)))
  } else {
    spans.same_spans(chart.pattern(pattern), spans.empty(chart.text.size))
  }
}
