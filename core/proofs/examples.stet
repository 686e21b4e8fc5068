// A slip in the definitions could make any two grammars describe the same strings. So these show
// that some simple grammars describe just what their authors would expect.

part of languages

pub proof fn a_literal_describes_only_itself(rules: [Rule], literal: Text, text: [Char]) {
  require rules is [rule] and rule.body is :literal(own) and own == literal

  spec chars = literal.chars.remaining()
  claim describes(rules, 0, text, :characters) == (text == chars)

  prove every chart: Chart {
    if chart.text == text {
      chart.literal(chars, false).has(0, text.size) == (text == chars)
    }
  } by {
    literal_from_start(chart, chars, text.size)
  }

  lone_rule(rules, text, text == chars)
}

pub proof fn a_repeat_describes_its_counts(
  rules: [Rule],
  set: CharSet,
  count: Count,
  text: [Char],
) {
  require rules is [rule]
    and rule.body is :repeat(:chars(own), times)
    and own == set
    and times == count

  spec is_expected = count.allows(text.size) and every c in text { set.has(c) }
  claim describes(rules, 0, text, :characters) == is_expected

  prove every chart: Chart {
    if chart.text == text {
      chart.class(set, false).repeated(count).has(0, text.size) == is_expected
    }
  } by {
    prove every times: Tally {
      if times.n >= 0 {
        chart.class(set, false).times(times.n).has(0, text.size)
          == (times.n == text.size and every c in text { set.has(c) })
      }
    } by {
      run_from_start(chart, set, times.n, text.size)
    }
  }

  lone_rule(rules, text, is_expected)
}

pub proof fn a_rule_for_itself_describes_nothing(rules: [Rule], text: [Char]) {
  require rules is [rule] and rule.body is :rule(name) and name == rule.name
  claim not describes(rules, 0, text, :characters)

  blank = Chart { text, rows: [] }
  prove follows(blank, rules, :characters) and not blank.rule(0).has(0, text.size)
}

// A grammar of one rule that refers to none describes what its body matches.
proof fn lone_rule(rules: [Rule], text: [Char], is_match: Bool) {
  require rules is [rule] and rule.body is :literal(_) | :repeat(:chars(_), _)
  require every chart: Chart {
    if chart.text == text {
      chart.expr(rules[0].body, rules, :characters).has(0, text.size) == is_match
    }
  }

  claim describes(rules, 0, text, :characters) == is_match

  blank = Chart { text, rows: [] }
  least = Chart { text, rows: [blank.expr(rules[0].body, rules, :characters)] }
  if rules[0].body is :literal(literal) {
    meaning.same_literal(blank, least, literal.chars.remaining(), false)
  }
}

proof fn literal_from_start(chart: Chart, chars: [Char], to: Int) {
  claim chart.literal(chars, false).has(0, to)
    == (to == chars.size and chars.is_prefix_of(chart.text))

  if chars.last() is some(last) {
    earlier = chars[..chars.size - 1]
    prove every middle in 0..=chart.text.size {
      chart.literal(earlier, false).has(0, middle)
        == (middle == earlier.size and earlier.is_prefix_of(chart.text))
    } by {
      literal_from_start(chart, earlier, middle)
    }

    meaning.joined_literals(chart, earlier, [last], false)
  }
}

proof fn run_from_start(chart: Chart, set: CharSet, n: Int, to: Int) {
  require n >= 0
  decreases n

  spec one = chart.class(set, false)
  claim one.times(n).has(0, to)
    == (to == n and n <= chart.text.size and every i in 0..n { set.has(chart.text[i]) })

  if n > 0 {
    run_from_start(chart, set, n - 1, n - 1)
    prove every middle in 0..=chart.text.size {
      if one.times(n - 1).has(0, middle) { middle == n - 1 }
    } by {
      run_from_start(chart, set, n - 1, middle)
    }
  }
}
