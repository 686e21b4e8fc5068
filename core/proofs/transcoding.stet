// Over bytes, an author's rule describes just the UTF-8 of the strings that it does over
// characters.

part of languages

pub proof fn bytes_are_the_utf8(rewritten: Rewritten, rules: [Rule]) {
  require rewritten.notation.terminals is :utf8_bytes, rewritten.means_the_same_as(rules)
  claim rewritten.is_the_utf8_of(rules)

  prove every rule in 0..rules.size {
    every bytes: List<Char> {
      describes(rules, rule, bytes, :utf8_bytes)
        == (bytes == utf8.encoded_text(utf8.readable(bytes))
          and describes(rules, rule, utf8.readable(bytes), :characters))
    }
  } by {
    text = utf8.readable(bytes)
    if describes(rules, rule, bytes, :utf8_bytes) { only_utf8_is_described(rules, rule, bytes) }
    if describes(rules, rule, text, :characters) { all_utf8_is_described(rules, rule, text) }
  }
}

proof fn only_utf8_is_described(rules: [Rule], rule: Int, bytes: [Char]) {
  require 0 <= rule < rules.size, describes(rules, rule, bytes, :utf8_bytes)

  spec text = utf8.readable(bytes)
  claim bytes == utf8.encoded_text(text) and describes(rules, rule, text, :characters)

  utf8.spell_what_is_readable(bytes)
  utf8.starts_are_inside(bytes, text)
  pair = Pair { text, bytes, is_decoding: true }
  prove every chart: Chart {
    if chart.text == text and follows(chart, rules, :characters) {
      chart.rule(rule).has(0, text.size) and bytes.size == utf8.encoded_text(text).size
    }
  } by {
    description_carries(pair, rules, rule, chart)
  }

  // Some chart follows the rules, since one can say that each rule matches everything.
  anything = spans.spans_where(text.size, (_, _) => true)
  full = Chart { text, rows: rules.map(_ => anything) }
  prove follows(full, rules, :characters)
}

proof fn all_utf8_is_described(rules: [Rule], rule: Int, text: [Char]) {
  require 0 <= rule < rules.size, describes(rules, rule, text, :characters)

  spec bytes = utf8.encoded_text(text)
  claim describes(rules, rule, bytes, :utf8_bytes)

  utf8.starts_are_inside(bytes, text)
  pair = Pair { text, bytes, is_decoding: false }
  prove every chart: Chart {
    if chart.text == bytes and follows(chart, rules, :utf8_bytes) {
      chart.rule(rule).has(0, bytes.size)
    }
  } by {
    description_carries(pair, rules, rule, chart)
  }
}

// A text, the bytes that spell it, and which way a match is carried between them. Both ways have
// the same proof.
spec data Pair { text: List<Char>, bytes: List<Char>, is_decoding: Bool }

spec fn Pair.here(self) -> List<Char> {
  if @is_decoding { @bytes } else { @text }
}

spec fn Pair.there(self) -> List<Char> {
  if @is_decoding { @text } else { @bytes }
}

spec fn Pair.terminals_here(self) -> Terminals {
  if @is_decoding { :utf8_bytes } else { :characters }
}

spec fn Pair.terminals_there(self) -> Terminals {
  if @is_decoding { :characters } else { :utf8_bytes }
}

spec fn Pair.cuts(self) -> Cuts {
  (in_text, in_bytes) = (range_list(0, @text.size + 1), utf8.starts(@text))
  if @is_decoding {
    Cuts { here: in_bytes, there: in_text }
  } else {
    Cuts { here: in_text, there: in_bytes }
  }
}

spec fn Pair.is_of(self, a: Chart, b: Chart) -> Bool {
  utf8.spell(@bytes, @text) and a.text == @here() and b.text == @there()
}

proof fn cuts_fit(pair: Pair) {
  require utf8.spell(pair.bytes, pair.text)
  claim pair.cuts().fit(pair.here().size, pair.there().size)
}

// If a rule describes one string, it matches up to the same cut in any chart of the other.
proof fn description_carries(pair: Pair, rules: [Rule], rule: Int, b: Chart) {
  require 0 <= rule < rules.size, utf8.spell(pair.bytes, pair.text), b.text == pair.there()
  require describes(rules, rule, pair.here(), pair.terminals_here())
  require follows(b, rules, pair.terminals_there())
  claim pair.cuts().reach(0, pair.here().size, b.rule(rule))

  (cuts, size) = (pair.cuts(), pair.here().size)
  a = Chart {
    text: pair.here(),
    rows: range_list(0, rules.size).map(at => cuts.source(b.rule(at), size)),
  }

  prove every at in 0..rules.size { cuts.carry(a.rule(at), b.rule(at)) }

  prove every at, own in rules {
    a.expr(own.body, rules, pair.terminals_here()).is_within(a.rule(at))
  } by {
    expr_carries(pair, a, b, own.body, rules)
    spans.source_is_most(
      cuts,
      a.expr(own.body, rules, pair.terminals_here()),
      b.expr(own.body, rules, pair.terminals_there()),
      b.rule(at),
    )
  }
}

proof fn expr_carries(pair: Pair, a: Chart, b: Chart, expr: Expr, rules: [Rule]) {
  require pair.is_of(a, b), every at in 0..rules.size { pair.cuts().carry(a.rule(at), b.rule(at)) }

  spec cuts = pair.cuts()
  spec here = pair.terminals_here()
  spec there = pair.terminals_there()
  claim cuts.carry(a.expr(expr, rules, here), b.expr(expr, rules, there))

  cuts_fit(pair)
  match expr {
    :literal(text) => text_carries(pair, a, b, text.chars.remaining(), false)
    :any_case(text) => text_carries(pair, a, b, text.chars.remaining(), true)
    :chars(set) => set_carries(pair, a, b, set)
    :rule(_) => prove cuts.carry(spans.nothing(a.text.size), spans.nothing(b.text.size))
    :sequence(parts) | :choice(parts) => {
      prove every part in parts {
        cuts.carry(a.expr(part, rules, here), b.expr(part, rules, there))
      } by {
        expr_carries(pair, a, b, part, rules)
      }

      in_a = parts.map(part => a.expr(part, rules, here))
      in_b = parts.map(part => b.expr(part, rules, there))
      spans.all_of_carries(cuts, in_a, in_b, a.text.size, b.text.size)
      spans.any_of_carries(cuts, in_a, in_b, a.text.size, b.text.size)
    }
    :repeat(item, count) => {
      expr_carries(pair, a, b, item, rules)
      spans.repeated_carries(cuts, a.expr(item, rules, here), b.expr(item, rules, there), count)
    }
    :separated(item, separator, count) => {
      expr_carries(pair, a, b, item, rules)
      expr_carries(pair, a, b, separator, rules)
      spans.separated_carries(
        cuts,
        a.expr(item, rules, here),
        a.expr(separator, rules, here),
        b.expr(item, rules, there),
        b.expr(separator, rules, there),
        count,
      )
    }
  }
}

proof fn text_carries(pair: Pair, a: Chart, b: Chart, chars: [Char], is_any_case: Bool) {
  require pair.is_of(a, b)

  spec here = pair.terminals_here()
  spec there = pair.terminals_there()
  claim pair.cuts()
    .carry(a.authors_text(chars, is_any_case, here), b.authors_text(chars, is_any_case, there))

  cuts_fit(pair)
  if chars.last() is some(last) {
    earlier = chars[..chars.size - 1]
    text_carries(pair, a, b, earlier, is_any_case)
    char_carries(pair, a, b, last, is_any_case)

    // In both strings, the text is those two parts in turn.
    last_char(a, chars, is_any_case, here)
    last_char(b, chars, is_any_case, there)
    spans.then_carries(
      pair.cuts(),
      a.authors_text(earlier, is_any_case, here),
      a.authors_text([last], is_any_case, here),
      b.authors_text(earlier, is_any_case, there),
      b.authors_text([last], is_any_case, there),
    )
  }
}

proof fn last_char(chart: Chart, chars: [Char], is_any_case: Bool, terminals: Terminals) {
  require chars.size > 0

  spec earlier = chars[..chars.size - 1]
  spec last = chars[chars.size - 1]
  claim chart.authors_text(chars, is_any_case, terminals)
    == chart.authors_text(earlier, is_any_case, terminals)
      .then(chart.authors_text([last], is_any_case, terminals))

  meaning.joined_literals(chart, earlier, [last], is_any_case)
  meaning.joined_literals(chart, utf8.encoded_text(earlier), utf8.encoded_text([last]), is_any_case)
}

// Whether two sets of spans are of single characters, and are of the same ones.
spec fn Pair.agree(self, in_text: Spans, in_bytes: Spans) -> Bool {
  at = utf8.starts(@text)
  in_text.size == @text.size and in_bytes.size == @bytes.size and every i in 0..=@text.size {
    (every end in 0..=@text.size {
      if in_text.has(i, end) { end == i + 1 }
    })
      and every end in 0..=@bytes.size {
        in_bytes.has(at[i], end) == (i < @text.size and end == at[i + 1] and in_text.has(i, i + 1))
      }
  }
}

proof fn agreement_carries(pair: Pair, a: Spans, b: Spans) {
  require utf8.spell(pair.bytes, pair.text),
    if pair.is_decoding { pair.agree(b, a) } else { pair.agree(a, b) }
  claim pair.cuts().carry(a, b)
}

proof fn char_carries(pair: Pair, a: Chart, b: Chart, c: Char, is_any_case: Bool) {
  require pair.is_of(a, b)

  spec in_a = a.authors_text([c], is_any_case, pair.terminals_here())
  spec in_b = b.authors_text([c], is_any_case, pair.terminals_there())
  claim pair.cuts().carry(in_a, in_b)

  (of_text, of_bytes) = if pair.is_decoding { (b, a) } else { (a, b) }
  at = utf8.starts(pair.text)
  utf8.starts_are_inside(pair.bytes, pair.text)
  prove every i in 0..=pair.text.size {
    every end in at[i]..=pair.bytes.size {
      of_bytes.literal(utf8.encoded(c), is_any_case).has(at[i], end)
        == (i < pair.text.size and end == at[i + 1] and of_text.char(c, is_any_case).has(i, i + 1))
    }
  } by {
    utf8.read_from_start(pair.bytes, pair.text, i, end)
    meaning.encoded_char_has(of_bytes, c, is_any_case, at[i], end)
  }

  agreement_carries(pair, in_a, in_b)
}

proof fn set_carries(pair: Pair, a: Chart, b: Chart, set: CharSet) {
  require pair.is_of(a, b)

  spec in_a = a.authors_set(set, pair.terminals_here())
  spec in_b = b.authors_set(set, pair.terminals_there())
  claim pair.cuts().carry(in_a, in_b)

  (of_text, of_bytes) = if pair.is_decoding { (b, a) } else { (a, b) }
  at = utf8.starts(pair.text)
  utf8.starts_are_inside(pair.bytes, pair.text)
  prove every i in 0..=pair.text.size {
    every end in at[i]..=pair.bytes.size {
      of_bytes.encoded_class(set).has(at[i], end)
        == (i < pair.text.size and end == at[i + 1] and of_text.class(set, false).has(i, i + 1))
    }
  } by {
    utf8.read_from_start(pair.bytes, pair.text, i, end)
  }

  agreement_carries(pair, in_a, in_b)
}
