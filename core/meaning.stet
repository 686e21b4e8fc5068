// For claims: what an author's expressions match, and what rewritten terms do.

part proofs/characters, proofs/bytes, proofs/charts, proofs/joining

import ../notations { Notation, Terminals }
import ./char_sets { CharSet }
import ./counts { Count }
import ./expressions { Expr, Rule }
import ./spans { Spans }
import ./terms { Body, Choice, Sequence, Term }
import ./utf8

// A string, and the parts of it that each rule is supposed to match, by the rule's position.
pub spec data Chart { text: List<Char>, rows: List<Spans> }

pub spec fn Chart.rule(self, at: Int) -> Spans {
  opaque

  claim result.size == @text.size

  if @rows.get(at) is some(row) and row.size == @text.size {
    row
  } else {
    spans.nothing(@text.size)
  }
}

pub spec fn Chart.char(self, c: Char, is_any_case: Bool) -> Spans {
  opaque

  claim result.size == @text.size

  spans.spans_where(
    @text.size,
    (from, to) => to == from + 1
      and @text.get(from) is some(found)
      and (found == c or (is_any_case and found.lower_ascii() == c.lower_ascii())),
  )
}

pub spec fn Chart.literal(self, chars: [Char], is_any_case: Bool) -> Spans {
  opaque

  claim result.size == @text.size

  spans.all_of(chars.map(c => @char(c, is_any_case)), @text.size)
}

pub spec fn Chart.class(self, set: CharSet, is_negated: Bool) -> Spans {
  opaque

  claim result.size == @text.size

  spans.spans_where(
    @text.size,
    (from, to) => to == from + 1
      and @text.get(from) is some(found)
      and set.has(found) != is_negated,
  )
}

// Where the author's text is, in a string of these terminals.
pub spec fn Chart.authors_text(
  self,
  chars: [Char],
  is_any_case: Bool,
  terminals: Terminals,
) -> Spans {
  claim result.size == @text.size

  match terminals {
    :characters => @literal(chars, is_any_case)
    :utf8_bytes => @literal(utf8.encoded_text(chars), is_any_case)
  }
}

// Where a member of the author's set is, in a string of these terminals.
pub spec fn Chart.authors_set(self, set: CharSet, terminals: Terminals) -> Spans {
  claim result.size == @text.size

  match terminals {
    :characters => @class(set, false)
    :utf8_bytes => @encoded_class(set)
  }
}

pub spec fn Chart.encoded_class(self, set: CharSet) -> Spans {
  opaque

  claim result.size == @text.size

  spans.spans_where(
    @text.size,
    (from, to) => 0 <= from <= to <= @text.size and utf8.is_member(@text[from..to], set),
  )
}

// What an expression in one of these rules matches.
pub spec fn Chart.expr(self, expr: Expr, rules: [Rule], terminals: Terminals) -> Spans {
  claim result.size == @text.size

  match expr {
    :literal(text) => @authors_text(text.chars.remaining(), false, terminals)
    :any_case(text) => @authors_text(text.chars.remaining(), true, terminals)
    :chars(set) => @authors_set(set, terminals)
    :rule(name) => if rules.find_where(rule => rule.name == name) is some(at) {
      @rule(at)
    } else {
      spans.nothing(@text.size)
    }
    :sequence(parts) => @all_of(parts, rules, terminals)
    :choice(alternatives) => @any_of(alternatives, rules, terminals)
    :repeat(item, count) => @expr(item, rules, terminals).repeated(count)
    :separated(item, separator, count) =>
      @expr(item, rules, terminals).separated(@expr(separator, rules, terminals), count)
  }
}

pub spec fn Chart.all_of(self, parts: [Expr], rules: [Rule], terminals: Terminals) -> Spans {
  claim result.size == @text.size

  spans.all_of(parts.map(part => @expr(part, rules, terminals)), @text.size)
}

pub spec fn Chart.any_of(self, alternatives: [Expr], rules: [Rule], terminals: Terminals) -> Spans {
  opaque

  claim result.size == @text.size

  spans.any_of(alternatives.map(each => @expr(each, rules, terminals)), @text.size)
}

// A chart, and the notation that terms are in.
pub spec data Reading { chart: Chart, notation: Notation }

pub spec fn Reading.term(self, term: Term) -> Spans {
  claim result.size == @chart.text.size

  match term {
    :quoted(at, chars) =>
      @chart.literal(chars, @notation.literals.quotes.get(at) is some(quote) and quote.ignores_case)
    :coded(chars) => @chart.literal(chars, false)
    :class(inside, is_negated) => @chart.class(inside, is_negated)
    :token(c) => @chart.char(c, false)
    :rule(at) => @chart.rule(at)
    :group(choice) => @choice(choice)
    :repeat(item, count) => @choice(item).repeated(count)
    :list(first, second, count) => if terms.list_form(count, @notation) is some(form)
        and form.is_separator_first {
      @term(second).separated(@term(first), count)
    } else {
      @term(first).separated(@term(second), count)
    }
  }
}

pub spec fn Reading.sequence(self, sequence: Sequence) -> Spans {
  opaque

  claim result.size == @chart.text.size

  spans.all_of(sequence.map(term => @term(term)), @chart.text.size)
}

pub spec fn Reading.choice(self, choice: Choice) -> Spans {
  opaque

  claim result.size == @chart.text.size

  spans.any_of(choice.map(sequence => @sequence(sequence)), @chart.text.size)
}

// A recursive body is its base with any number of steps.
pub spec fn Reading.body(self, body: Body) -> Spans {
  claim result.size == @chart.text.size

  match body {
    :plain(choice) => @choice(choice)
    :recursive(base, step, :left) => @choice(base).then(@sequence(step).star())
    :recursive(base, step, :right) => @sequence(step).star().then(@choice(base))
  }
}
