// For claims: the strings that a grammar describes, before it's rewritten and after.
//
// A rule describes a string if it has to match it, in every chart where each rule matches at least
// what its body does. That's the usual least solution, in which `a ::= a` describes nothing.

part proofs/examples, proofs/solving, proofs/transcoding

import ../notations { Notation, Terminals }
import ./char_sets { CharSet }
import ./counts { Count, Tally }
import ./expressions { Expr, Rule }
import ./meaning { Chart, Reading }
import ./spans { Cuts, Spans }
import ./terms { Body, Choice }
import ./utf8

// Whether the author's rule with this position describes a string of these terminals.
pub spec fn describes(rules: [Rule], rule: Int, text: [Char], terminals: Terminals) -> Bool {
  opaque

  every chart: Chart {
    if chart.text == text and follows(chart, rules, terminals) {
      chart.rule(rule).has(0, text.size)
    }
  }
}

spec fn follows(chart: Chart, rules: [Rule], terminals: Terminals) -> Bool {
  every at, rule in rules {
    chart.expr(rule.body, rules, terminals).is_within(chart.rule(at))
  }
}

// Rewritten rules. Only the bodies whose positions are `defined` count.
pub spec data Rewritten { bodies: List<Choice>, defined: List<Int>, notation: Notation }

pub spec fn Rewritten.describes(self, rule: Int, text: [Char]) -> Bool {
  opaque

  every chart: Chart {
    if chart.text == text and @is_followed_by(chart) { chart.rule(rule).has(0, text.size) }
  }
}

spec fn Rewritten.is_followed_by(self, chart: Chart) -> Bool {
  reading = Reading { chart, notation: @notation }
  every at in @defined {
    if @bodies.get(at) is some(body) { reading.choice(body).is_within(chart.rule(at)) }
  }
}

// Whether each of the author's rules describes the same strings as it did, however long they are.
pub spec fn Rewritten.means_the_same_as(self, rules: [Rule]) -> Bool {
  every rule in 0..rules.size {
    every text: List<Char> {
      @describes(rule, text) == describes(rules, rule, text, @notation.terminals)
    }
  }
}

// Whether each of the author's rules describes the UTF-8 of each of its strings, and no other
// bytes.
pub spec fn Rewritten.is_the_utf8_of(self, rules: [Rule]) -> Bool {
  every rule in 0..rules.size {
    every bytes: List<Char> {
      text = utf8.readable(bytes)
      @describes(rule, bytes)
        == (bytes == utf8.encoded_text(text) and describes(rules, rule, text, :characters))
    }
  }
}

pub spec fn all_defined(bodies: [Choice], notation: Notation) -> Rewritten {
  Rewritten { bodies, defined: range_list(0, bodies.size), notation }
}
