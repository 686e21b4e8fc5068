// Rewrites strings and sets of the notation's terminals, which are characters or bytes.

part of rewriting

// One of the notation's terminals. A byte is kept as the character with its number.
type Terminal = Char

type TerminalSet = CharSet

data MissingTerminal { terminal: Terminal }

fn Rewriter.terminal_string(edit self, string: [Terminal], is_any_case: Bool) -> Sequence
    fails MissingTerminal {
  claim if succeeds { @can_write_all(result) }
  claim every reading: Reading {
    if succeeds and @admits(reading) {
      reading.sequence(result) == reading.chart.literal(string, is_any_case)
    }
  }

  claim if fails MissingTerminal { terminal } { lacks_terminal(@notation, terminal) }

  pieces = literals.split(string, is_any_case, @notation.literals)
  var sequence = Sequence()
  for at, piece in pieces {
    invariant every reading: Reading {
      if @admits(reading) {
        (old self).admits(reading)
          and reading.sequence(sequence)
            == reading.chart.literal(pieces[..at].flat_map(each => each.chars), is_any_case)
      }
    }

    spec done = pieces[..at].flat_map(each => each.chars)
    prove every chart: Chart {
      chart.literal(done + piece.chars, is_any_case)
        == chart.literal(done, is_any_case).then(chart.literal(piece.chars, is_any_case))
    } by {
      meaning.joined_literals(chart, done, piece.chars, is_any_case)
    }

    sequence.push(@piece(piece, is_any_case))
  }

  sequence
}

fn Rewriter.piece(edit self, piece: Piece, is_any_case: Bool) -> Term fails MissingTerminal {
  proved require piece.is_right(is_any_case, @notation.literals)
  proved require piece.is_last_resort(@notation.literals)
  claim if succeeds { @can_write_one(result) }
  claim every reading: Reading {
    if succeeds and @admits(reading) {
      reading.term(result) == reading.chart.literal(piece.chars, is_any_case)
    }
  }

  claim if fails MissingTerminal { terminal } { lacks_terminal(@notation, terminal) }

  if piece.way is not :both_cases { return @exact_piece(piece) }
  letter = piece.chars[0].lower_ascii()
  capital = letter.upper_ascii()
  cases = CharSet.range(letter, letter).union(CharSet.range(capital, capital))
  prove every chart: Chart {
    chart.class(cases, false) == chart.char(piece.chars[0], true)
  }

  @terminal_set(cases, :any_case(letter))
}

fn Rewriter.exact_piece(self, piece: Piece) -> Term fails MissingTerminal {
  proved require literals.can_write(piece.way, piece.chars, @notation.literals)
  proved require piece.is_last_resort(@notation.literals)
  claim if succeeds { @can_write_one(result) }
  claim every reading: Reading {
    every is_any_case: Bool {
      if succeeds and @admits(reading) and piece.is_right(is_any_case, @notation.literals) {
        reading.term(result) == reading.chart.literal(piece.chars, is_any_case)
      }
    }
  } by {
    meaning.only_letters_have_case(reading.chart, piece.chars)
  }

  claim if fails MissingTerminal { terminal } { lacks_terminal(@notation, terminal) }

  match piece.way {
    :quoted(at) => :quoted(at, piece.chars)
    :coded => :coded(piece.chars)
    :class_or_token => @class_or_token(piece.chars[0])
    :both_cases => panic("a letter in both cases is written as a set")
  }
}

fn Rewriter.class_or_token(self, c: Terminal) -> Term fails MissingTerminal {
  proved require literals.no_literal_holds(@notation.literals, c)
  claim if succeeds { @can_write_one(result) }
  claim every reading: Reading {
    if succeeds { reading.term(result) == reading.chart.char(c, false) }
  }

  claim if fails MissingTerminal { terminal } { lacks_terminal(@notation, terminal) }

  if @notation.class is some(class) and classes.can_hold(c, class) {
    return :class(CharSet.range(c, c), false)
  }

  if @notation.tokens.has(c) { return :token(c) }
  fail MissingTerminal { terminal: c }
}

fn Rewriter.terminal_set(edit self, set: TerminalSet, purpose: Purpose) -> Term
    fails MissingTerminal {
  claim if succeeds { @can_write_one(result) }
  claim every reading: Reading {
    if succeeds and @admits(reading) { reading.term(result) == reading.chart.class(set, false) }
  } by {
    if set.is_empty() {
      spans.same_spans(reading.chart.class(set, false), spans.nothing(reading.chart.text.size))
    }
  }

  claim if fails MissingTerminal { terminal } { lacks_terminal(@notation, terminal) }

  if set.is_empty() { return @nothing() }
  if @terminal_sets.get(set) is some(known) { return known }
  term = @as_one_term(@set_alternatives(set), purpose)
  @terminal_sets[set] = term
  term
}

// A set gets a helper if it takes more than one term.
fn Rewriter.as_one_term(edit self, take choice: Choice, purpose: Purpose) -> Term {
  proved require @can_write(choice)
  claim @can_write_one(result)
  claim every reading: Reading {
    if @admits(reading) { reading.term(result) == reading.choice(choice) }
  }

  if choice is [[only]] { copy only } else { @helper(:plain(choice), Helper { purpose }) }
}

// Each alternative is one terminal.
fn Rewriter.set_alternatives(self, set: TerminalSet) -> Choice fails MissingTerminal {
  proved require not set.is_empty()
  claim if succeeds { @can_write(result) }
  claim every reading: Reading {
    if succeeds and @admits(reading) { reading.choice(result) == reading.chart.class(set, false) }
  } by {
    spans.same_spans(reading.choice(result), reading.chart.class(set, false))
  }

  claim if fails MissingTerminal { terminal } { lacks_terminal(@notation, terminal) }

  class = @notation.class else return @listed(set)
  if set.ranges is [range] and range.first == range.last { return @listed(set) }
  plan = classes.plan(set, class, @notation.tokens)
  in_classes(plan, class) + @listed(plan.listed)
}

fn in_classes(plan: Plan, class: Class) -> Choice {
  proved require plan.suits(class)
  claim result.is_empty() == plan.inside.is_empty()
  claim every sequence in result {
    sequence is [:class(inside, is_negated)] and expressible.has_class(class, inside, is_negated)
  }

  claim every reading: Reading {
    reading.choice(result) == reading.chart.class(plan.inside, plan.is_negated)
  } by {
    spans.same_spans(reading.choice(result), reading.chart.class(plan.inside, plan.is_negated))
  }

  insides = plan.insides(class)
  choice: Choice = insides.map(inside => [Term.class(inside, plan.is_negated)])
  prove every reading: Reading {
    every at, inside in insides {
      reading.sequence(choice[at]) == reading.chart.class(inside, plan.is_negated)
    }
  }

  choice
}

fn Rewriter.listed(self, set: TerminalSet) -> Choice fails MissingTerminal {
  claim if succeeds {
    if set.is_empty() { result.is_empty() } else { @can_write(result) }
  }

  claim if fails MissingTerminal { terminal } { lacks_terminal(@notation, terminal) }

  claim every reading: Reading {
    if succeeds and @admits(reading) { reading.choice(result) == reading.chart.class(set, false) }
  } by {
    spans.same_spans(reading.choice(result), reading.chart.class(set, false))
  }

  set.members().map(c => [@one_terminal(c)])
}

fn Rewriter.one_terminal(self, c: Terminal) -> Term fails MissingTerminal {
  claim if succeeds { @can_write_one(result) }
  claim every reading: Reading {
    if succeeds and @admits(reading) { reading.term(result) == reading.chart.char(c, false) }
  }

  claim if fails MissingTerminal { terminal } { lacks_terminal(@notation, terminal) }

  @exact_piece(literals.split([c], false, @notation.literals)[0])
}
