// Rewrites literals and character sets.

part of rewriting

data Unspellable { character: Char }

fn Rewriter.literal(edit self, text: Str, is_any_case: Bool) -> Sequence fails Unspellable {
  claim if succeeds { @can_write_all(result) }

  literals.split(text.char_list(), is_any_case, @notation.literals).map(piece => {
    if piece.way is not :both_cases { return @terminal(piece) }
    letter = piece.chars[0].lower_ascii()
    @chars(CharSet.of("{letter}{letter.upper_ascii()}"), :any_case(letter))
  })
}

fn Rewriter.terminal(self, piece: Piece) -> Term fails Unspellable {
  match piece.way {
    :quoted(at) => :quoted(at, piece.chars)
    :coded => :coded(piece.chars)
    :in_class => @class_of_one(piece.chars[0])
    :both_cases => panic("a letter in both cases is written as a set")
  }
}

fn Rewriter.class_of_one(self, c: Char) -> Term fails Unspellable {
  if @notation.class is some(class) and classes.can_hold(c, class) {
    return :class(CharSet.range(c, c), false)
  }

  fail Unspellable { character: c }
}

// A set gets a helper if it takes more than one terminal.
fn Rewriter.chars(edit self, set: CharSet, purpose: Purpose) -> Term fails Unspellable {
  claim if succeeds { @can_write_one(result) }

  if set.is_empty() { return @nothing() }
  if @sets.get(set) is some(known) { return known }
  var terminals = @set_terminals(set)
  term = if terminals.size == 1 {
    terminals.remove(0)
  } else {
    @helper(:plain(terminals.map(terminal => [copy terminal])), Helper { purpose })
  }

  @sets[set] = term
  term
}

fn Rewriter.set_terminals(self, set: CharSet) -> List<Term> fails Unspellable {
  class = @notation.class else return @listed(set)
  if set.ranges is [range] and range.first == range.last { return @listed(set) }
  plan = classes.plan(set, class)
  plan.insides(class).map(inside => Term.class(inside, plan.is_negated)) + @listed(plan.listed)
}

fn Rewriter.listed(self, set: CharSet) -> List<Term> fails Unspellable {
  set.members().map(c => @terminal(literals.split([c], false, @notation.literals)[0]))
}
