// Rewrites literals and character sets.

part of rewriting

data Unspellable { character: Char }

fn Rewriter.literal(edit self, text: Str, is_any_case: Bool) -> Sequence fails Unspellable {
  literals.split(text.char_list(), is_any_case, @notation.literals).map(piece => {
    if piece.way is not :both_cases { return @spell(piece) }
    letter = piece.chars[0].lower_ascii()
    @chars(CharSet.of("{letter}{letter.upper_ascii()}"), :any_case(letter))
  })
}

fn Rewriter.spell(self, piece: Piece) -> Term fails Unspellable {
  style = @notation.literals
  terms.word(match piece.way {
    :quoted(at) => literals.in_quotes(piece.chars, style.quotes[at])
    :coded => literals.in_codes(piece.chars, style.code else panic("only a code makes this piece"))
    :in_class => @class_of_one(piece.chars[0]) else fail Unspellable { character: piece.chars[0] }
    :both_cases => panic("a letter in both cases is written as a set")
  })
}

fn Rewriter.class_of_one(self, c: Char) -> Text? { classes.spell_one(c, try @notation.class) }

// A set gets a helper if it takes more than one terminal.
fn Rewriter.chars(edit self, set: CharSet, purpose: Purpose) -> Term fails Unspellable {
  if set.is_empty() { return @nothing() }
  if @sets.get(set) is some(known) { return known }
  var terminals = @set_terminals(set)
  term = if terminals.size == 1 {
    terminals.remove(0)
  } else {
    @helper(:plain(terminals.map(terminal => [copy terminal])), Helper { purpose })
  }

  @sets[set] = term
  term
}

fn Rewriter.set_terminals(self, set: CharSet) -> List<Term> fails Unspellable {
  class = @notation.class else return @listed(set)
  if set.ranges is [range] and range.first == range.last { return @listed(set) }
  plan = classes.plan(set, class)
  classes.spell(plan, class).map(text => terms.word(text)) + @listed(plan.listed)
}

fn Rewriter.listed(self, set: CharSet) -> List<Term> fails Unspellable {
  set.members().map(c => @spell(literals.split([c], false, @notation.literals)[0]))
}
