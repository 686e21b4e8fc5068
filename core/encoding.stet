// Turns the author's characters into the notation's terminals.

part of rewriting

fn Rewriter.text(edit self, chars: [Char], is_any_case: Bool) -> Sequence fails Unspellable {
  if @notation.terminals is :characters { return @literal(chars, is_any_case) }
  @literal(chars.flat_map(c => utf8.bytes_of(c)), is_any_case) catch e {
    fail Unspellable { character: first_with_byte(e.character, chars) }
  }
}

fn Rewriter.set(edit self, set: CharSet) -> Term fails Unspellable {
  if @notation.terminals is :characters or set.is_empty() { return @chars(set, :chars) }
  if @encoded_sets.get(set) is some(known) { return known }
  choice = @patterns(utf8.patterns(set)) catch e {
    fail Unspellable { character: first_with_byte(e.character, set.members()) }
  }

  term = @as_one_term(choice, :chars)
  @encoded_sets[set] = term
  term
}

fn Rewriter.patterns(edit self, patterns: [Pattern]) -> Choice fails Unspellable {
  var choice = Choice()
  for pattern in patterns { choice.push(@pattern(pattern)) }
  choice
}

fn Rewriter.pattern(edit self, pattern: Pattern) -> Sequence fails Unspellable {
  // Only ASCII has a whole character in one byte.
  purpose: Purpose = if pattern.size == 1 { :chars } else { :bytes }
  var sequence = Sequence()
  for bytes in pattern { sequence.push(@chars(bytes, purpose)) }
  sequence
}

// Returns the character to name when a byte can't be written.
fn first_with_byte(byte: Char, chars: [Char]) -> Char {
  // An ASCII byte is its own character, and may be the other case of one of these.
  if byte < '\u{80}' { return byte }
  chars.first_where(c => utf8.bytes_of(c).has(byte)) else panic("the byte came from one of them")
}
