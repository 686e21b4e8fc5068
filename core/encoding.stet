// Turns the author's characters into the notation's terminals.

part of rewriting

// One of the author's characters, which needs a terminal that's missing.
data MissingCharacter { character: Char }

fn Rewriter.authors_text(edit self, chars: [Char], is_any_case: Bool) -> Sequence
    fails MissingCharacter {
  claim if succeeds { @can_write_all(result) }
  claim every reading: Reading {
    if succeeds and @admits(reading) {
      reading.sequence(result)
        == reading.chart.authors_text(chars, is_any_case, @notation.terminals)
    }
  }

  claim if fails MissingCharacter { character } { lacks_character(@notation, character) }

  if @notation.terminals is :characters {
    return @terminal_string(chars, is_any_case) catch e {
      fail MissingCharacter { character: e.terminal }
    }
  }

  @terminal_string(chars.flat_map(c => utf8.bytes_of(c)), is_any_case) catch e {
    fail MissingCharacter { character: first_with_byte(e.terminal, chars) }
  }
}

fn Rewriter.authors_set(edit self, set: CharSet) -> Term fails MissingCharacter {
  claim if succeeds { @can_write_one(result) }
  claim every reading: Reading {
    if succeeds and @admits(reading) {
      reading.term(result) == reading.chart.authors_set(set, @notation.terminals)
    }
  }

  claim if fails MissingCharacter { character } { lacks_character(@notation, character) }

  if @notation.terminals is :characters {
    return @terminal_set(set, :chars) catch e { fail MissingCharacter { character: e.terminal } }
  }

  if set.is_empty() { return @nothing() }
  if @authors_sets.get(set) is some(known) { return known }
  choice = @patterns(utf8.patterns(set)) catch e {
    fail MissingCharacter { character: first_with_byte(e.terminal, set.members()) }
  }

  prove every reading: Reading {
    if @admits(reading) { reading.choice(choice) == reading.chart.encoded_class(set) }
  } by {
    spans.same_spans(reading.choice(choice), reading.chart.encoded_class(set))
  }

  term = @as_one_term(choice, :chars)
  @authors_sets[set] = term
  term
}

fn Rewriter.patterns(edit self, patterns: [Pattern]) -> Choice fails MissingTerminal {
  claim if succeeds {
    result.size == patterns.size and every each in result { @can_write_all(each) }
  }

  claim every reading: Reading {
    if succeeds and @admits(reading) {
      every at, pattern in patterns {
        reading.sequence(result[at]) == reading.chart.pattern(pattern)
      }
    }
  }

  claim if fails MissingTerminal { terminal } { lacks_terminal(@notation, terminal) }

  var choice = Choice()
  for pattern in patterns { choice.push(@pattern(pattern)) }
  choice
}

fn Rewriter.pattern(edit self, pattern: Pattern) -> Sequence fails MissingTerminal {
  claim if succeeds { @can_write_all(result) }
  claim every reading: Reading {
    if succeeds and @admits(reading) { reading.sequence(result) == reading.chart.pattern(pattern) }
  }

  claim if fails MissingTerminal { terminal } { lacks_terminal(@notation, terminal) }

  // Only ASCII has a whole character in one byte.
  purpose: Purpose = if pattern.size == 1 { :chars } else { :bytes }
  var sequence = Sequence()
  for bytes in pattern { sequence.push(@terminal_set(bytes, purpose)) }
  sequence
}

// Returns the character to name when a byte can't be written.
fn first_with_byte(byte: Terminal, chars: [Char]) -> Char {
  claim utf8.encoded(result).has(byte)

  // An ASCII byte is its own character, and may be the other case of one of these.
  if byte < '\u{80}' { return byte }
  chars.first_where(c => utf8.bytes_of(c).has(byte)) else panic("the byte came from one of them")
}
