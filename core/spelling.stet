// Spells terms in a notation, as the runs of text between the spaces where a line may break.

import ../notations { Brackets, Notation }
import ./classes
import ./comments
import ./counts { Count }
import ./literals
import ./terms { Choice, Sequence, Term }

type Speller {
  notation: read Notation,
  // Each rule's name as it's written, by its position.
  names: read Map<Int, Text>,
  comment_marks: [Text],
  words: List<Text> = [],
  // The word that's being written.
  word: Text = "",
}

// The notation has to have all that the sequence uses. The ending goes straight after it.
pub fn words(
  sequence: Sequence,
  ending: Str,
  names: Map<Int, Text>,
  comment_marks: [Text],
  notation: Notation,
) -> List<Text> {
  var speller = Speller { notation, names, comment_marks }
  speller.add_sequence(sequence)
  speller.add(ending)
  speller.end_word()
  take speller.words
}

// allow(may-not-terminate): each time round, it has gone into a part of the choice.
fn Speller.add_choice(edit self, choice: Choice) {
  for at, sequence in choice {
    if at > 0 {
      @end_word()
      @add(@notation.choice_mark)
      @end_word()
    }

    @add_sequence(sequence)
  }
}

fn Speller.add_sequence(edit self, sequence: Sequence) {
  if sequence.is_empty() { @add(@notation.empty) }
  for at, term in sequence {
    if at > 0 {
      @add(@notation.sequence_mark)
      @end_word()
    }

    @add_term(term)
  }
}

fn Speller.add_term(edit self, term: Term) {
  match term {
    :quoted(at, chars) => @add(literals.in_quotes(chars, @notation.literals.quotes[at]))
    :coded(chars) => @add(literals.in_codes(chars, @notation.literals.code else lacking()))
    :class(inside, is_negated) => {
      for piece in classes.spell(inside, is_negated, @notation.class else lacking()) { @add(piece) }
    }
    :token(c) => @add("{@notation.names.open}{@notation.tokens[c]}{@notation.names.close}")
    :rule(rule) => @add(@names[rule])
    :group(choice) => @add_bracketed(choice, @notation.group else lacking())
    :repeat(item, count) => @add_repeat(item, count)
    :list(first, second, count) => @add_list(first, second, count)
  }
}

fn Speller.add_repeat(edit self, item: Choice, count: Count) {
  match terms.repeat_form(count, @notation) else lacking() {
    :prefix(operator) => {
      @add(operator)
      @add_choice(item)
    }
    :suffix(operator) => {
      @add_choice(item)
      @add(operator)
    }
    :around(brackets) => @add_bracketed(item, brackets)
  }
}

fn Speller.add_list(edit self, first: Term, second: Term, count: Count) {
  form = terms.list_form(count, @notation) else lacking()
  @add(form.before)
  @add_term(first)
  @add(form.between)
  @add_term(second)
  @add(form.after)
}

fn Speller.add_bracketed(edit self, choice: Choice, brackets: Brackets) {
  @add(brackets.open)
  @add_choice(choice)
  @add(brackets.close)
}

// Every piece of a rule is added here, so that none can run into a comment's bracket.
fn Speller.add(edit self, piece: Str) {
  if @comment_marks.any(mark => comments.would_join(@word, piece, mark)) { @word.push(' ') }
  @word.add(piece)
}

fn Speller.end_word(edit self) { @words.push(replace(edit @word, "")) }

fn lacking() -> never {
  panic("a rule is rewritten to use only what the notation has")
}
