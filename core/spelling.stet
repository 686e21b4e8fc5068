// Spells terms in a notation, as the runs of text between the spaces where a line may break.

import ../notations { Brackets, Notation }
import ./classes
import ./comments { CommentStyle }
import ./counts { Count }
import ./literals
import ./terms { Choice, Sequence, Term }

// What's the same for all the rules of a rendering.
pub type Speller {
  pub readonly notation: read Notation,
  // Each rule's name as it's written, by its position.
  pub readonly names: Map<Int, Text>,
  // It's worked out once, since every piece is tested against it.
  pub readonly comments: CommentStyle?,
}

pub fn Speller.new(notation: Notation, take names: Map<Int, Text>) -> Speller {
  Speller { notation, names, comments: CommentStyle.of(notation) }
}

// The notation has to have all that the sequence uses. The ending goes straight after it.
pub fn Speller.words(self, sequence: Sequence, ending: Str) -> List<Text> {
  var words = Words { speller: self }
  words.add_sequence(sequence)
  words.add(ending)
  words.end_word()
  take words.done
}

// The words that are done, and the one that's being written.
type Words { speller: read Speller, done: List<Text> = [], word: Text = "" }

// allow(may-not-terminate): each time round, it has gone into a part of the choice.
fn Words.add_choice(edit self, choice: Choice) {
  for at, sequence in choice {
    if at > 0 {
      @end_word()
      @add(@speller.notation.choice_mark)
      @end_word()
    }

    @add_sequence(sequence)
  }
}

fn Words.add_sequence(edit self, sequence: Sequence) {
  if sequence.is_empty() { @add(@speller.notation.empty) }
  for at, term in sequence {
    if at > 0 {
      @add(@speller.notation.sequence_mark)
      @end_word()
    }

    @add_term(term)
  }
}

fn Words.add_term(edit self, term: Term) {
  notation = @speller.notation
  match term {
    :quoted(at, chars) => @add(literals.in_quotes(chars, notation.literals.quotes[at]))
    :coded(chars) => @add(literals.in_codes(chars, notation.literals.code else lacking()))
    :class(inside, is_negated) => {
      for piece in classes.spell(inside, is_negated, notation.class else lacking()) { @add(piece) }
    }
    :token(c) => @add("{notation.names.open}{notation.tokens[c]}{notation.names.close}")
    :rule(rule) => @add(@speller.names[rule])
    :group(choice) => @add_bracketed(choice, notation.group else lacking())
    :repeat(item, count) => @add_repeat(item, count)
    :list(first, second, count) => @add_list(first, second, count)
  }
}

fn Words.add_repeat(edit self, item: Choice, count: Count) {
  match terms.repeat_form(count, @speller.notation) else lacking() {
    :prefix(operator) => {
      @add(operator)
      @add_choice(item)
    }
    :suffix(operator) => {
      @add_choice(item)
      @add(operator)
    }
    :around(brackets) => @add_bracketed(item, brackets)
  }
}

fn Words.add_list(edit self, first: Term, second: Term, count: Count) {
  form = terms.list_form(count, @speller.notation) else lacking()
  @add(form.before)
  @add_term(first)
  @add(form.between)
  @add_term(second)
  @add(form.after)
}

fn Words.add_bracketed(edit self, choice: Choice, brackets: Brackets) {
  @add(brackets.open)
  @add_choice(choice)
  @add(brackets.close)
}

// Every piece of a rule is added here, so that none can run into a comment's bracket.
fn Words.add(edit self, piece: Str) {
  if @speller.comments is some(style) and style.needs_space_in_rule(@word, piece) {
    @word.push(' ')
  }

  @word.add(piece)
}

fn Words.end_word(edit self) { @done.push(replace(edit @word, "")) }

fn lacking() -> never {
  panic("a rule is rewritten to use only what the notation has")
}
