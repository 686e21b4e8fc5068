// ABNF and ISO EBNF allow less in a comment than an author may put in a note.
import grammars { Grammar, Rule, literal }
import random
import grammars/notations { Notation, abnf, iso_ebnf }
import ./meaning { note_alone }
import ./reading { Standard }

fn lines(note: Str, notation: Notation, width: Int = 80) -> List<Text> {
  note_alone(note, notation, width).lines().map(line => copy line)
}

test "ISO EBNF has no lone quote or question mark in a comment, though ABNF may" {
  (note, written) = each(
    ("The user's name.", "(* The user`s name. *)"),
    ("Is it empty?", "(* Is it empty U+003F *)"),
    (`Anything but a ".`, "(* Anything but a U+0022 . *)"),
  )

  expect lines(note, iso_ebnf()) == [written]
  expect lines(note, abnf()) == ["; {note}"]
}

test "in ISO EBNF, a pair of quotes is kept unless it would fall in two comments" {
  note = `Either "not a number" or digits.`
  expect lines(note, iso_ebnf()) == ["(* {note} *)"]
  expect lines(note, iso_ebnf(), 22) == ["(* Either `not a *)", "(* number` or *)", "(* digits. *)"]
}

test "a note is in ASCII just where the standard wants that" {
  note = "The café’s 0–9, é or 数"
  for notation in [abnf(), notations.abnf_7405(), notations.abnf_bytes()] {
    expect lines(note, notation) == ["; The cafe's 0-9, U+00E9 or U+6570"]
  }

  expect lines(note, iso_ebnf()) == ["(* The cafe`s 0-9, U+00E9 or U+6570 *)"]
  expect lines(note, notations.ixml()) == ["\{ {note} }"]
  for notation in [notations.w3c_ebnf(), notations.bison(), notations.bison_bytes()] {
    expect lines(note, notation) == ["/* {note} */"]
  }
}

// The reader refuses any comment that its standard doesn't allow.
fn expect_readable(note: Str, width: Int) {
  grammar = Grammar([Rule("a", literal("1"), note)])
  for (notation, standard) in [
    (abnf(), Standard.abnf),
    (notations.abnf_7405(), Standard.abnf_7405),
    (notations.abnf_bytes(), Standard.abnf),
    (iso_ebnf(), Standard.iso),
  ] {
    expect reading.read_rules(grammar.render(notation, width).text(), :standard(standard)).size == 1
  }
}

test "any note gives only comments that the standards allow" (note: Text, width: Int) {
  expect_readable(note, width)
}

fn drawn_note(edit rng: random.Rng, alphabet: Str) -> Text {
  members = alphabet.char_list()
  Text.from_chars(List.filled_by(rng.below(16), _ => members[rng.below(members.size)]))
}

test "a note full of quotes gives only comments that the standards allow" (seed: u64) {
  var rng = random.new(seed)
  for _ in 0..20 {
    expect_readable(drawn_note(edit rng, "''\"\"?’“(*)ab1é\u{301}数\0\u{a0}   "), rng.below(40))
  }
}
