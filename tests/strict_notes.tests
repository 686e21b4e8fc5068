// ABNF and ISO EBNF allow less in a comment than an author may put in a note.
import grammars { Grammar, Rule, literal }
import random
import grammars/notations { Brackets, Notation, abnf, iso_ebnf }
import ./helpers/inputs { drawn_text }
import ./helpers/reading { Standard }
import ./helpers/rendered { note_lines }

test "ISO EBNF has no lone quote or question mark in a comment, though ABNF may" {
  (note, written) = each(
    ("The user's name.", "(* The user`s name. *)"),
    ("Is it empty?", "(* Is it empty U+003F *)"),
    (`Anything but a ".`, "(* Anything but a U+0022 . *)"),
  )

  expect note_lines(note, iso_ebnf()) == [written]
  expect note_lines(note, abnf()) == ["; {note}"]
}

test "in ISO EBNF, a pair of quotes is kept unless it would fall in two comments" {
  note = `Either "not a number" or digits.`
  expect note_lines(note, iso_ebnf()) == ["(* {note} *)"]
  expect note_lines(note, iso_ebnf(), 22)
    == ["(* Either `not a *)", "(* number` or *)", "(* digits. *)"]
}

test "a note is in ASCII just where the standard wants that" {
  note = "The café’s 0–9, é or 数"
  for notation in [abnf(), notations.abnf_7405(), notations.abnf_bytes()] {
    expect note_lines(note, notation) == ["; The cafe's 0-9, U+00E9 or U+6570"]
  }

  expect note_lines(note, iso_ebnf()) == ["(* The cafe`s 0-9, U+00E9 or U+6570 *)"]
  expect note_lines(note, notations.ixml()) == ["\{ {note} }"]
  for notation in [notations.w3c_ebnf(), notations.bison(), notations.bison_bytes()] {
    expect note_lines(note, notation) == ["/* {note} */"]
  }
}

fn in_abnf(note: Str) -> Text { note_lines(note, abnf())[0].trim_prefix("; ") }

test in_abnf {
  "‘a’ ‚b‛ “c” „d\u{201f}"        => `'a' 'b' "c" "d"`
  "a‐b‑c‒d–e—f―g"                 => "a-b-c-d-e-f-g"
  "1\u{a0}\u{2007}2\u{202f}3"     => "1 2 3"
  "Ångström Việt cafe\u{301}"     => "Angstrom Viet cafe"
  "à\u{a0}la 2é"                  => "U+00E0 la 2 U+00E9"
  "Straße"                        => "Stra U+00DF e"
  "a≠b a=\u{338}b"                => "a U+2260 b a= U+0338 b"
  "aй a한 a\u{212a} a\u{37e} a😀" => "a U+0439 a U+D55C a U+212A a U+037E a U+1F600"
}

fn in_iso(note: Str) -> Text {
  note_lines(note, iso_ebnf())[0].trim_prefix("(* ").trim_suffix(" *)")
}

test in_iso {
  `"it's" '?' ? ' ? ??` => `"it's" '?' ? ' ? ??`
  "“数” or ‘x’"         => `" U+6570 " or 'x'`
  `Not "".`             => "Not U+0022 U+0022 ."
  `'a "b' c"`           => "`a `b` c`"
  `"1" it's "why?"`     => "`1` it`s `why U+003F `"
  `"," isn't "*)"`      => "U+0022 , U+0022 isn`t U+0022 * ) U+0022"
}

test "the sequences that ISO 14977 forbids are written as they are, as the README warns" {
  expect in_iso("Not (:) or (/).") == "Not (:) or (/)."
}

test "lines are filled after a note is changed" {
  expect note_lines("10\u{a0}kB", abnf(), 6) == ["; 10", "; kB"]
  expect note_lines("a 数 b", abnf(), 10) == ["; a U+6570", "; b"]
  expect note_lines("Is it so?", iso_ebnf(), 15) == ["(* Is it so *)", "(* U+003F *)"]
}

test "a preset can be changed to write notes as they're given" {
  note = "The café’s \" or 数?"
  expect note_lines(note, Notation { ..abnf(), comment_text: :unicode }) == ["; {note}"]
  expect note_lines(note, Notation { ..iso_ebnf(), comment_text: :unicode }) == ["(* {note} *)"]
}

test "what a character is changed to can't end the comment" {
  expect note_lines("a –– b", Notation { ..abnf(), comment: Brackets("-- ", " --") })
    == ["-- a - - b --"]
  expect note_lines("a'", Notation { ..iso_ebnf(), comment: Brackets("` ", " `") })
    == ["` a U+0027 `"]
  expect note_lines("a'b", Notation { ..iso_ebnf(), comment: Brackets("( ", " `b") })
    == ["( a` b `b"]
}

test "a code isn't spelled out again, even if a bracket is one of its characters" {
  expect note_lines("é", Notation { ..abnf(), comment: Brackets("+ ", " +") }) == ["+ U 00E9 +"]
}

// The reader refuses any comment that its standard doesn't allow.
fn expect_readable(note: Str, width: Int) {
  grammar = Grammar([Rule("a", literal("1"), note)])
  for (notation, standard) in [
    (abnf(), Standard.abnf),
    (notations.abnf_7405(), Standard.abnf_7405),
    (notations.abnf_bytes(), Standard.abnf),
    (iso_ebnf(), Standard.iso),
  ] {
    expect reading.read_rules(grammar.render(notation, width).text(), :standard(standard)).size == 1
  }
}

test "any note gives only comments that the standards allow" (note: Text, width: Int) {
  expect_readable(note, width)
}

test "a note full of quotes gives only comments that the standards allow" (seed: u64) {
  var rng = random.new(seed)
  for _ in 0..20 {
    note = drawn_text(edit rng, "''\"\"?’“(*)ab1é\u{301}数\0\u{a0}   ", rng.below(16))
    expect_readable(note, rng.below(40))
  }
}

test "in ISO EBNF, a note is changed just if its lines wouldn't keep to the standard" (seed: u64) {
  var rng = random.new(seed)
  lenient = Notation { ..iso_ebnf(), comment_text: :unicode }
  for _ in 0..20 {
    (note, width) = (drawn_text(edit rng, `'"?*)ab  `, rng.below(16)), rng.below(40))
    given = Grammar([Rule("a", literal("1"), note)]).render(lenient, width).text()
    is_allowed = (reading.read_rules(given, :standard(:iso)).size == 1) catch _ { false }
    expect is_allowed == (note_lines(note, iso_ebnf(), width) == note_lines(note, lenient, width))
  }
}
