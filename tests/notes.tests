// How an author's notes are written above their rules.
import grammars {
  CharSet, Count, Grammar, Rule, chars, choice, literal, one_or_more, rule, separated, sequence,
  zero_or_more,
}
import random
import grammars/notations { Brackets, CommentText, Notation, abnf, bison, w3c_ebnf }
import ./helpers/comparing { expect_same_strings }
import ./helpers/dialects { notation_of }
import ./helpers/inputs { Dice, drawn_text, printable }
import ./helpers/model { World }
import ./helpers/reading { Standard, after_comment }
import ./helpers/rendered { lines, note_lines, note_text }

fn noted(note: Str, notation: Notation, width: Int = 80) -> List<Text> {
  lines([Rule("a", literal("x"), note)], notation, width)
}

test "a note is the start of its rule's text, and doesn't move the bodies" {
  digits = one_or_more(chars(CharSet.range('0', '3')))
  rendering = Grammar([
    Rule("scores", separated(rule("score"), literal(","), Count.at_least(1))),
    Rule("score", choice([literal("nil"), digits]), note: "Digits in base four, or nil."),
  ]).render(abnf())

  expect rendering.rules.map(written => written.text) == [
    "scores = score *(\",\" score)\n",
    "; Digits in base four, or nil.\nscore  = %x6E.69.6C / 1*%x30-33\n",
  ]
}

test "a note is in the notation's own brackets, or is left out if it has none" {
  note = "Just one letter."
  expect noted(note, notations.bnf()) == [`<a> ::= "x"`]
  expect noted(note, notations.iso_ebnf()) == ["(* Just one letter. *)", `a = "x" ;`]
  expect noted(note, w3c_ebnf()) == ["/* Just one letter. */", `a ::= "x"`]
  expect noted(note, notations.ixml()) == [`{ Just one letter. }`, `a = "x".`]
  expect noted(note, notations.bison_bytes()) == ["/* Just one letter. */", "a : 'x' ;"]
}

test "a line takes the words that fit with its brackets, even where a rule can't be wrapped" {
  note = "one two three four five six"
  expect noted(note, abnf(), 20) == ["; one two three four", "; five six", "a = %x78"]

  w3c = Notation { ..w3c_ebnf(), can_wrap: each(true, false) }
  expect noted(note, w3c, 19) == ["/* one two three */", "/* four five six */", `a ::= "x"`]
  expect noted(note, w3c, 18)
    == ["/* one two */", "/* three four */", "/* five six */", `a ::= "x"`]
}

test "a word that's too long gets a line to itself" {
  expect noted("an extraordinarily long word", abnf(), 10)
    == ["; an", "; extraordinarily", "; long", "; word", "a = %x78"]
  expect noted("a b", abnf(), each(0, Int.min_value()))[..2] == ["; a", "; b"]
}

test "a note's columns are counted as they're seen" {
  expect noted("né 数字 x", w3c_ebnf(), 13)[..2] == ["/* né 数字 */", "/* x */"]
  expect noted("né 数字 x", w3c_ebnf(), 12)[..2] == ["/* né */", "/* 数字 x */"]
}

test "spare spaces are dropped, and a note with no words is no note" {
  expect noted("   two   words   ", abnf()) == ["; two words", "a = %x78"]
  expect noted(each("", "   "), abnf()) == ["a = %x78"]
}

test "space outside a comment's brackets neither indents a note nor leaves a blank line" {
  notation = Notation { ..abnf(), comment: Brackets(" # ", "\n") }
  expect noted("Note.", notation) == ["# Note.", "a = %x78"]
}

test "a note stays with a rule that's moved and renamed" {
  rules = [
    Rule("pair", sequence([rule("digit"), rule("sign")])),
    Rule("sign", literal("+"), note: "Always plus."),
    Rule("digit", chars(CharSet.range('0', '9')), note: "In base ten."),
  ]

  expect lines(rules, abnf()) == [
    "pair    = digit-2 sign",
    "; In base ten.",
    "digit-2 = %x30-39",
    "; Always plus.",
    `sign    = "+"`,
  ]
}

test "a helper gets no note, and keeps its comment" {
  bit = chars(CharSet.range('0', '1'))
  rules = [
    Rule("pair", sequence([rule("a"), rule("b")])),
    Rule("a", sequence([literal("a"), bit]), note: "First."),
    Rule("b", sequence([literal("b"), bit]), note: "Second."),
  ]

  expect lines(rules, bison()) == [
    "pair   : a b ;",
    "/* First. */",
    "a      : 'a' a_char ;",
    "a_char : '0' | '1' ;  /* for a, b */",
    "/* Second. */",
    "b      : 'b' a_char ;",
  ]
}

test "a rule that takes a helper's place keeps its note" {
  expect lines([Rule("ws", zero_or_more(literal(" ")), note: "Any spaces.")], bison())
    == ["/* Any spaces. */", "ws : %empty | ws ' ' ;"]
}

test "a rule that's built as a record needs no note" {
  expect lines([Rule { name: "a", body: literal("x") }], abnf()) == ["a = %x78"]
}

test "a note can't end its comment, and so add to the grammar" {
  expect noted("*/ b : 'y' ; /*", bison()) == ["/* * / b : 'y' ; /* */", "a : 'x' ;"]
  expect noted("From /* to **/.", w3c_ebnf())[0] == "/* From /* to ** /. */"
  expect noted("one\nb = a\r\n\ttwo\u{85}3\u{2028}4;", abnf())
    == ["; one b = a two 3 4;", "a = %x78"]
}

test "a note can't open a comment where they nest" {
  expect noted("(* x *) (*) (y)", notations.iso_ebnf())[0] == "(* ( * x * ) ( * ) (y) *)"
  expect noted(`Like {x}`, notations.ixml())[0] == `{ Like U+007B x U+007D }`
}

test "a control character is written by its code, and a no-break space stays in its word" {
  expect noted("Ends at\0.", abnf())[0] == "; Ends at U+0000 ."
  lenient = Notation { ..abnf(), comment_text: :unicode }
  expect noted("10\u{a0}kB or\u{3000}so", lenient, 1)[..3] == ["; 10\u{a0}kB", "; or", "; so"]
  expect noted("\t\r\n", abnf()) == ["a = %x78"]
}

fn first_line(note: Str, open: Str, close: Str, width: Int = 80) -> Text {
  noted(note, Notation { ..abnf(), comment: Brackets(open, close) }, width)[0]
}

test "a note is kept from any brackets that I describe" {
  expect first_line("a]]]b", "--[[ ", " ]]") == "--[[ a] ] ]b ]]"
  expect first_line("an endnote", "rem ", " endnote") == "rem an endnot e endnote"
  expect first_line("1+1", "+ ", " +") == "+ 1 U 002B 1 +"
}

test "a bracket with no space gets one only where it would run together with the note" {
  expect first_line("Plain.", "(*", "*)") == "(*Plain.*)"
  expect first_line(") or (", "(*", "*)") == "(* ) or ( *)"
  expect first_line("a x[1]", "[[", "]]", 11) == "[[a x[1] ]]"
  expect first_line("a x[1]", "[[", "]]", 10) == "[[a]]"
}

test "each line is one whole comment, in any brackets, and loses nothing but them" (
  seed: u64,
  comment_text: CommentText,
) {
  var rng = random.new(seed)
  for _ in 0..20 {
    open = drawn_text(edit rng, "(*é", 1 + rng.below(3))
    close = drawn_text(edit rng, ")*é", 1 + rng.below(3))
    space = " ".repeat(rng.below(2))
    can_nest = rng.below(2) == 0
    brackets = Brackets(open + space, space + close)
    notation = Notation { ..abnf(), comment: brackets, comments_can_nest: can_nest, comment_text }
    note = drawn_text(edit rng, "(*)éxy \n'?", rng.below(30))

    // Brackets such as `(*` and `(` run together even in a comment with a plain word.
    if after_comment("{brackets.open}x{brackets.close}", open, close, can_nest) != "" { continue }
    text = note_text(note, notation, rng.below(20))
    for line in text.lines() { expect after_comment(line, open, close, can_nest) == "" }
    expect text.bytes.filter(c => c is 'x' | 'y') == note.bytes.filter(c => c is 'x' | 'y')
  }
}

test "an ordinary note has its words in order, and each line has as many as fit" (seed: u64) {
  var rng = random.new(seed)
  note = drawn_text(edit rng, "abc.,; ", rng.below(200))
  width = rng.below(50)
  for (notation, open, close) in [(abnf(), "; ", ""), (bison(), "/* ", " */")] {
    var left = note.words().list()
    for line in note_lines(note, notation, width) {
      fitting = List
        .filled_by(left.size, at => at + 1)
        .count(n => "{open}{left[..n].join(" ")}{close}".size <= width)
      taken = max(fitting, 1)
      expect line == "{open}{left[..taken].join(" ")}{close}"
      left.remove_range(0, taken)
    }

    expect left.is_empty()
  }
}

test "a note keeps the meaning, and only adds lines above its own rule" (seed: u64) {
  var dice = Dice(seed, printable, can_negate: false)
  plain = dice.rules()
  rules = plain.map(rule => Rule { ..rule, note: dice.note() })
  width = dice.rng.below(40)
  world = World { alphabet: dice.alphabet, max_size: 3 }
  for standard in Standard.all {
    notation = notation_of(:standard(standard))
    expect_same_strings(rules, world, notation, :standard(standard), width)

    var expected = Grammar(plain).render(notation, width)
    for edit written in expected.rules {
      :author(name) = written.origin else continue
      own = rules.first_where(rule => rule.name == name) else panic("it's the author's")
      written.text = note_text(own.note, notation, width) + written.text
    }

    expect Grammar(rules).render(notation, width) == expected
  }
}
