// A comment starts and ends only where one is meant to.
import grammars {
  CharSet, Count, Expr, Grammar, Origin, Rule, chars, choice, literal, one_or_more, optional, rule,
  separated, sequence, zero_or_more,
}
import random
import grammars/notations {
  Brackets, Class, Code, ListForm, LiteralStyle, NameStyle, Notation, abnf, w3c_ebnf,
}
import ./helpers/reading { after_comment }
import ./helpers/rendered { render_body }

fn with_comments(notation: Notation, open: Str, close: Str) -> Notation {
  Notation { ..notation, comment: Brackets(open, close) }
}

test "a bracket and an operator don't run together into a comment's bracket" {
  (twos, three) = (zero_or_more(literal("2")), literal("3"))
  first = sequence([literal("1"), choice([twos, three])])
  last = sequence([literal("1"), choice([three, twos])])
  expect render_body(first, with_comments(abnf(), "(* ", " *)")).text()
    == `a = "1" ( *"2" / "3")` + "\n"
  expect render_body(last, with_comments(w3c_ebnf(), "(* ", " *)")).text()
    == `a ::= "1" ("3" | "2"* )` + "\n"
  expect render_body(first, abnf()).text() == `a = "1" (*"2" / "3")` + "\n"
  expect render_body(last, w3c_ebnf()).text() == `a ::= "1" ("3" | "2"*)` + "\n"
}

test "where comments don't nest, an opening bracket is left in a note, and kept out of a rule" {
  body = sequence([literal("1"), choice([zero_or_more(literal("2")), literal("3")])])
  notation = Notation { ..with_comments(abnf(), "(* ", " *)"), comments_can_nest: false }
  expect Grammar([Rule("a", body, note: "See (* and *).")]).render(notation).text().lines()
    == ["(* See (* and * ). *)", `a = "1" ( *"2" / "3")`]
}

test "a note is kept from making even a part of a bracket, and a helper's comment gets no space" {
  body = sequence([chars(CharSet.of("01")), literal("x")])
  notation = with_comments(notations.bnf(), "<!--", "-->")
  expect Grammar([Rule("a", body, note: "-1 or 1-")]).render(notation).text().lines()
    == [`<!-- -1 or 1- -->`, `<a>      ::= <a-char> "x"`, `<a-char> ::= "0" | "1"  <!--for <a>-->`]
}

test "no space is put inside a quote, or among a class's bare characters" {
  notation = with_comments(w3c_ebnf(), "(* ", " *)")
  expect render_body(literal("(*)"), notation).text() == `a ::= "(*)"` + "\n"
  expect render_body(chars(CharSet.of("(*")), notation).text() == "a ::= [(*]\n"
  expect render_body(chars(CharSet.of("*a")), with_comments(w3c_ebnf(), "/* ", " *a")).text()
    == "a ::= [*a]\n"
}

test "a class whose characters aren't bare is kept from opening a comment" {
  notation = with_comments(notations.ixml(), "[# ", " #]")
  expect render_body(chars(CharSet.of("\t\r")), notation).text() == "a = [ #09; #0D].\n"
}

test "the space counts toward the width" {
  body = sequence([literal("1"), choice([literal("3"), zero_or_more(literal("2"))])])
  notation = with_comments(w3c_ebnf(), "(* ", " *)")
  expect Grammar([Rule("a", body)]).render(notation, 22).text().lines()
    == [`a ::= "1" ("3" |`, `      "2"* )`]
}

// Each mark, name and terminal is one character, so any two characters are two pieces.
fn terse() -> Notation {
  code = Code { before: "", min_digits: 1, reaches: CharSet.range('\u{1}', '\u{9}') }
  Notation {
    literals: LiteralStyle { quotes: [], code },
    class: Class {
      brackets: Brackets("[", "]"),
      negated: Brackets("^", "]"),
      separator: ";",
      code,
    },
    tokens: Map.of_pairs([('\0', "Z")]),
    defines: "=",
    terminator: ".",
    sequence_mark: ",",
    empty: "_",
    group: Brackets("(", ")"),
    optional: :around(Brackets("<", ">")),
    zero_or_more: :prefix("*"),
    one_or_more: :suffix("+"),
    list_of_one_or_more: ListForm { before: "$", between: "%", after: "&" },
  }
}

// It needs no helper in that notation.
fn drawn_body(edit rng: random.Rng, depth: Int) -> Expr {
  if depth == 0 {
    set = CharSet.of("\u{1}\u{2}\u{4}")
    leaves = [
      rule("a"),
      literal(""),
      literal("\0"),
      literal("\u{1}"),
      chars(set),
      chars(set.complement()),
    ]

    return leaves[rng.below(leaves.size)]
  }

  parts = List.filled_by(2, _ => drawn_body(edit rng, rng.below(depth)))
  match rng.below(6) {
    0 => sequence(parts)
    1 => choice(parts)
    2 => optional(parts[0])
    3 => zero_or_more(parts[0])
    4 => one_or_more(parts[0])
    else => separated(parts[0], parts[1], Count.at_least(1))
  }
}

test "a rule has no comment's bracket in it, and only the spaces that this takes" (seed: u64) {
  var rng = random.new(seed)
  for _ in 0..20 {
    body = drawn_body(edit rng, 4)
    plain = render_body(body, terse()).text()

    // The brackets are cut from the rule itself, so they're sure to be in it.
    words = plain.words().filter(word => word.size > 1)
    brackets = List.filled_by(2, _ => {
      word = words[rng.below(words.size)]
      copy word[rng.below(word.size - 1)..].first_bytes(2 + rng.below(3))
    })

    var notation = with_comments(terse(), "{brackets[0]} ", " {brackets[1]}")
    notation.comments_can_nest = rng.below(2) == 0
    spaced = render_body(body, notation).text()
    expect not brackets.any(bracket => spaced.contains(bracket))

    // All that's added is spaces, each where there would have been a bracket.
    var rest = plain[..]
    for at, byte in spaced.bytes {
      if byte == rest[0] {
        rest = rest[1..]
        continue
      }

      expect byte == ' '
      expect brackets.any(bracket => {
        (spaced[..at].last_bytes(bracket.size - 1) + rest.first_bytes(bracket.size - 1)).contains(
          bracket
        )
      })
    }

    expect rest.is_empty()
  }
}

test "a helper's comment is left out if it would end early, and the helper is still traced" {
  bit = chars(CharSet.of("01"))
  grammar =
    Grammar([Rule("a", sequence([bit, rule("b")])), Rule("b", sequence([literal("x"), bit]))])

  rendering = grammar.render(with_comments(notations.bnf(), "<! ", " >"))
  expect rendering.text().lines()
    == [`<a>      ::= <a-char> <b>`, `<a-char> ::= "0" | "1"`, `<b>      ::= "x" <a-char>`]

  expect rendering.rules[1].origin == Origin.helper(:chars, ["a", "b"])
  expect grammar.render(with_comments(notations.bnf(), "/* ", " */")).text().lines()[1]
    == `<a-char> ::= "0" | "1"  /* for <a>, <b> */`
}

test "a helper's comment is left out if it would open another, where comments nest" {
  grammar = Grammar([Rule("a", sequence([chars(CharSet.of("01")), literal("x")]))])
  var notation = with_comments(notations.bnf(), "< ", " !")
  expect grammar.render(notation).rules[1].text == `<a-char> ::= "0" | "1"` + "\n"
  notation.comments_can_nest = false
  expect grammar.render(notation).rules[1].text.ends_with("  < for <a> !\n")
  expect grammar.render(with_comments(notations.bnf(), "< ", "")).text().ends_with("  < for <a>\n")
}

fn drawn_bracket(edit rng: random.Rng) -> Text {
  parts = ["<", ">", "<", ">", "-", ",", "*", "*", "!", "a", "or", "2", "> a"]
  List.filled_by(1 + rng.below(2), _ => parts[rng.below(parts.size)]).join("")
}

test "a helper has its comment just if that reads as one whole comment" (seed: u64) {
  var rng = random.new(seed)
  for _ in 0..50 {
    names = [NameStyle {}, notations.bnf().names, NameStyle { open: "*", close: "*" }][rng.below(3)]
    body = sequence([chars(CharSet.of("01")), literal("x")])
    grammar =
      Grammar(["a b", "c a", "d", "e", "f"][..1 + rng.below(5)].map(name => Rule(name, body)))
    bare = Notation { ..notations.bnf(), names, can_wrap: false }
    definition = grammar.render(bare).rules[1].text.trim_end()
    in_braces = grammar.render(with_comments(bare, "\{", "}")).rules[1].text
    words = in_braces.trim_prefix("{definition}  \{").trim_suffix("}\n")

    (open, close) = (drawn_bracket(edit rng), drawn_bracket(edit rng))
    space = " ".repeat(rng.below(2))
    can_nest = rng.below(2) == 0
    notation = Notation {
      ..with_comments(bare, open + space, space + close),
      comments_can_nest: can_nest,
    }

    // Where comments nest, it has to be whole whether or not a reader knows that.
    comment = "{open}{space}{words}{space}{close}"
    is_whole = [false, can_nest].all(nests => after_comment(comment, open, close, nests) == "")
    expect grammar.render(notation).rules[1].text
      == if is_whole { "{definition}  {comment}\n" } else { "{definition}\n" }
  }
}
