import ../notations { Brackets, Code, Quote }

// Like ANTLR's 'a'..'z', which holds one range and can be negated.
const dotted = Class {
  brackets: Brackets("", ""),
  negated: Brackets("~(", ")"),
  separator: none,
  dash: "..",
  quote: Quote { open: "'", close: "'" },
  code: Code { before: "U" },
}

fn written(set: CharSet, class: Class) -> Text {
  planned = plan(set, class, Map())
  spelled = planned.insides(class).map(inside => spell(inside, planned.is_negated, class).join(""))
  (spelled + planned.listed.members().map(c => "{c}")).join(" ")
}

test "a class of one range is only negated if one range is left out" {
  expect written(CharSet.of("abc").complement(), dotted) == "~('a'..'c')"
  expect written(CharSet.of("ac").complement(), dotted) == "U00..U60 U64..U10FFFF b"
}

test "a range's ends are only mixed where a separator follows it" {
  digits = Code { before: "#x", reaches: CharSet.range('\0', '9') }
  bare = Class {
    brackets: Brackets("[", "]"),
    quote: Quote { open: "", close: "", holds: CharSet.of(";") },
    code: digits,
  }

  expect written(CharSet.range('9', ';'), bare) == "9 : ;"
  expect written(CharSet.range('9', ';'), Class { ..bare, separator: "," }) == "[#x39-;]"
}

test "a class is kept to the characters that it covers" {
  class = Class { ..dotted, covers: CharSet.range('a', 'z') }
  expect written(CharSet.range('x', '|'), class) == "'x'..'z' \{ |"
  expect can_hold('a', class) and not can_hold('A', class)
  expect spell(CharSet.of("a"), false, class).join("") == "'a'"
}
