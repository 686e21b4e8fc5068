const double = Quote { open: `"`, close: `"` }
const single = Quote { open: "'", close: "'" }
const plain = LiteralStyle { quotes: [double, single] }

const caseless = LiteralStyle {
  quotes: [Quote { ..double, ignores_case: true }],
  code: Code { before: "%x", joiner: "." },
}

fn spelled(text: Str, is_any_case: Bool, style: LiteralStyle) -> Text {
  words = split(text.char_list(), is_any_case, style).map(piece => match piece.way {
    :quoted(at) => in_quotes(piece.chars, style.quotes[at])
    :coded => in_codes(piece.chars, style.code else panic("there's a code"))
    :both_cases => "[{piece.chars[0].lower_ascii()}{piece.chars[0].upper_ascii()}]"
    :class_or_token => "[{piece.chars[0]}]"
  })

  words.join(" ")
}

test spelled {
  "if", false, plain        => `"if"`
  `say "hi"`, false, plain  => `'say "hi"'`
  `"it's"`, false, plain    => `'"it' "'s" '"'`
  "h1", true, plain         => `[hH] "1"`
  "HTTP/1", false, caseless => `%x48.54.54.50 "/1"`
  "HTTP/1", true, caseless  => `"HTTP/1"`
  "\"a\r\n", true, caseless => `%x22 "a" %x0D.0A`
}

test "an escape's own first character is never written bare" {
  escaping = Quote { ..double, escapes: Map.of_pairs([('\n', `\n`)]) }
  expect spelled("a\n", false, LiteralStyle { quotes: [escaping] }) == `"a\n"`
  expect spelled(`\n`, false, LiteralStyle { quotes: [escaping] }) == `[\] "n"`
}

test "quotes for one character hold one each" {
  style = LiteralStyle { quotes: [Quote { ..single, is_single: true }], code: Code { before: "#" } }
  expect spelled("ab\r\n", false, style) == "'a' 'b' #0D #0A"
}

test "a letter beyond ASCII stays out of quotes that ignore case" {
  wide = Quote { ..caseless.quotes[0], holds: double.holds.union(double.holds.complement()) }
  expect spelled("né", true, LiteralStyle { ..caseless, quotes: [wide] }) == `"n" %xE9`
}

test "a case-sensitive letter is left to a class if every literal ignores case" {
  expect spelled("1a", false, LiteralStyle { ..caseless, code: none }) == `"1" [a]`
}
