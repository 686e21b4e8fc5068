// What one grammar looks like in each well-known notation.
import grammars {
  CharSet, Count, Rule, any_case, chars, choice, literal, one_or_more, optional, repeat, rule,
  separated, sequence,
}
import grammars/notations
import ./helpers/rendered { lines }

fn row_rules() -> List<Rule> {
  values = separated(rule("one value"), literal(","), Count.at_least(0))
  fraction = sequence([literal("."), repeat(rule("digit"), Count.between(2, 3))])
  [
    Rule("row", sequence([values, literal("\r\n")])),
    Rule("one value", choice([literal("no"), any_case("0x"), rule("number")])),
    Rule("number", sequence([one_or_more(rule("digit")), optional(fraction)])),
    Rule("digit", chars(CharSet.range('0', '2').union(CharSet.of(`"`)))),
  ]
}

test "ABNF" {
  expect lines(row_rules(), notations.abnf()) == [
    `row       = [one-value *("," one-value)] %x0D.0A`,
    `one-value = %x6E.6F / "0x" / number`,
    `number    = 1*digit-2 ["." 2*3digit-2]`,
    `digit-2   = %x30-32 / %x22`,
  ]

  expect lines(row_rules(), notations.abnf_7405())[1] == `one-value = %s"no" / "0x" / number`
}

test "ISO EBNF" {
  expect lines(row_rules(), notations.iso_ebnf()) == [
    `row       = [ one value, { ",", one value } ], ? U+000D ?, ? U+000A ? ;`,
    `one value = "no" | "0", letter x | number ;`,
    `letter x  = "X" | "x" ;  (* for one value *)`,
    `number    = digit, { digit }, [ ".", 2 * digit, [ digit ] ] ;`,
    `digit     = '"' | "0" | "1" | "2" ;`,
  ]
}

test "W3C EBNF" {
  expect lines(row_rules(), notations.w3c_ebnf()) == [
    `row       ::= (one_value ("," one_value)*)? #x0D #x0A`,
    `one_value ::= "no" | "0" [Xx] | number`,
    `number    ::= digit+ ("." digit digit digit?)?`,
    `digit     ::= ["0-2]`,
  ]
}

test "Invisible XML" {
  expect lines(row_rules(), notations.ixml()) == [
    `row       = one-value**",", #0D, #0A.`,
    `one-value = "no" | "0", ["X"; "x"] | number.`,
    `number    = digit+, (".", digit, digit, digit?)?.`,
    `digit     = [""""; "0"-"2"].`,
  ]
}

test "Bison" {
  expect lines(row_rules(), notations.bison()) == [
    `row                : one_value_opt_list '\r' '\n' ;`,
    `one_value_opt_list : %empty | one_value_list ;  /* for row */`,
    `one_value_list     : one_value | one_value_list ',' one_value ;  /* for row */`,
    `one_value          : 'n' 'o' | '0' letter_x | number ;`,
    `letter_x           : 'X' | 'x' ;  /* for one_value */`,
    `number             : digit_plus number_opt ;`,
    `digit_plus         : digit | digit_plus digit ;  /* for number */`,
    `number_opt         : %empty | '.' digit digit digit_opt ;  /* for number */`,
    `digit_opt          : %empty | digit ;  /* for number */`,
    `digit              : '"' | '0' | '1' | '2' ;`,
  ]
}
