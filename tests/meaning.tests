// A drawn grammar has to describe the same strings in every notation of characters.
import grammars/notations { Notation, Side }
import ./helpers/comparing { expect_same_strings }
import ./helpers/dialects { notation_of, with_all_byte_tokens }
import ./helpers/inputs { Dice, printable }
import ./helpers/model { World }
import ./helpers/reading { Dialect, Extras, Standard }

fn expect_same_for_drawn_rules(seed: u64, chars: Str, notation: Notation, dialect: Dialect) {
  var dice = Dice(seed, chars, can_negate: notation.class is not none)
  rules = dice.rules()
  expect_same_strings(rules, World { alphabet: dice.alphabet, max_size: 4 }, notation, dialect)
}

test "a notation with any mix of features keeps the meaning" (
  seed: u64,
  extras: Extras,
  side: Side,
) {
  chars = if extras.has_codes or extras.class != :lacking {
    printable + "\n\té"
  } else {
    printable + "é"
  }

  expect_same_for_drawn_rules(
    seed,
    chars,
    Notation { ..notation_of(:bnf(extras)), recursion: side },
    :bnf(extras),
  )
}

test "a notation with tokens keeps the meaning" (seed: u64, extras: Extras) {
  expect_same_for_drawn_rules(
    seed,
    "\0\t\n,é\u{80}",
    with_all_byte_tokens(notation_of(:bnf(extras))),
    :bnf(extras),
  )
}

fn expect_same_in_each_standard(seed: u64) {
  for standard in Standard.all {
    chars = printable + if standard == :bison { "\n\t\u{1}" } else { "\n\té" }
    expect_same_for_drawn_rules(seed, chars, notation_of(:standard(standard)), :standard(standard))
  }
}

test "each standard notation keeps the meaning" (seed: u64) { expect_same_in_each_standard(seed) }

test "a drawn grammar that spells out a recursive helper shares it" {
  expect_same_in_each_standard(25_769_803_781)
}
