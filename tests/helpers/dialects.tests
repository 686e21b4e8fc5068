// The package's description of each notation that the reader knows.
import grammars { CharSet, Count }
import grammars/notations { Brackets, Class, Code, Form, ListForm, Notation, Quote, Terminals }
import ./reading { Dialect, Extras, Standard }

// It's one of the package's presets, wherever there's one for these terminals.
pub fn notation_of(dialect: Dialect, terminals: Terminals = :characters) -> Notation {
  match dialect {
    :standard(:abnf) if terminals is :utf8_bytes => notations.abnf_bytes()
    :standard(:bison) if terminals is :utf8_bytes => notations.bison_bytes()
    _ if terminals is :utf8_bytes => Notation { ..notation_of(dialect), terminals }
    :standard(standard) => preset(standard)
    :bnf(extras) => made_up(extras)
  }
}

// The dialect of each preset over characters.
pub fn preset_dialects() -> List<Dialect> {
  [Dialect.bnf(Extras {})] + Standard.all.map(standard => Dialect.standard(standard))
}

fn preset(standard: Standard) -> Notation {
  match standard {
    :abnf => notations.abnf()
    :abnf_7405 => notations.abnf_7405()
    :iso => notations.iso_ebnf()
    :w3c => notations.w3c_ebnf()
    :ixml => notations.ixml()
    :bison => notations.bison()
  }
}

// With no extras, it's the preset for classic BNF itself.
fn made_up(extras: Extras) -> Notation {
  var notation = notations.bnf()
  if extras.has_groups { notation.group = Brackets("(", ")") }
  if extras.has_codes { notation.literals.code = Code { before: "#x" } }
  if extras.has_optional { notation.optional = :suffix("?") }
  if extras.has_star { notation.zero_or_more = :around(Brackets("\{ ", " }")) }
  if extras.has_plus { notation.one_or_more = :suffix("+") }
  if extras.has_nonempty_lists { notation.list_of_one_or_more = ListForm { between: " % " } }
  if extras.has_lists {
    notation.list_of_zero_or_more = ListForm {
      before: "list(",
      between: ", ",
      after: ")",
      is_separator_first: true,
    }
  }

  if extras.has_any_case {
    notation.literals.quotes.push(Quote { open: `i"`, close: `"`, ignores_case: true })
  }

  if extras.class != :lacking {
    notation.class = Class {
      brackets: Brackets("[", "]"),
      negated: if extras.class == :negatable { Brackets("[^", "]") } else { none },
      separator: if extras.class == :one_range { none } else { "" },
      quote: Quote {
        open: "",
        close: "",
        holds: CharSet.range('!', '~').without(CharSet.of("[]^-#")),
      },
      code: Code { before: "#x", min_digits: 1 },
    }
  }

  if extras.has_open_counts or extras.has_exact_counts or extras.has_count_ranges {
    notation.counted = made_up_count(_, extras)
  }

  notation
}

fn made_up_count(count: Count, extras: Extras) -> Form? {
  max = count.max else return if extras.has_open_counts { :suffix(">={count.min}") } else { none }
  if extras.has_exact_counts and count.min == max { return :suffix("={max}") }
  if extras.has_count_ranges { :prefix("!{count.min}-{max}") } else { none }
}

// Gives a token to each terminal up to FF. Some have names that drawn rules and helpers want.
pub fn with_all_byte_tokens(notation: Notation) -> Notation {
  var tokens = Map<Char, Text>()
  for code in 0..=0xff { tokens[Char(u8(code))] = "T{code}" }
  for (c, name) in [('\0', "a"), ('\t', "nothing"), ('\n', "a-char"), (',', "ab")] {
    tokens[c] = name
  }

  Notation { ..notation, tokens }
}
