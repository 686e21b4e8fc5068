// What a rule that was read back matches, where that's too much for the model to list.
import grammars { CharSet, Count, Expr, Rule }

// The characters that a rule for one character describes.
pub fn as_char_set(expr: Expr) -> CharSet {
  match expr {
    :literal(text) if text.char_count() == 1 => CharSet.of(text)
    :any_case(text) if text.char_count() == 1 => CharSet.of(text.lower_ascii() + text.upper_ascii())
    :chars(set) => set
    :sequence([part]) => as_char_set(part)
    :repeat(item, count) if count == Count.exactly(1) => as_char_set(item)
    :choice(alternatives) => {
      var set = CharSet.empty()
      for each in alternatives { set = set.union(as_char_set(each)) }
      set
    }
    else => panic("it should be one character")
  }
}

// What each character may be in turn, for a rule whose strings are all of one length.
pub fn positions(expr: Expr, rules: [Rule]) -> List<CharSet> {
  match expr {
    :literal(text) => text.char_list().map(c => CharSet.of("{c}"))
    :any_case(text) => text.char_list().map(c => CharSet.of("{c.lower_ascii()}{c.upper_ascii()}"))
    :rule(name) => positions(
      (rules.first_where(rule => rule.name == name) else panic("it's defined")).body,
      rules,
    )
    :sequence(parts) => parts.flat_map(part => positions(part, rules))
    :choice([only]) => positions(only, rules)
    :repeat(item, count) if count == Count.exactly(1) => positions(item, rules)
    else => [as_char_set(expr)]
  }
}
