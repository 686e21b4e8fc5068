// Gives every rule a name that the notation allows, and can tell from all the others.

import unicode
import ../notations { NameStyle, Notation }

// The holder of a name that no rule may be given.
const nobody = -1

// Whether two names are the same, apart from their spaces and any case that the notation ignores.
pub spec fn clash(a: Str, b: Str, style: NameStyle) -> Bool {
  (left, right) = (a.replace(" ", ""), b.replace(" ", ""))
  left == right or (style.ignores_case and left.lower_ascii() == right.lower_ascii())
}

// The names that would be written just as one of the notation's marks is, such as `<empty>` or
// `or`.
pub fn names_of_marks(notation: Notation) -> List<Text> {
  style = notation.names
  marks(notation).filter_map(mark => {
    inside = try mark.trim().strip_prefix(style.open)
    copy try inside.strip_suffix(style.close)
  })
}

// What a notation writes around and between names and terminals, apart from its counts.
fn marks(notation: Notation) -> List<Text> {
  var found: List<Text> = [
    notation.defines,
    notation.terminator,
    notation.choice_mark,
    notation.sequence_mark,
    notation.empty,
  ]

  if notation.class is some(class) {
    found.extend([class.brackets.open, class.brackets.close, class.separator else "", class.dash])
  }

  for pair in [notation.group, notation.comment, notation.class?.negated] {
    if pair is some(brackets) { found.extend([brackets.open, brackets.close]) }
  }

  for form in [notation.optional, notation.zero_or_more, notation.one_or_more] {
    match form else continue {
      :prefix(operator) | :suffix(operator) => found.push(operator)
      :around(brackets) => found.extend([brackets.open, brackets.close])
    }
  }

  for form in [notation.list_of_zero_or_more, notation.list_of_one_or_more] {
    if form is some(list) { found.extend([list.before, list.between, list.after]) }
  }

  found
}

// Whether a terminal has a token, whose name is no other's.
pub spec fn is_alone(c: Char, tokens: Map<Char, Text>, style: NameStyle) -> Bool {
  tokens.get(c) is some(name)
    and every other, other_name in tokens { other == c or not clash(name, other_name, style) }
}

// Leaves out the tokens that share a name, since the text couldn't say which terminal is meant.
pub fn unambiguous(tokens: Map<Char, Text>, style: NameStyle) -> Map<Char, Text> {
  claim every c: Char {
    result.get(c) == if is_alone(c, tokens, style) { tokens.get(c) } else { none }
  }

  var holders = Map<Text, Char>(), repeated = Set<Text>()
  for c, name in tokens {
    invariant every key, holder in holders {
      not _rest.has(holder) and tokens.get(holder) is some(own) and identity(own, style) == key
    }

    invariant every done, own in tokens {
      _rest.has(done)
        or holders.get(identity(own, style)) == done
        or repeated.has(identity(own, style))
    }

    invariant every each, own in tokens {
      if repeated.has(identity(own, style)) { not is_alone(each, tokens, style) }
    }

    key = identity(name, style)
    if holders.has(key) { repeated.add(key) } else { holders[key] = c }
  }

  tokens.filter((_, name) => not repeated.has(identity(name, style)))
}

// Returns names for the author's rules, followed by names for the helpers. Each is as close to the
// given one as the style allows, and ends with a number if that's taken.
pub fn assign(authors: [Text], helpers: [Text], style: NameStyle) -> List<Text> {
  claim result.size == authors.size + helpers.size
  claim every j in 0..result.size {
    every i in 0..j { not clash(result[i], result[j], style) }
  }

  claim every name in result {
    every word in style.reserved { not clash(name, word, style) }
  }

  claim every at in authors.size..result.size {
    every name in authors { not clash(result[at], name, style) }
  }

  wanted = authors.map(name => adapted(name, style)) + helpers.map(name => adapted(name, style))
  var holders = first_rights(authors, wanted, style)
  var names = List<Text>(), last_numbers = Map<Text, Int>()
  spec settled = holders
  for at, stem in wanted {
    invariant every key, holder in settled { holders.get(key) == holder }
    invariant names.size == at and every i in 0..at { holders.get(identity(names[i], style)) == i }

    edit last_number = last_numbers.get_or_insert(identity(stem, style), 1)
    names.push(take_free_name(edit holders, at, stem, edit last_number, style))
  }

  names
}

// Carries on from the last number that the stem was given, so that many equal stems stay cheap.
fn take_free_name(
  edit holders: Map<Text, Int>,
  rule: Int,
  stem: Str,
  edit last_number: Int,
  style: NameStyle,
) -> Text {
  claim holders.get(identity(result, style)) == rule
  claim every key, holder in old holders { holders.get(key) == holder }

  var name: Text = stem
  while holders.get(identity(name, style)) is some(holder) and holder != rule {
    last_number += 1
    name = "{stem}{style.joiner}{last_number}"
  }

  holders[identity(name, style)] = rule
  name
}

// Returns the position of the rule that may have each name, for the names that are settled before
// any is invented. Of two rules that want one name, the one that its author spelled that way wins.
fn first_rights(authors: [Text], wanted: [Text], style: NameStyle) -> Map<Text, Int> {
  require authors.size <= wanted.size
  claim every word in style.reserved { result.get(identity(word, style)) == nobody }
  claim every name in authors { result.has(identity(name, style)) }
  claim every _, holder in result { holder < authors.size }

  var holders = Map<Text, Int>()
  for word in style.reserved { holders[identity(word, style)] = nobody }
  for at, name in authors {
    if wanted[at] == name { _ = holders.get_or_insert(identity(name, style), at) }
  }

  for at in 0..authors.size { _ = holders.get_or_insert(identity(wanted[at], style), at) }
  for name in authors { _ = holders.get_or_insert(identity(name, style), nobody) }
  holders
}

// What the notation sees of a name. Those that allow spaces in one, like ISO EBNF, ignore them.
fn identity(name: Str, style: NameStyle) -> Text {
  joined = name.replace(" ", "")
  if style.ignores_case { joined.lower_ascii() } else { joined }
}

fn adapted(name: Str, style: NameStyle) -> Text {
  var words = words_of(name, splits_at_capitals: style.letter_case != :as_written)
  if words.is_empty() or words[0][0].is_digit() { words.insert(0, "rule") }
  cased = words.map(word => match style.letter_case {
    :as_written => copy word
    :lower => word.lower_ascii()
    :upper => word.upper_ascii()
    :capitalized => word[..1].upper_ascii() + word[1..]
  })

  cased.join(style.joiner)
}

// Letters lose their accents, and any other character beyond ASCII becomes a word like `u6570`.
fn words_of(name: Str, splits_at_capitals: Bool) -> List<Text> {
  var spaced = "", is_after_lower = false
  for c in unicode.nfd(name).chars {
    match c {
      'A'..='Z' if splits_at_capitals and is_after_lower => spaced.add(" {c}")
      'A'..='Z' | 'a'..='z' | '0'..='9' => spaced.push_char(c)
      '\u{0}'..='\u{7f}' => spaced.push(' ')
      '\u{300}'..='\u{36f}' => continue
      else => spaced.add(" u{Int(c).hex(4)} ")
    }

    is_after_lower = c is 'a'..='z'
  }

  spaced.words().map(word => copy word)
}
