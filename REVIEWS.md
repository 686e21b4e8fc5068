# Reviews

## 2027-01-09, at cadb808
Two bugs, both in notations that a caller describes, and both needing an unusual description. None was
found in a preset.

### Bugs
1. **Over bytes, a quote can have a bare escape character, and so match the wrong strings.**
   ```stet
   var notation = notations.w3c_ebnf()
   notation.terminals = :utf8_bytes
   notation.literals.quotes = [
     Quote { open: `"`, close: `"`, escapes: Map.of_pairs([('\u{c3}', "%C3")]) },
   ]
   Grammar([Rule("a", literal("%C3"))]).render(notation).text()
   ```
   - Right: `a ::= #x25 "C3"`, which is what the same notation gives over characters. notations.stet
     says that the character that starts an escape is never written as it is.
   - Seen: `a ::= "%C3"`, with no failure. In this notation that's the one byte C3, so the author's
     string is lost and an ill-formed byte gets through, against rule 1 in NOTES.md. Likewise, with the
     one escape `\xE9`, the literal `C:\` is written `"C:\"`.
2. **A helper's comment can end early, and leave the rest of itself in the rule.**
   ```stet
   bit = chars(CharSet.of("01"))
   Grammar([Rule("a", sequence([bit, rule("b")])), Rule("b", sequence([literal("x"), bit]))])
     .render(Notation { ..notations.bnf(), comment: Brackets("<! ", " >") })
     .text()
   ```
   - Right: a comment with no `>` inside it, or no comment, or a failure (rule 1 in NOTES.md). A note
     in the same notation has its `>` written as `U+003E`.
   - Seen: `<a-char> ::= "0" | "1"  <! for <a>, <b> >`. The comment ends after `<a>`, and `, <b> >` is
     left in the body.

### For the owner to decide
These aren't counted as bugs, but each could hurt a user.
- **Should a conflict that only bytes cause be avoided, or reported?** README's limits allow it.
  `sequence([optional(literal("à")), literal("é")])` has no conflict over characters. `bison_bytes()`
  gives `a : a_opt '\xC3' '\xA9' ;` and `a_opt : %empty | '\xC3' '\xA0' ;`, which has one. An LALR(1)
  parser that shifts, as Bison's does by default, then refuses `é`. The limits name only sets, but
  this has none.
- **Should an ordinary note keep to ISO 14977 and RFC 5234?** It's open in NOTES.md. "The user's name,
  in a café?" is written as it is, so one apostrophe can make a strict ISO tool refuse the whole text.
- **Should an escape be kept from running into the next character?** With C's escape `\0` in a quote,
  NUL and then `1` are written `"\01"`, which C reads as U+0001. A description can't say that digits
  continue an escape, and nothing warns against giving one like that.
- **Should `name_of` be faster?** Calling it for each rule took 2 s for 30,000 rules, and 24 s for
  100,000, which README says take about a second to render.

### Tried, with nothing found
All of it was through a separate project that imports the package. Bison isn't on this machine, so the
readers and the LALR(1) check were the reviewer's own.
- 20,000 random grammars, in the nine presets and three more over bytes, were read back and compared
  with the original on every part of sampled strings. They had clashing names, notes full of brackets
  and line breaks, characters at the edges of UTF-8, the largest counts, and the extreme widths.
- 20,000 more were checked for reading order, each helper's place and tracing, sharing, and the exact
  wrapping of notes.
- About 550 counts, of two sets and of a list, gave no conflict in Bison over bytes.
- Eight kinds of nesting 30,000 deep, in six presets, each took under 2 s. So did 30,000 rules that
  want a few names. 30,000 that share a large set, or each have a huge count, took up to 7 s, for over
  100 MB of text.
- By hand: notes in nine pairs of comment brackets, wide characters, tokens at a range's end, an empty
  mark for the empty string, and README's notation with counts in braces.

## 2027-01-09, a second look, at aa92dc4
Two more bugs. Both give wrong text with no failure, and both need a notation that the caller
describes. None was found in a preset. The code hasn't changed since the review above, so its two
bugs and four questions still stand.

### Bugs
1. **A rule can be named like a class's mark, so two different grammars give the same text.**
   ```stet
   quote = Quote { open: `"`, close: `"` }
   class = Class { brackets: Brackets("", ""), separator: none, dash: " to ", quote }
   body = sequence([literal("a"), rule("to"), literal("z")])
   Grammar([Rule("a", body), Rule("to", literal("-"))])
     .render(Notation { ..notations.w3c_ebnf(), class })
     .text()
   ```
   - Right: `a ::= "a" to_2 "z"`, which is what comes out when `to` is the choice mark. NOTES.md says
     that a mark counts as taken if it's written just as a name would be, and notations.stet says that
     such a mark needn't be listed in `reserved`.
   - Seen: `a ::= "a" to "z"` and `to ::= "-"`. That's exactly the text for the body
     `chars(CharSet.range('a', 'z'))`, so the string `a-z` is lost and 26 others get through, against
     rule 1 in NOTES.md. Likewise, with `negated: Brackets("not ", "")`, a rule `not` and then "x" is
     written `not "x"`, and so is any character but x.
2. **A bracket and an operator can run together into a comment's bracket.**
   ```stet
   body = sequence([literal("1"), choice([zero_or_more(literal("2")), literal("3")])])
   comment = Brackets("(* ", " *)")
   Grammar([Rule("a", body), Rule("b", literal("4"), note: "Four.")])
     .render(Notation { ..notations.abnf(), comment, comments_can_nest: false })
     .text()
   ```
   - Right: a body that opens no comment, such as `a = "1" ( *"2" / "3")`, or a failure (rule 1 in
     NOTES.md). The description is true of its notation, and breaks none of README's conditions.
   - Seen: the lines `a = "1" (*"2" / "3")`, `(* Four. *)` and `b = "4"`. The `(*` opens a comment that
     runs to the end of the note, so the text is still well formed, and `a` matches only `1`. The
     W3C's EBNF with the same comments writes a stray closing bracket, in `("3" | "2"*)`.

### For the owner to decide
- **Should a helper's comment keep to the width?** It's never wrapped, though `render` names only
  names, terminals and a note's words as what it won't break. In `abnf()` at an RFC's width of 72, four
  rules with names such as `percent-encoded-octet` that share a set gave a line of 111 columns.
- **May a class that holds just a range be written with one end?** If only the class can write a
  character, it's written alone in the brackets. A notation whose class is `range(0x61, 0x7A)` gets
  `range(0x0A)` for a line feed, which it may not have, and a description can't ask for both ends.

### Tried, with nothing found
All of it was through separate projects that import the package. No other grammar tool read the text.
- 40,000 random grammars, in the seven presets over characters and in random mixes of features, gave
  the same text, names, tracing and failures as the package did before notes (2eb8d7c) and before
  bytes and tokens (356699a). That's rule 8 in NOTES.md, and the ticket's second rule.
- In all nine presets, each of these took under 2 s: the set of Unicode's letters and 100 variants of
  it, a set of 500,000 ranges and its complement, literals of over a million characters, a choice of
  200,000 words in any case, 50,000 lists in one rule, 20,000 different counts, a cycle of 200,000
  rules, and 1,000 rules that each refer to all the others.
- Building the set of letters by one `union` for each took 0.1 s, and 40,000 separate ranges took 1 s.
- By hand: names in Hangul and Cyrillic, of only punctuation, and with 100,000 accents; codes of 0 and
  255 digits; a quote that holds control characters; and ranges that end in a noncharacter.
