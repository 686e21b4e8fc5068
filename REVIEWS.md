# Reviews

## 2027-01-09, at cadb808
Two bugs, both in notations that a caller describes, and both needing an unusual description. None was
found in a preset.

### Bugs
1. **Over bytes, a quote can have a bare escape character, and so match the wrong strings.**
   ```stet
   var notation = notations.w3c_ebnf()
   notation.terminals = :utf8_bytes
   notation.literals.quotes = [
     Quote { open: `"`, close: `"`, escapes: Map.of_pairs([('\u{c3}', "%C3")]) },
   ]
   Grammar([Rule("a", literal("%C3"))]).render(notation).text()
   ```
   - Right: `a ::= #x25 "C3"`, which is what the same notation gives over characters. notations.stet
     says that the character that starts an escape is never written as it is.
   - Seen: `a ::= "%C3"`, with no failure. In this notation that's the one byte C3, so the author's
     string is lost and an ill-formed byte gets through, against rule 1 in NOTES.md. Likewise, with the
     one escape `\xE9`, the literal `C:\` is written `"C:\"`.
2. **A helper's comment can end early, and leave the rest of itself in the rule.**
   ```stet
   bit = chars(CharSet.of("01"))
   Grammar([Rule("a", sequence([bit, rule("b")])), Rule("b", sequence([literal("x"), bit]))])
     .render(Notation { ..notations.bnf(), comment: Brackets("<! ", " >") })
     .text()
   ```
   - Right: a comment with no `>` inside it, or no comment, or a failure (rule 1 in NOTES.md). A note
     in the same notation has its `>` written as `U+003E`.
   - Seen: `<a-char> ::= "0" | "1"  <! for <a>, <b> >`. The comment ends after `<a>`, and `, <b> >` is
     left in the body.

### For the owner to decide
These aren't counted as bugs, but each could hurt a user.
- **Should a conflict that only bytes cause be avoided, or reported?** README's limits allow it.
  `sequence([optional(literal("à")), literal("é")])` has no conflict over characters. `bison_bytes()`
  gives `a : a_opt '\xC3' '\xA9' ;` and `a_opt : %empty | '\xC3' '\xA0' ;`, which has one. An LALR(1)
  parser that shifts, as Bison's does by default, then refuses `é`. The limits name only sets, but
  this has none.
- **Should an ordinary note keep to ISO 14977 and RFC 5234?** It's open in NOTES.md. "The user's name,
  in a café?" is written as it is, so one apostrophe can make a strict ISO tool refuse the whole text.
- **Should an escape be kept from running into the next character?** With C's escape `\0` in a quote,
  NUL and then `1` are written `"\01"`, which C reads as U+0001. A description can't say that digits
  continue an escape, and nothing warns against giving one like that.
- **Should `name_of` be faster?** Calling it for each rule took 2 s for 30,000 rules, and 24 s for
  100,000, which README says take about a second to render.

### Tried, with nothing found
All of it was through a separate project that imports the package. Bison isn't on this machine, so the
readers and the LALR(1) check were the reviewer's own.
- 20,000 random grammars, in the nine presets and three more over bytes, were read back and compared
  with the original on every part of sampled strings. They had clashing names, notes full of brackets
  and line breaks, characters at the edges of UTF-8, the largest counts, and the extreme widths.
- 20,000 more were checked for reading order, each helper's place and tracing, sharing, and the exact
  wrapping of notes.
- About 550 counts, of two sets and of a list, gave no conflict in Bison over bytes.
- Eight kinds of nesting 30,000 deep, in six presets, each took under 2 s. So did 30,000 rules that
  want a few names. 30,000 that share a large set, or each have a huge count, took up to 7 s, for over
  100 MB of text.
- By hand: notes in nine pairs of comment brackets, wide characters, tokens at a range's end, an empty
  mark for the empty string, and README's notation with counts in braces.
