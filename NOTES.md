# Notes

## Rules that must always hold
1. Every rendering, read as its notation reads it, comments and all, describes the same strings as my
   grammar, in the same case, or else I get a failure and no text. In a byte notation, each of my rules
   matches exactly the UTF-8 of its strings. None is lost, and no ill-formed bytes get through.
2. Every name in the text is either a rule that's defined exactly once or a token that the result
   lists, and never both. None of my rules is lost.
3. No two rules get names that the notation takes for the same, and an invented name is never mine.
4. The text uses only what I said that the notation can express.
5. Identical helpers are written once, and each is traced to the rules of mine that need it.
6. A helper's purpose is true of the strings that it describes. One that matches only part of a
   character never says that it's for a set of characters.
7. In a notation with comments, each note is written once, straight above its own rule, wherever that
   rule comes and whatever it's called there. A comment's bracket in it is altered, and never refused.
8. Whatever my notes say, the ABNF and ISO EBNF presets write only whole comments of printable ASCII,
   and in ISO EBNF their quotes and `?` are in pairs.

## Other rules
These are the ones that neither SPEC.md nor README.md gives.

### Order and layout
- Reading order is top-down: the first rule, then each rule where it's first mentioned, depth first.
  The order that the author listed the rules in only picks the first rule, and orders those that it
  never reaches. Each helper comes right after the first rule that needs it.
- Lines end in LF in every notation, including ABNF.
- The pieces of a rule are also kept from running into any one word of a comment's bracket. A quote, a
  code, a name and a class of bare characters are each one piece.

### Characters and failures
- A string is Unicode text. Surrogate code points aren't characters, so a range of characters such as
  `%x80-10FFFF` is written across them.
- A negated class matches every character that it doesn't list, so the W3C's `[^a]` matches control
  characters too.
- A failure names the first rule in reading order that can't be written. Over bytes, it names the first
  character of the literal or set whose UTF-8 has the missing byte.
- A character with no way to be written is refused even where a negated class could take it in by a
  detour, as `[^a] | "a"` would for the set of all characters.
- A character that starts an escape is refused if it has no other way to be written. That holds over
  bytes too, even if the escape is for a byte beyond ASCII, and so is never used.
- What a count leaves out, such as the separator in a list of one, isn't written and can't fail.
- If a token is at the end of a range, a class still writes the rest of the range.
- Over bytes, a set's ASCII members are one alternative, and so are members that differ only in their
  last byte.

### Helpers
- A repeat of up to 8 that a notation can't count is written out, and a longer one is halved.
- A choice of no alternatives, or an empty set, matches nothing, and is written as `a ::= a`.
- If the bytes for one place in a character take more than one terminal, they get a helper.
- A shared helper has the purpose that it was first made for, though another might fit it too.
- A rule that would only be another name for a helper takes its place and keeps its own note, unless
  the helper is shared. A helper is never replaced by an author's rule that happens to be the same.
- A helper's comment names up to three of the rules that need it. Where comments nest, it's left out if
  it would open another, even one that it would close again.

### Names
- Names become ASCII: accents are dropped, and other characters become words such as `u6570`. One that
  would be empty or start with a digit gets the word `rule` first.
- A helper is named for the rule that it repeats, or else for the first rule that needs it, as in
  `string byte`. Those for a letter in either case and for no string at all are called `letter x` and
  `nothing`.
- A name that's taken gets a number, starting at 2. A rule whose name needed no change has the first
  right to it, then the author's other rules, and then helpers.
- ABNF's core rules, such as DIGIT, and Bison's `error` count as taken, and are never referred to. So
  does a notation's mark if it's written just as a name would be, like `<empty>` or `or`. That includes
  a class's brackets, separator, dash and negation, even over bytes, where it's never negated.
- A token is written in the brackets that names have, and otherwise as given.

### Notes on rules
- Each line of a note starts in the first column, and there's no blank line before its rule. A note
  doesn't move the column that bodies line up in.
- Its words are written in order, with one space between each two, and one with no words is no note.
  Tabs, line breaks and Unicode's other spaces part words, but a no-break space only does where
  comments are kept to ASCII.
- Each line takes as many words as fit in the width, counting the brackets, even where a rule can't
  carry on in indented lines. A word that's too long gets a line to itself, and isn't cut.
- Each word of a comment's bracket is altered separately. It gets a space before its last character,
  or is written by its code if it's just one. In a code, a character that's a bracket becomes a space.
- If a bracket has no space inside it, it gets one where it would run together with the note into even
  a part of a bracket that has to be altered, as `(*` would with `)`.
- Where comments are kept to ASCII, the curly quotes are U+2018 to U+201F, and the dashes are Unicode's
  dash punctuation, which doesn't include the minus sign.
- There, an accent is only dropped from an ASCII letter. So `ß`, `й` and `≠` are written by their own
  codes in any word, and an `e` that's followed by a separate accent is always `e`.
- In ISO EBNF, a pair of quotes has to have something between them, though `??` needn't. What's inside
  a pair needs no partner, as in `"it's"`.
- A quote's word is the one that would have been written, after codes and brackets have parted it. If
  a backquote is a comment's bracket, each quote that has to change is written by its code.
