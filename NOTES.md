# Notes

## Rules that must always hold
1. Every rendering, read as its notation reads it, comments and all, describes the same strings as my
   grammar, or else I get a failure and no text. In a byte notation, each of my rules matches exactly
   the UTF-8 of the strings that it describes. None is lost, and no ill-formed bytes get through.
2. My case-sensitive literals stay case-sensitive, even where quotes ignore case.
3. Every name in the text is either a rule that's defined exactly once or a token that the result
   lists, and never both. None of my rules is lost.
4. No two rules get names that the notation takes for the same, and an invented name is never mine.
5. The text uses only what I said that the notation can express.
6. Identical helpers are written once, and each is traced to the rules of mine that need it.
7. A helper's purpose is true of the strings that it describes. One that matches only part of a
   character never says that it's for a set of characters.
8. In a notation with comments, each note is written once, straight above its own rule, wherever that
   rule comes and whatever it's called there.
9. Whatever my notes say, the ABNF and ISO EBNF presets write only comments that their standards
   allow.
10. A comment's bracket in a note is altered, and never refused.

## Other rules
- Reading order is top-down: the first rule, then each rule where it's first mentioned, depth first.
  The order that the author listed the rules in only picks the first rule, and orders those that it
  never reaches.
- A string is Unicode text. Surrogate code points aren't characters, so a range such as
  `%x80-10FFFF` is written across them.
- If a notation has no way to write a character, rendering fails and names the rule and the
  character. It does so even where a negated class could take the character in by a detour, as
  `[^a] | "a"` would for the set of all characters.
- A negated class matches characters that the class doesn't `cover`, so a class that covers ASCII is
  still written `[^a]`.
- The W3C's `[^a]` matches any Unicode character but `a`, including control characters.
- Lines end in LF in every notation, including ABNF.
- Each helper comes right after the first rule that needs it. In a notation with comments, it has one
  that names up to three such rules. That's left out if it would end early, or open another where
  comments nest, even one that it would close again. The result still traces the helper.
- A shared helper has the purpose that it was first made for, though another might fit it too.
- A helper is named for the rule that it repeats, or else for the first rule that needs it. Those
  for a letter in either case and for no string at all are called `letter x` and `nothing`.
- A rule that would only be another name for a helper takes its place, unless the helper is shared.
  A helper is never replaced by an author's rule that happens to be the same.
- Names become ASCII: accents are dropped, and other characters become words such as `u6570`. One that
  would be empty or start with a digit gets the word `rule` first.
- A name that's taken gets a number, starting at 2. A rule whose name needed no change has the first
  right to it, then the author's other rules, and then helpers.
- ABNF's core rules, such as DIGIT, and Bison's `error` count as taken. They're never referred to.
- A notation's mark counts as taken if it's written just as a name would be, like `<empty>` or `or`.
  That includes a class's brackets, separator, dash and negation, even over bytes, where it's never
  negated.
- Spaces never tell two names apart, since ISO EBNF ignores them.
- Where two pieces of a rule would run together into a comment's bracket, or into one of its words,
  they get one space between them. A quote, a code and a name are each one piece. So is a class whose
  characters are bare, since a space would be one of them. A bracket that forms inside one piece is
  left as it is.
- A repeat of up to 8 that a notation can't count is written out, and a longer one is halved.
- A choice of no alternatives, or an empty set, matches nothing, and is written as `a ::= a`.
- What a count leaves out, such as the separator in a list of one, isn't written and can't fail.

### Bytes
- In a byte notation, codes and classes stand for single bytes, and never name a value above FF.
  Quotes are used only for ASCII, whatever they could hold, and that includes a class's quote.
- A character that starts any of a quote's escapes is never bare in it, even if that escape is for a
  byte beyond ASCII, and so is never used. A grammar that needs it is refused if there's no other way
  to write it.
- A negated class would match any one byte that it doesn't list, so a byte notation never uses one.
- A character is matched as its UTF-8 in shortest form. No surrogate is matched, even by a range that
  runs across them, nor anything above U+10FFFF.
- Counts and lists count the author's items, and never bytes. Only A to Z match in either case.
- A set matches each of its characters in one way, and gives Bison no conflict, alone or repeated.
- A set is written by ranges of bytes, and never character by character. Its ASCII members are one
  alternative, and so are members that differ only in their last byte.
- If the bytes for one place in a character take more than one terminal, they get a helper. Its
  purpose is `:bytes`, and it's named like `string byte`.
- If a needed byte can't be written, the failure names the rule, and the first character of the
  literal or set whose UTF-8 has that byte.
- Bison over bytes and ABNF over bytes never refuse a grammar.

### Tokens
- A token is used only where no quote, code or class can write its terminal. If it's at the end of a
  range, a class still writes the rest of the range.
- A token is written in the brackets that names have, and otherwise as given. It's never defined.
- A token's name counts as taken, whether it's used or not.
- If two tokens have one name, or names that the notation takes for the same, neither is used, and a
  grammar that needs one is refused.
- The result lists just the tokens that the text uses, each once, in order of value.

### Notes on rules
- A note goes on lines of its own, with no blank line before its rule. Each starts in the first column
  and is one whole comment. A notation with no comments leaves notes out.
- Its words are written in order, with one space between each two. One with no words is no note.
- Tabs, line breaks and Unicode's other spaces part words too, but a no-break space doesn't,
  unless comments are kept to ASCII.
- Each line takes as many words as fit in the width, counting the brackets, even where a rule can't
  carry on in indented lines. A word that's too long gets a line to itself, and isn't cut.
- A note's lines are the start of its rule's text, and don't move the column that bodies line up in.
- A helper gets no note. A rule that takes a helper's place keeps its own.
- A comment's closing bracket in a note gets a space before its last character, as in `* /`. So does
  the opening one, if comments can nest. If a bracket has several words, that goes for each of them.
- Such a bracket that's just one character becomes a word like `U+007D`, and so does a control
  character that isn't a space. In that word, a character that's a bracket itself becomes a space.
- If a bracket has no space inside it, it gets one where it would run together with the note into
  a part of such a bracket, as `(*` would with `)`.

### Notes where comments are kept to ASCII
- The curly quotes are U+2018 to U+201F, and the dashes are Unicode's dash punctuation, which doesn't
  include the minus sign. A no-break space becomes a plain one first, and so parts words.
- An accent is only dropped from an ASCII letter. So `ß`, `й` and `≠` are written by their own codes in
  any word, and an `e` that's followed by a separate accent is always `e`.
- In ISO EBNF, a pair of quotes has to have something between them, though `??` needn't. What's inside
  a pair needs no partner, as in `"it's"`.
- A quote's word is the one that would have been written, after codes and brackets have parted it. If
  a backquote is a comment's bracket, each quote that has to change is written by its code.
