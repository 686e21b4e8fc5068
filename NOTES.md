# Notes

## Open questions
- **What is "reading order"?** It's taken to mean top-down: the first rule, then each rule where it's
  first mentioned, depth first. The order that the author listed the rules in only picks the first
  rule, and orders those that it never reaches.
- **What is a string made of?** It's taken to be Unicode text. Surrogate code points aren't
  characters, so a range such as `%x80-10FFFF` is written across them.
- **What if a notation has no way to write a character,** as with a line break in classic BNF?
  Rendering fails and names the rule and the character. It does so even where a negated class could
  take the character in by a detour, as `[^a] | "a"` would for the set of all characters.
- **Does a negated class match characters that the class doesn't `cover`?** It's taken to, so a class
  that covers ASCII is still written `[^a]`. A tool whose classes match one byte has to leave out
  `negated`. The alternative is to list every other character, or to refuse.
- **Does the W3C's `[^a]` match control characters?** It's taken to match any Unicode character but
  `a`. XML 1.0 can be read as keeping each class to the characters that XML allows.
- **Should ABNF's lines end in CR LF,** as RFC 5234 has them? They end in LF, as in every notation.

## Rules that must always hold
1. Every rendering describes the same strings as my grammar, or else I get a failure and no text.
2. My case-sensitive literals stay case-sensitive, even where quotes ignore case.
3. Every rule that the text refers to is defined in it exactly once, and none of my rules is lost.
4. No two rules get names that the notation takes for the same, and an invented name is never mine.
5. The text uses only what I said that the notation can express.
6. Identical helpers are written once, and each is traced to the rules of mine that need it.
7. A helper's purpose is true of the strings that it describes.

## Other rules
- Each helper comes right after the first rule that needs it. In a notation with comments, it has one
  that names up to three such rules.
- A shared helper has the purpose that it was first made for, though another might fit it too.
- A helper is named for the rule that it repeats, or else for the first rule that needs it. Those
  for a letter in either case and for no string at all are called `letter x` and `nothing`.
- A rule that would only be another name for a helper takes its place, unless the helper is shared.
  A helper is never replaced by an author's rule that happens to be the same.
- Names become ASCII: accents are dropped, and other characters become words such as `u6570`. One that
  would be empty or start with a digit gets the word `rule` first.
- A name that's taken gets a number, starting at 2. A rule whose name needed no change has the first
  right to it, then the author's other rules, and then helpers.
- ABNF's core rules, such as DIGIT, and Bison's `error` count as taken. They're never referred to.
- A notation's mark counts as taken if it's written just as a name would be, like `<empty>` or `or`.
- Spaces never tell two names apart, since ISO EBNF ignores them.
- A repeat of up to 8 that a notation can't count is written out, and a longer one is halved.
- A choice of no alternatives, or an empty set, matches nothing, and is written as `a ::= a`.
- What a count leaves out, such as the separator in a list of one, isn't written and can't fail.
