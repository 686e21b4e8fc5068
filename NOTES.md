# Notes

## Open questions
- **What is "reading order"?** It's taken to mean top-down: the first rule, then each rule where it's
  first mentioned, depth first. The order that the author listed the rules in only picks the first
  rule, and orders those that it never reaches.
- **What is a string made of?** It's taken to be Unicode text. Surrogate code points aren't
  characters, so a range such as `%x80-10FFFF` is written across them.
- **What if a notation has no way to write a character,** as with a line break in classic BNF?
  Rendering fails and names the rule and the character, since any text would describe other strings.

## Rules that must always hold
1. Every rendering describes the same strings as my grammar, or else I get a failure and no text.
2. My case-sensitive literals stay case-sensitive, even where quotes ignore case.
3. Every rule that the text refers to is defined in it exactly once, and none of my rules is lost.
4. No two rules get names that the notation takes for the same, and an invented name is never mine.
5. The text uses only what I said that the notation can express.
6. Identical helpers are written once, and each is traced to the rules of mine that need it.
