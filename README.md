# grammars
This Stet package writes one grammar in several notations. If a format needs ABNF for its
specification, EBNF for its manual and Bison for its parser, you build the grammar once and render it
in each. You can also describe a notation of your own.

The package rewrites whatever a notation lacks, invents and shares helper rules, and adapts names and
literals, without changing which strings the grammar describes. The rewriting is
[proved](#whats-proved), and the last step, which spells the rules as text, is
[only tested](#whats-only-tested).

## A first grammar
In an empty folder, create a program and add the package. Put the path of this package's folder in
place of `../grammars`.

```sh
stet new . tool empty
stet add ../grammars scope/grammars
```
Replace src/main.stet with this:

```stet
import scope/grammars { CharSet, Count, Grammar, Rule, chars, choice, literal, one_or_more, rule, separated }
import scope/grammars/notations

fn main() {
  grammar = Grammar([
    Rule("scores", separated(rule("score"), literal(","), Count.at_least(1))),
    Rule("score", choice([literal("nil"), one_or_more(chars(CharSet.range('0', '3')))])),
  ])

  Console.print(grammar.render(notations.abnf()).text())
  Console.print(grammar.render(notations.bison()).text())
}
```
Then run it:

```sh
stet run
```
It prints the grammar in ABNF, and then in Bison, which needs two helper rules:

```text
scores = score *("," score)
score  = %x6E.69.6C / 1*%x30-33

scores     : score | scores ',' score ;
score      : 'n' 'i' 'l' | score_plus ;
score_plus : score_char | score_plus score_char ;  /* for score */
score_char : '0' | '1' | '2' | '3' ;  /* for score */
```
There's a longer example in demo/main.stet.

## Notations
These come with the package, and are called presets.

| In `notations` | What it is | What it can't write |
|-|-|-|
| `bnf()` | Classic BNF | Control characters and line breaks |
| `abnf()`, `abnf_7405()` | RFC 5234, and the same with `%s"…"` | |
| `iso_ebnf()` | ISO 14977, with `? U+000A ?` for what isn't printable ASCII | |
| `w3c_ebnf()` | The EBNF of XML 1.0 | |
| `ixml()` | Invisible XML 1.0 | |
| `bison()` | The rules of a Bison file, for a lexer that returns each character | NUL, and all beyond ASCII |
| `bison_bytes()` | The same over UTF-8 bytes, with the token `NUL` for zero | |
| `abnf_bytes()` | RFC 5234 over UTF-8 bytes, from `%x00` to `%xFF` | |

## Building a grammar
A rule has a name, which can be any text, and a body that's built from these calls:

| Call | Matches |
|-|-|
| `literal(text)`, `any_case(text)` | The text, exactly or with A to Z in either case |
| `chars(set)` | One character. Sets come from `CharSet.of`, `range`, `all`, `union`, `intersection`, `without` and `complement` |
| `rule(name)` | What that rule matches |
| `sequence(parts)`, `choice(alternatives)` | Each in turn, or any one |
| `repeat(item, count)` | `Count.exactly`, `at_least`, `at_most` or `between` so many. `optional`, `zero_or_more` and `one_or_more` are short for three of those |
| `separated(item, separator, count)` | So many items, with a separator between each two |

`Grammar(rules)` starts from the first rule. It fails if there's none, or if a name is undefined or
defined twice. A count or a range that runs backward is a caller's mistake, and panics.

## Rendering it
`grammar.render(notation, width: 80)` returns a `Rendering`. If the grammar needs a character that the
notation can't write, it fails with `Unwritable`, which names the rule and the character.

| In a `Rendering` | What it is |
|-|-|
| `text()` | All the rules, in reading order, with their bodies lined up |
| `name_of(your_name)` | What one of your rules is called in this notation |
| `rules` | Each rule's `name`, `text` and `origin`, which is `:author(your_name)` or `:helper(purpose, needed_by)` |
| `tokens` | The [tokens](#tokens) that the text uses, which you have to declare |

## What's proved
Rendering has two stages. It first makes an *outline*, which is the rules to be written, with their
names, and their bodies as trees of quotes, codes, classes, tokens, groups, repeats and references.
Then it spells the outline as text. The proofs hold for every grammar and notation, but they reach only
as far as the outline.

**The meaning is kept.** Each of your rules describes exactly the same strings in the outline as in
your grammar, however long they are. That includes the case of each letter, and every count. In a byte
notation, it describes the UTF-8 of each of those strings, and no other bytes.

**Each rule is defined once.** Each of your rules, and each rule that's referred to, is in the outline
exactly once, with one name for its definition and all references to it. The start rule comes first,
and no two helpers have the same body.

**Names don't collide.** No two rules have the same name. No rule has a name from the notation's
`reserved` list or the name of any of its tokens, and no helper has a name that you gave a rule. That
holds even with spaces left out, and whatever the case in a notation that ignores it.

**Only what the notation has is used.**
- The outline has only the quotes, codes, classes, brackets, repeats and lists that the notation
  describes, and never puts an operator straight on another, as in `a*?`.
- A quote or a code only has characters that its `holds`, `escapes` or `reaches` allow. A literal's
  quote never has one that starts its `close` or any of its escapes, unless that has an escape of its
  own. A class only lists those that it `covers`, though a negated one matches all the rest.
- A token is only used if no quote, code or class can write its terminal by itself, and no other token
  has its name. The result lists just those that the outline uses, each once, in order of value and
  with the name that you gave it.
- In a byte notation, quotes only have ASCII, codes and classes have nothing above FF, and no class is
  negated.
- `ixml()` never writes a Unicode noncharacter by its code, which Invisible XML forbids.

**A refusal names a character that can't be written.** No quote, code, class or usable token can write
it by itself, or in a byte notation, one of its bytes. For the presets, those are exactly the characters
in the table above, so only `bnf()` and `bison()` ever refuse a grammar.

**A note stays with its rule.** Each of your rules keeps its own note, and no helper gets one. An empty
note adds no lines, and nor does any note in a notation with no comments. When a note is split into
words, none is left with a line break or a control character.

**Grammars, sets and counts are right.**
- `Grammar(rules)` succeeds just when there's a rule, no name is defined twice and none is undefined.
  It has just the rules that you gave it, with the first still first.
- Ranges, unions, intersections, differences and complements have exactly the members that they should.
- When a count is split into two simpler ones, each number of repeats is still made in just one way.
  That's proved of each split, and not of the rules that are written from them.

The proofs are about calls that return, so it isn't proved that a call ends, or that it never panics.
Those about refusals, tokens and what the notation has take two things from the code on trust: whether
a quote or a class can hold a character, and which of the notation's forms goes with a count.

The main claims are in grammars.stet. core/languages.stet says what "the same strings" means, and
core/proofs/decoding.stet says what UTF-8 is.

## What's only tested
The tests read renderings back with readers of their own. No other tool has read a preset's output, and
Bison hasn't built the whole file that's shown below.

**The text says what the outline does.** That covers escapes, codes, classes, tokens, operators and
their counts, the line breaks, and that nothing in a quote ends it early. The same tests are all that
shows that the presets describe their standards, including their reserved names.
- For random grammars, in each preset and in random mixes of features, they compare all strings of up
  to four characters.
- In each preset, they compare repeats with small and huge counts, lists with small ones, long
  literals, and the characters at each edge of what it can write.
- Over bytes, they compare strings of up to five bytes for random grammars, including ill-formed ones,
  and every member of random sets and of the set of all characters.

As it spells a class, the package also checks that each range's ends can be written, and panics if not.

**Comments can't change the grammar.** These are tested in random brackets, and notes are also read
back in the standard notations.
- A note is written just once, its words are kept and wrapped, and each line is one whole comment.
- The pieces of a rule don't run together into a comment's bracket.
- A helper's comment is left out just if it wouldn't be whole.

**Comments in ABNF and ISO EBNF are plain.** An ABNF comment is printable ASCII. An ISO EBNF comment is
printable ASCII, is whole, and has its quotes and `?` in pairs. The readers refuse any other, and a
script puts every character beyond ASCII in a note.

**Sets over bytes suit a parser.** A set matches each character in one way, is written by ranges, and
gives Bison no conflict, alone or repeated. The tests have their own SLR(1) check for that. They also
check that the proofs' UTF-8 is the same as Stet's own, for every character.

**Rules are named, ordered and traced as they should be.**
- A name is one that the notation allows, isn't one of its marks, and is close to yours.
- The rules are in reading order and lined up, and each helper has the right `purpose` and `needed_by`.
- Two recursive helpers are shared if they would differ only in their own names.
- A grammar is only refused if the rule that's named really has that character in it.

`CharSet.of`, the short functions that build expressions and counts, `text()` and `name_of` are only
tested too.

## Notes
Any rule can have a note, which says in words what it's for. If the first example has

```stet
Rule(
  "score",
  choice([literal("nil"), one_or_more(chars(CharSet.range('0', '3')))]),
  note: "Digits in base four, or nil.",
)
```
then ABNF gives:

```text
scores = score *("," score)
; Digits in base four, or nil.
score  = %x6E.69.6C / 1*%x30-33
```
A note is wrapped at the width, with a whole comment on each line, and is the start of its rule's
`text`. A line break in it is just a space. A notation with no comments, such as `bnf()`, leaves it out.

A note can't end its comment. In Bison, `*/` is written `* /`, and in Invisible XML, `}` is written
`U+007D`. An opening bracket is changed in the same way, unless the notation has
`comments_can_nest: false`, as Bison and the W3C's EBNF do. A control character is written by its code.

The ABNF and ISO EBNF presets change a note further, since their standards allow less in a comment:

| The note | ABNF | ISO EBNF |
|-|-|-|
| `The café’s 0–9, é or 数` | `; The cafe's 0-9, U+00E9 or U+6570` | ``(* The cafe`s 0-9, U+00E9 or U+6570 *)`` |
| `Either "x" or digits.` | `; Either "x" or digits.` | `(* Either "x" or digits. *)` |
| `Is it a " or not?` | `; Is it a " or not?` | `(* Is it a U+0022 or not U+003F *)` |

- Both allow only ASCII. Curly quotes, dashes and no-break spaces become plain ones, accents are dropped
  in a word that has an ASCII letter, and anything else is written by its code.
- ISO EBNF also wants each `'`, `"` and `?` paired within one comment. If any line of a note would break
  that, each quote in the note becomes a backquote if its word has a letter or digit. Its other quotes,
  and each `?`, are written by their codes.

If your tools take more, `Notation { ..notations.iso_ebnf(), comment_text: :unicode }` makes none of
those changes, and `comment_text: :ascii` makes only the first.

## Bytes
A notation with `terminals: :utf8_bytes` matches the UTF-8 of your strings, and no ill-formed bytes.
Your grammar is still of characters, and its counts still count your items. In `abnf_bytes()`,
`literal("né")` is `%x6E.C3.A9`, and the set from `à` to `ÿ` is `%xC3 %xA0-BF`. A helper that
matches only a part of a character has the purpose `:bytes`.

### A whole Bison file
The Bison presets write only the rules. This function puts them in a file that has a lexer too:

```stet
fn bison_file(grammar: Grammar) -> Text {
  rendering = grammar.render(notations.bison_bytes())
  declarations = rendering.tokens.map(token => "%token {token.name}\n").join("")
  zero = rendering.tokens.first_where(token => token.value == '\0')?.name else "YYUNDEF"
  """
    %code \{
      #include <stdio.h>
      int yylex(void);
      void yyerror(const char *message);
    }
    {declarations}%%
    {rendering.text()}%%
    int yylex(void) \{
      int byte = getchar();
      return byte == EOF ? YYEOF : byte == 0 ? {zero} : byte;
    }
    void yyerror(const char *message) \{ fprintf(stderr, "%s\\n", message); }
    int main(void) \{ return yyparse(); }
    """
}
```
The lexer has to return one token for each byte of the file, and skip nothing:

| For | It returns |
|-|-|
| A byte from 01 to FF | Its value, from 1 to 255. Read it as an `unsigned char`, since Bison takes a negative number for the end |
| A zero byte | `NUL` if the rendering lists it, and otherwise `YYUNDEF`, which is a syntax error. Never 0, or the rest of the file would be ignored |
| The end of the file | `YYEOF`, which is 0 |

`YYEOF` and `YYUNDEF` need Bison 3.6. Bison starts from the first rule, as your grammar does.
demo/parser.stet prints such a file.

## Describing a notation
Fill in a `Notation`, or change one of the presets. notations.stet explains each field. This is the
W3C's EBNF with counts such as `{2,5}`:

```stet
import scope/grammars/notations { Count, Form, Notation }

fn braces(count: Count) -> Form? { :suffix("\{{count.min},{try count.max}}") }

fn my_notation() -> Notation { Notation { ..notations.w3c_ebnf(), counted: braces } }
```
The package believes your description. It has to be of a notation whose choices have no order and
whose repeats aren't greedy, so PEGs are out. If a count, a code or part of a mark could be read as a
rule's name, as in `list(`, put that word in `names.reserved`.

Where two pieces of a rule would run together into a comment's bracket, they get a space between them.
So ABNF with `(* *)` comments writes `( *"2" / "3")`. A helper's comment is left out if it would end early
or open another, as `<! for <a> >` would. Its `origin` still says which rules need it.

Wherever a byte notation or its tokens have a `Char`, it stands for the byte with that number, so
`'\u{c3}'` is the byte C3. If a byte can't be written, `Unwritable` names a character that needs it.

### Tokens
Any notation can name single terminals, as in `tokens: Map.of_pairs([('\t', "TAB")])`. A token is only
used where no quote, code or class can write its terminal, and no rule is given its name. The text
doesn't define it, so the result's `tokens` has the `name` and `value` of each one that you have to
declare. If two terminals are given one name, it's used for neither.

## Limits
- The strings are kept, but not the parse trees, and nothing is done about a parser's conflicts. One
  set has none. But over bytes, two sets or literals that can start at the same place may conflict if
  they share a first byte, even where their characters don't, as with an optional `à` before `é`.
- A helper's comment isn't wrapped, so its line can be longer than the width.
- A note's `(:)` and `(/)` are written as they are, which a strict reader of ISO 14977 may refuse.
- A description is trusted in these ways, and gives wrong text with no failure if one is untrue:
  - No character can continue an escape, as a digit does C's `\0`.
  - A class may hold one character alone, and not only a range with both ends.
  - A token's name is legal in the notation, and means nothing else there.
  - No comment opens inside a quote, a code, a name or a class of bare characters. With `[* *]`
    comments, the W3C's class `[*a]` would open one, since a space there would be a member.
- `name_of` searches the rules, so looking up every rule's name in turn is slow for a huge grammar:
  about 24 s for 100,000. Loop over the result's `rules` instead.
- 100,000 rules take about a second. A count in the millions takes a few dozen helpers.
- A range is listed member by member, however large it is, if the notation has no class or its class
  can't write one of the range's ends, and no token can. All of Unicode comes to about 12 MB. Over
  bytes, only the bytes are listed, which takes about 70 lines of Bison.
- Nesting within one rule uses the stack. 30,000 levels fit in a native program, and too many panic.
- Give `choice` and `sequence` their whole lists. Nested two at a time, they take time that grows with
  the square of their length: about half a second for 20,000 parts.
- Your own `stet prove` or release checks the conditions that the package's helpers put on each other.
  That took about 30 s on four cores the first time, and is cached afterward.

## Working on the package
`stet test` runs the tests, and .ci/run has the whole gate. NOTES.md has the rules that aren't given
here.

grammars.stet and notations.stet are what callers import, and core/rendering.stet has the result's
types. `Grammar.render` goes through these modules in core/, in order:

| Module | Its job |
|-|-|
| preparing | It narrows the notation to what may be used, and reserves the names that it has taken. |
| rewriting | It rewrites each rule with only what the notation has, and invents helpers. |
| arranging | It traces the helpers, and names and orders all the rules, which makes the outline. |
| writing | It spells the outline as text, with its notes and comments. |

Each file in tests/ has one subject, which its first lines give. What they share is in tests/helpers/.
The model and the readers there are kept apart from the package's code, so that they can check it.
