# grammars
A Stet package that writes one grammar in several notations: ABNF for a specification, EBNF for a
manual, Bison for a parser, or a notation that you describe. It rewrites whatever a notation lacks,
invents and shares helper rules, and adapts names and literals, without changing which strings the
grammar describes.

Add it with `stet add DIR scope/grammars`, where DIR is this folder.

```stet
import scope/grammars { CharSet, Count, Grammar, Rule, chars, choice, literal, one_or_more, rule, separated }
import scope/grammars/notations

fn main() {
  grammar = Grammar([
    Rule("scores", separated(rule("score"), literal(","), Count.at_least(1))),
    Rule("score", choice([literal("nil"), one_or_more(chars(CharSet.range('0', '3')))])),
  ])

  Console.print(grammar.render(notations.abnf()).text())
  Console.print(grammar.render(notations.bison()).text())
}
```
```text
scores = score *("," score)
score  = %x6E.69.6C / 1*%x30-33

scores     : score | scores ',' score ;
score      : 'n' 'i' 'l' | score_plus ;
score_plus : score_char | score_plus score_char ;  /* for score */
score_char : '0' | '1' | '2' | '3' ;  /* for score */
```
demo/main.stet is a longer example.

## Building a grammar
| Call | Matches |
|-|-|
| `literal(text)`, `any_case(text)` | The text, exactly or with A to Z in either case |
| `chars(set)` | One character. Sets come from `CharSet.of`, `range`, `all`, `union`, `intersection`, `without` and `complement` |
| `rule(name)` | What that rule matches |
| `sequence(parts)`, `choice(alternatives)` | Each in turn, or any one |
| `repeat(item, count)` | `Count.exactly`, `at_least`, `at_most` or `between` so many. `optional`, `zero_or_more` and `one_or_more` are short for three of those |
| `separated(item, separator, count)` | So many items, with a separator between each two |

`Grammar(rules)` starts from the first rule. It fails if there's none, or if a name is undefined or
defined twice. A count or a range that runs backward is a caller's mistake, and panics.

`grammar.render(notation, width: 80)` fails with `Unwritable` if the grammar needs a character that
the notation can't write. Its result has `text()`, `name_of(your_name)` and `rules`. Each of those
rules has a `name`, a `text` and an `origin`, which is `:author(your_name)` or
`:helper(purpose, needed_by)`.

## Notations
| In `notations` | What it is | What it can't write |
|-|-|-|
| `bnf()` | Classic BNF | Control characters and line breaks |
| `abnf()`, `abnf_7405()` | RFC 5234, and the same with `%s"…"` | |
| `iso_ebnf()` | ISO 14977, with `? U+000A ?` for what isn't printable ASCII | |
| `w3c_ebnf()` | The EBNF of XML 1.0 | |
| `ixml()` | Invisible XML 1.0 | |
| `bison()` | The rules of a Bison file, for a lexer that returns each character | NUL, and all beyond ASCII |

To describe another, fill in a `Notation` or change one of those. notations.stet explains each field.
This is the W3C's EBNF with counts such as `{2,5}`:

```stet
import scope/grammars/notations { Count, Form, Notation }

fn braces(count: Count) -> Form? { :suffix("\{{count.min},{try count.max}}") }

fn my_notation() -> Notation { Notation { ..notations.w3c_ebnf(), counted: braces } }
```
The package believes your description. It has to be of a notation whose choices have no order and
whose repeats aren't greedy, so PEGs are out.

## What's proved
- A rendering's `rules` include one for each of yours. No two of them have the same name, and none
  has a name that the notation reserves. No helper has the name that you gave a rule. In a notation
  that ignores the case of names, all of that holds whatever their case.
- A literal is split into pieces with no character lost, added or moved. Of the letters A to Z, a
  case-sensitive one is never given quotes that ignore case, and an any-case one is never given exact
  quotes or a code.
- Each step that splits a count allows exactly the same numbers of repeats, each in one way.
- Ranges, unions, intersections, differences and complements have exactly the members that they
  should, and dividing a set between a class and a list loses and adds none.

## What's only tested
- That the text as a whole describes the same strings, uses only what the notation has, and defines
  every name in it. The tests read renderings back with separate readers, and compare all short
  strings with the original's. They do so for random grammars, in each notation above and in random
  mixes of features. No other tool, such as Bison itself, has read the output.
- Spelling and escaping, the layout, the reading order, and the sharing and tracing of helpers.

## Limits
- The strings are kept, but not the parse trees, and nothing is done about a parser's conflicts.
- 100,000 rules take about a second. A count in the millions takes a few dozen helpers. A set is listed
  member by member where a notation has no ranges, however large it is.
- Nesting within one rule uses the stack.
