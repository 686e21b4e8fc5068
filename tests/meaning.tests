// Every rendering has to describe the same strings as the grammar that it came from.
import grammars { Expr, Grammar, Rule }
import random
import grammars/notations { Brackets, Code, LiteralStyle, Notation }
import ./model { World }
import ./reading { Dialect, Extras }

// Characters that some notation gives a meaning to.
const printable = "\"'\\ -]^#x0F,"

// Names that clash with each other, with a notation's own or with likely helpers.
const awkward_names: List<Text> = [
  "a", "A", "a b", "ab", "a-b", "a_b", "a list", "a-group", "a_chars", "a opt", "nothing", "digit",
  "error", "", "1", "a 2", "é",
]

// Draws grammars whose literals are from one small alphabet.
type Dice { rng: random.Rng, alphabet: List<Char>, names: List<Text> }

fn Dice.new(seed: u64, chars: Str) -> Dice {
  var rng = random.new(seed), names = copy awkward_names, others = chars.char_list()
  rng.shuffle(edit names)
  rng.shuffle(edit others)
  names.truncate(1 + rng.below(4))
  Dice { rng, alphabet: ['a', 'A', others[0], others[1]], names }
}

fn Dice.rules(edit self) -> List<Rule> { (copy @names).map(name => Rule(name, @expr(3))) }

fn Dice.expr(edit self, depth: Int) -> Expr {
  if depth == 0 { return @leaf() }
  match @rng.below(5) {
    0 | 1 => :sequence(@parts(depth - 1))
    2 | 3 => :choice(@parts(depth - 1))
    else => @leaf()
  }
}

fn Dice.parts(edit self, depth: Int) -> List<Expr> {
  List.filled_by([0, 1, 2, 2, 2, 2, 2, 3][@rng.below(8)], _ => @expr(depth))
}

fn Dice.leaf(edit self) -> Expr {
  match @rng.below(3) {
    0 => :rule(@names[@rng.below(@names.size)])
    else => :literal(@text())
  }
}

fn Dice.text(edit self) -> Text {
  Text.from_chars(List.filled_by([0, 1, 1, 1, 1, 2, 2, 3][@rng.below(8)], _ => @char()))
}

fn Dice.char(edit self) -> Char { @alphabet[@rng.below(@alphabet.size)] }

fn expect_same_strings(rules: [Rule], world: World, notation: Notation, dialect: Dialect) {
  grammar = Grammar(rules)
  rendering = grammar.render(notation)
  read_back = reading.read_rules(rendering.text(), dialect)
  expect read_back.size == rendering.rules.size

  wanted = world.strings_by_rule(rules)
  found = world.strings_by_rule(read_back)
  expect found[read_back[0].name] == wanted[rules[0].name]
}

fn expect_same_for_drawn_rules(seed: u64, chars: Str, notation: Notation, dialect: Dialect) {
  var dice = Dice(seed, chars)
  rules = dice.rules()
  expect_same_strings(rules, World { alphabet: dice.alphabet, max_size: 4 }, notation, dialect)
}

// Describes the notation that the reader knows by these extras.
fn made_up(extras: Extras) -> Notation {
  var notation = notations.bnf()
  if extras.has_groups { notation.group = Brackets("(", ")") }
  if extras.has_codes { notation.literals.code = Code { before: "#x" } }
  notation
}

test "a notation with any mix of features keeps the meaning" (seed: u64, extras: Extras) {
  chars = if extras.has_codes { printable + "\n\té" } else { printable + "é" }
  expect_same_for_drawn_rules(seed, chars, made_up(extras), :bnf(extras))
}
