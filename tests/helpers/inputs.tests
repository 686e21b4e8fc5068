// Grammars, notes, sets and counts for tests to try.
import grammars { CharSet, Count, Expr, Rule }
import random

// Characters that some notation gives a meaning to.
pub const printable = "\"'\\ -]^#x0F,"

// Names that clash with each other, with a notation's own or with likely helpers.
pub const awkward_names: List<Text> = [
  "a", "A", "a b", "ab", "a-b", "a_b", "a star", "a-group", "a_char", "a opt", "nothing", "digit",
  "error", "", "1", "a 2", "é",
]

// Draws grammars whose literals are from one small alphabet.
pub type Dice {
  pub rng: random.Rng,
  pub readonly alphabet: List<Char>,
  names: List<Text>,
  can_negate: Bool,
}

pub fn Dice.new(seed: u64, chars: Str, can_negate: Bool) -> Dice {
  var rng = random.new(seed), names = copy awkward_names, others = chars.char_list()
  rng.shuffle(edit names)
  rng.shuffle(edit others)
  names.truncate(1 + rng.below(4))
  Dice { rng, alphabet: ['a', 'A', others[0], others[1]], names, can_negate }
}

pub fn Dice.rules(edit self) -> List<Rule> { (copy @names).map(name => Rule(name, @expr(3))) }

fn Dice.expr(edit self, depth: Int) -> Expr {
  if depth == 0 { return @leaf() }
  match @rng.below(8) {
    0 | 1 => :sequence(@parts(depth - 1))
    2 | 3 => :choice(@parts(depth - 1))
    4 | 5 => :repeat(@expr(depth - 1), @count())
    6 => :separated(@expr(depth - 1), @expr(depth - 1), @count())
    else => @leaf()
  }
}

fn Dice.count(edit self) -> Count {
  min = [0, 0, 0, 0, 1, 1, 2, 3][@rng.below(8)]
  if @rng.below(3) == 0 { return Count.at_least(min) }
  Count.between(min, min + [0, 1, 1, 1, 2, 3, 9][@rng.below(7)])
}

fn Dice.parts(edit self, depth: Int) -> List<Expr> {
  List.filled_by([0, 1, 2, 2, 2, 2, 2, 3][@rng.below(8)], _ => @expr(depth))
}

fn Dice.leaf(edit self) -> Expr {
  match @rng.below(6) {
    0 | 1 => :rule(@names[@rng.below(@names.size)])
    2 => :any_case(@text())
    3 => :chars(@set())
    else => :literal(@text())
  }
}

// It's only negated if the notation has a short way to write most of Unicode.
fn Dice.set(edit self) -> CharSet {
  (a, b) = (@char(), @char())
  var set = CharSet.of(@text())
  if @rng.below(2) == 0 and ' ' <= min(a, b) and max(a, b) <= '~' {
    set = set.union(CharSet.range(min(a, b), max(a, b)))
  }

  if @can_negate and @rng.below(3) == 0 { set.complement() } else { set }
}

fn Dice.text(edit self) -> Text {
  Text.from_chars(List.filled_by([0, 1, 1, 1, 1, 2, 2, 3][@rng.below(8)], _ => @char()))
}

fn Dice.char(edit self) -> Char { @alphabet[@rng.below(@alphabet.size)] }

// Brackets that open or close some notation's comment, line breaks, what a standard keeps out of a
// comment, and rules to smuggle in.
const awkward_words: List<Text> = [
  "/*",
  "*/",
  "(*",
  "*)",
  "\{",
  "}",
  ";",
  "*",
  "/",
  "(",
  ")",
  " ",
  "\n",
  "\r",
  "\0",
  "é",
  "'",
  "\"",
  "?",
  "’",
  "z = z",
]

pub fn Dice.note(edit self) -> Text {
  List.filled_by(@rng.below(12), _ => awkward_words[@rng.below(awkward_words.size)][..]).join("")
}

pub fn drawn_text(edit rng: random.Rng, alphabet: Str, size: Int) -> Text {
  members = alphabet.char_list()
  Text.from_chars(List.filled_by(size, _ => members[rng.below(members.size)]))
}

// It's a little before a multiple of 64, 4,096 or 262,144, and may run well past it.
pub data Stretch { power: Power, multiple: u8, before: u8, length: u16 }

pub type Power = Int where 1 <= it <= 3

fn Stretch.set(self) -> CharSet {
  first = (Int(@multiple) * 64.pow(@power) - @before).floor_mod(0x110000)
  ends = [first, min(first + @length % 5000, 0x10ffff)].map(n => Char.of(u32(n)) else '\u{e000}')
  CharSet.range(ends[0], ends[1])
}

pub fn Stretch.union(self, others: [Stretch]) -> CharSet {
  var set = @set()
  for other in others.first_items(4) { set = set.union(other.set()) }
  set
}

// Every count whose ends are no higher than this, including those that have no upper end.
pub fn counts_up_to(most: Int) -> List<Count> {
  var counts = List<Count>()
  for min in 0..=most {
    counts.push(Count.at_least(min))
    for max in min..=most { counts.push(Count.between(min, max)) }
  }

  counts
}
