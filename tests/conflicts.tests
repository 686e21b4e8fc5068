// A set over bytes mustn't give Bison a conflict. These tests check that the rules are SLR(1),
// which is stricter than the LALR(1) that Bison needs.
import grammars {
  CharSet, Count, Expr, Grammar, Rule, chars, choice, literal, optional, repeat, sequence,
}
import grammars/notations
import ./helpers/inputs { Stretch, counts_up_to }
import ./helpers/rendered { read_back_bytes }

type Symbol = terminal(Text) | rule(Text) | end

data Production { name: Text, symbols: List<Symbol> }

// A production's position, and how many of its symbols have been read.
type Item = (Int, Int)

// The first production is for the whole input.
data Parser { productions: List<Production> }

fn Parser.new(rules: [Rule]) -> Parser {
  var productions: List<Production> = [
    Production { name: "", symbols: [:rule(rules[0].name), :end] },
  ]
  for rule in rules {
    :choice(alternatives) = rule.body else panic("the reader makes each body a choice")
    for each in alternatives {
      productions.push(Production { name: rule.name, symbols: flat(each) })
    }
  }

  Parser { productions }
}

fn flat(expr: Expr) -> List<Symbol> {
  match expr {
    :literal(text) => [:terminal(text)]
    :rule(name) => [:rule(name)]
    :sequence(parts) => parts.flat_map(part => flat(part))
    else => panic("Bison has nothing else")
  }
}

// For each rule, what its strings can start with, what can follow it, and whether it can be empty.
data Facts { first: Set<Symbol> = Set(), follow: Set<Symbol> = Set(), can_be_empty: Bool = false }

fn Parser.facts(self) -> Map<Text, Facts> {
  var facts = Map.of(@productions, each => (copy each.name, Facts {}))
  loop {
    before = copy facts
    for each in @productions {
      (first, can_be_empty) = start_of(each.symbols, facts)
      facts[each.name].first.add_all(first)
      if can_be_empty { facts[each.name].can_be_empty = true }
      for at, symbol in each.symbols {
        :rule(name) = symbol else continue
        (next, can_be_last) = start_of(each.symbols[at + 1..], facts)
        facts[name].follow.add_all(next)
        if can_be_last { facts[name].follow.add_all(before[each.name].follow) }
      }
    }

    if facts == before { return facts }
  }
}

fn start_of(symbols: [Symbol], facts: Map<Text, Facts>) -> (Set<Symbol>, Bool) {
  var first = Set<Symbol>()
  for symbol in symbols {
    :rule(name) = symbol else {
      first.add(symbol)
      return (first, false)
    }

    first.add_all(facts[name].first)
    if not facts[name].can_be_empty { return (first, false) }
  }

  (first, true)
}

fn Parser.closure(self, kernel: [Item]) -> List<Item> {
  var items = copy kernel, opened = Set<Text>(), done = 0
  while items.get(done) is some((production, read)) {
    done += 1
    if @productions[production].symbols.get(read) is some(:rule(name)) and opened.add(name) {
      for at, each in @productions {
        if each.name == name { items.push((at, 0)) }
      }
    }
  }

  items
}

fn Parser.has_conflict(self) -> Bool {
  facts = @facts()
  var seen = Set<List<Item>>(), waiting: List<List<Item>> = [[(0, 0)]]
  while waiting.pop() is some(kernel) {
    if not seen.add(kernel) { continue }
    var shifts = Map<Symbol, List<Item>>(), reductions = List<Symbol>()
    for (production, read) in @closure(kernel) {
      if @productions[production].symbols.get(read) is some(next) {
        shifts.get_or_insert(next, []).push((production, read + 1))
      } else {
        reductions.append(facts[@productions[production].name].follow.keys())
      }
    }

    if Set.of(reductions).size < reductions.size { return true }
    if reductions.any(next => shifts.has(next)) { return true }
    waiting.append(shifts.map((_, items) => items.sorted()))
  }

  false
}

fn has_conflict(body: Expr) -> Bool {
  rendering = Grammar([Rule("a", body)]).render(notations.bison_bytes())
  Parser(read_back_bytes(rendering, :bison)).has_conflict()
}

test "the check finds both kinds of conflict" {
  (one, other) = (chars(CharSet.of("01")), chars(CharSet.of("12")))
  expect has_conflict(choice([sequence([one, literal(";")]), sequence([other, literal(";")])]))
  expect has_conflict(choice([sequence([one, literal(";")]), literal("1;;")]))
}

test "two characters that share a first byte can conflict, as the README warns" {
  body = sequence([optional(literal("à")), literal("é")])
  expect Grammar([Rule("a", body)]).render(notations.bison_bytes()).text().lines()
    == [`a     : a_opt '\xC3' '\xA9' ;`, `a_opt : %empty | '\xC3' '\xA0' ;  /* for a */`]
  expect has_conflict(body)
}

test "anything but a quote has no conflict, however often it's repeated" {
  set = chars(CharSet.of(`"`).complement())
  for count in counts_up_to(3) + [Count.between(9, 20), Count.at_least(100)] {
    expect not has_conflict(repeat(set, count))
  }
}

test "no set has a conflict, alone or repeated" (
  first: Stretch,
  others: [Stretch],
  is_negated: Bool,
  at: u8,
) {
  members = first.union(others)
  set = if is_negated { members.complement() } else { members }
  counts = [Count.exactly(1), Count.at_least(0), Count.at_least(1), Count.between(2, 11)]
  expect not has_conflict(repeat(chars(set), counts[at % 4]))
}
