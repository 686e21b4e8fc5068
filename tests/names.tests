// Whatever an author calls a rule, its name has to be one that the notation can read.
import grammars { Count, Expr, Rule }
import ./helpers/comparing { expect_same_in_preset }
import ./helpers/inputs { awkward_names }
import ./helpers/model { World }
import ./helpers/reading { Standard }

test "no rule takes a name that the notation has for its own use, in any case" {
  standard = each(Standard.all)
  world = World { alphabet: ['0'], max_size: 4 }
  for word in reading.abnf_core_rules + ["error"] {
    for name in ["{word}!", word, word.upper_ascii(), word[..1].upper_ascii() + word[1..]] {
      rules = [Rule("a", :sequence([:rule(name), :rule(name)])), Rule(name, :literal("0"))]
      expect_same_in_preset(rules, world, standard)
    }
  }
}

test "any names can be read in each standard notation, at any width" (
  names: Set<Text>,
  width: Int,
) {
  all = names.keys() + awkward_names.filter(name => not names.has(name))

  // Each rule has its own literal, and refers to the next.
  rules = List.filled_by(all.size, at => {
    next = Expr.repeat(:rule(all[(at + 1) % all.size]), Count.at_most(1))
    Rule(all[at], :sequence([:literal(at.to_radix(2, 0)), next]))
  })

  for standard in Standard.all {
    expect_same_in_preset(rules, World { alphabet: ['0', '1'], max_size: 12 }, standard, width)
  }
}
