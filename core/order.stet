// Puts rules in the order that a reader meets them.

pub spec fn is_mentioned(rule: Int, mentions: [List<Int>], roots: [Int]) -> Bool {
  roots.has(rule) or any others in mentions { others.has(rule) }
}

// Lists the roots and all that they lead to, each where it's first met, depth first. `mentions` has
// the rules that each rule refers to. It uses a stack of its own, since a chain of rules can be
// long.
pub fn depth_first(mentions: [List<Int>], roots: [Int]) -> List<Int> {
  claim every j in 0..result.size {
    every i in 0..j { result[i] != result[j] }
  }

  claim every root in roots { result.has(root) }
  claim every rule in result { is_mentioned(rule, mentions, roots) }
  claim result.first() == roots.first()
  claim every rule in result {
    0 <= rule < mentions.size and every other in mentions[rule] { result.has(other) }
  }

  var met = Set<Int>(), waiting = roots.reversed()
  while waiting.pop() is some(rule) {
    invariant (met.keys().first() else waiting.last()) == roots.first()
    invariant every done in met { is_mentioned(done, mentions, roots) }
    invariant every next in waiting { is_mentioned(next, mentions, roots) }
    invariant every root in roots { met.has(root) or waiting.has(root) }
    invariant every done in met {
      0 <= done < mentions.size
        and every other in mentions[done] { met.has(other) or waiting.has(other) }
    }

    if met.add(rule) { waiting.append(mentions[rule].reversed()) }
  }

  met.keys()
}

test depth_first {
  [[2, 1], [], [3, 0], [1]], [0]    => [0, 2, 3, 1]
  [[0], [2], [], [1]], [0, 3, 2, 1] => [0, 3, 1, 2]
  [[], []], []                      => []
}
