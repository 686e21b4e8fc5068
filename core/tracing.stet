// Finds which of the author's rules need each helper, directly or through other helpers.

import ./order
import ./rewriting { Draft }
import ./terms

// A helper's position in the draft, and those of the author's rules that need it.
pub data Need { helper: Int, users: List<Int> }

spec fn is_needed(helper: Int, needs: [Need]) -> Bool {
  any need in needs { need.helper == helper }
}

// Returns the helpers in the order that they're first needed.
pub fn needs_of(draft: Draft, author_count: Int) -> List<Need> {
  proved require 0 <= author_count <= draft.bodies.size and draft.has_all_mentions()
  claim every j in 0..result.size {
    every i in 0..j { result[i].helper != result[j].helper }
  }

  claim every need in result { author_count <= need.helper < draft.bodies.size }
  claim every need in result { need.users.size > 0 and 0 <= need.users[0] < author_count }
  claim every user in 0..draft.bodies.size {
    every rule in author_count..draft.bodies.size {
      if terms.refers_to(draft.bodies[user], rule)
          and (user < author_count or is_needed(user, result)) {
        is_needed(rule, result)
      }
    }
  }

  mentions = draft.bodies.map(body => terms.mentions(body).filter(rule => rule >= author_count))
  prove every at, body in draft.bodies {
    every rule: Int {
      mentions[at].has(rule) == (rule >= author_count and terms.refers_to(body, rule))
    }
  }

  var users_by_helper = Map<Int, List<Int>>()
  for user in 0..author_count {
    invariant every helper, users in users_by_helper {
      author_count <= helper < mentions.size and users.size > 0 and 0 <= users[0] < author_count
    }

    invariant every at in 0..mentions.size {
      if at < user or users_by_helper.has(at) {
        every other in mentions[at] { users_by_helper.has(other) }
      }
    }

    add_user(edit users_by_helper, user, order.depth_first(mentions, mentions[user]))
  }

  users_by_helper.map((helper, users) => Need { helper, users })
}

fn add_user(edit users_by_helper: Map<Int, List<Int>>, user: Int, helpers: [Int]) {
  proved require every _, users in users_by_helper { users.size > 0 }
  claim every helper: Int {
    users_by_helper.has(helper) == ((old users_by_helper).has(helper) or helpers.has(helper))
  }

  claim every helper, users in users_by_helper {
    users.first() == ((old users_by_helper).get(helper)?.first() else user)
  }

  for helper in helpers { users_by_helper.get_or_insert(helper, []).push(user) }
}
