// Chooses the name that a helper asks for, before it's adapted and made unique.

import ./counts { Count }
import ./expressions { Rule }
import ./rewriting { Helper }

// It's named for the rule that it repeats, or else for the first rule that needs it.
pub fn stem(helper: Helper, first_user: Int, rules: [Rule]) -> Text {
  subject = rules[helper.subject else first_user].name
  match helper.purpose {
    :group => "{subject} group"
    :repeat(count) => "{subject} {count_words(count)}"
    :list(count) => if count.min == 0 { "{subject} opt list" } else { "{subject} list" }
    :chars => "{subject} char"
    :bytes => "{subject} byte"
    :any_case(letter) => "letter {letter}"
    :nothing => "nothing"
  }
}

fn count_words(count: Count) -> Text {
  max = count.max else return if count.min == 0 { "star" } else { "plus" }
  if count.min == max { "times {max}" } else if max == 1 { "opt" } else { "up to {max}" }
}
