// Spells an outline as text, and lists the tokens that it uses.

import ../notations { Notation }
import ./layout
import ./notes
import ./outlines { Outline }
import ./rendering { Rendering, Token, WrittenRule }
import ./terms

pub fn write(outline: Outline, notation: Notation, width: Int) -> Rendering {
  proved require outline.defines_each_mention_once()
  claim result.rules.size == outline.entries.size
  claim every at, entry in outline.entries {
    result.rules[at].name == entry.name and result.rules[at].origin == entry.origin
  }

  claim every at, entry in outline.entries {
    result.rules[at].text.starts_with(notes.written(entry.note, notation, width))
  }

  claim outline.has_just(result.tokens, notation)

  // Each rule is written with its own body.
  claim before layout.Page.definition(_, rule, body, _) { outline.bodies.get(rule) == body }

  // Wherever a body refers to a rule, the page has the name that the rule is defined by.
  claim before layout.Page.definition(page, own, body, _) {
    every rule: Int {
      if rule == own or terms.refers_to(body, rule) {
        any entry in outline.entries {
          entry.rule == rule and page.has_name(rule, entry.name, notation.names)
        }
      }
    }
  }

  page = layout.Page.new(
    Map.of(outline.entries, entry => (entry.rule, copy entry.name)),
    notation,
    width,
  )
  written = outline.entries.map(entry => WrittenRule {
    name: entry.name,
    origin: entry.origin,
    text: notes.written(entry.note, notation, width)
      + page.definition(entry.rule, outline.bodies[entry.rule], entry.users),
  })

  Rendering { rules: written, tokens: tokens_of(outline, notation) }
}

fn tokens_of(outline: Outline, notation: Notation) -> List<Token> {
  claim outline.has_just(result, notation)

  var used = Set<Char>()
  for at, entry in outline.entries {
    invariant every c: Char {
      used.has(c) == any i in 0..at {
        outline.bodies.get(outline.entries[i].rule) is some(body) and terms.uses_token(body, c)
      }
    }

    terms.add_tokens(outline.bodies[entry.rule], edit used)
  }

  used.keys().sorted_by(c => Int(c)).map(c => Token { name: notation.tokens[c], value: c })
}
