// Writes rules as lines of text, with their bodies in one column.

import unicode
import ../notations { Notation }
import ./terms { Choice, Token }

pub type Page {
  notation: read Notation,
  // Each rule's name as it's written, by its position.
  names: Map<Int, Text>,
  name_width: Int,
}

pub fn Page.new(names: Map<Int, Text>, notation: Notation) -> Page {
  style = notation.names
  var page = Page { notation, names: Map(), name_width: 0 }
  for rule, name in names {
    written = "{style.open}{name}{style.close}"
    page.name_width = max(page.name_width, unicode.display_width(written))
    page.names[rule] = written
  }

  page
}

pub fn Page.definition(self, rule: Int, body: Choice) -> Text {
  head = "{unicode.pad_end(@names[rule], @name_width)} {@notation.defines}"
  words = @words(terms.choice_tokens(body, @notation), rule)
  "{head} {words.join(" ")}{@notation.terminator}\n"
}

// The runs of text between the spaces.
fn Page.words(self, tokens: [Token], rule: Int) -> List<Text> {
  var words = List<Text>(), word = ""
  for token in tokens {
    match token {
      :word(text) => word.add(text)
      :rule(other) => word.add(@names[other])
      :itself => word.add(@names[rule])
      :space => words.push(replace(edit word, ""))
    }
  }

  words.push(word)
  words
}
