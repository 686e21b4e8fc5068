// Writes rules as lines of text, with their bodies in one column.

import unicode
import ../notations { NameStyle, Notation }
import ./spelling { Speller }
import ./terms { Choice }

// How many rules a helper's comment names.
const most_named = 3

pub type Page {
  speller: Speller,
  name_width: Int,
  // It's none if a rule has to stay on one line.
  width: Int?,
}

pub spec fn Page.has_name(self, rule: Int, name: Str, style: NameStyle) -> Bool {
  @speller.names.get(rule) is some(written) and written == style.open + name + style.close
}

pub fn Page.new(names: Map<Int, Text>, notation: Notation, width: Int) -> Page {
  claim every rule, name in names { result.has_name(rule, name, notation.names) }

  style = notation.names
  var written_names = Map<Int, Text>(), name_width = 0
  for rule, name in names {
    written = "{style.open}{name}{style.close}"
    name_width = max(name_width, unicode.display_width(written))
    written_names[rule] = written
  }

  Page {
    speller: Speller(notation, written_names),
    name_width,
    width: if notation.can_wrap { width } else { none },
  }
}

// Writes a rule. If it's a helper, `users` has the author's rules that need it.
pub fn Page.definition(self, rule: Int, body: Choice, users: [Int]) -> Text {
  alternatives = List.filled_by(body.size, at => {
    ending = if at == body.size - 1 { @speller.notation.terminator[..] } else { "" }
    @speller.words(body[at], ending)
  })

  head = "{unicode.pad_end(@speller.names[rule], @name_width)} {@speller.notation.defines}"
  var lines = @laid_out(head, alternatives)
  if @comment(users) is some(comment) { lines.add_wrapped(comment, gap: 2) }
  lines.text + "\n"
}

// If a rule doesn't fit on a line, each alternative starts one, unless they're all single words.
fn Page.laid_out(self, head: Str, alternatives: [List<Text>]) -> Lines {
  mark = @speller.notation.choice_mark
  margin = unicode.display_width(head)
  var lines = Lines { text: head, column: margin, margin, width: @width }
  size = alternatives.sum(words => words.sum(word => 1 + unicode.display_width(word)))
    + (alternatives.size - 1) * (1 + unicode.display_width(mark))
  is_stacked = not lines.has_room(size) and alternatives.any(words => words.size > 1)
  for at, words in alternatives {
    if at > 0 {
      if is_stacked or not lines.has_room(unicode.display_width(" {mark} {words[0]}")) {
        lines.break_with(mark)
      } else {
        lines.add(mark)
      }
    }

    lines.add(words[0])
    for word in words[1..] { lines.add_wrapped(word) }
  }

  lines
}

// It has the adapted names, as the reader will see them elsewhere in the text.
fn Page.comment(self, users: [Int]) -> Text? {
  if users.is_empty() { return none }
  style = try @speller.comments
  named = users.first_items(most_named).map(user => @speller.names[user][..]).join(", ")
  others = if users.size > most_named { " and {users.size - most_named} more" } else { "" }
  style.helper_comment("for {named}{others}")
}

// A definition that's being written. The margin is the width of what comes before its body.
type Lines { text: Text, column: Int, margin: Int, width: Int? }

fn Lines.has_room(self, size: Int) -> Bool {
  width = @width else return true
  @column + size <= width
}

fn Lines.add(edit self, word: Str, gap: Int = 1) {
  if word.is_empty() { return }
  @text.add(" ".repeat(gap) + word)
  @column += gap + unicode.display_width(word)
}

fn Lines.add_wrapped(edit self, word: Str, gap: Int = 1) {
  if @has_room(gap + unicode.display_width(word)) { return @add(word, gap) }
  @break_with("")
  @add(word)
}

// Starts an indented line, with a mark that lines up with the end of the one after the name.
fn Lines.break_with(edit self, mark: Str) {
  start = " " + unicode.pad_start(mark, @margin - 1)
  @text.add("\n{start}")
  @column = unicode.display_width(start)
}
