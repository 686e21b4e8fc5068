// Reads rendered text back. It's written from each notation's own definition, and knows nothing of
// the package's descriptions. It refuses whatever the notation doesn't have.
import grammars { CharSet, Count, Expr, Rule, Token }

// What a made-up notation has on top of BNF.
pub data Extras {
  has_groups: Bool = false,
  has_codes: Bool = false,
  has_optional: Bool = false,
  has_star: Bool = false,
  has_plus: Bool = false,
  has_exact_counts: Bool = false,
  has_open_counts: Bool = false,
  has_count_ranges: Bool = false,
  has_lists: Bool = false,
  has_nonempty_lists: Bool = false,
  has_any_case: Bool = false,
  class: Class = :lacking,
}

pub type Class = lacking | one_range | positive | negatable

pub table Standard | defines: Str | choice_mark: Str | has_commas: Bool | end: Str
    | comment: (Str, Str) {
  abnf      | "="   | "/" | false | ""  | (";", "\n")
  abnf_7405 | "="   | "/" | false | ""  | (";", "\n")
  iso       | "="   | "|" | true  | ";" | ("(*", "*)")
  w3c       | "::=" | "|" | false | ""  | ("/*", "*/")
  ixml      | "="   | "|" | true  | "." | ("\{", "}")
  bison     | ":"   | "|" | false | ";" | ("/*", "*/")
}

pub type Dialect = bnf(Extras) | standard(Standard)

fn Dialect.standard_of(self) -> Standard? {
  if self is :standard(standard) { standard } else { none }
}

// What the terminals are. A byte is read as the character with its number, and a token as its
// value.
pub data Lexer { has_bytes: Bool = false, tokens: List<Token> = [] }

pub data Unreadable { why: Text, at: Text }

// A rule, and the names in its body from left to right.
pub data Definition { name: Text, body: Expr, mentions: List<Text> }

// Fails unless each rule that's mentioned is defined, and only once, and each token is used.
pub fn read_definitions(text: Str, dialect: Dialect, lexer: Lexer = Lexer {}) -> List<Definition> {
  var found = List<Definition>(), defined = Set.of(lexer.tokens.map(token => token.name))
  var used_tokens = Set<Text>()
  for definition in definitions(text, dialect) {
    var reader = Reader { rest: definition, dialect, lexer }
    rule = reader.definition()
    if not defined.add(rule.name) {
      fail Unreadable { why: "it's defined twice", at: definition }
    }

    used_tokens.extend(reader.tokens)
    found.push(Definition { name: rule.name, body: rule.body, mentions: reader.mentioned })
  }

  if used_tokens.size != lexer.tokens.size { fail Unreadable { why: "a token is spare", at: text } }
  for name in found.flat_map(each => each.mentions) {
    if not defined.has(name) { fail Unreadable { why: "it isn't defined", at: name } }
  }

  found
}

pub fn read_rules(text: Str, dialect: Dialect, lexer: Lexer = Lexer {}) -> List<Rule> {
  read_definitions(text, dialect, lexer).map(each => Rule(each.name, each.body))
}

// An indented line continues the one above, and so does any line after one that starts a comment.
fn definitions(text: Str, dialect: Dialect) -> List<Text> {
  var found = List<Text>(), is_after_comment = false
  for line in text.split_inclusive('\n') {
    if is_after_comment or line.starts_with(" ") {
      found[found.size - 1].add(line)
    } else {
      found.push(line)
    }

    is_after_comment = dialect.standard_of() is some(known) and line.starts_with(known.comment.0)
  }

  found
}

type Reader {
  rest: Str,
  dialect: Dialect,
  lexer: read Lexer,
  mentioned: List<Text> = [],
  tokens: List<Text> = [],
}

fn Reader.definition(edit self) -> Rule {
  name = @name()
  @demand(@dialect.standard_of()?.defines else "::=")
  body = @choice()
  @demand(@dialect.standard_of()?.end else "")
  @insist(@is_at_end(), "the rule should end")
  Rule(name, body)
}

fn Reader.choice(edit self) -> Expr {
  var alternatives: List<Expr> = [@sequence()]
  while @eat(@dialect.standard_of()?.choice_mark else "|") { alternatives.push(@sequence()) }
  :choice(alternatives)
}

fn Reader.sequence(edit self) -> Expr {
  var parts: List<Expr> = [@term()]
  while @has_another_term() { parts.push(@term()) }
  :sequence(parts)
}

fn Reader.has_another_term(edit self) -> Bool {
  if @dialect.standard_of()?.has_commas else false { @eat(",") } else { not @is_at_closer() }
}

fn Reader.is_at_closer(edit self) -> Bool { @is_at_end() or "|/)]};".has(@rest[0]) }

fn Reader.term(edit self) -> Expr {
  match copy @dialect {
    :bnf(extras) => @bnf_term(extras)
    :standard(:abnf | :abnf_7405) => @abnf_repetition()
    :standard(:iso) => @iso_factor()
    :standard(:w3c) => @with_suffix(@w3c_primary())
    :standard(:ixml) => @ixml_term()
    :standard(:bison) => @bison_symbol()
  }
}

// ISO 14977, section 4.
fn Reader.iso_factor(edit self) -> Expr {
  @skip_space()
  times = @run_of(c => c.is_digit()).to_int() else return @iso_primary()
  @demand("*")
  :repeat(@iso_primary(), Count.exactly(times))
}

fn Reader.iso_primary(edit self) -> Expr {
  if @is_at_closer() { return :sequence([]) }
  if @eat("(") { return @choice_up_to(")") }
  if @eat("[") { return :repeat(@choice_up_to("]"), Count.at_most(1)) }
  if @eat("\{") { return :repeat(@choice_up_to("}"), Count.at_least(0)) }
  if @quoted() is some(text) {
    @insist(not text.is_empty() and text.is_ascii(), "it should be some ASCII")
    return :literal(text)
  }

  if not @eat("? U+") { return @mention() }
  first = @hex_char()
  last = if @eat_here("..U+") { @hex_char() } else { first }
  @demand("?")
  :chars(CharSet.range(first, last))
}

// XML 1.0, section 6.
fn Reader.w3c_primary(edit self) -> Expr {
  if @eat("(") { return @choice_up_to(")") }
  if @eat("[") { return :chars(@bare_class(:negatable)) }
  if @eat("#x") { return :literal("{@hex_char()}") }
  if @quoted() is some(text) { :literal(text) } else { @mention() }
}

// Invisible XML 1.0, "Complete Grammar".
fn Reader.ixml_term(edit self) -> Expr {
  item = @ixml_factor()
  if @eat("**") { return :separated(item, @ixml_factor(), Count.at_least(0)) }
  if @eat("++") { :separated(item, @ixml_factor(), Count.at_least(1)) } else { @with_suffix(item) }
}

fn Reader.ixml_factor(edit self) -> Expr {
  if @eat("()") { return :sequence([]) }
  if @eat("(") { return @choice_up_to(")") }
  if @eat("[") { return :chars(@ixml_set()) }
  if @eat("~[") { return :chars(@ixml_set().complement()) }
  if @ixml_text() is some(text) { :literal(text) } else { @mention() }
}

fn Reader.ixml_set(edit self) -> CharSet {
  var set = CharSet.empty()
  loop {
    first = @ixml_char()
    set = set.union(CharSet.range(first, if @eat("-") { @ixml_char() } else { first }))
    if @eat("]") { return set }
    @demand(";")
  }
}

fn Reader.ixml_char(edit self) -> Char {
  [c] = (@ixml_text() else "").char_list() else fail @error("one character should be next")
  c
}

fn Reader.ixml_text(edit self) -> Text? {
  if @eat("#") {
    c = @hex_char()
    @insist((Int(c) & 0xfffe) != 0xfffe and c is not '\u{fdd0}'..='\u{fdef}', "it's a noncharacter")
    return "{c}"
  }

  quote = try @rest.get(0)
  var text = try @quoted()
  while @eat_here("{Char(quote)}") { text.add("{Char(quote)}{@text_up_to(quote)}") }
  @insist(not text.is_empty(), "a string can't be empty")
  text
}

// The Bison manual, "Symbols, Terminal and Nonterminal".
fn Reader.bison_symbol(edit self) -> Expr {
  if @eat("%empty") { return :sequence([]) }
  if not @eat("'") { return @mention() }
  c = if @eat_here(`\x`) { @hex_char() } else { @c_char() }
  @insist(c < '\u{80}' or @lexer.has_bytes, "it should be ASCII")
  @insist(c != '\0' and @eat_here("'"), "it should be one character, and not zero")
  :literal("{c}")
}

fn Reader.c_char(edit self) -> Char {
  for (escape, c) in [(`\n`, "\n"), (`\r`, "\r"), (`\t`, "\t"), (`\'`, "'"), (`\\`, `\`)] {
    if @eat_here(escape) { return Char(c[0]) }
  }

  c = @rest.next_char() else fail @error("a character should be next")
  @insist(' ' <= c <= '~' and c is not '\\' | '\'', "it should be escaped")
  c
}

fn Reader.with_suffix(edit self, take item: Expr) -> Expr {
  if @eat("?") { return :repeat(item, Count.at_most(1)) }
  if @eat("*") { return :repeat(item, Count.at_least(0)) }
  if @eat("+") { :repeat(item, Count.at_least(1)) } else { item }
}

// RFC 5234, section 4.
fn Reader.abnf_repetition(edit self) -> Expr {
  @skip_space()
  min = @run_of(c => c.is_digit()).to_int()
  count = if @eat_here("*") {
    Count { min: min else 0, max: @run_of(c => c.is_digit()).to_int() }
  } else {
    Count.exactly(min else 1)
  }

  :repeat(@abnf_element(), count)
}

fn Reader.abnf_element(edit self) -> Expr {
  if @eat_here("(") { return @choice_up_to(")") }
  if @eat_here("[") { return :repeat(@choice_up_to("]"), Count.at_most(1)) }
  if @eat_here(`"`) { return :any_case(@ascii_up_to('"')) }
  if @dialect == :standard(:abnf_7405) and @eat_here(`%s"`) { return :literal(@ascii_up_to('"')) }
  if not @eat_here("%x") { return @mention() }
  var codes: List<Char> = [@hex_char()]
  if @eat_here("-") { return :chars(CharSet.range(codes[0], @hex_char())) }
  while @eat_here(".") { codes.push(@hex_char()) }
  :literal(Text.from_chars(codes))
}

fn Reader.bnf_term(edit self, extras: Extras) -> Expr {
  if extras.has_count_ranges and @eat("!") {
    min = @number()
    @demand("-")
    max = @number()
    return :repeat(@bnf_atom(extras), Count.between(min, max))
  }

  if extras.has_lists and @eat("list(") {
    separator = @bnf_atom(extras)
    @demand(",")
    listed = @bnf_atom(extras)
    @demand(")")
    return :separated(listed, separator, Count.at_least(0))
  }

  item = @bnf_atom(extras)
  if extras.has_nonempty_lists and @eat("%") {
    return :separated(item, @bnf_atom(extras), Count.at_least(1))
  }

  if extras.has_optional and @eat("?") { return :repeat(item, Count.at_most(1)) }
  if extras.has_plus and @eat("+") { return :repeat(item, Count.at_least(1)) }
  if extras.has_exact_counts and @eat("=") { return :repeat(item, Count.exactly(@number())) }
  if extras.has_open_counts and @eat(">=") { return :repeat(item, Count.at_least(@number())) }
  item
}

fn Reader.bnf_atom(edit self, extras: Extras) -> Expr {
  if extras.has_groups and @eat("(") { return @choice_up_to(")") }
  if extras.has_star and @eat("\{") { return :repeat(@choice_up_to("}"), Count.at_least(0)) }
  if extras.has_codes and @eat("#x") { return :literal("{@hex_char()}") }
  if extras.has_any_case and @eat(`i"`) { return :any_case(@text_up_to('"')) }
  if extras.class != :lacking and @eat("[") { return :chars(@bare_class(extras.class)) }
  if @quoted() is some(text) { :literal(text) } else { @mention() }
}

fn Reader.quoted(edit self) -> Text? {
  if @eat(`"`) { @text_up_to('"') } else if @eat("'") { @text_up_to('\'') } else { none }
}

// The rest of a class like `[^a-z#xA]`.
fn Reader.bare_class(edit self, class: Class) -> CharSet {
  is_negated = @eat_here("^")
  var set = CharSet.empty(), members = 0
  while not @eat_here("]") {
    first = @bare_char()
    last = if @eat_here("-") { @bare_char() } else { first }
    set = set.union(CharSet.range(first, last))
    members += 1
  }

  @insist(members == 1 or (members > 1 and class != :one_range), "it has the wrong size")
  @insist(class == :negatable or not is_negated, "it can't be negated")
  if is_negated { set.complement() } else { set }
}

fn Reader.bare_char(edit self) -> Char {
  if @eat_here("#x") { return @hex_char() }
  c = @rest.next_char() else fail @error("the class should close")
  @insist(' ' < c <= '~' and c is not '-' | '^' | '[' | ']', "it should be a code")
  c
}

// RFC 5234, appendix B.1.
pub const abnf_core_rules: List<Text> = [
  "alpha", "bit", "char", "cr", "crlf", "ctl", "digit", "dquote", "hexdig", "htab", "lf", "lwsp",
  "octet", "sp", "vchar", "wsp",
]

// Returns a name as the notation compares it.
fn Reader.name(edit self) -> Text {
  standard = @dialect.standard_of() else {
    @demand("<")
    name = @word("-")
    @demand(">")
    return name
  }

  @skip_space()
  match standard {
    :abnf | :abnf_7405 => @unreserved(@word("-").lower_ascii(), abnf_core_rules)
    :iso => @word(" ").replace(" ", "")
    :w3c => @word("_")
    :ixml => @word("-_")
    :bison => @unreserved(@word("_"), ["error"])
  }
}

fn Reader.word(edit self, marks: Str) -> Text {
  word = @run_of(c => c.is_letter() or c.is_digit() or marks.has(c))
  @insist(not word.is_empty() and word[0].is_letter(), "a name should start with a letter")
  word
}

fn Reader.unreserved(self, take name: Text, reserved: [Text]) -> Text {
  @insist(not reserved.has(name), "the name is the notation's own")
  name
}

fn Reader.mention(edit self) -> Expr {
  name = @name()
  if @lexer.tokens.first_where(token => token.name == name) is some(token) {
    @tokens.push(name)
    return :literal("{token.value}")
  }

  @mentioned.push(name)
  :rule(name)
}

fn Reader.choice_up_to(edit self, close: Str) -> Expr {
  inside = @choice()
  @demand(close)
  inside
}

fn Reader.text_up_to(edit self, close: u8) -> Text {
  text = @run_of(c => c != close)
  @insist(@eat_here("{Char(close)}"), "the quote should close")
  @insist(text.is_ascii() or not @lexer.has_bytes, "a quote of bytes can only hold ASCII")
  @insist(not text.has_controls(), "a quote can't hold a control character")
  @insist(not text.contains("\u{2028}") and not text.contains("\u{2029}"), "it's a line break")
  text
}

fn Reader.number(edit self) -> Int {
  @run_of(c => c.is_digit()).to_int() else fail @error("a number should be next")
}

fn Reader.ascii_up_to(edit self, close: u8) -> Text {
  text = @text_up_to(close)
  @insist(text.is_ascii(), "it should be ASCII")
  text
}

fn Reader.hex_char(edit self) -> Char {
  code = @run_of(c => c.to_digit(16) is not none).parse_digits(16) else fail @error("no number")
  @insist(code <= 0xff or not @lexer.has_bytes, "it isn't a byte")
  Char.of(u32(code)) else fail @error("it isn't a character")
}

fn Reader.run_of(edit self, matches: fn(u8) -> Bool) -> Text {
  size = @rest.bytes.find_where(c => not matches(c)) else @rest.size
  run: Text = @rest[..size]
  @rest = @rest[size..]
  run
}

fn Reader.skip_space(edit self) {
  @rest = @rest.trim_start()
  standard = @dialect.standard_of() else return
  (open, close) = standard.comment
  while @rest.starts_with(open) {
    rest = after_comment(@rest, open, close, can_nest: standard is :iso | :ixml)
    after = rest else fail @error("the comment should close")
    inside = @rest[open.size..@rest.size - after.size - close.size]
    @insist(allows_in_comment(standard, inside), "the standard doesn't allow this comment")
    @rest = after.trim_start()
  }
}

// RFC 5234, section 4, and ISO 14977, section 6. It's for one line, without its brackets.
fn allows_in_comment(standard: Standard, inside: Str) -> Bool {
  is_printable = inside.bytes.all(c => c is ' '..='~')
  match standard {
    :abnf | :abnf_7405 => is_printable
    :iso => is_printable and is_iso_symbols(inside)
    :w3c | :ixml | :bison => true
  }
}

// A quote has to start a terminal string, which isn't empty, and a `?` a special sequence.
fn is_iso_symbols(text: Str) -> Bool {
  var rest = text
  while rest.find_in(ascii_set(`'"?`)) is some(at) {
    (between, after) = rest[at + 1..].cut_text(rest[at..at + 1])
    if between.is_empty() and rest[at] != '?' { return false }
    rest = after else return false
  }

  true
}

// What's left after the comment that a text starts with, or none if there isn't a whole one.
pub fn after_comment(text: Str, open: Str, close: Str, can_nest: Bool) -> Str? {
  from text

  var rest = try text.strip_prefix(open), depth = 1
  while depth > 0 {
    if rest.strip_prefix(close) is some(after) {
      rest = after
      depth -= 1
    } else if can_nest and rest.strip_prefix(open) is some(inside) {
      rest = inside
      depth += 1
    } else {
      _ = try rest.next_char()
    }
  }

  rest
}

fn Reader.is_at_end(edit self) -> Bool {
  @skip_space()
  @rest.is_empty()
}

fn Reader.eat(edit self, word: Str) -> Bool {
  @skip_space()
  @eat_here(word)
}

fn Reader.eat_here(edit self, word: Str) -> Bool {
  @rest = @rest.strip_prefix(word) else return false
  true
}

fn Reader.demand(edit self, word: Str) { @insist(@eat(word), "{word} should be next") }

fn Reader.insist(self, holds: Bool, why: Str) {
  if not holds { fail @error(why) }
}

fn Reader.error(self, why: Str) -> Unreadable { Unreadable { why, at: @rest } }

test "the reader refuses what a notation lacks, and names that aren't defined once" {
  text = each(`<a> ::= ("x")`, `<a> ::= <b>`, "<a> ::= ''\n<a> ::= ''")
  expect read_rules(text, :bnf(Extras {})) fails Unreadable { .. }
}
