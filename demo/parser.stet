// Prints a whole Bison file, whose parser accepts one quoted string of UTF-8.
import grammars { CharSet, Grammar, Rule, chars, literal, sequence, zero_or_more }
import grammars/notations

fn bison_file(grammar: Grammar) -> Text {
  rendering = grammar.render(notations.bison_bytes())
  declarations = rendering.tokens.map(token => "%token {token.name}\n").join("")
  zero = rendering.tokens.first_where(token => token.value == '\0')?.name else "YYUNDEF"
  """
    %code \{
      #include <stdio.h>
      int yylex(void);
      void yyerror(const char *message);
    }
    {declarations}%%
    {rendering.text()}%%
    int yylex(void) \{
      int byte = getchar();
      return byte == EOF ? YYEOF : byte == 0 ? {zero} : byte;
    }
    void yyerror(const char *message) \{ fprintf(stderr, "%s\\n", message); }
    int main(void) \{ return yyparse(); }
    """
}

fn main() {
  inside = zero_or_more(chars(CharSet.of(`"`).complement()))
  grammar = Grammar([Rule("string", sequence([literal(`"`), inside, literal(`"`)]))])
  Console.print(bison_file(grammar))
}
