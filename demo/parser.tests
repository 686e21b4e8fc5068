test "the file declares the token for zero, and its lexer returns it" {
  file = bison_file(Grammar([Rule("a", literal("é\0"))]))
  expect file.contains("}\n%token NUL\n%%\na : '\\xC3' '\\xA9' NUL ;\n%%\nint yylex")
  expect file.contains("byte == 0 ? NUL : byte;")
}

test "if the grammar has no zero, the lexer still doesn't take one for the end" {
  file = bison_file(Grammar([Rule("a", literal("x"))]))
  expect not file.contains("NUL") and file.contains("byte == 0 ? YYUNDEF : byte;")
}
