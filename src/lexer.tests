fn tokens(source: Str) -> Text {
  var lexer = Lexer(source), found = List<Text>()
  while lexer.token is not :end {
    found.push("{lexer.token.name} {lexer.text()}")
    lexer.advance()
  }

  found.join(", ")
}

expect tokens("") == ""

expect tokens("+-* /^(**);")
  == "plus +, minus -, times *, slash /, caret ^, open (, caret **, close ), semicolon ;"

expect tokens("12 1.5 .5 3. 6e23 1.5E-3")
  == "number 12, number 1.5, number .5, number 3., number 6e23, number 1.5E-3"

expect tokens("2e+x") == "number 2, name e, plus +, name x"
expect tokens("x_1 Δt aβ") == "name x_1, name Δt, name aβ"
expect tokens("# one\n u # two\r\n = v # three") == "label u, name v"

expect tokens("1 +\n x²") fails Mistake {
  line: 2,
  column: 3,
  reason: :notation("unexpected character ² (U+00B2)"),
}

expect tokens("2\u{304}") fails Mistake { column: 2, .. }  // A mark can't start a name.
expect tokens("2 = x") fails Mistake { reason: :notation("only a name can come before ="), .. }
