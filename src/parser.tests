// The expression with each operator before its operands, and each leaf as it was written.
fn outline(text: Str, expression: Expression) -> Text {
  match expression.form {
    :unary(operator, operand) => "({operator.symbol} {outline(text, operand)})"
    :binary(operator, left, right) =>
      "({operator.symbol} {outline(text, left)} {outline(text, right)})"
    :gather(gather, parts) => "({gather.name} {parts.map(part => outline(text, part)).join(" ")})"
    :logic(how, parts) => "({how.word} {parts.map(part => outline(text, part)).join(" ")})"
    else => text[expression.span.start..expression.span.end]
  }
}

fn parsed(text: Str) -> Text {
  var parser = Parser { tokens: lexer.tokenize(0, text) }
  expression = parser.expression() catch Problem(problem) { return problem.message }
  outline(text, expression)
}

test "operators bind from `or` to `.length`" {
  expect parsed("a or not b == c and d or e") == "(or a (and (not (== b c)) d) e)"
  expect parsed("(a or b) and 1:1 not in communities") == "(and (or a b) (not in 1:1 communities))"
  expect parsed("1 - 2 - -3 < path.length") == "(< (- (- 1 2) -3) (.length path))"
}

test "sets, ranges and paths" {
  expect parsed(`{AS1..AS2, a,}`) == "(set AS1..AS2 a)"
  expect parsed(`{::/0 length 8..9, ::/1 orlonger}`) == "(set ::/0 length 8..9 ::/1 orlonger)"
  expect parsed("[AS1, path] == []") == "(== (path AS1 path) [])"
  expect parsed("[AS1 AS2]") == "expected `,` or `]`, but found `AS2`"
  expect parsed("AS2..AS1") == "this range runs backward"
  expect parsed("10.0.0.0/8 length {each("7..9", "9..33", "10..9")}")
    == "the lengths have to be in order, and from 8 to 32"
}

test "patterns" {
  expect parsed("/AS1+ !a* | (.)?/")
    == "(choice (sequence (+ AS1) (* (! a))) (sequence (? (choice (sequence .)))))"
  expect parsed("/AS1")
    == "expected an AS number, a set, a name, `.`, `(` or `/`, but found the end of the file"
}

test "deep nesting is refused" {
  expect parsed("1{" + 1".repeat(5000)}") == "this is nested more than 200 levels deep"
  expect parsed("/{each("(", "\{").repeat(5000)}") fails TooDeep {}
}
