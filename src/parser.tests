// The expression with each operator before its operands, and each leaf as it was written.
fn outline(text: Str, expression: Expression) -> Text {
  match expression.form {
    :unary(operator, operand) => "({operator.symbol} {outline(text, operand)})"
    :binary(operator, left, right) =>
      "({operator.symbol} {outline(text, left)} {outline(text, right)})"
    :gather(gather, parts) => "({gather.name} {parts.map(part => outline(text, part)).join(" ")})"
    :logic(how, parts) => "({how.word} {parts.map(part => outline(text, part)).join(" ")})"
    else => text[expression.span.start..expression.span.end]
  }
}

fn parsed(text: Str) -> Text {
  var parser = Parser { tokens: lexer.tokenize(0, text) }
  expression = parser.expression() catch Problem(problem) { return problem.message }
  outline(text, expression)
}

test "operators bind from `or` to `.length`" {
  expect parsed("a or not b == c and d or e") == "(or a (and (not (== b c)) d) e)"
  expect parsed("(a or b) and 1:1 not in communities") == "(and (or a b) (not in 1:1 communities))"
  expect parsed("1 - 2 - -3 < path.length") == "(< (- (- 1 2) -3) (.length path))"
}

test "sets, ranges and paths" {
  expect parsed(`{AS1..AS2, a,}`) == "(set AS1..AS2 a)"
  expect parsed(`{::/0 length 8..9, ::/1 orlonger}`) == "(set ::/0 length 8..9 ::/1 orlonger)"
  expect parsed("[AS1, path] == []") == "(== (path AS1 path) [])"
  expect parsed("[AS1 AS2]") == "expected `,` or `]`, but found `AS2`"
  expect parsed("AS2..AS1") == "this range runs backward"
  expect parsed("10.0.0.0/8 length {each("7..9", "9..33", "10..9")}")
    == "the lengths have to be in order, and from 8 to 32"
}

test "patterns" {
  expect parsed("/AS1+ !a* | (.)?/")
    == "(choice (sequence (+ AS1) (* (! a))) (sequence (? (choice (sequence .)))))"
  expect parsed("/AS1")
    == "expected an AS number, a set, a name, `.`, `(` or `/`, but found the end of the file"
}

test "deep nesting is refused" {
  expect parsed("1{" + 1".repeat(5000)}") == "this is nested more than 200 levels deep"
  expect parsed("/{each("(", "\{").repeat(5000)}") fails TooDeep {}
}

fn mistakes(texts: [Str]) -> List<Text> {
  _ = parse(texts.map(text => File { name: "", text })) catch e {
    return e.all.map(problem => "{problem.span.file}:{problem.span.line} {problem.message}")
  }

  []
}

test "declarations and statements" {
  text = `
    let a: asn = AS1
    policy p(b: bool, n: number) {
      if b { prepend a, a } else if n > 1 { preference -= n } else { path = [] }
      call q { on accept { communities += 1:1 } on decline {} }
      reject
    }
    `
  found = parse([File { name: "", text }])
  expect found.constants.map(constant => constant.holds) == [:asn]
  [policy] = found.policies else panic("one policy")
  expect policy.parameters.map(parameter => parameter.holds) == [:bool, :number]
  expect policy.body is [:branch([_, _], [:assign(_)]), :call(_), :decide(:reject, _)]
  expect policy.end.line == 6
}

test "the first mistake in each file is reported" {
  expect mistakes(["let", "", "policy p \{\n accept\n", "policy path \{}"]) == [
    "0:1 expected a name that isn't reserved, but found the end of the file",
    "2:2 expected a statement or `}`, but found the end of the file",
    "3:1 expected a name that isn't reserved, but found `path`",
  ]
}

test "statements that make no sense" {
  expect mistakes([`policy p { destination = ::/0 }`])
    == ["0:1 a route's destination can't be changed"]
  expect mistakes([`policy p { path += AS1 }`]) == ["0:1 to add to the path, use `prepend`"]
  expect mistakes([`policy p { call q { on accept {} on accept {} } }`])
    == ["0:1 this call already has `on accept`"]
}

test "deep blocks are refused" {
  expect mistakes(["policy p \{{" if true \{".repeat(5000)}"])
    == ["0:1 this is nested more than 200 levels deep"]
}
