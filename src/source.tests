fn one_file(text: Str) -> Sources { Sources { files: [File { name: "a", text }.indexed()] } }

fn quote_all(text: Str) -> Text {
  one_file(text).quote(Span { file: 0, line: 1, start: 0, end: text.size })
}

test "a quote is one short line without comments" {
  expect quote_all("a and  # why\r\n\t b") == "a and b"
  expect quote_all("AS1, ".repeat(1000)) == "{"AS1, ".repeat(20)}..."
  expect quote_all("AS1,".repeat(1000)) == "{"AS1,".repeat(25)}..."
  expect quote_all("AS1,\n".repeat(1000)) == "{"AS1, ".repeat(20)}..."
}

test "a gap of any length is quoted as one space" {
  gap = each(" ", "\r\n", "#\n", "\t# é # b\n").repeat(each(1..40))
  expect quote_all("a{gap}b{gap}c") == "a b c"
}

test "a problem is underlined in its line" {
  problem = Problem { span: Span { file: 0, line: 2, start: 8, end: 11 }, message: "wrong" }
  expect one_file("one\n\tis\ttwo three\r\nfour").describe(problem)
    == "a:2:5: wrong\n    is two three\n       ^^^"
}

test "a stray CR at either end of a line hides nothing, and is allowed" {
  check_line_ends(0, "a # b\r\r\n\r c\r")
  expect check_line_ends(0, "a\n\r b\r c") fails Problem {
    span: Span { line: 2, start: 5, .. },
    ..,
  }
}

test "control characters don't reach the terminal" {
  problem = Problem { span: Span { file: 0, line: 1, start: 0, end: 1 }, message: "\u{1b}" }
  expect not one_file("\u{1b}[2J").describe(problem).contains("\u{1b}")
}
