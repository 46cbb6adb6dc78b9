// Parses policy files by recursive descent.
part parser_expressions, parser_statements

import addr
import ./lexer { Token }
import ./operator { Binary, Unary }
import ./pattern { Pattern }
import ./sets/asn_set { AsnRange, AsnSet }
import ./sets/prefix_set { PrefixRange, PrefixSet }
import ./sets/range_union { Union }
import ./source { File, Problem, Problems, Span }
import ./syntax {
  Assignment, Attribute, Branch, Call, Connective, Constant, Declarations, Expression, Form,
  Handler, Name, Parameter, Policy, Statement, Verdict,
}
import ./value { Type, Value }

// The later stages recurse over the tree, so it has to fit on the stack.
const max_nesting = 200

const keywords: List<Text> = [
  "let", "policy", "if", "else", "call", "on", "accept", "reject", "decline", "prepend",
  "and", "or", "not", "in", "matches", "overlaps",
]

type Parser { tokens: List<Token>, at: Size = 0 }

// Gathers the declarations of all the files. Fails with the first mistake in each.
pub fn parse(files: [File]) -> Declarations {
  var found = Declarations {}, problems = List<Problem>()
  for index, file in files {
    parse_file(index, file.text, edit found) catch problem { problems.push(problem) }
  }

  if not problems.is_empty() { fail Problems { all: problems } }
  found
}

fn parse_file(file: Size, text: Str, edit found: Declarations) {
  source.check_line_ends(file, text)
  var parser = Parser { tokens: lexer.tokenize(file, text) }
  parser.declarations(edit found) catch TooDeep {} { fail too_deep(parser.next().span) }
}

fn Parser.next(self) -> read Token { @tokens[@at] }

fn Parser.eat(edit self, text: Str) -> Bool {
  if @next().text != text { return false }
  @at += 1
  true
}

fn Parser.need(edit self, text: Str) {
  if not @eat(text) { fail @expected("`{text}`") }
}

// The span from `start` through the last token that was consumed.
fn Parser.since(self, start: Span) -> Span { start.through(@tokens[@at - 1].span) }

fn Parser.expected(self, what: Str) -> Problem {
  found = if @next().kind is :end { "the end of the file" } else { "`{@next().text}`" }
  Problem { span: @next().span, message: "expected {what}, but found {found}" }
}

fn Parser.is_at_name(self) -> Bool {
  token = @next()
  token.kind is :word and not keywords.has(token.text) and Attribute.from_name(token.text) is none
}

// Steps to the next item of a list, past its comma. Returns false after consuming `close`.
fn Parser.has_item(edit self, close: Str, is_first: Bool) -> Bool {
  if not is_first and not @eat(",") and @next().text != close { fail @expected("`,` or `{close}`") }
  not @eat(close)
}

fn too_deep(span: Span) -> Problem {
  Problem { span, message: "this is nested more than {max_nesting} levels deep" }
}
