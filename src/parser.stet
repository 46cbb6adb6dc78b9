// Parses a policy file by recursive descent, and stops at its first mistake.
part parser_expressions

import addr
import ./lexer { Token }
import ./operator { Binary, Unary }
import ./pattern { Pattern }
import ./sets { AsnRange, AsnSet, PrefixRange, PrefixSet }
import ./source { Problem, Span }
import ./syntax { Attribute, Connective, Expression, Form }
import ./value { Value }

// The later stages recurse over the tree, so it has to fit on the stack.
const max_nesting = 200

const keywords: List<Text> = [
  "let", "policy", "if", "else", "call", "on", "accept", "reject", "decline", "prepend",
  "and", "or", "not", "in", "matches", "overlaps",
]

type Parser { tokens: List<Token>, at: Size = 0 }

fn Parser.next(self) -> read Token { @tokens[@at] }

fn Parser.eat(edit self, text: Str) -> Bool {
  if @next().text != text { return false }
  @at += 1
  true
}

fn Parser.need(edit self, text: Str) {
  if not @eat(text) { fail @expected("`{text}`") }
}

// The span from `start` through the last token that was consumed.
fn Parser.since(self, start: Span) -> Span { start.through(@tokens[@at - 1].span) }

fn Parser.expected(self, what: Str) -> Problem {
  found = if @next().kind is :end { "the end of the file" } else { "`{@next().text}`" }
  Problem { span: @next().span, message: "expected {what}, but found {found}" }
}

fn Parser.is_at_name(self) -> Bool {
  token = @next()
  token.kind is :word and not keywords.has(token.text) and Attribute.from_name(token.text) is none
}

// Steps to the next item of a list, past its comma. Returns false after consuming `close`.
fn Parser.has_item(edit self, close: Str, is_first: Bool) -> Bool {
  if not is_first and not @eat(",") and @next().text != close { fail @expected("`,` or `{close}`") }
  not @eat(close)
}

fn too_deep(span: Span) -> Problem {
  Problem { span, message: "this is nested more than {max_nesting} levels deep" }
}
