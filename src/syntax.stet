// A policy file as a tree.
import ./operator { Binary, Gather, Unary }
import ./source { Span }
import ./value { Type, Value }

pub table Attribute | holds: Type {
  destination       | :prefix
  preference        | :number
  path              | :path
  communities       | :community_set
}

// `height` counts the levels of the tree as it was written.
pub data Expression { span: Span, height: Size, form: Form }

pub type Form =
  | literal(Value)
  | empty_set  // The checker gives it a type, and makes it a literal.
  | attribute(Attribute)
  | name(Text)
  | unary(Unary, Expression)
  | binary(Binary, Expression, Expression)
  | gather(Gather, List<Expression>)
  | logic(Connective, List<Expression>)

// The first operand whose value is `stops_at` settles the answer, and the rest aren't evaluated.
pub table Connective | word: Str | stops_at: Bool {
  all_of             | "and"     | false
  any_of             | "or"      | true
}
