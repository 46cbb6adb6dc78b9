// A policy file as a tree.
import ./operator { Binary, Gather, Unary }
import ./source { Span }
import ./value { Type, Value }

pub table Attribute | holds: Type {
  destination       | :prefix
  preference        | :number
  path              | :path
  communities       | :community_set
}

// `height` counts the levels of the tree as it was written.
pub data Expression { span: Span, height: Size, form: Form }

pub type Form =
  | literal(Value)
  | empty_set  // The checker gives it a type, and makes it a literal.
  | attribute(Attribute)
  | name(Text)
  | unary(Unary, Expression)
  | binary(Binary, Expression, Expression)
  | gather(Gather, List<Expression>)
  | logic(Connective, List<Expression>)

// The first operand whose value is `stops_at` settles the answer, and the rest aren't evaluated.
pub table Connective | word: Str | stops_at: Bool {
  all_of             | "and"     | false
  any_of             | "or"      | true
}

pub data Name { text: Text, span: Span }

pub table Verdict | past: Str  | present: Str {
  accept          | "accepted" | "accepts"
  reject          | "rejected" | "rejects"
  decline         | "declined" | "declines"
}

// The span of a branch or a call leaves out its blocks.
pub type Statement =
  | assign(Assignment)
  | branch(List<Branch>, otherwise: List<Statement>)
  | call(Call)
  | decide(Verdict, Span)

// `+=`, `-=` and `prepend` are short for assignments.
pub data Assignment { span: Span, target: Attribute, value: Expression }
pub data Branch { span: Span, condition: Expression, body: List<Statement> }
pub data Call { span: Span, policy: Name, arguments: List<Expression>, handlers: List<Handler> }
pub data Handler { span: Span, verdict: Verdict, body: List<Statement> }

pub data Parameter { name: Name, holds: Type }
pub data Constant { name: Name, holds: Type, value: Expression }

// `end` is the closing brace.
pub data Policy { name: Name, parameters: List<Parameter>, body: List<Statement>, end: Span }

pub data Declarations { constants: List<Constant> = [], policies: List<Policy> = [] }
