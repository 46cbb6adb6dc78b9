// Evaluates expressions against a route, and finds what made a condition true or false.
import addr
import ./operator { Binary }
import ./route { Attributes }
import ./source { Problem, Span }
import ./syntax { Expression, Parameter }
import ./value { Value }

// All that an expression can read.
pub data Scope {
  destination: addr.Net,
  attributes: read Attributes,
  parameters: [Parameter],
  arguments: [Value],
}

// A test that a condition's answer rests on, and the values that it compared.
pub data Reason { span: Span, holds: Bool, operands: List<Operand> }

// `is_sum` covers differences too.
pub data Operand { span: Span, value: Value, is_sum: Bool }

fn Operand.new(expression: Expression, take found: Value) -> Operand {
  is_sum = expression.form is :binary(:plus | :minus, _, _)
  Operand { span: expression.span, value: found, is_sum }
}

const checked = "the checker allowed these types"

// Fails if a number overflows.
pub fn Scope.evaluate(self, expression: Expression) -> Value {
  match expression.form {
    :literal(constant) => constant
    :empty_set => panic("the checker makes an empty set a literal")
    :attribute(:destination) => :prefix(@destination)
    :attribute(:preference) => :number(@attributes.preference)
    :attribute(:path) => :path(copy @attributes.path)
    :attribute(:communities) => value.of_communities(copy @attributes.communities)
    :name(name) => {
      at = @parameters.find_where(parameter => parameter.name.text == name)
        else panic("the checker leaves only the names of parameters")
      @arguments[at]
    }
    :unary(operator, operand) => operator.apply(@evaluate(operand)) else panic(checked)
    :binary(operator, left, right) =>
      apply(expression.span, operator, @evaluate(left), @evaluate(right))
    :gather(gather, parts) => gather.apply(parts.map(part => @evaluate(part))) else panic(checked)
    :logic(connective, operands) => {
      does_stop = operands.any(operand => truth(@evaluate(operand)) == connective.stops_at)
      :bool(does_stop == connective.stops_at)
    }
  }
}

// Evaluates a condition, and adds the tests that settled it. For an `and` that's false or an `or`
// that's true, that's only the operand where it stopped.
pub fn Scope.test(self, condition: Expression, edit reasons: List<Reason>) -> Bool {
  span = condition.span
  match condition.form {
    :logic(connective, operands) => {
      first = reasons.size
      for operand in operands {
        own = reasons.size
        if @test(operand, edit reasons) == connective.stops_at {
          reasons.remove_range(first, own)
          return connective.stops_at
        }
      }

      not connective.stops_at
    }
    :unary(:negate, operand) => not @test(operand, edit reasons)
    :binary(operator, left, right) => {
      (a, b) = (@evaluate(left), @evaluate(right))
      holds = truth(apply(span, operator, a, b))
      var operands = List<Operand>()
      if is_informative(left, a) { operands.push(Operand(left, a)) }
      if is_informative(right, b) { operands.push(Operand(right, b)) }
      reasons.push(Reason { span, holds, operands })
      holds
    }
    else => {
      holds = truth(@evaluate(condition))
      reasons.push(Reason { span, holds, operands: [] })
      holds
    }
  }
}

// A policy's own sets and patterns can be huge, and are better known by their names.
fn is_informative(operand: Expression, found: Value) -> Bool {
  match found {
    :pattern(_) | :asn_set(_) | :prefix_set(_) => false
    :community_set(_) => operand.form is :attribute(_) | :binary(_, _, _)
    else => true
  }
}

fn apply(span: Span, operator: Binary, left: Value, right: Value) -> Value {
  answer = operator.apply(left, right) catch e { fail Problem { span, message: e.message() } }
  answer else panic(checked)
}

fn truth(answer: Value) -> Bool {
  :bool(holds) = answer else panic(checked)
  holds
}
