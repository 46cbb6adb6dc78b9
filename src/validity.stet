// What it means for policies to be free of mistakes. The checker is proved against these
// definitions, which are never built.
import ./syntax { Declarations, Expression, Policy }
import ./value { Type }

// Where an expression is: inside one of the policies, or else in a constant's value.
pub spec data Context { declared: Declarations = Declarations {}, policy: Policy? = none }

pub spec fn Context.declares(self, name: Text, holds: Type) -> Bool {
  @declared.constants.any(each => each.name.text == name and each.holds == holds)
    or (@policy is some(policy)
      and policy.parameters.any(each => each.name.text == name and each.holds == holds))
}

// Only `{}` has more than one type.
pub spec fn has_type(context: Context, expression: Expression, wanted: Type) -> Bool {
  match expression.form {
    :literal(constant) => value.type_of(constant) == wanted
    :empty_set => wanted is :asn_set | :community_set | :prefix_set
    :attribute(attribute) => context.policy is not none and attribute.holds == wanted
    :name(name) => context.declares(name, wanted)
    :unary(operator, operand) => any found: Type {
      has_type(context, operand, found) and operator.result_type(found) == wanted
    }
    :binary(operator, left, right) => any a: Type {
      any b: Type {
        has_type(context, left, a)
          and has_type(context, right, b)
          and operator.result_type(a, b) == wanted
      }
    }
    :gather(gather, parts) => every part in parts {
      any found: Type {
        has_type(context, part, found) and gather.result_type(found) == wanted
      }
    }
    :logic(_, operands) => wanted == :bool
      and every operand in operands { has_type(context, operand, :bool) }
  }
}
