// What it means for policies to be free of mistakes. The checker is proved against these
// definitions, which are never built.
import ./syntax { Branch, Call, Declarations, Expression, Handler, Policy, Statement }
import ./value { Type }

// Where an expression is: inside one of the policies, or else in a constant's value.
pub spec data Context { declared: Declarations = Declarations {}, policy: Policy? = none }

pub spec fn Context.declares(self, name: Text, holds: Type) -> Bool {
  @declared.constants.any(each => each.name.text == name and each.holds == holds)
    or (@policy is some(policy)
      and policy.parameters.any(each => each.name.text == name and each.holds == holds))
}

// Only `{}` has more than one type.
pub spec fn has_type(context: Context, expression: Expression, wanted: Type) -> Bool {
  match expression.form {
    :literal(constant) => value.type_of(constant) == wanted
    :empty_set => wanted is :asn_set | :community_set | :prefix_set
    :attribute(attribute) => context.policy is not none and attribute.holds == wanted
    :name(name) => context.declares(name, wanted)
    :unary(operator, operand) => any found: Type {
      has_type(context, operand, found) and operator.result_type(found) == wanted
    }
    :binary(operator, left, right) => any a: Type {
      any b: Type {
        has_type(context, left, a)
          and has_type(context, right, b)
          and operator.result_type(a, b) == wanted
      }
    }
    :gather(gather, parts) => every part in parts {
      any found: Type {
        has_type(context, part, found) and gather.result_type(found) == wanted
      }
    }
    :logic(_, operands) => wanted == :bool
      and every operand in operands { has_type(context, operand, :bool) }
  }
}

// Whether there's such a policy, with a parameter of the right type for each argument.
pub spec fn fits_a_policy(context: Context, call: Call) -> Bool {
  any callee in context.declared.policies {
    callee.name.text == call.policy.text
      and callee.parameters.size == call.arguments.size
      and every at, argument in call.arguments {
        has_type(context, argument, callee.parameters[at].holds)
      }
  }
}

// No condition's value plays a part, so this covers the statements that never run.
pub spec fn is_well_typed(context: Context, block: [Statement]) -> Bool {
  every statement in block { is_statement_well_typed(context, statement) }
}

pub spec fn is_statement_well_typed(context: Context, statement: Statement) -> Bool {
  match statement {
    :assign(assignment) => has_type(context, assignment.value, assignment.target.holds)
    :branch(branches, otherwise) =>
      are_branches_well_typed(context, branches) and is_well_typed(context, otherwise)
    :call(call) => fits_a_policy(context, call) and are_handlers_well_typed(context, call.handlers)
    :decide(_, _) => true
  }
}

pub spec fn are_branches_well_typed(context: Context, branches: [Branch]) -> Bool {
  every branch in branches {
    has_type(context, branch.condition, :bool) and is_well_typed(context, branch.body)
  }
}

pub spec fn are_handlers_well_typed(context: Context, handlers: [Handler]) -> Bool {
  every handler in handlers { is_well_typed(context, handler.body) }
}

pub spec fn are_constants_well_typed(declared: Declarations) -> Bool {
  every constant in declared.constants {
    has_type(Context { declared }, constant.value, constant.holds)
  }
}

pub spec fn are_policies_well_typed(declared: Declarations) -> Bool {
  every policy in declared.policies { is_well_typed(Context { declared, policy }, policy.body) }
}

pub spec fn are_policy_names_distinct(policies: [Policy]) -> Bool {
  every j in 0..policies.size {
    every i in 0..j { policies[i].name.text != policies[j].name.text }
  }
}

// Whether there's a call of this name anywhere in the block, whether or not it can run.
pub spec fn has_call(block: [Statement], name: Text) -> Bool {
  any statement in block { statement_has_call(statement, name) }
}

pub spec fn statement_has_call(statement: Statement, name: Text) -> Bool {
  match statement {
    :assign(_) | :decide(_, _) => false
    :branch(branches, otherwise) => has_call(otherwise, name)
      or any branch in branches { has_call(branch.body, name) }
    :call(call) => call.policy.text == name
      or any handler in call.handlers { has_call(handler.body, name) }
  }
}

// Whether these are the positions of policies that each call the next, and the last is the first.
pub spec fn is_circular(policies: [Policy], chain: [Size]) -> Bool {
  chain.size >= 2
    and chain[0] == chain[chain.size - 1]
    and chain.all(at => at < policies.size)
    and every i in 1..chain.size {
      has_call(policies[chain[i - 1]].body, policies[chain[i]].name.text)
    }
}

pub spec fn has_no_circular_call(policies: [Policy]) -> Bool {
  every chain: List<Size> { not is_circular(policies, chain) }
}

pub spec fn is_valid(declared: Declarations) -> Bool {
  are_constants_well_typed(declared)
    and are_policies_well_typed(declared)
    and are_policy_names_distinct(declared.policies)
    and has_no_circular_call(declared.policies)
}
