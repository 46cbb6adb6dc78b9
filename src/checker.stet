// Checks every declaration and every branch of the policy files, whether or not it can ever run.
import ./cycles { Node }
import ./parser
import ./source { File, Problems }
import ./syntax { Call, Constant, Expression, Name, Parameter, Policy, Statement }
import ./typing { Binding, Typer }
import ./value

// Only `compile` makes one, and the evaluator takes nothing else. Its constants have been replaced
// by their values.
pub type Program { pub readonly policies: Map<Text, Policy> }

// `calls` has those of the policy that's being checked.
type Checker {
  typer: Typer = Typer {},
  signatures: Map<Text, List<Parameter>> = Map(),
  calls: List<Name> = [],
}

// Fails with all the problems, in the order of the files.
pub fn compile(files: [File]) -> Program {
  var declarations = parser.parse(files), checker = Checker {}
  checker.check_constants(edit declarations.constants)
  checker.check_policies(edit declarations.policies)

  problems = checker.typer.problems
  if not problems.is_empty() {
    fail Problems { all: problems.sorted_by(problem => (problem.span.file, problem.span.start)) }
  }

  Program { policies: Map.of(declarations.policies, policy => (policy.name.text, policy)) }
}

// Returns false, and reports it, if the name is taken.
fn Checker.declare(edit self, name: Name, binding: Binding) -> Bool {
  if @typer.names.has(name.text) {
    @typer.report(name.span, "there's already a constant or parameter named `{name.text}`")
    return false
  }

  @typer.names[name.text] = binding
  true
}

fn Checker.check_constants(edit self, edit constants: List<Constant>) {
  is_first = constants.map(constant => @declare(constant.name, Binding { holds: constant.holds }))
  nodes =
    constants.map(constant => Node { name: constant.name.text, uses: names_in(constant.value) })
  sorted = cycles.sort(nodes, "circular definition")
  @typer.problems.extend(sorted.circles)

  for at in sorted.order {
    edit constant = constants[at]
    @typer.demand(edit constant.value, constant.holds, "`{constant.name.text}`")
    known = typing.literal(constant.value) else continue
    if is_first[at] and value.type_of(known) == constant.holds {
      @typer.names[constant.name.text] = Binding { holds: constant.holds, value: known }
    }
  }
}

fn names_in(expression: Expression) -> List<Name> {
  match expression.form {
    :literal(_) | :empty_set | :attribute(_) => []
    :name(text) => [Name { text, span: expression.span }]
    :unary(_, operand) => names_in(operand)
    :binary(_, left, right) => names_in(left) + names_in(right)
    :gather(_, parts) | :logic(_, parts) => parts.flat_map(names_in)
  }
}

fn Checker.check_policies(edit self, edit policies: List<Policy>) {
  for policy in policies {
    if @signatures.has(policy.name.text) {
      @typer.report(policy.name.span, "there's already a policy named `{policy.name.text}`")
    } else {
      @signatures[policy.name.text] = policy.parameters
    }
  }

  @typer.has_route = true
  var nodes = List<Node>()
  for edit policy in policies {
    @check_policy(edit policy)
    nodes.push(Node { name: policy.name.text, uses: replace(edit @calls, []) })
  }

  @typer.problems.extend(cycles.sort(nodes, "circular call").circles)
}

fn Checker.check_policy(edit self, edit policy: Policy) {
  declared = policy.parameters.filter(each => @declare(each.name, Binding { holds: each.holds }))
  @check_block(edit policy.body)
  for parameter in declared { _ = @typer.names.swap_remove(parameter.name.text) }

  // Declining by default would quietly throw a policy's changes away.
  if not always_decides(policy.body) {
    message = "`{policy.name.text}` can reach its end without `accept`, `reject` or `decline`"
    @typer.report(policy.end, message)
  }
}

fn Checker.check_block(edit self, edit block: List<Statement>) {
  for edit statement in block {
    match edit statement {
      :assign(assignment) =>
        @typer.demand(edit assignment.value, assignment.target.holds, "`{assignment.target.name}`")
      :branch(branches, otherwise) => {
        for edit branch in branches {
          @typer.demand(edit branch.condition, :bool, "a condition")
          @check_block(edit branch.body)
        }

        @check_block(edit otherwise)
      }
      :call(call) => @check_call(edit call)
      :decide(_, _) => {}
    }
  }
}

fn Checker.check_call(edit self, edit call: Call) {
  name = call.policy.text
  @calls.push(call.policy)
  signature = copy @signatures.get(name)
  if signature is some(parameters) and parameters.size == call.arguments.size {
    for at, parameter in parameters {
      @typer.demand(edit call.arguments[at], parameter.holds, "`{parameter.name.text}` of `{name}`")
    }
  } else {
    @typer.report(
      call.span,
      if signature is some(parameters) {
        "`{name}` takes {parameters.size.with_noun("argument", "arguments")}, not {call.arguments.size}"
      } else {
        "there's no policy named `{name}`"
      },
    )

    for edit argument in call.arguments { _ = @typer.infer(edit argument) }
  }

  for edit handler in call.handlers { @check_block(edit handler.body) }
}

// This goes by the block's shape alone: any condition may be true or false, and any call may end in
// any verdict.
fn always_decides(block: [Statement]) -> Bool {
  block.any(statement => match statement {
    :assign(_) => false
    :branch(branches, otherwise) =>
      branches.all(branch => always_decides(branch.body)) and always_decides(otherwise)
    :call(call) => call.handlers.any(handler => handler.verdict is :decline)
      and call.handlers.all(handler => always_decides(handler.body))
    :decide(_, _) => true
  })
}
