// Checks every declaration and every branch of the policy files, whether or not it can ever run.
part checker_spec

import ./cycles { Node }
import ./parser
import ./sets/large_communities
import ./source { File, Problems }
import ./syntax {
  Branch, Call, Constant, Declarations, Expression, Handler, Name, Parameter, Policy, Statement,
}
import ./typing { Binding, Typer }
import ./validity { Context, has_call, has_type, is_well_typed }
import ./value

// Only `compile` makes one, and the evaluator takes nothing else. Its constants have been replaced
// by their values.
pub type Program { pub readonly policies: Map<Text, Policy> }

// `calls` has those of the policy that's being checked.
type Checker {
  typer: Typer = Typer {},
  signatures: Map<Text, List<Parameter>> = Map(),
  calls: List<Name> = [],
}

// Fails with all the problems, in the order of the files.
pub fn compile(files: [File]) -> Program {
  // Policies that pass have no type error and no circular call, even where it could never run.
  claim if succeeds {
    parser.parse(files) returns declared and validity.is_valid(declared)
  }

  check(parser.parse(files))
}

fn check(take declarations: Declarations) -> Program {
  claim if succeeds { validity.is_valid(old declarations) }

  var checker = Checker { typer: Typer { context: proof_only(Context { declared: declarations }) } }
  checker.check_constants(edit declarations.constants)
  checker.check_policies(edit declarations.policies)

  problems = checker.typer.problems
  if not problems.is_empty() {
    fail Problems { all: problems.sorted_by(problem => (problem.span.file, problem.span.start)) }
  }

  large_communities.cut(edit declarations.policies)
  Program { policies: Map.of(declarations.policies, policy => (policy.name.text, policy)) }
}

// Returns false, and reports it, if the name is taken.
fn Checker.declare(edit self, name: Name, binding: Binding) -> Bool {
  if @typer.names.has(name.text) {
    @typer.report(name.span, "there's already a constant or parameter named `{name.text}`")
    return false
  }

  @typer.names[name.text] = binding
  true
}

fn Checker.check_constants(edit self, edit constants: List<Constant>) {
  proved require @typer.names.is_empty() and not @typer.has_route and @typer.context.policy is none
  proved require identical(constants, @typer.context.declared.constants)
  claim identical(@typer.context, old @typer.context) and identical(@signatures, old @signatures)
  claim @knows_only_constants(except: [])
  claim if @typer.problems.is_empty() { validity.are_constants_well_typed(@typer.context.declared) }

  is_first = constants.map(constant => @declare(constant.name, Binding { holds: constant.holds }))
  nodes =
    constants.map(constant => Node { name: constant.name.text, uses: names_in(constant.value) })
  sorted = cycles.sort(nodes, "circular definition")
  @typer.problems.extend(sorted.circles)

  for done, at in sorted.order {
    invariant @typer.fits_context() and identical(@typer.context, old @typer.context)

    // Checking a constant works it out, so only those that are waiting are as they were written.
    invariant if @typer.problems.is_empty() {
      sorted.circles.is_empty() and every i, written in old constants {
        if sorted.order[..done].has(i) {
          has_type(@typer.context, written.value, written.holds)
        } else {
          identical(constants[i], written)
        }
      }
    }

    @check_constant(edit constants[at], is_first[at])
  }
}

// If it's the first with its name, later uses of that name get its value.
fn Checker.check_constant(edit self, edit constant: Constant, is_first: Bool) {
  proved require @typer.fits_context()
    and @typer.context.declares(constant.name.text, constant.holds)
  claim @typer.fits_context() and @typer.problems.size >= old @typer.problems.size
  claim if @typer.problems.is_empty() {
    has_type(@typer.context, (old constant).value, constant.holds)
  }

  claim identical(@typer.context, old @typer.context)

  @typer.demand(edit constant.value, constant.holds, "`{constant.name.text}`")
  known = typing.literal(constant.value) else return
  if is_first and value.type_of(known) == constant.holds {
    @typer.names[constant.name.text] = Binding { holds: constant.holds, value: known }
  }
}

fn names_in(expression: Expression) -> List<Name> {
  match expression.form {
    :literal(_) | :empty_set | :attribute(_) => []
    :name(text) => [Name { text, span: expression.span }]
    :unary(_, operand) => names_in(operand)
    :binary(_, left, right) => names_in(left) + names_in(right)
    :gather(_, parts) | :logic(_, parts) => parts.flat_map(names_in)
  }
}

fn Checker.check_policies(edit self, edit policies: List<Policy>) {
  proved require @knows_only_constants(except: []) and @signatures.is_empty()
  proved require identical(policies, @typer.context.declared.policies)
  claim @typer.problems.size >= old @typer.problems.size
  claim if @typer.problems.is_empty() {
    validity.are_policies_well_typed(old @typer.context.declared)
      and validity.are_policy_names_distinct(old policies)
      and validity.has_no_circular_call(old policies)
  }

  for policy in policies {
    if @signatures.has(policy.name.text) {
      @typer.report(policy.name.span, "there's already a policy named `{policy.name.text}`")
    } else {
      @signatures[policy.name.text] = policy.parameters
    }
  }

  @typer.has_route = true
  var nodes = List<Node>()
  spec declared = @typer.context.declared
  for at, edit policy in policies {
    invariant nodes.size == at and every i in 0..at { is_node_of(nodes[i], (old policies)[i]) }
    invariant if @typer.problems.is_empty() {
      validity.are_policy_names_distinct(old policies) and every done in (old policies)[..at] {
        is_well_typed(Context { declared, policy: done }, done.body)
      }
    }

    @check_policy(edit policy)
    nodes.push(Node { name: policy.name.text, uses: replace(edit @calls, []) })
  }

  // The nodes have every call, so a circle of calls is one that the sort would find.
  prove every chain: List<Size> {
    if validity.is_circular(old policies, chain) { cycles.is_circle(nodes, chain) }
  }

  @typer.problems.extend(cycles.sort(nodes, "circular call").circles)
}

fn Checker.check_policy(edit self, edit policy: Policy) {
  proved require @knows_only_constants(except: []) and @knows_signatures() and @typer.has_route
  claim @knows_only_constants(except: []) and @knows_signatures() and @typer.has_route
  claim identical(@typer.context.declared, old @typer.context.declared)
  claim @typer.problems.size >= old @typer.problems.size
  claim @has_noted_calls((old policy).body) and policy.name == (old policy).name
  claim if @typer.problems.is_empty() {
    is_well_typed(
      Context { declared: @typer.context.declared, policy: old policy },
      (old policy).body,
    )
  }

  @typer.context = proof_only(Context { ..@typer.context, policy })
  var declared = List<Text>()
  for parameter in policy.parameters {
    invariant @typer.fits_context() and @knows_only_constants(except: declared)

    if @declare(parameter.name, Binding { holds: parameter.holds }) {
      declared.push(parameter.name.text)
    }
  }

  @check_block(edit policy.body)
  for at, name in declared {
    invariant @knows_only_constants(except: declared[at..])

    _ = @typer.names.swap_remove(name)
  }

  // Declining by default would quietly throw a policy's changes away.
  if not always_decides(policy.body) {
    message = "`{policy.name.text}` can reach its end without `accept`, `reject` or `decline`"
    @typer.report(policy.end, message)
  }
}

fn Checker.check_block(edit self, edit block: List<Statement>) {
  claim @continues(old self)
  claim if @is_clean() { is_well_typed(@typer.context, old block) }
  claim @has_noted_calls(old block)

  for edit statement in block { @check_statement(edit statement) }
}

fn Checker.check_statement(edit self, edit statement: Statement) {
  claim @continues(old self)
  claim if @is_clean() {
    validity.is_statement_well_typed(@typer.context, old statement)
  }

  claim every callee: Text {
    if validity.statement_has_call(old statement, callee) { @has_noted(callee) }
  }

  match edit statement {
    :assign(assignment) =>
      @typer.demand(edit assignment.value, assignment.target.holds, "`{assignment.target.name}`")
    :branch(branches, otherwise) => {
      @check_branches(edit branches)
      @check_block(edit otherwise)
    }
    :call(call) => {
      @calls.push(call.policy)
      @check_arguments(edit call)
      @check_handlers(edit call.handlers)
    }
    :decide(_, _) => {}
  }
}

fn Checker.check_branches(edit self, edit branches: List<Branch>) {
  claim @continues(old self)
  claim if @is_clean() {
    validity.are_branches_well_typed(@typer.context, old branches)
  }

  claim every branch in old branches { @has_noted_calls(branch.body) }

  for edit branch in branches {
    @typer.demand(edit branch.condition, :bool, "a condition")
    @check_block(edit branch.body)
  }
}

fn Checker.check_handlers(edit self, edit handlers: List<Handler>) {
  claim @continues(old self)
  claim if @is_clean() {
    validity.are_handlers_well_typed(@typer.context, old handlers)
  }

  claim every handler in old handlers { @has_noted_calls(handler.body) }

  for edit handler in handlers { @check_block(edit handler.body) }
}

fn Checker.check_arguments(edit self, edit call: Call) {
  claim @continues(old self)
  claim if @is_clean() { validity.fits_a_policy(@typer.context, old call) }

  name = call.policy.text
  signature = copy @signatures.get(name)
  if signature is some(parameters) and parameters.size == call.arguments.size {
    for at, parameter in parameters {
      invariant if @is_clean() {
        every i in 0..at {
          has_type(@typer.context, (old call).arguments[i], parameters[i].holds)
        }
      }

      @typer.demand(edit call.arguments[at], parameter.holds, "`{parameter.name.text}` of `{name}`")
    }
  } else {
    @typer.report(
      call.span,
      if signature is some(parameters) {
        "`{name}` takes {parameters.size.with_noun("argument", "arguments")}, not {call.arguments.size}"
      } else {
        "there's no policy named `{name}`"
      },
    )

    for edit argument in call.arguments { _ = @typer.infer(edit argument) }
  }
}

// This goes by the block's shape alone: any condition may be true or false, and any call may end in
// any verdict.
fn always_decides(block: [Statement]) -> Bool {
  block.any(statement => match statement {
    :assign(_) => false
    :branch(branches, otherwise) =>
      branches.all(branch => always_decides(branch.body)) and always_decides(otherwise)
    :call(call) => call.handlers.any(handler => handler.verdict is :decline)
      and call.handlers.all(handler => always_decides(handler.body))
    :decide(_, _) => true
  })
}
