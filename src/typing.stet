// Gives expressions their types. Along the way, it works out each part that depends on neither the
// route nor a parameter, so that a large set or a pattern is built once and not for every route.
import ./operator { Binary, Gather, Unary }
import ./source { Problem, Span }
import ./syntax { Connective, Expression, Form }
import ./validity { Context, has_type }
import ./value { Type, Value }

// A parameter has no value yet, and nor does a constant that has a mistake in it.
pub data Binding { holds: Type, value: Value? = none }

pub data Typer {
  names: Map<Text, Binding> = Map(),
  has_route: Bool = false,
  problems: List<Problem> = [],
  context: ProofOnly<Context> = proof_only(Context {}),  // where it is, for the claims
}

// Whether it lets an expression read only what's in scope.
pub spec fn Typer.fits_context(self) -> Bool {
  @has_route == (@context.policy is not none)
    and every name, binding in @names { @context.declares(name, binding.holds) }
}

// Whether this is `earlier`, with at most some more problems.
pub spec fn Typer.continues(self, earlier: Typer) -> Bool {
  identical(@names, earlier.names)
    and @has_route == earlier.has_route
    and identical(@context, earlier.context)
    and @problems.size >= earlier.problems.size
}

// Whether it has found nothing wrong so far, and can be believed.
pub spec fn Typer.is_clean(self) -> Bool { @problems.is_empty() and @fits_context() }

pub fn Typer.report(edit self, span: Span, message: Str) {
  @problems.push(Problem { span, message })
}

// Reports a problem unless the expression has this type. `what` is the thing that needs it.
pub fn Typer.demand(edit self, edit expression: Expression, wanted: Type, what: Str) {
  claim @continues(old self)
  claim if @is_clean() { has_type(@context, old expression, wanted) }

  found = @infer(edit expression, wanted) else return
  if found != wanted {
    @report(expression.span, "{what} has to be {wanted.noun}, but this is {found.noun}")
  }
}

// Returns none after reporting a problem. `hint` only settles what type `{}` has, and which members
// of a mixed set are blamed.
pub fn Typer.infer(edit self, edit expression: Expression, hint: Type? = none) -> Type? {
  claim @continues(old self)
  claim if @is_clean() {
    result is some(found) and has_type(@context, old expression, found)
  }

  span = expression.span
  found = try match edit expression.form {
    :literal(constant) => some(value.type_of(constant))
    :empty_set => some(value.set_type(hint else :community) else :community_set)
    :attribute(attribute) => {
      if not @has_route {
        @report(span, "a constant can't depend on the route's {attribute.name}")
      }

      some(attribute.holds)
    }
    :name(name) => @infer_name(span, name)
    :unary(operator, operand) => @infer_unary(span, operator, edit operand)
    :binary(operator, left, right) => @infer_binary(span, operator, edit left, edit right)
    :gather(gather, parts) => @infer_gather(gather, edit parts, hint)
    :logic(connective, operands) => {
      for edit operand in operands {
        @demand(edit operand, :bool, "each side of `{connective.word}`")
      }

      some(Type.bool)
    }
  }

  known = @constant_value(expression.form, found) catch overflow {
    @report(span, overflow.message())
    return none
  }

  if known is some(constant) {
    expression.form = :literal(constant.as_constant(span))
  } else if edit expression.form is :gather(:set, members) {
    merge_literals(span, edit members)
  }

  found
}

// Makes one member of all those that are known, in a set whose others aren't.
fn merge_literals(span: Span, edit members: List<Expression>) {
  known = members.filter_map(literal)
  if known.is_empty() { return }
  set = Gather.set.apply(known) else panic("the members have been found to agree")
  members.retain(member => member.form is not :literal(_))
  members.push(Expression { span, height: 1, form: :literal(set.as_constant(span)) })
}

fn Typer.infer_name(edit self, span: Span, name: Str) -> Type? {
  if @names.get(name) is some(binding) { return binding.holds }
  @report(span, "there's no constant or parameter named `{name}`")
  none
}

fn Typer.infer_unary(edit self, span: Span, operator: Unary, edit operand: Expression) -> Type? {
  claim @continues(old self)
  claim if @is_clean() {
    result is not none and any found: Type {
      has_type(@context, old operand, found) and operator.result_type(found) == result
    }
  }

  found = try @infer(edit operand, :asn_set)
  result_type = operator.result_type(found)
  if result_type is none {
    @report(span, "`{operator.symbol}` can't be used on {found.noun}")
  }

  result_type
}

fn Typer.infer_binary(
  edit self,
  span: Span,
  operator: Binary,
  edit left: Expression,
  edit right: Expression,
) -> Type? {
  claim @continues(old self)
  claim if @is_clean() {
    result is not none and any a: Type {
      any b: Type {
        has_type(@context, old left, a)
          and has_type(@context, old right, b)
          and operator.result_type(a, b) == result
      }
    }
  }

  // No operator takes any other set on its left.
  left_type = @infer(edit left, :community_set)
  right_type = @infer(edit right, if left_type == :path { :asn_set } else { left_type })
  (a, b) = (try left_type, try right_type)
  result_type = operator.result_type(a, b)
  if result_type is none {
    @report(span, "`{operator.symbol}` can't be used on {a.noun} and {b.noun}")
  }

  result_type
}

fn Typer.infer_gather(
  edit self,
  gather: Gather,
  edit parts: List<Expression>,
  hint: Type?,
) -> Type? {
  require not parts.is_empty()  // An empty set, path or pattern is a form of its own.
  claim @continues(old self)
  claim if @is_clean() {
    result is not none and every part in old parts {
      any found: Type {
        has_type(@context, part, found) and gather.result_type(found) == result
      }
    }
  }

  types = if gather is :set {
    @infer_members(edit parts, hint)
  } else {
    @infer_each(edit parts, :asn_set)
  }

  whole = whole_type(gather, types, hint)
  var is_valid = true
  for at, part in parts {
    invariant if @is_clean() {
      is_valid and every i in 0..at {
        whole is not none and types[i] is some(found) and gather.result_type(found) == whole
      }
    }

    found = types[at] else {
      is_valid = false
      continue
    }

    if whole is none or gather.result_type(found) != whole {
      @report(part.span, "{found.noun} can't be part of {whole?.noun else gather.noun}")
      is_valid = false
    }
  }

  if is_valid { whole } else { none }
}

// If the parts disagree, those that suit the place are taken to be right, or else the first is.
fn whole_type(gather: Gather, parts: [Type?], hint: Type?) -> Type? {
  implied = parts.filter_map(part => gather.result_type(try part))
  if hint is some(place) and value.set_type(place) is some(needed) and implied.has(needed) {
    return needed
  }

  implied.first()
}

fn Typer.infer_each(edit self, edit parts: List<Expression>, hint: Type) -> List<Type?> {
  claim @continues(old self) and result.size == parts.size and parts.size == old parts.size
  claim if @is_clean() { have_types(@context, old parts, result) }

  var types = List<Type?>()
  for edit part in parts { types.push(@infer(edit part, hint)) }
  types
}

// An empty set has no type of its own, so it waits for those of the other members.
fn Typer.infer_members(edit self, edit members: List<Expression>, hint: Type?) -> List<Type?> {
  claim @continues(old self) and result.size == members.size and members.size == old members.size
  claim if @is_clean() { have_types(@context, old members, result) }

  waits = members.map(is_empty_set)
  var types = List<Type?>()
  for at, edit member in members {
    types.push(if waits[at] { none } else { @infer(edit member, hint) })
  }

  whole = whole_type(:set, types, hint) else hint
  for at, edit member in members {
    invariant types.size == members.size and every i in 0..members.size {
      if waits[i] and i >= at {
        identical(members[i], (old members)[i])
      } else {
        if @is_clean() { is_type_of(@context, (old members)[i], types[i]) }
      }
    }

    if waits[at] { types[at] = @infer(edit member, whole) }
  }

  types
}

spec fn is_type_of(context: Context, part: Expression, answer: Type?) -> Bool {
  answer is some(found) and has_type(context, part, found)
}

spec fn have_types(context: Context, parts: [Expression], types: [Type?]) -> Bool {
  parts.size == types.size and every at, part in parts { is_type_of(context, part, types[at]) }
}

fn is_empty_set(expression: Expression) -> Bool {
  if expression.form is :gather(:set, members) { return members.all(is_empty_set) }
  expression.form is :empty_set
}

// The value of an expression whose operands have already been worked out, if they all have.
fn Typer.constant_value(self, form: Form, holds: Type) -> Value? {
  match form {
    :literal(_) | :attribute(_) => none
    :empty_set => value.empty_set(holds)
    :name(name) => (try @names.get(name)).value
    :unary(operator, operand) => operator.apply(try literal(operand))
    :binary(operator, left, right) => operator.apply(try literal(left), try literal(right))
    :gather(gather, parts) => gather.apply(try literals(parts))
    :logic(connective, operands) => settled(connective, try literals(operands))
  }
}

fn settled(connective: Connective, operands: [Value]) -> Value {
  does_stop = operands.any(operand => operand is :bool(holds) and holds == connective.stops_at)
  :bool(does_stop == connective.stops_at)
}

pub fn literal(expression: Expression) -> Value? {
  if expression.form is :literal(constant) { constant } else { none }
}

fn literals(expressions: [Expression]) -> List<Value>? {
  values = expressions.filter_map(literal)
  if values.size == expressions.size { values } else { none }
}
