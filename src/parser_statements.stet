// Declarations and statements.
part of parser

fn Parser.declarations(edit self, edit found: Declarations) {
  while @next().kind is not :end {
    if @eat("let") {
      found.constants.push(@constant())
    } else if @eat("policy") {
      found.policies.push(@policy())
    } else {
      fail @expected("`let` or `policy`")
    }
  }
}

fn Parser.name(edit self) -> Name {
  if not @is_at_name() { fail @expected("a name that isn't reserved") }
  name = Name { text: @next().text, span: @next().span }
  @at += 1
  name
}

fn Parser.parameter(edit self) -> Parameter {
  name = @name()
  if not @eat(":") { fail @expected("`:` and a type") }
  holds = Type.from_name(@next().text)
    else fail @expected("a type ({Type.all.map(each => each.name).join(", ")})")
  @at += 1
  Parameter { name, holds }
}

fn Parser.constant(edit self) -> Constant {
  Parameter { name, holds } = @parameter()
  @need("=")
  Constant { name, holds, value: @expression() }
}

fn Parser.policy(edit self) -> Policy {
  name = @name()
  var parameters = List<Parameter>()
  if @eat("(") {
    while @has_item(")", parameters.is_empty()) { parameters.push(@parameter()) }
  }

  body = @block()
  Policy { name, parameters, body, end: @tokens[@at - 1].span }
}

fn Parser.block(edit self) -> List<Statement> {
  max_depth max_nesting

  @need("\{")
  var statements = List<Statement>()
  while not @eat("}") { statements.push(@statement()) }
  statements
}

fn Parser.statement(edit self) -> Statement {
  start = @next().span
  for verdict in Verdict.all {
    if @eat(verdict.name) { return :decide(verdict, start) }
  }

  if @eat("if") { return @branches(start) }
  if @eat("call") { return :call(@call(start)) }
  if @eat("prepend") { return :assign(@prepend(start)) }
  for target in Attribute.all {
    if @eat(target.name) { return :assign(@assignment(start, target)) }
  }

  fail @expected("a statement or `}`")
}

fn Parser.branches(edit self, first: Span) -> Statement {
  var branches = List<Branch>(), start = first
  loop {
    condition = @expression()
    span = @since(start)
    branches.push(Branch { span, condition, body: @block() })
    start = @next().span
    if not @eat("else") { return :branch(branches, []) }
    if not @eat("if") { return :branch(branches, @block()) }
  }
}

fn Parser.call(edit self, start: Span) -> Call {
  policy = @name()
  arguments: List<Expression> = if @eat("(") { @expressions(")") } else { [] }
  var call = Call { span: @since(start), policy, arguments, handlers: [] }
  if not @eat("\{") { return call }
  while not @eat("}") {
    on = @next().span
    if not @eat("on") { fail @expected("`on` or `}`") }
    verdict = Verdict.from_name(@next().text) else fail @expected("`accept`, `reject` or `decline`")
    @at += 1
    span = @since(on)
    if call.handlers.any(handler => handler.verdict == verdict) {
      fail Problem { span, message: "this call already has `on {verdict.name}`" }
    }

    call.handlers.push(Handler { span, verdict, body: @block() })
  }

  call
}

fn Parser.prepend(edit self, start: Span) -> Assignment {
  var hops: List<Expression> = [@expression()]
  while @eat(",") { hops.push(@expression()) }
  hops.push(Expression { span: start, height: 1, form: :attribute(:path) })
  Assignment { span: @since(start), target: :path, value: @node(start, :gather(:path, hops)) }
}

fn Parser.assignment(edit self, start: Span, target: Attribute) -> Assignment {
  if target is :destination {
    fail Problem { span: start, message: "a route's destination can't be changed" }
  }

  if target is :path and @next().text == "+=" {
    fail Problem { span: @next().span, message: "to add to the path, use `prepend`" }
  }

  operator: Binary? = if @eat("+=") { :plus } else if @eat("-=") { :minus } else { none }
  if operator is none and not @eat("=") { fail @expected("`=`, `+=` or `-=`") }
  var value = @expression()
  if operator is some(binary) {
    current = Expression { span: start, height: 1, form: :attribute(target) }
    value = @node(start, :binary(binary, current, value))
  }

  Assignment { span: @since(start), target, value }
}
