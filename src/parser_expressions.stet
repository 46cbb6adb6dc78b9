// Expressions and path patterns, from the loosest operator to the tightest.
part of parser

fn Parser.expressions(edit self, close: Str) -> List<Expression> {
  var items = List<Expression>()
  while @has_item(close, items.is_empty()) { items.push(@expression()) }
  items
}

fn Parser.expression(edit self) -> Expression {
  var operands: List<Expression> = [@conjunction()]
  while @eat("or") { operands.push(@conjunction()) }
  @joined(:any_of, operands)
}

fn Parser.conjunction(edit self) -> Expression {
  var operands: List<Expression> = [@negation()]
  while @eat("and") { operands.push(@negation()) }
  @joined(:all_of, operands)
}

fn Parser.joined(self, connective: Connective, take operands: List<Expression>) -> Expression {
  if operands.size == 1 { return operands.remove(0) }
  start = operands[0].span
  @node(start, :logic(connective, operands))
}

fn Parser.negation(edit self) -> Expression {
  max_depth max_nesting

  start = @next().span
  if not @eat("not") { return @comparison() }
  operand = @negation()
  @node(start, :unary(:negate, operand))
}

fn Parser.comparison(edit self) -> Expression {
  left = @sum()
  operator: Binary = if @eat("not") {
    @need("in")
    :not_member
  } else {
    found = Binary.all.first_where(binary => binary.symbol == @next().text) else return left
    @at += 1
    found
  }

  right = @sum()
  @node(left.span, :binary(operator, left, right))
}

fn Parser.sum(edit self) -> Expression {
  var total = @measured()
  loop {
    operator: Binary = if @eat("+") { :plus } else if @eat("-") { :minus } else { return total }
    term = @measured()
    total = @node(total.span, :binary(operator, total, term))
  }
}

fn Parser.measured(edit self) -> Expression {
  operand = @primary()
  if not @eat(".") { return operand }
  @need("length")
  @node(operand.span, :unary(:length, operand))
}

fn Parser.primary(edit self) -> Expression {
  start = @next().span
  if @eat("(") {
    inner = @expression()
    @need(")")
    return Expression { ..inner, span: @since(start) }
  }

  form = @primary_form()
  @node(start, form)
}

fn Parser.primary_form(edit self) -> Form {
  if @eat("\{") {
    members = @expressions("}")
    return if members.is_empty() { :empty_set } else { :gather(:set, members) }
  }

  if @eat("[") {
    hops = @expressions("]")
    return if hops.is_empty() { :literal(:path([])) } else { :gather(:path, hops) }
  }

  if @eat("/") { return @pattern("/") }
  if @eat("-") { return :literal(:number(-@number())) }
  if @next().kind is :literal(_) { return :literal(@literal()) }

  word = @next().text
  form: Form = if @is_at_name() {
    :name(word)
  } else {
    :attribute(Attribute.from_name(word) else fail @expected("a value"))
  }

  @at += 1
  form
}

fn Parser.number(edit self) -> Int {
  :literal(:number(number)) = @next().kind else fail @expected("a number")
  @at += 1
  number
}

// A literal, or the set of AS numbers or prefixes that it begins.
fn Parser.literal(edit self) -> Value {
  start = @next().span
  :literal(first) = copy @next().kind else panic("the caller saw a literal")
  @at += 1
  match first {
    :asn(asn) if @next().text == ".." => @asn_range(start, asn)
    :prefix(block) if @next().text is "orlonger" | "length" => @prefix_range(start, block)
    else => first
  }
}

fn Parser.asn_range(edit self, start: Span, first: u32) -> Value {
  @need("..")
  :literal(:asn(last)) = @next().kind else fail @expected("an AS number")
  @at += 1
  if last < first {
    fail Problem { span: @since(start), message: "this range runs backward" }
  }

  :asn_set(Union.single(AsnSet([AsnRange { first, last }])))
}

fn Parser.prefix_range(edit self, start: Span, block: addr.Net) -> Value {
  limit = prefix_set.max_length(block)
  var shortest: Int = block.prefix_length, longest = limit
  if not @eat("orlonger") {
    @need("length")
    shortest = @number()
    longest = if @eat("..") { @number() } else { shortest }
  }

  if not block.prefix_length <= shortest <= longest <= limit {
    message = "the lengths have to be in order, and from {block.prefix_length} to {limit}"
    fail Problem { span: @since(start), message }
  }

  :prefix_set(Union.single(PrefixSet([PrefixRange { block, shortest, longest }])))
}

// Parses the options of a pattern or a group, and the token that closes it.
fn Parser.pattern(edit self, close: Str) -> Form {
  max_depth max_nesting

  var options = List<Expression>()
  while options.is_empty() or @eat("|") { options.push(@sequence(close)) }
  @need(close)
  :gather(:choice, options)
}

fn Parser.sequence(edit self, close: Str) -> Expression {
  start = @next().span
  var parts = List<Expression>()
  while @next().text != "|" and @next().text != close { parts.push(@repetition(close)) }
  if not parts.is_empty() { return @node(start, :gather(:sequence, parts)) }
  Expression { span: start, height: 1, form: :literal(:pattern(Frozen.of(Pattern.sequence([])))) }
}

fn Parser.repetition(edit self, close: Str) -> Expression {
  start = @next().span
  is_negated = @eat("!")
  var atom = @atom(close)
  if is_negated { atom = @node(start, :unary(:other_than, atom)) }
  for repeat in [Unary.optional, Unary.one_or_more, Unary.zero_or_more] {
    if @eat(repeat.symbol) { return @node(start, :unary(repeat, atom)) }
  }

  atom
}

fn Parser.atom(edit self, close: Str) -> Expression {
  start = @next().span
  form: Form = if @eat(".") {
    :literal(:pattern(Frozen.of(Pattern.any_one())))
  } else if @eat("(") {
    @pattern(")")
  } else if @next().kind is :literal(_) or @next().text == "\{" or @is_at_name() {
    @primary_form()
  } else {
    fail @expected("an AS number, a set, a name, `.`, `(` or `{close}`")
  }

  @node(start, form)
}

// The expression that began at `start` and has just ended. A long sum makes a deep tree with no
// recursion here, so the height is checked too.
fn Parser.node(self, start: Span, take form: Form) -> Expression {
  below = match form {
    :literal(_) | :empty_set | :attribute(_) | :name(_) => 0
    :unary(_, operand) => operand.height
    :binary(_, left, right) => max(left.height, right.height)
    :gather(_, parts) | :logic(_, parts) => parts.map(part => part.height).max() else 0
  }

  if below >= max_nesting { fail too_deep(@since(start)) }
  Expression { span: @since(start), height: below + 1, form }
}
