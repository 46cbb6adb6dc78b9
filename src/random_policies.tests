// Makes up valid policies, and writes them out.
import ./random_terms { Author, Kind, Quote, Term }

const policy_count = 4
const verdicts: List<Text> = ["accept", "reject", "decline"]

pub data Arm { quote: Quote, condition: Term, body: List<Action> }
pub data Handler { quote: Quote, verdict: Text, body: List<Action> }

pub type Action =
  | change(Quote, target: Text, value: Term)
  | branch(List<Arm>, otherwise: List<Action>)
  | call(Quote, callee: Int, arguments: List<Term>, List<Handler>)
  | end(Quote)

// The policy at each position is named p0, p1 and so on, and its parameters x0, x1 and so on.
pub type Policies = List<List<Action>>

// Somewhere that another statement could go, and a well-typed call of the policy that it's in.
pub data Gap { file: Size, offset: Size, place: Text, policy: Int, own_call: Text }

// `signatures` has the types of each policy's parameters, and `policy` is the one being written.
type Writer { author: Author, signatures: List<List<Kind>>, policy: Int = 0, gaps: List<Gap> = [] }

pub fn make_up(edit author: Author) -> (Policies, List<Gap>) {
  author.constants()
  author.names.append(random_terms.attributes)
  signatures = List.filled_by(
    policy_count,
    at => List.filled_by(min(at, 1) * author.rng.below(5), _ => author.kind()),
  )
  var writer = Writer { author, signatures }
  policies = List.filled_by(policy_count, at => writer.declaration(at))
  author = writer.author
  (policies, writer.gaps)
}

fn Writer.declaration(edit self, policy: Int) -> List<Action> {
  @policy = policy
  @author.pick_file()
  shared_names = @author.names.size
  var parameters = List<Text>()
  for at, kind in @signatures[policy] {
    parameters.push("x{at}: {kind.name}")
    @author.names.push(("x{at}", kind, :variable("x{at}")))
  }

  _ = @begin("policy p{policy}({parameters.join(", ")}) \{")
  body = @actions(0) + [@end()]
  @close()
  @author.names.truncate(shared_names)
  body
}

// Writes a statement's first words on a new line, and returns their position.
fn Writer.begin(edit self, text: Str) -> Size {
  @author.new_line()
  @author.write(text)
  @author.words.size - 1
}

fn Writer.actions(edit self, depth: Int) -> List<Action> {
  List.filled_by(@author.rng.below(5 - depth), _ => match @author.rng.below(8) {
    0 if depth > 0 => @end()
    1 | 2 if depth < 2 => @branch(depth)
    3 | 4 | 5 if depth < 2 and @policy + 1 < policy_count => @call(depth)
    else => @change()
  })
}

fn Writer.block(edit self, depth: Int) -> List<Action> {
  @author.write("\{")
  body = @actions(depth + 1)
  @close()
  body
}

// The end of a block is a gap, even if a verdict has come first.
fn Writer.close(edit self) {
  @author.new_line()
  arguments = List.filled_by(@signatures[@policy].size, at => "x{at}").join(", ")
  @gaps.push(Gap {
    file: @author.file,
    offset: @author.texts[@author.file].size,
    place: @author.place(),
    policy: @policy,
    own_call: "call p{@policy}({arguments})",
  })

  @author.write("}")
}

fn Writer.end(edit self) -> Action {
  start = @begin(verdicts[[0, 0, 0, 1, 2, 2][@author.rng.below(6)]])
  :end(@author.since(start))
}

const changes: List<(Text, Kind, Text, Kind)> = [
  ("preference", :number, "= += -=", :number),
  ("preference", :number, "= +=", :number),
  ("path", :path, "=", :path),
  ("path", :path, "-=", :asn),
  ("path", :path, "-=", :asn_set),
  ("communities", :community_set, "+= -=", :community),
  ("communities", :community_set, "= += -=", :community_set),
]

fn Writer.change(edit self) -> Action {
  if @author.rng.below(5) == 0 { return @prepend() }
  (target, kind, operators, operand) = changes[@author.rng.below(changes.size)]
  operator = @author.pick(operators)
  start = @begin("{target} {operator}")
  given = @author.term(operand, 2)
  quote = @author.since(start)
  if operator == "=" { return :change(quote, target, given) }
  current = Term { kind, quote, form: :variable(target) }
  :change(quote, target, Term { kind, quote, form: :binary(operator[..1], current, given) })
}

fn Writer.prepend(edit self) -> Action {
  start = @begin("prepend")
  hops = @author.terms(List.filled(1 + @author.rng.below(2), Kind.asn), 0)
  quote = @author.since(start)
  current = Term { kind: :path, quote, form: :variable("path") }
  :change(quote, "path", Term { kind: :path, quote, form: :gather(hops + [current]) })
}

fn Writer.branch(edit self, depth: Int) -> Action {
  var arms: List<Arm> = [@arm("if", depth)]
  while @author.rng.below(3) == 0 { arms.push(@arm("else if", depth)) }
  if @author.rng.below(4) == 0 { return :branch(arms, []) }
  @author.write("else")
  :branch(arms, @block(depth))
}

fn Writer.arm(edit self, keywords: Str, depth: Int) -> Arm {
  start = @begin(keywords)
  condition = @author.term(:bool, 1 + @author.rng.below(3))
  quote = @author.since(start)
  Arm { quote, condition, body: @block(depth) }
}

// A policy only calls later ones, so there are no circles.
fn Writer.call(edit self, depth: Int) -> Action {
  callee = @policy + 1 + @author.rng.below(policy_count - @policy - 1)
  start = @begin("call p{callee} (")
  arguments = @author.terms(@signatures[callee], 2)
  @author.write(")")
  quote = @author.since(start)

  @author.write("\{")
  var handlers = List<Handler>()
  for verdict in verdicts {
    if @author.rng.below(2) == 0 { continue }
    on = @begin("on {verdict}")
    handlers.push(Handler { quote: @author.since(on), verdict, body: @block(depth) })
  }

  @author.write("}")
  :call(quote, callee, arguments, handlers)
}
