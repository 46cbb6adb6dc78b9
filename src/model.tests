// A plain model of how policies run. It has no journal: a subpolicy works on a copy of the route,
// which its caller drops if it declines.
import ./model_values { Failure, Variables, truth, value, written }
import ./random_policies { Action, Arm, Policies }
import ./random_terms { Datum, Quote, Term }

// A line of a route's story.
pub data Line { place: Text, depth: Int, text: Text, change: Change? = none }
pub data Change { target: Text, after: Datum, undone_at: Text? = none }

// There's no verdict until the policy has ended. It's "fail" if there's a message.
pub data Run {
  route: Variables,
  lines: List<Line> = [],
  verdict: Text = "",
  place: Text = "",
  message: Text = "",
}

// One call of a policy.
type Call { policies: read Policies, policy: Int = 0, arguments: List<Datum> = [], depth: Int = 0 }

pub fn run_outermost(policies: Policies, route: Variables) -> Run { Call { policies }.run(route) }

fn Call.run(self, route: Variables) -> Run {
  var run = Run { route }
  @perform(@policies[@policy], edit run) catch e {
    return Run { ..run, verdict: "fail", place: e.place, message: e.message }
  }

  if run.verdict != "decline" { return run }
  for edit line in run.lines {
    if edit line.change is some(change) { change.undone_at = change.undone_at else run.place }
  }

  Run { ..run, route }
}

fn Call.variables(self, run: Run) -> Variables {
  var variables = run.route
  for at, argument in @arguments { variables["x{at}"] = argument }
  variables
}

fn Call.line(self, place: Str, text: Str) -> Line { Line { place, depth: @depth, text } }

fn Call.perform(self, actions: [Action], edit run: Run) {
  for action in actions {
    if run.verdict != "" { return }
    match action {
      :change(quote, target, term) => @change(quote, target, term, edit run)
      :branch(arms, otherwise) => {
        chosen = arms.find_where(arm => @test(arm, edit run))
        @perform(if chosen is some(at) { arms[at].body } else { otherwise }, edit run)
      }
      :call(quote, policy, terms, handlers) => {
        run.lines.push(@line(quote.place, quoted(quote)))
        arguments = terms.map(term => value(term, @variables(run)))
        inner = Call { ..self, policy, arguments, depth: @depth + 1 }.run(run.route)
        run = Run { route: inner.route, lines: run.lines + inner.lines }
        if inner.verdict == "fail" { fail Failure { place: inner.place, message: inner.message } }
        if handlers.first_where(handler => handler.verdict == inner.verdict) is some(handler) {
          run.lines.push(@line(handler.quote.place, handler.quote.text))
          @perform(handler.body, edit run)
        } else if inner.verdict != "decline" {
          run.lines.push(@line(quote.place, "so p{@policy} {inner.verdict}s"))
          (run.verdict, run.place) = (inner.verdict, inner.place)
        }
      }
      :end(quote) => {
        run.lines.push(@line(quote.place, "p{@policy} {quote.text}s"))
        (run.verdict, run.place) = (quote.text, quote.place)
      }
    }
  }
}

fn Call.change(self, quote: Quote, target: Str, term: Term, edit run: Run) {
  after = value(term, @variables(run))
  if after is :number(number) and not 0 <= number <= 4294967295 {
    message = "the preference would be {number}, which isn't from 0 to 4294967295"
    fail Failure { place: quote.place, message }
  }

  was = model_values.attribute_text(run.route, target)
  run.route[target] = after
  now = model_values.attribute_text(run.route, target)
  text = "{quoted(quote)}: {if was == now { "still {now}" } else { "{was} -> {now}" }}"
  run.lines.push(Line { ..@line(quote.place, text), change: Change { target, after } })
}

fn Call.test(self, arm: Arm, edit run: Run) -> Bool {
  variables = @variables(run)
  holds = truth(value(arm.condition, variables))
  tests = deciding_tests(arm.condition, variables)
  is_plain = tests[0].quote == arm.condition.quote
  remark = if is_plain { facts(arm.condition, variables) } else { "" }
  run.lines.push(@line(arm.quote.place, "{quoted(arm.quote)}: {holds}{remark}"))
  if is_plain { return holds }

  for part in tests {
    text = "because {quoted(part.quote)} is {truth(value(part, variables))}{facts(part, variables)}"
    run.lines.push(Line { place: part.quote.place, depth: @depth + 1, text })
  }

  holds
}

// One operand is enough to make an `and` false or an `or` true. Otherwise it takes both.
fn deciding_tests(condition: Term, variables: Variables) -> List<Term> {
  if is_constant(condition) { return [condition] }
  match condition.form {
    :unary("not", operand) => deciding_tests(operand, variables)
    :binary(word, a, b) if word is "and" | "or" => {
      for operand in [a, b] {
        if truth(value(operand, variables)) == (word == "or") {
          return deciding_tests(operand, variables)
        }
      }

      deciding_tests(a, variables) + deciding_tests(b, variables)
    }
    else => [condition]
  }
}

fn is_constant(term: Term) -> Bool {
  match term.form {
    :literal(_) | :constant(_) => true
    :variable(_) => false
    :gather(parts) => parts.all(is_constant)
    :unary(_, operand) => is_constant(operand)
    :binary(_, a, b) => is_constant(a) and is_constant(b)
  }
}

// The values that a comparison saw, apart from a policy's own sets and what's there to be read.
fn facts(comparison: Term, variables: Variables) -> Text {
  :binary(_, a, b) = comparison.form else return ""
  if is_constant(comparison) { return "" }
  found = [a, b].filter_map(term => {
    is_worked_out =
      term.form is :variable("communities") | :binary(_, _, _) and not is_constant(term)
    text = try written(term.kind, value(term, variables))
    if text == term.quote.text or (term.kind is :community_set and not is_worked_out) {
      return none
    }

    is_sum = term.kind is :community_set and term.form is :binary(_, _, _)
    if is_sum and model_values.items(value(term, variables)).size > 100 { return none }
    "{quoted(term.quote)} is {text}"
  })

  if found.is_empty() { "" } else { " ({found.join("; ")})" }
}

// A quote is cut at 100 bytes, unless just its last word goes past that.
fn quoted(quote: Quote) -> Text {
  (start, last) = quote.text.cut_last(' ')
  if last is not none and start.size > 100 { "{start[..100]}..." } else { quote.text }
}
