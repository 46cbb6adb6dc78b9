// Runs a policy on a route, and keeps a trace of what happened.
part evaluator_spec

import addr
import ./checker { Program }
import ./conditions { Reason, Scope }
import ./journal { Change, Journal, Rewrite }
import ./route { Preference, Route }
import ./source { Problem, Span }
import ./syntax { Assignment, Attribute, Branch, Call, Policy, Statement, Verdict }
import ./value { Value }

// Calls and blocks together can't go deeper than this, so that they fit on the stack.
const max_levels = 1000

// A verdict, and the statement that first gave it.
pub data Ending { verdict: Verdict, span: Span }

// `depth` counts the calls that a step is inside.
pub data Step { depth: Size, span: Span, event: Event }

pub type Event =
  | tested(condition: Span, holds: Bool, reasons: List<Reason>)
  | changed(change: Size)  // This is a position in the journal.
  | called
  | decided(policy: Text, verdict: Verdict)
  | passed_on(policy: Text, verdict: Verdict)
  | handled

pub type Outcome = ended(Ending) | failed(Problem)
pub data Evaluation { outcome: Outcome, journal: Journal, trace: List<Step> }

// One call of a policy.
type Frame {
  program: read Program,
  destination: addr.Net,
  policy: read Policy,
  arguments: [Value],
  depth: Size,
}

pub fn evaluate(program: Program, policy: Policy, candidate: Route) -> Evaluation {
  require policy.parameters.is_empty()

  // The result is the route as it arrived, with just the kept changes made to it.
  claim identical(result.journal.original, candidate.attributes)
  claim identical(
    result.journal.current,
    journal.replay(candidate.attributes, result.journal.changes),
  )

  // The outermost policy is rolled back like any other.
  claim if result.outcome is :ended(ending) and ending.verdict is :decline {
    identical(result.journal.current, candidate.attributes)
  }

  // Only a decline discards a change, so an accept or a reject never does. The decline that a
  // change names is the first by the policy that made it, or by one that called that policy.
  claim accounts_for(result.trace, result.journal.changes)

  // The verdict and the line that are given for the route are those of the last one that ran.
  claim if result.outcome is :ended(ending) { last_decided(result.trace, ending) }

  var history = Journal(candidate.attributes), trace = List<Step>()
  frame = Frame { program, destination: candidate.destination, policy, arguments: [], depth: 0 }
  ending = frame.run(edit history, edit trace) catch e {
    problem = match e {
      Problem(found) => found
      TooDeep(_) => too_deep(trace.last()?.span else policy.name.span)
    }

    return Evaluation { outcome: :failed(problem), journal: history, trace }
  }

  Evaluation { outcome: :ended(ending), journal: history, trace }
}

fn too_deep(span: Span) -> Problem {
  Problem { span, message: "calls and blocks are nested more than {max_levels} levels deep" }
}

// Every policy and subpolicy is run by this.
fn Frame.run(self, edit history: Journal, edit trace: List<Step>) -> Ending {
  proved require accounts_for(trace, history.changes)
  proved require if trace.last() is some(call) { call.depth < @depth }
  claim accounts_for(trace, history.changes) and goes_on(trace, old trace, @depth)
  claim if succeeds { last_decided(trace, result) }

  // The changes from before the call are left as they were.
  claim history.continues(old history)

  // After a decline, the route is the one that was passed in, and every change since then is marked
  // as discarded, however deep the policy that made it.
  claim if succeeds and result.verdict is :decline {
    identical(history.current, old history.current)
      and every i in old history.changes.size..history.changes.size {
        history.changes[i].undone_by is not none
      }
  }

  savepoint = history.savepoint()
  ending = @run_block(@policy.body, edit history, edit trace)
    else panic("the checker saw that every way through a policy ends in a verdict")
  if ending.verdict is :decline { history.roll_back(savepoint, ending.span) }
  ending
}

// Like the functions below, returns none if the policy goes on.
fn Frame.run_block(
  self,
  block: [Statement],
  edit history: Journal,
  edit trace: List<Step>,
) -> Ending? {
  max_depth max_levels
  proved require accounts_for(trace, history.changes)
  claim history.continues(old history) and goes_on(trace, old trace, @depth)
  claim accounts_for_block(trace, history.changes, if succeeds { result } else { none }, @depth)
  claim if succeeds and result is some(ending) { last_decided(trace, ending) }

  for statement in block {
    ending: Ending? = match statement {
      :assign(assignment) => {
        @assign(assignment, edit history, edit trace)
        none
      }
      :branch(branches, otherwise) => {
        chosen = @choose(branches, history, edit trace)
        @run_block(
          if chosen is some(at) { branches[at].body } else { otherwise },
          edit history,
          edit trace,
        )
      }
      :call(call) => @run_call(call, edit history, edit trace)
      :decide(verdict, span) => {
        trace.push(@step(span, :decided(@policy.name.text, verdict)))
        Ending { verdict, span }
      }
    }

    if ending is not none { return ending }
  }

  none
}

// The first branch whose condition holds.
fn Frame.choose(self, branches: [Branch], history: Journal, edit trace: List<Step>) -> Size? {
  proved require accounts_for(trace, history.changes)
  claim accounts_for(trace, history.changes) and goes_on(trace, old trace, @depth)

  // A condition reads the route as it is now, and so after any rollback.
  claim before Scope.test(scope, _, _) { identical(scope.attributes, history.current) }

  for at, branch in branches {
    var reasons = List<Reason>()
    holds = @scope(history).test(branch.condition, edit reasons)
    trace.push(@step(branch.span, :tested(branch.condition.span, holds, reasons)))
    if holds { return at }
  }

  none
}

fn Frame.run_call(self, call: Call, edit history: Journal, edit trace: List<Step>) -> Ending? {
  proved require accounts_for(trace, history.changes)
  claim history.continues(old history) and goes_on(trace, old trace, @depth)
  claim accounts_for_block(trace, history.changes, if succeeds { result } else { none }, @depth)
  claim if succeeds and result is some(ending) { last_decided(trace, ending) }

  trace.push(@step(call.span, :called))
  policy = @program.policies.get(call.policy.text) else panic("the checker found the policy")
  arguments = call.arguments.map(argument => @scope(history).evaluate(argument))
  callee = Frame { ..self, policy, arguments, depth: @depth + 1 }
  ending = callee.run(edit history, edit trace)

  if call.handlers.first_where(handler => handler.verdict == ending.verdict) is some(handler) {
    trace.push(@step(handler.span, :handled))
    return @run_block(handler.body, edit history, edit trace)
  }

  if ending.verdict is :decline { return none }
  trace.push(@step(call.span, :passed_on(@policy.name.text, ending.verdict)))
  ending
}

fn Frame.assign(self, assignment: Assignment, edit history: Journal, edit trace: List<Step>) {
  proved require accounts_for(trace, history.changes)
  claim history.continues(old history) and goes_on(trace, old trace, @depth)
  claim accounts_for(trace, history.changes)

  rewrite =
    rewrite_of(assignment.span, assignment.target, @scope(history).evaluate(assignment.value))
  trace.push(@step(assignment.span, :changed(history.changes.size)))
  history.record(assignment.span, rewrite)
}

fn rewrite_of(span: Span, target: Attribute, new: Value) -> Rewrite {
  match (target, new) {
    (:preference, :number(number)) => :preference(Preference.of(number) else fail Problem {
      span,
      message: "the preference would be {number}, which isn't from 0 to 4294967295",
    })
    (:path, :path(path)) => :path(path)
    (:communities, :community_set(communities)) => :communities(communities.members())
    else => panic("the checker matched the value's type to the attribute")
  }
}

// Expressions always read the journal's current route, and never a copy that a rollback would miss.
fn Frame.scope(self, history: Journal) -> Scope {
  Scope {
    destination: @destination,
    attributes: history.current,
    parameters: @policy.parameters,
    arguments: @arguments,
  }
}

fn Frame.step(self, span: Span, take event: Event) -> Step { Step { depth: @depth, span, event } }
