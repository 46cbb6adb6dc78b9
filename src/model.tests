// Random policies are written out as text and run by the real code, and what it prints is compared
// with a plain model of the spec. The model has no journal: a subpolicy works on a copy of the
// route, which its caller drops if it declines.
import random
import ./checker
import ./decision { Candidate }
import ./evaluator
import ./report
import ./route_file
import ./source { File, Sources }

const policy_count = 4
const verdicts: List<Text> = ["accept", "reject", "decline"]

data State { preference: Int, path: List<Int>, tags: List<Int> }
type Test = above(Int) | longer(Int) | tagged(Int) | starts(Int) | not_both(Test, Test)
type Edit = set(Int) | raise | prepend(Int) | strip(Int) | tag(Int) | untag(Int)

type Action =
  | change(line: Int, Edit)
  | branch(Test, List<Action>, List<Action>)
  | call(callee: Int, argument: Int, handlers: List<(Text, List<Action>)>)
  | end(line: Int, verdict: Text)

// Makes up actions, and writes each on a line of its own.
type Author { rng: random.Rng, lines: List<Text> = [] }

fn Author.write(edit self, line: Str) -> ignorable Int {
  @lines.push(line)
  @lines.size
}

fn Author.test(edit self) -> (Test, Text) {
  n = @rng.below(3)
  match @rng.below(5) {
    0 => (:above(n), "preference > {n}")
    1 => (:longer(n), "path.length > {n}")
    2 => (:tagged(n), "1:{n} in communities")
    3 => (:starts(n), "path matches /AS{n} .*/")
    else => {
      (a, a_text) = @test()
      (b, b_text) = @test()
      (:not_both(a, b), "not ({a_text} and {b_text})")
    }
  }
}

fn Author.change(edit self) -> Action {
  n = @rng.below(3)
  match @rng.below(6) {
    0 => :change(@write("preference = {n}"), :set(n))
    1 => :change(@write("preference += amount"), :raise)
    2 => :change(@write("prepend AS{n}"), :prepend(n))
    3 => :change(@write("path -= AS{n}"), :strip(n))
    4 => :change(@write("communities += 1:{n}"), :tag(n))
    else => :change(@write("communities -= 1:{n}"), :untag(n))
  }
}

fn Author.end(edit self) -> Action {
  verdict = verdicts[[0, 0, 0, 1, 2, 2][@rng.below(6)]]
  :end(@write(verdict), verdict)
}

fn Author.branch(edit self, policy: Int, depth: Int) -> Action {
  (condition, text) = @test()
  @write("if {text} \{")
  then = @block(policy, depth + 1)
  @write("} else \{")
  otherwise = @block(policy, depth + 1)
  @write("}")
  :branch(condition, then, otherwise)
}

// A policy only calls later ones, so there are no circles.
fn Author.call(edit self, policy: Int, depth: Int) -> Action {
  callee = policy + 1 + @rng.below(policy_count - policy - 1)
  argument = @rng.below(2)
  @write("call p{callee}({argument}) \{")
  var handlers = List<(Text, List<Action>)>()
  for verdict in verdicts {
    if @rng.below(2) == 0 { continue }
    @write("on {verdict} \{")
    handlers.push((verdict, @block(policy, depth + 1)))
    @write("}")
  }

  @write("}")
  :call(callee, argument, handlers)
}

fn Author.block(edit self, policy: Int, depth: Int) -> List<Action> {
  var actions = List<Action>()
  for _ in 0..@rng.below(5 - depth) {
    actions.push(match @rng.below(8) {
      0 if depth > 0 => @end()
      1 | 2 if depth < 2 => @branch(policy, depth)
      3 | 4 | 5 if depth < 2 and policy + 1 < policy_count => @call(policy, depth)
      else => @change()
    })
  }

  actions
}

fn holds(condition: Test, state: State) -> Bool {
  match condition {
    :above(n) => state.preference > n
    :longer(n) => state.path.size > n
    :tagged(n) => state.tags.has(n)
    :starts(n) => state.path.first() == n
    :not_both(a, b) => not (holds(a, state) and holds(b, state))
  }
}

fn edited(state: State, change: Edit, amount: Int) -> State {
  match change {
    :set(n) => State { ..state, preference: n }
    :raise => State { ..state, preference: state.preference + amount }
    :prepend(n) => State { ..state, path: [n] + state.path }
    :strip(n) => State { ..state, path: state.path.filter(asn => asn != n) }
    :tag(n) => State { ..state, tags: (state.tags.filter(tag => tag != n) + [n]).sorted() }
    :untag(n) => State { ..state, tags: state.tags.filter(tag => tag != n) }
  }
}

// `changes` has the line of each, and that of the decline that discarded it.
data Run { state: State, changes: List<(Int, Int?)> = [], verdict: Text = "", line: Int = 0 }

fn run_policy(policies: [List<Action>], policy: Int, amount: Int, state: State) -> Run {
  var run = Run { state }
  run_actions(policies, policies[policy], amount, edit run)
  if run.verdict != "decline" { return run }
  Run {
    ..run,
    state,
    changes: run.changes.map(((line, cause)) => (line, some(cause else run.line))),
  }
}

fn run_actions(policies: [List<Action>], actions: [Action], amount: Int, edit run: Run) {
  for action in actions {
    if run.verdict != "" { return }
    match action {
      :change(line, change) => {
        run.state = edited(run.state, change, amount)
        run.changes.push((line, none))
      }
      :branch(condition, then, otherwise) => run_actions(
        policies,
        if holds(condition, run.state) { then } else { otherwise },
        amount,
        edit run,
      )
      :call(callee, argument, handlers) => {
        inner = run_policy(policies, callee, argument, run.state)
        run = Run { state: inner.state, changes: run.changes + inner.changes }
        if handlers.first_where(handler => handler.0 == inner.verdict) is some(handler) {
          run_actions(policies, handler.1, amount, edit run)
        } else if inner.verdict != "decline" {
          run = Run { ..run, verdict: inner.verdict, line: inner.line }
        }
      }
      :end(line, verdict) => run = Run { ..run, verdict, line }
    }
  }
}

// Knocks routes out a comparison at a time, and names the one that leaves a single route.
fn expected_decision(runs: [Run]) -> List<Text> {
  var left = List.filled_by(runs.size, at => at).filter(at => runs[at].verdict == "accept")
  if left.is_empty() { return ["no route was accepted"] }
  if left.size == 1 { return ["r{left[0]} wins", "only route"] }
  left = left.filter(a => left.all(b => runs[a].state.preference >= runs[b].state.preference))
  if left.size == 1 { return ["r{left[0]} wins", "by preference"] }
  left = left.filter(a => left.all(b => runs[a].state.path.size <= runs[b].state.path.size))
  if left.size == 1 { return ["r{left[0]} wins", "by path length"] }
  ["r{left[0]} wins", "runner-up, r{left[1]}, by name"]
}

fn check_story(story: Str, run: Run) {
  lines = story.lines().map(line => line.words().list())
  expect lines[0][3].starts_with(run.verdict) and lines[0][5].trim_suffix(",") == "p:{run.line}"

  shown = lines.filter_map(words => match words[1] {
    "[kept]" => "{words[0]} kept"
    "[discarded]" => "{words[0]} undone at {words[words.size - 1]}"
    else => none
  })

  expect shown == run.changes.map(((line, cause)) => match cause {
    some(decline) => "p:{line} undone at p:{decline}"
    none => "p:{line} kept"
  })

  path = run.state.path.map(asn => "AS{asn}").join(", ")
  tags = run.state.tags.map(tag => "1:{tag}").join(", ")
  expect lines[lines.size - 1].join(" ")
    == "ends preference {run.state.preference}, path [{path}], communities \{{tags}}"
}

fn printed(policy_text: Str, routes_text: Str) -> Text {
  files = [File { name: "p", text: policy_text }, File { name: "r", text: routes_text }]
  program = checker.compile(files[..1])
  policy = program.policies.get("p0") else panic("it was written")
  routes = route_file.parse(1, routes_text)
  candidates =
    routes.map(route => Candidate { route, evaluation: evaluator.evaluate(program, policy, route) })
  report.explain(
    Sources { files },
    routes[0].destination,
    candidates,
    decision.decide(candidates),
    false,
  )
}

// Returns the explanation.
fn compare(seed: u64) -> Text {
  var author = Author { rng: random.new(seed) }, policies = List<List<Action>>()
  for policy in 0..policy_count {
    author.write(if policy == 0 { "policy p0 \{" } else { "policy p{policy}(amount: number) \{" })
    policies.push(author.block(policy, 0) + [author.end()])
    author.write("}")
    if policy == 0 {
      for edit line in author.lines { line = line.replace("amount", "1") }
    }
  }

  var runs = List<Run>(), routes = ""
  for at in 0..=author.rng.below(5) {
    path = List.filled_by(author.rng.below(3), _ => author.rng.below(3))
    state = State { preference: author.rng.below(3), path, tags: [author.rng.below(3)] }
    routes.add("r{at} ::/0 preference {state.preference} path {path.map(n => "{n}").join(" ")}")
    routes.add(" communities 1:{state.tags[0]}\n")
    runs.push(run_policy(policies, 0, 1, state))
  }

  text = printed(author.lines.join("\n"), routes)
  sections = text.split_text("\n\n").map(section => "{section}")
  expect sections.size == runs.size + 1
  for at, phrase in expected_decision(runs) { expect sections[0].lines()[at].contains(phrase) }
  for at, run in runs { check_story(sections[at + 1], run) }
  text
}

test "the explanation agrees with the model" (seed: u64) { _ = compare(seed) }

test "so do a thousand fixed cases, which reach every kind of outcome" {
  set_time_limit(120s)
  texts = List.filled_by(1000, seed => compare(u64(seed)))
  for phrase in [
    "[kept]", "[discarded]", "by preference", "by path length", "by name", "only route", "no route",
    "on reject", "so p1 accepts",
  ] {
    expect texts.count(text => text.contains(phrase)) >= 20
  }
}
