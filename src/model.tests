// Random policies are written out as text and run by the real code, and what it prints is compared
// with a plain model of the spec. The model has no journal: a subpolicy works on a copy of the
// route, which its caller drops if it declines.
import random
import ./checker
import ./decision { Candidate }
import ./evaluator
import ./model_values { Variables, truth, value, written }
import ./random_policies { Action, Policies }
import ./random_terms { Author, Datum }
import ./report
import ./route_file
import ./source { File, Sources }

// `changes` has the place of each, and that of the decline that discarded it.
data Run {
  route: Variables,
  changes: List<(Text, Text?)> = [],
  verdict: Text = "",
  place: Text = "",
}

fn Run.attribute(self, name: Str) -> Datum { @route.get(name) else panic("a route has it") }
fn Run.preference(self) -> Int { model_values.number(@attribute("preference")) }
fn Run.path_length(self) -> Int { model_values.items(@attribute("path")).size }

fn attributes_text(route: Variables) -> Text {
  random_terms.attributes[1..]
    .map(((name, kind, _)) => {
      "{name} {written(kind, route.get(name) else panic("a route has it")) else panic("it's shown")}"
    })
    .join(", ")
}

fn in_scope(route: Variables, arguments: [Datum]) -> Variables {
  var variables = route
  for at, argument in arguments { variables["x{at}"] = argument }
  variables
}

fn run_policy(policies: Policies, policy: Int, arguments: [Datum], route: Variables) -> Run {
  var run = Run { route }
  run_actions(policies, policies[policy], arguments, edit run)
  if run.verdict != "decline" { return run }
  Run {
    ..run,
    route,
    changes: run.changes.map(((place, cause)) => (place, some(cause else run.place))),
  }
}

fn run_actions(policies: Policies, actions: [Action], arguments: [Datum], edit run: Run) {
  for action in actions {
    if run.verdict != "" { return }
    variables = in_scope(run.route, arguments)
    match action {
      :change(quote, target, term) => {
        run.route[target] = value(term, variables)
        run.changes.push((quote.place, none))
      }
      :branch(arms, otherwise) => {
        chosen = arms.first_where(arm => truth(value(arm.condition, variables)))
        run_actions(
          policies,
          if chosen is some(arm) { arm.body } else { otherwise },
          arguments,
          edit run,
        )
      }
      :call(_, callee, terms, handlers) => {
        inner = run_policy(policies, callee, terms.map(term => value(term, variables)), run.route)
        run = Run { route: inner.route, changes: run.changes + inner.changes }
        if handlers.first_where(handler => handler.verdict == inner.verdict) is some(handler) {
          run_actions(policies, handler.body, arguments, edit run)
        } else if inner.verdict != "decline" {
          run = Run { ..run, verdict: inner.verdict, place: inner.place }
        }
      }
      :end(quote) => run = Run { ..run, verdict: quote.text, place: quote.place }
    }
  }
}

// Knocks routes out a comparison at a time, and names the one that leaves a single route.
fn expected_decision(runs: [Run]) -> List<Text> {
  var left = List.filled_by(runs.size, at => at).filter(at => runs[at].verdict == "accept")
  if left.is_empty() { return ["no route was accepted"] }
  if left.size == 1 { return ["r{left[0]} wins", "only route"] }
  left = left.filter(a => left.all(b => runs[a].preference() >= runs[b].preference()))
  if left.size == 1 { return ["r{left[0]} wins", "by preference"] }
  left = left.filter(a => left.all(b => runs[a].path_length() <= runs[b].path_length()))
  if left.size == 1 { return ["r{left[0]} wins", "by path length"] }
  ["r{left[0]} wins", "runner-up, r{left[1]}, by name"]
}

fn check_story(story: Str, run: Run) {
  lines = story.lines().map(line => line.words().list())
  expect lines[0][3].starts_with(run.verdict) and lines[0][5].trim_suffix(",") == run.place

  shown = lines.filter_map(words => match words[1] {
    "[kept]" => "{words[0]} kept"
    "[discarded]" => "{words[0]} undone at {words[words.size - 1]}"
    else => none
  })

  expect shown == run.changes.map(((place, cause)) => match cause {
    some(decline) => "{place} undone at {decline}"
    none => "{place} kept"
  })

  expect lines[lines.size - 1].join(" ") == "ends {attributes_text(run.route)}"
}

fn printed(policy_text: Str, routes_text: Str) -> Text {
  files = [File { name: "p", text: policy_text }, File { name: "r", text: routes_text }]
  program = checker.compile(files[..1])
  policy = program.policies.get("p0") else panic("it was written")
  routes = route_file.parse(1, routes_text)
  candidates =
    routes.map(route => Candidate { route, evaluation: evaluator.evaluate(program, policy, route) })
  report.explain(
    Sources { files },
    routes[0].destination,
    candidates,
    decision.decide(candidates),
    false,
  )
}

// Returns the explanation.
fn compare(seed: u64) -> Text {
  var author = Author { rng: random.new(seed) }
  policies = random_policies.make_up(edit author)

  var runs = List<Run>(), routes = ""
  for at in 0..=author.rng.below(5) {
    path = List.filled_by(author.rng.below(3), _ => author.rng.below(3))
    (preference, tag) = (author.rng.below(3), author.rng.below(3))
    routes.add("r{at} ::/0 preference {preference} path {path.map(n => "{n}").join(" ")}")
    routes.add(" communities 1:{tag}\n")
    runs.push(run_policy(policies, 0, [], model_values.route(3, preference, path, [tag])))
  }

  text = printed(author.text, routes)
  sections = text.split_text("\n\n").map(section => "{section}")
  expect sections.size == runs.size + 1
  for at, phrase in expected_decision(runs) { expect sections[0].lines()[at].contains(phrase) }
  for at, run in runs { check_story(sections[at + 1], run) }
  text
}

test "the explanation agrees with the model" (seed: u64) { _ = compare(seed) }

test "so do a thousand fixed cases, which reach every kind of outcome" {
  set_time_limit(120s)
  texts = List.filled_by(1000, seed => compare(u64(seed)))
  for phrase in [
    "[kept]", "[discarded]", "by preference", "by path length", "by name", "only route", "no route",
    "on reject", "so p1 accepts", "else if",
  ] {
    expect texts.count(text => text.contains(phrase)) >= 20
  }
}
