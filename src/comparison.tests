// Random policies are written out as text and run by the real code, and all that it prints is
// compared with the model.
import random
import ./checker
import ./decision { Candidate }
import ./evaluator
import ./model
import ./model_report { Contender }
import ./model_values
import ./random_policies
import ./random_terms { Author }
import ./report
import ./route_file
import ./source { File, Sources }

fn printed(policy_text: Str, routes_text: Str) -> Text {
  files = [File { name: "p", text: policy_text }, File { name: "r", text: routes_text }]
  program = checker.compile(files[..1])
  policy = program.policies.get("p0") else panic("it was written")
  routes = route_file.parse(1, routes_text)
  candidates =
    routes.map(route => Candidate { route, evaluation: evaluator.evaluate(program, policy, route) })
  report.explain(
    Sources { files },
    routes[0].destination,
    candidates,
    decision.decide(candidates),
    false,
  )
}

// Returns the explanation.
fn compare(seed: u64) -> Text {
  var author = Author { rng: random.new(seed) }
  policies = random_policies.make_up(edit author)

  var contenders = List<Contender>(), routes = ""
  for at in 0..=author.rng.below(5) {
    path = List.filled_by(author.rng.below(3), _ => author.rng.below(3))
    (preference, tag) = (author.rng.below(3), author.rng.below(3))
    routes.add("r{at} ::/0 preference {preference} path {path.map(n => "{n}").join(" ")}")
    routes.add(" communities 1:{tag}\n")
    arrived = model_values.route(3, preference, path, [tag])
    run = model.run_outermost(policies, arrived)
    contenders.push(Contender { name: "r{at}", place: "r:{at + 1}", arrived, run })
  }

  text = printed(author.text, routes)
  expect text == model_report.explanation("::/0", contenders)
  text
}

test "the explanation agrees with the model" (seed: u64) { _ = compare(seed) }

test "so do a thousand fixed cases, which reach every kind of outcome" {
  set_time_limit(120s)
  texts = List.filled_by(1000, seed => compare(u64(seed)))
  for phrase in [
    "[kept]", "[discarded]", "by preference", "by path length", "by name", "only route", "no route",
    "on reject", "so p1 accepts", "else if", "because", ") -> ", "would be -", "64-bit",
    "[unsettled]",
  ] {
    expect texts.count(text => text.contains(phrase)) >= 20
  }
}
