import random
import ./checker
import ./model_values
import ./random_terms { Author }
import ./source { File }

// The condition's answer for a route with preference 100 and the path AS1 AS2, and the reasons.
fn tested(condition: Str) -> Text {
  text = "policy p(limit: number) \{ if {condition} \{} accept }"
  program = checker.compile([File { name: "", text }])
  policy = program.policies.get("p") else panic("it's declared")
  :branch([branch], _) = policy.body[0] else panic("it begins with an if")

  attributes = Attributes { preference: 100, path: [1, 2], communities: Set() }
  destination = route.parse_prefix("10.1.0.0/16") else panic("it's a prefix")
  arguments: List<Value> = [:number(2)]
  scope = Scope { destination, attributes, parameters: policy.parameters, arguments }
  var reasons = List<Reason>()
  holds = scope.test(branch.condition, edit reasons)
  expect truth(scope.evaluate(branch.condition)) == holds
  "{holds}: {reasons.map(reason => text[reason.span.start..reason.span.end]).join(", ")}"
}

test "a condition reads the route and the arguments" {
  condition = each(
    "destination.length == 16",
    "destination in 10.0.0.0/8 orlonger",
    "preference - limit == 98",
    "path matches /. AS2/",
    "AS2 in path",
    "1:1 not in communities",
  )
  expect tested(condition) == "true: {condition}"
}

test "the reasons are just the tests that settled the answer" {
  expect tested("limit > 1 and limit > 2 and limit > 3") == "false: limit > 2"
  expect tested("limit > 0 and not limit > 2") == "true: limit > 0, limit > 2"
  expect tested("limit > 3 or limit > 1 or limit > 0") == "true: limit > 1"
  expect tested("limit > 0 and limit > 5 or limit > 4") == "false: limit > 5, limit > 4"
}

test "an overflow fails, unless it's never reached" {
  expect tested("preference + 9223372036854775807 > 0") fails Problem { .. }
  expect tested("limit > 0 or preference + 9223372036854775807 > 0") == "true: limit > 0"
}

// Returns the comparison that it tried, with its answer.
fn compare_with_model(seed: u64) -> Text {
  var author = Author { rng: random.new(seed) }
  author.constants()
  author.write("policy p \{ if")
  author.names.append(random_terms.attributes)
  condition = author.term(:bool, 3)
  author.write("\{} accept }")

  program = checker.compile(author.texts.map(text => File { name: "", text }))
  policy = program.policies.get("p") else panic("it's declared")
  :branch([branch], _) = policy.body[0] else panic("it begins with an if")

  (at, preference, tag) = (author.rng.below(4), author.rng.below(3), author.rng.below(3))
  path = List.filled_by(author.rng.below(4), _ => author.rng.below(3))
  variables = model_values.route(at, preference, path, [tag])

  destination = route.parse_prefix(random_terms.prefixes[at]) else panic("it's a prefix")
  attributes = Attributes {
    preference: u32(preference),
    path: path.map(asn => u32(asn)),
    communities: Set.of([route.Community { high: 1, low: u16(tag) }]),
  }

  scope = Scope { destination, attributes, parameters: [], arguments: [] }
  var reasons = List<Reason>()
  holds = model_values.truth(model_values.value(condition, variables)) catch _ {
    expect scope.test(branch.condition, edit reasons) fails Problem { .. }
    expect scope.evaluate(branch.condition) fails Problem { .. }
    return "overflow"
  }

  expect scope.test(branch.condition, edit reasons) == holds
  expect truth(scope.evaluate(branch.condition)) == holds
  if condition.form is :binary(operator, left, _) {
    "{left.kind.name} {operator}: {holds}"
  } else {
    "other"
  }
}

test "a random condition has the model's answer" (seed: u64) { _ = compare_with_model(seed) }

test "fixed conditions have the model's answers, and make each comparison both true and false" {
  set_time_limit(120s)
  tried = Set.of(List.filled_by(3000, seed => compare_with_model(u64(seed))))
  for (kind, operators, _) in random_terms.comparisons {
    for operator in operators.words() {
      for holds in [true, false] {
        expect tried.has("{kind.name} {operator.replace("_", " ")}: {holds}")
      }
    }
  }
}
