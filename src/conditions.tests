import ./checker
import ./source { File }

// The condition's answer for a route with preference 100 and the path AS1 AS2, and the reasons.
fn tested(condition: Str) -> Text {
  text = "policy p(limit: number) \{ if {condition} \{} accept }"
  program = checker.compile([File { name: "", text }])
  policy = program.policies.get("p") else panic("it's declared")
  :branch([branch], _) = policy.body[0] else panic("it begins with an if")

  attributes = Attributes { preference: 100, path: [1, 2], communities: Set() }
  destination = route.parse_prefix("10.1.0.0/16") else panic("it's a prefix")
  arguments: List<Value> = [:number(2)]
  scope = Scope { destination, attributes, parameters: policy.parameters, arguments }
  var reasons = List<Reason>()
  holds = scope.test(branch.condition, edit reasons)
  expect truth(scope.evaluate(branch.condition)) == holds
  "{holds}: {reasons.map(reason => text[reason.span.start..reason.span.end]).join(", ")}"
}

test "a condition reads the route and the arguments" {
  condition = each(
    "destination.length == 16",
    "destination in 10.0.0.0/8 orlonger",
    "preference - limit == 98",
    "path matches /. AS2/",
    "AS2 in path",
    "1:1 not in communities",
  )
  expect tested(condition) == "true: {condition}"
}

test "the reasons are just the tests that settled the answer" {
  expect tested("limit > 1 and limit > 2 and limit > 3") == "false: limit > 2"
  expect tested("limit > 0 and not limit > 2") == "true: limit > 0, limit > 2"
  expect tested("limit > 3 or limit > 1 or limit > 0") == "true: limit > 1"
  expect tested("limit > 0 and limit > 5 or limit > 4") == "false: limit > 5, limit > 4"
}

test "an overflow fails, unless it's never reached" {
  expect tested("preference + 9223372036854775807 > 0") fails Problem { .. }
  expect tested("limit > 0 or preference + 9223372036854775807 > 0") == "true: limit > 0"
}
