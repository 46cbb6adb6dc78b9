import ./parser
import ./source { File }

// The expression's value if that's constant, or else its type, or else its problems.
fn typed(text: Str) -> Text {
  var expression =
    copy parser.parse([File { name: "", text: "let x: bool = {text}" }]).constants[0].value
  var typer = Typer { has_route: true }
  typer.names["ten"] = Binding { holds: :number, value: :number(10) }
  typer.names["peer"] = Binding { holds: :asn }
  found = typer.infer(edit expression)
  if not typer.problems.is_empty() { return typer.problems.map(each => each.message).join("; ") }
  literal(expression)?.text() else "{found?.noun else panic("no type, and no problem")}"
}

test "what depends on the route or a parameter only gets a type" {
  expect typed("preference + ten") == "a number"
  expect typed("[peer, path]") == "a path"
  expect typed(`path matches /peer+ !{peer, AS1..AS9}*/`) == "a bool"
  expect typed(`communities - {1:1} + 1:2`) == "a community_set"
}

test "the rest is worked out" {
  expect typed("ten - 3 + [AS1, [AS1, AS2]].length") == "10"
  expect typed(`10.1.0.0/16 in {10.0.0.0/8 orlonger, ::/0}`) == "true"
  expect typed(`10.1.0.0/16 in {10.0.0.0/8}`) == "false"
  expect typed("[AS1, AS2] matches /AS1/") == "false"
  expect typed("true and not (false or ten == 9)") == "true"
  expect typed("true and false") == "false"
  expect typed("9223372036854775807 + 1") == "this doesn't fit in a 64-bit number"
}

test "an empty set takes the type that its place needs" {
  expect typed(each(`AS1 in {}`, `::/0 in {}`, `1:1 in {}`, `[AS1] overlaps {}`)) == "false"
  expect typed(`[AS1] matches /!{}/`) == "true"
}

test "an empty set that's the first member of another takes that one's type" {
  expect typed(each(`AS1 in {{}, AS1}`, `::/0 in {{{}}, ::/0}`, `[AS1] matches /{{}, AS1}/`))
    == "true"
}

test "each mistake is reported once, even where it would never be evaluated" {
  expect typed("false and peer == 1") == "`==` can't be used on an asn and a number"
  expect typed("true or 1") == "each side of `or` has to be a bool, but this is a number"
  expect typed("not (a + 1 > b)")
    == "there's no constant or parameter named `a`; there's no constant or parameter named `b`"
  expect typed(`{AS1, 1:1}`) == "a community can't be part of an asn_set"
  expect typed(`{1}`) == "a number can't be part of a set"
  expect typed("/174/") == "a number can't be part of a pattern"
  expect typed("/!(AS1 AS2)/") == "`!` can't be used on a pattern"
  expect typed("communities.length") == "`.length` can't be used on a community_set"
}
