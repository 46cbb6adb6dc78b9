import ./fixtures { side }
import ./route_file

const routes_text = `
  a ::/0 preference 20 path 1 communities 1:1 1:2
  b ::/0 preference 10 path 2
  `

fn kind_of(before: Str, after: Str) -> Kind {
  Comparison(side(before), side(after), route_file.parse(0, routes_text)).kind()
}

test "a route that fails on either side makes it unknown, whatever else happens" {
  (failing, other) = ("preference -= 15", each("", "reject", "preference -= 15"))
  expect kind_of(failing, other) == :unknown
  expect kind_of(other, failing) == :unknown
}

test "a winner on just one side is lost or gained" {
  refusal = each("reject", "decline")
  expect kind_of("", refusal) == :lost
  expect kind_of(refusal, "") == :gained
}

test "another winner is a move, even if it ends just as the old one did" {
  expect kind_of("", `if AS2 in path { preference = 30 }`) == :moved
  expect kind_of(
    "",
    `if AS1 in path { reject } preference = 20 path = [AS1] communities = {1:1, 1:2}`,
  ) == :moved
}

test "any attribute alters the winner, and that comes before the backups" {
  change = each("preference += 1", "path = [AS9]", "communities -= 1:1")
  expect kind_of("", "{change} {each("", `if AS2 in path { reject }`)}") == :altered
}

test "a loser that's accepted on just one side changes the backups" {
  refusal = "if AS2 in path \{ {each("reject", "decline")} }"
  expect kind_of("", refusal) == :backups
  expect kind_of(refusal, "") == :backups
}

test "how a route is refused, a loser's attributes and the way to a result change nothing" {
  expect kind_of("reject", "preference = 1 decline") == :unchanged
  expect kind_of(`if AS2 in path { reject }`, `if AS2 in path { decline }`) == :unchanged
  expect kind_of("", `if AS2 in path { preference = 20 prepend AS2 }`) == :unchanged
  expect kind_of("", "preference += 1 preference -= 1") == :unchanged
  expect kind_of("", `if AS1 in path { communities -= 1:1 communities += 1:1 }`) == :unchanged
}
