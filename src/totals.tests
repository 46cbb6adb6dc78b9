import ./fixtures { side }
import ./route_file

// Each pair is a destination's two routes. The first wins before, and the second after.
fn totals_of(pairs: [Str], after: Str = `if AS2 in path { preference = 3 }`) -> List<Text> {
  var totals = Totals()
  for pair in pairs {
    (first, some(second)) = pair.cut(' ') else panic("it's a pair")
    routes = route_file.parse(0, "{second} ::/0 preference 1 path 2\n{first} ::/0 preference 2")
    totals.add(Comparison(side(""), side(after), routes))
  }

  totals.text().lines().map(line => "{line}")
}

test "every kind is listed, even if no destination has it" {
  expect totals_of([])
    == ["total 0, unknown 0, lost 0, gained 0, moved 0, altered 0, backups 0, unchanged 0"]
  expect totals_of(["a b", "b a"], after: "reject")
    == ["total 2, unknown 0, lost 2, gained 0, moved 0, altered 0, backups 0, unchanged 0"]
}

test "moves are listed by count, then by the old winner, then by the new one" {
  expect totals_of(["a c", "a-1 a", "a b", "b a", "a r2", "a r10", "Z a", "b a"]) == [
    "total 8, unknown 0, lost 0, gained 0, moved 8, altered 0, backups 0, unchanged 0",
    "moved from b to a: 2",
    "moved from Z to a: 1",
    "moved from a to b: 1",
    "moved from a to c: 1",
    "moved from a to r10: 1",
    "moved from a to r2: 1",
    "moved from a-1 to a: 1",
  ]
}
