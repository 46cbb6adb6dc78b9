import ./fixtures { compiled, explanation }

const policy_text = `
  policy main {
    if 0:1 in communities { reject }
    if 0:2 in communities { decline }
    call tempt
    if 0:3 in communities { preference -= 100 }
    if 0:4 in communities { prepend AS9, AS9 }
    accept
  }
  policy tempt { preference = 999 path = [] decline }
  `

// Each line is a route's name and attributes.
fn brief(lines: [Str]) -> Text {
  text = lines.map(line => "{line[..1]} ::/0 preference{line[1..]}").join("\n")
  explanation(compiled(policy_text), text, is_brief: true).trim_end()
}

test "preference decides, as the policy left it" {
  expect brief(["a 150 path 1 communities 0:3", "b 100 path 1 2"]) == `
    ::/0: b wins
      Decided against the runner-up, a, by preference: 100 is higher than 50.
        preference of b: 100 (r:2)
        preference of a: 150 (r:1) -> 50 (p:5)
      a (r:1) was accepted at p:7, but loses by preference: 100 is higher than 50
      b (r:2) was accepted at p:7, and wins
    `
}

test "path length decides, though another route lost by preference" {
  expect brief(["a 50", "b 100 path 1 communities 0:4", "c 100 path 1 2"]) == `
    ::/0: c wins
      Decided against the runner-up, b, by path length: 2 is shorter than 3. Both have preference 100.
        preference of c: 100 (r:3)
        preference of b: 100 (r:2)
        path length of c: 2 (r:3)
        path length of b: 1 (r:2) -> 3 (p:6)
      a (r:1) was accepted at p:7, but loses by preference: 100 is higher than 50
      b (r:2) was accepted at p:7, but loses by path length: 2 is shorter than 3
      c (r:3) was accepted at p:7, and wins
    `
}

test "the name decides a tie" {
  expect brief(["b 1 path 1", "a 1 path 2"]).lines()[..2] == [
    "::/0: a wins",
    "  Decided against the runner-up, b, by name: a sorts before b. Both have preference 1 and path length 1.",
  ]
}

test "the med decides between a neighbor's routes" {
  expect brief(["a 1 med 30 path 1", "b 1 med 20 path 1", "c 1 med 10 path 1"]) == `
    ::/0: c wins
      Decided against the runner-up, b, by med: 10 is lower than 20. Both have preference 1 and path length 1.
        preference of c: 1 (r:3)
        preference of b: 1 (r:2)
        path length of c: 1 (r:3)
        path length of b: 1 (r:2)
        med of c: 10 (r:3)
        med of b: 20 (r:2)
      a (r:1) was accepted at p:7, but loses by med: 10 is lower than 30
      b (r:2) was accepted at p:7, but loses by med: 10 is lower than 20
      c (r:3) was accepted at p:7, and wins
    `
}

// Taken two at a time, a beats b and b beats c by name, and c beats a by med.
test "a route can drop out to one that doesn't win, whatever the order of the lines" {
  var routes: List<Str> = ["a 1 med 20 path 1", "b 1 med 99 path 2", "c 1 med 10 path 1"]
  routes.swap(0, each(0..3))
  routes.swap(1, each(1..3))
  text = brief(routes)
  expect text.starts_with("::/0: b wins\n  Decided against the runner-up, c, by name: b sorts")
  expect text.lines().first_where(line => line.starts_with("  a ")) is some(line)
    and line.ends_with("but loses by med: 10 is lower than 20")
}

test "the med hasn't decided while another neighbor's route is still level" {
  lines = brief(["a 1 med 10 path 1", "b 1 med 20 path 1", "c 1 med 5 path 2"])
    .lines()
    .map(line => "{line}")
  expect lines[1].starts_with("  Decided against the runner-up, c, by name: a sorts before c.")
  expect lines[6..] == [
    "  a (r:1) was accepted at p:7, and wins",
    "  b (r:2) was accepted at p:7, but loses by med: 10 is lower than 20",
    "  c (r:3) was accepted at p:7, but loses by name: a sorts before c",
  ]
}

test "the med also picks the runner-up among routes that the winner outranks" {
  lines = brief(["a 1 med 20 path 1", "b 1 med 10 path 1", "c 2 med 30 path 1"])
    .lines()
    .map(line => "{line}")
  expect lines[1] == "  Decided against the runner-up, b, by preference: 2 is higher than 1."
  expect lines[4] == "  a (r:1) was accepted at p:7, but loses by preference: 2 is higher than 1"
}

test "an empty path's neighbor isn't AS0" {
  expect brief(["a 1 med 20 communities 0:4", "b 1 med 10 path 0 0"]).starts_with("::/0: a wins")
}

test "no comparison is named when there was none" {
  expect brief(["a 900 communities 0:1", "b 1", "c 900 communities 0:2"]) == `
    ::/0: b wins
      It's the only route that was accepted.
      a (r:1) was rejected at p:2
      b (r:2) was accepted at p:7, and wins
      c (r:3) was declined at p:3, and so isn't accepted
    `
  expect brief(["a 1 communities 0:1"])
    == "::/0: no route was accepted\n  a (r:1) was rejected at p:2"
}

test "no winner is named if a route failed" {
  expect brief(["a 1", "b 99 communities 0:3"]) == `
    ::/0: no winner can be named, because a route's evaluation failed
      a (r:1) was accepted at p:7
      b (r:2) failed at p:5: the preference would be -1, which isn't from 0 to 4294967295
    `
}
