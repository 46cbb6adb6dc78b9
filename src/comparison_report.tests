import ./fixtures { side }
import ./route_file
import ./source { File }

const routes_text = `
  b ::/0 preference 10 path 2
  a ::/0 preference 10 path 1 communities 1:2 1:1
  `

fn explained(old_text: Str, new_text: Str) -> Text {
  (before, after) = (side(old_text, "old"), side(new_text, "new"))
  routes = route_file.parse(0, routes_text)
  listed = Sources { files: [File { name: "r", text: routes_text }] }
  files = Files { before: before.sources, after: after.sources, routes: listed }
  explain(files, routes[0].destination, Comparison(before, after, routes)).trim_suffix("\n\n")
}

test "each attribute that ends differently cites its kept changes, or the route's line" {
  after = `
    if AS2 in path { accept }
    communities += 0:5
    preference += 0
    prepend AS9
    preference = 11
    `
  expect explained("path = path", after) == `
    ::/0: altered
      before: a wins over b by name: a sorts before b
      after: a wins over b by preference: 11 is higher than 10
      a preference: 10 (r:2), now 11 (new:3, new:5)
      a path: [AS1] (old:1), now [AS9, AS1] (new:4)
      a communities: {1:1, 1:2} (r:2), now {0:5, 1:1, 1:2} (new:2)
    `
}

test "a line is cited each time that it runs, unless a decline undid it" {
  before = `
    call up call tempt call up accept }
    policy tempt { call up decline }
    policy up { preference += 1
    `
  handled = before.replace("call up ", `call up { on accept {} } `)
  expect explained(handled, `if AS1 in path { reject }`) == `
    ::/0: moved
      before: a wins over b by name: a sorts before b
      after: b wins alone
      b preference: 12 (old:3, old:3), now 10 (r:1)
      a verdict: accepted (old:1), now rejected (new:1)
    `
}

test "a route that's refused in the same way gets no line, however it ends" {
  expect explained(`if AS2 in path { preference = 1 reject }`, "\nreject") == `
    ::/0: lost
      before: a wins alone
      after: no route was accepted
      a verdict: accepted (old:1), now rejected (new:2)
    `
}

test "a failure is shown even if both sides have it, and so are the other routes' changes" {
  failing = `if AS2 in path { preference -= 11 }`
  expect explained(failing, "{failing}\npath = []") == `
    ::/0: unknown
      before: no winner can be named
      after: no winner can be named
      b verdict: failed (old:1), now failed (new:1)
      a path: [AS1] (r:2), now [] (new:2)
    `
}
