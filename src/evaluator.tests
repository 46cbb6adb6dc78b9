import ./fixtures { compiled, evaluated }

// Runs main on one route. Returns how it ended, the route, and the line of each change, followed by
// that of the decline that undid it.
fn outcome_of(text: Str) -> List<Text> {
  done = evaluated(compiled(text), "r 10.0.0.0/8 preference 100 path 1 2 communities 1:1")
  changes = done.journal.changes.map(change => match change.undone_by {
    some(cause) => "{change.span.line}x{cause.line}"
    none => "{change.span.line}"
  })

  ending = match done.outcome {
    :ended(found) => "{found.verdict.past} at {found.span.line}"
    :failed(problem) => "failed at {problem.span.line}: {problem.message}"
  }

  [ending, done.journal.current.text(), changes.join(" ")]
}

const untouched = `preference 100, path [AS1, AS2], communities {1:1}`

test "each attribute can be rewritten" {
  text = `
    policy main {
      preference -= 1
      prepend AS7, [AS8, AS9]
      path -= {AS1, AS9..AS10}
      communities += {2:2, 3:3}
      communities -= 1:1
      accept
    }
    `
  expect outcome_of(text)
    == ["accepted at 7", `preference 99, path [AS7, AS8, AS2], communities {2:2, 3:3}`, "2 3 4 5 6"]
}

test "a decline undoes the changes of deeper policies that accepted, and later conditions see that" {
  text = `
    policy main {
      preference = 110
      call outer
      if preference == 110 and path == [AS1, AS2] and communities == {1:1} { accept }
      reject
    }
    policy outer {
      communities = {}
      call inner(500) { on accept { if preference == 500 { decline } } }
      reject
    }
    policy inner(n: number) { preference = n prepend AS9 accept }
    `
  expect outcome_of(text)
    == ["accepted at 4", `preference 110, path [AS1, AS2], communities {1:1}`, "2 8x9 12x9 12x9"]
}

test "a decline's handler sees the restored route" {
  text = `
    policy main { call f { on decline { preference += 1 } } accept }
    policy f { preference = 7 decline }
    `
  expect outcome_of(text)
    == ["accepted at 1", `preference 101, path [AS1, AS2], communities {1:1}`, "2x2 1"]
}

test "accept and reject end the callers too, unless they're handled" {
  (verdict, past) = each(("accept", "accepted"), ("reject", "rejected"))
  subpolicies = "policy f \{ call g decline }\npolicy g \{ preference = 7 {verdict} }\n"
  changed = `preference 7, path [AS1, AS2], communities {1:1}`
  expect outcome_of("{subpolicies}policy main \{ call f decline }") == ["{past} at 2", changed, "2"]
  expect outcome_of("{subpolicies}policy main \{ call f \{ on {verdict} \{} } accept }")
    == ["accepted at 3", changed, "2"]
}

test "the outermost policy's decline is rolled back too" {
  expect outcome_of(`policy main { preference = 1 decline }`) == ["declined at 1", untouched, "1x1"]
}

test "an argument keeps the value that it had at the call" {
  text = `
    policy main { call f(preference, path) decline }
    policy f(n: number, p: path) { preference = 1 path = [] preference = n path = p accept }
    `
  expect outcome_of(text) == ["accepted at 2", untouched, "2 2 2 2"]
}

test "a preference that's out of range fails" {
  (change, number) = each(("-= 101", "-1"), ("= 4294967296", "4294967296"))
  expect outcome_of("policy main \{\npreference {change} accept }")[0]
    == "failed at 2: the preference would be {number}, which isn't from 0 to 4294967295"
}

test "a very long chain of calls fails" {
  var text = "policy main \{ call p0 accept }\npolicy p1500 \{ accept }\n"
  for n in 0..1500 { text.add("policy p{n} \{ call p{n + 1} accept }\n") }
  expect outcome_of(text)[0]
    == "failed at 1001: calls and blocks are nested more than 1000 levels deep"
}
