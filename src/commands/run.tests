import server/scenarios { CommandResult, start_command }
import ../machine {
  NamedFile, accepting, expect_as_model, good_routes, on_machine, refusal, result_of,
}
import ../random_cases

test "policies in several files are run on each destination" with scenarios {
  routes = "b ::/0 preference 1\nb 0.0.0.0/0 preference 5\na 0::0/0 preference 1"
  files: List<NamedFile> = [
    ("p", `policy main { call f decline }`),
    ("q", "\npolicy f \{ preference += 1 accept }"),
    ("r", routes),
  ]
  expected = `
    ::/0: a wins
      Decided against the runner-up, b, by name: a sorts before b. Both have preference 2 and path length 0.
        preference of a: 1 (r:3) -> 2 (q:2)
        preference of b: 1 (r:1) -> 2 (q:2)
        path length of a: 0 (r:3)
        path length of b: 0 (r:1)
      b (r:1) was accepted at q:2, but loses by name: a sorts before b
      a (r:3) was accepted at q:2, and wins

    0.0.0.0/0: b wins
      It's the only route that was accepted.
      b (r:2) was accepted at q:2, and wins
    `
  expect result_of("run p q --routes r --brief", files) == CommandResult { stdout: "{expected}\n" }
  expect result_of("check p q", files) == CommandResult { stdout: "No mistakes were found.\n" }
}

test "a mistake in a branch that never runs stops everything" with scenarios {
  files: List<NamedFile> = [
    ("p", "policy main \{\n  if false \{ preference = AS1 call main }\n  accept\n}"),
    ("r", good_routes),
  ]
  expected = """
    p:2:27: `preference` has to be a number, but this is an asn
        if false \{ preference = AS1 call main }
                                ^^^
    p:2:36: circular call: main -> main
        if false \{ preference = AS1 call main }
                                         ^^^^
    routepick: 2 mistakes, so no route was evaluated
    """
  expect result_of(each("check p", "run p -r r"), files) == refusal(1, expected)
}

test "a mistake in the routes stops everything" with scenarios {
  files: List<NamedFile> = [("p", accepting), ("r", "{good_routes}b ::/0 preference x")]
  expected = """
    r:2:19: expected a preference from 0 to 4294967295
        b ::/0 preference x
                          ^
    routepick: 1 mistake, so no route was evaluated
    """
  expect result_of("run p -r r", files) == refusal(1, expected)
}

test "a policy can't read or change the med" with scenarios {
  statement = each(`if med > 1 { reject }`, "med = 1")
  done = result_of("check p", [("p", "policy main \{ {statement} accept }")])
  expect done.exit_code == 1 and done.stderr.starts_with("p:1:")
}

test "a line that ends with just a CR isn't lost in a comment" with scenarios {
  files: List<NamedFile> = [
    ("p", accepting),
    ("q", "policy main \{\n  # never\r  reject\n  accept\n}"),
    ("r", "a ::/0 preference 1 # old\rb ::/0 preference 2\r"),
  ]
  for (command, place) in [("run p -r r", "r:1:26"), ("run q -r r", "q:2:10")] {
    done = result_of(command, files)
    expect done.exit_code == 1 and done.stdout == ""
    expect done.stderr.lines()[0] == "{place}: lines have to end with LF or CR LF"
  }
}

test "the outermost policy has to exist, and have no parameters" with scenarios {
  files: List<NamedFile> = [
    ("p", `policy f(n: number) { accept } policy g { reject }`),
    ("r", good_routes),
  ]
  expect result_of("run p -r r", files) == refusal(
    2,
    "routepick: there's no policy named `main` (choose the outermost one with --policy)",
  )
  expect result_of("run p -r r -p f", files)
    == refusal(2, "routepick: `f` has parameters, so it can't be the outermost policy")
  expect result_of("run p -r r -b -p g", files)
    == CommandResult { stdout: "::/0: no route was accepted\n  a (r:1) was rejected at p:1\n" }
}

test "a route that fails doesn't stop the other destinations" with scenarios {
  files: List<NamedFile> = [
    ("p", `policy main { preference -= 2 accept }`),
    ("r", "{good_routes}a ::/1 preference 2"),
  ]
  done = result_of("run p -r r", files)
  expect done.exit_code == 3 and done.stderr == "routepick: evaluation failed for 1 destination\n"
  expect done.stdout.starts_with("::/0: no winner") and done.stdout.contains("::/1: a wins")
}

test "a run may have no routes, but a missing file or argument is refused" with scenarios {
  files: List<NamedFile> = [("p", accepting), ("r", "# none yet")]
  expect result_of("run p -r r", files) == CommandResult { stdout: "There are no routes.\n" }
  expect result_of(each("check x", "run p -r x"), files)
    == refusal(2, "routepick: \"x\": no such file or folder")
  expect result_of(each("", "check", "run p", "run -r r"), files).exit_code == 2
}

test "a reader that goes away ends the tool with 141" with scenarios {
  on_machine([("p", accepting), ("r", good_routes)], () => {
    process = start_command("run p -r r")
    process.close_output()
    expect process.wait_for_exit(1m) == 141
  })
}

test "the explanation agrees with the model" (seed: u64) with scenarios {
  _ = expect_as_model(random_cases.valid(seed))
}

test "a thousand fixed runs agree with the model, and reach every kind of outcome" with scenarios {
  set_time_limit(120s)
  texts = List.filled_by(1000, seed => expect_as_model(random_cases.valid(u64(seed))))
  for phrase in [
    "[kept]", "[discarded]", "by preference", "by path length", "by name", "only route",
    "no route", "on reject", "so p1 accepts", "else if", "because", ") -> ", "would be -",
    "64-bit", "[unsettled]", "decline at p:", "decline at q:", "\n\n::/0: ", "\n\n10.0.0.0/16: ",
  ] {
    expect texts.count(text => text.contains(phrase)) >= 20
  }
}

// These are all that Unicode counts as line breaks, so an editor may show any of them as one.
test "however a file's lines end, it's explained as it looks or refused" (seed: u64)
    with scenarios {
  ending = each("\n", "\r\n", "\r", "\u{b}", "\u{c}", "\u{85}", "\u{2028}", "\u{2029}")
  trial = random_cases.valid(seed)
  for at, (name, text) in trial.files {
    var files = copy trial.files
    files[at] = (name, text.lines().map(line => "{line}{ending}").join(""))
    done = result_of(trial.command, files)
    if ending.has('\n') or done.exit_code != 1 {
      expect done == trial.expected
    } else {
      expect done.stdout == "" and done.stderr.starts_with("{name}:1:")
    }
  }
}

fn expect_refusal(seed: u64) {
  trial = random_cases.flawed(seed)
  done = result_of(trial.command, trial.files)
  expect done.exit_code == 1 and done.stdout == ""
  lines = done.stderr.lines()
  expect lines[0].starts_with("{trial.place}:") and lines[0].ends_with(": {trial.message}")
  expect lines[3..] == ["routepick: 1 mistake, so no route was evaluated"]
}

test "a mistake in any block is reported at its own line" (seed: u64) with scenarios {
  expect_refusal(seed)
}

test "a mistake is reported at its own line in five hundred fixed cases" with scenarios {
  set_time_limit(120s)
  for seed in 0..500 { expect_refusal(u64(seed)) }
}
