// These tests run the real main on a simulated machine.
import server/scenarios { CommandResult, start_command }
import ./compare_examples
import ./example { Example }
import ./language_examples
import ./machine {
  NamedFile, accepting, expect_as_model, good_routes, on_machine, refusal, result_of,
}
import ./med_examples
import ./random_cases

test "policies in several files are run on each destination" with scenarios {
  routes = "b ::/0 preference 1\nb 0.0.0.0/0 preference 5\na 0::0/0 preference 1"
  files: List<NamedFile> = [
    ("p", `policy main { call f decline }`),
    ("q", "\npolicy f \{ preference += 1 accept }"),
    ("r", routes),
  ]
  expected = `
    ::/0: a wins
      Decided against the runner-up, b, by name: a sorts before b. Both have preference 2 and path length 0.
        preference of a: 1 (r:3) -> 2 (q:2)
        preference of b: 1 (r:1) -> 2 (q:2)
        path length of a: 0 (r:3)
        path length of b: 0 (r:1)
      b (r:1) was accepted at q:2, but loses by name: a sorts before b
      a (r:3) was accepted at q:2, and wins

    0.0.0.0/0: b wins
      It's the only route that was accepted.
      b (r:2) was accepted at q:2, and wins
    `
  expect result_of("run p q --routes r --brief", files) == CommandResult { stdout: "{expected}\n" }
  expect result_of("check p q", files) == CommandResult { stdout: "No mistakes were found.\n" }
}

test "a mistake in a branch that never runs stops everything" with scenarios {
  files: List<NamedFile> = [
    ("p", "policy main \{\n  if false \{ preference = AS1 call main }\n  accept\n}"),
    ("r", good_routes),
  ]
  expected = """
    p:2:27: `preference` has to be a number, but this is an asn
        if false \{ preference = AS1 call main }
                                ^^^
    p:2:36: circular call: main -> main
        if false \{ preference = AS1 call main }
                                         ^^^^
    routepick: 2 mistakes, so no route was evaluated
    """
  expect result_of(each("check p", "run p -r r"), files) == refusal(1, expected)
}

test "a mistake in the routes stops everything" with scenarios {
  files: List<NamedFile> = [("p", accepting), ("r", "{good_routes}b ::/0 preference x")]
  expected = """
    r:2:19: expected a preference from 0 to 4294967295
        b ::/0 preference x
                          ^
    routepick: 1 mistake, so no route was evaluated
    """
  expect result_of("run p -r r", files) == refusal(1, expected)
}

test "a line that ends with just a CR isn't lost in a comment" with scenarios {
  files: List<NamedFile> = [
    ("p", accepting),
    ("q", "policy main \{\n  # never\r  reject\n  accept\n}"),
    ("r", "a ::/0 preference 1 # old\rb ::/0 preference 2\r"),
  ]
  for (command, place) in [("run p -r r", "r:1:26"), ("run q -r r", "q:2:10")] {
    done = result_of(command, files)
    expect done.exit_code == 1 and done.stdout == ""
    expect done.stderr.lines()[0] == "{place}: lines have to end with LF or CR LF"
  }
}

test "the outermost policy has to exist, and have no parameters" with scenarios {
  files: List<NamedFile> = [
    ("p", `policy f(n: number) { accept } policy g { reject }`),
    ("r", good_routes),
  ]
  expect result_of("run p -r r", files) == refusal(
    2,
    "routepick: there's no policy named `main` (choose the outermost one with --policy)",
  )
  expect result_of("run p -r r -p f", files)
    == refusal(2, "routepick: `f` has parameters, so it can't be the outermost policy")
  expect result_of("run p -r r -b -p g", files)
    == CommandResult { stdout: "::/0: no route was accepted\n  a (r:1) was rejected at p:1\n" }
}

test "a route that fails doesn't stop the other destinations" with scenarios {
  files: List<NamedFile> = [
    ("p", `policy main { preference -= 2 accept }`),
    ("r", "{good_routes}a ::/1 preference 2"),
  ]
  done = result_of("run p -r r", files)
  expect done.exit_code == 3 and done.stderr == "routepick: evaluation failed for 1 destination\n"
  expect done.stdout.starts_with("::/0: no winner") and done.stdout.contains("::/1: a wins")
}

test "missing and empty input" with scenarios {
  files: List<NamedFile> = [("p", accepting), ("r", "# none yet")]
  expect result_of("run p -r r", files) == CommandResult { stdout: "There are no routes.\n" }
  expect result_of(each("check x", "run p -r x"), files)
    == refusal(2, "routepick: \"x\": no such file or folder")
  expect result_of(each("", "check", "run p", "run -r r"), files).exit_code == 2
}

test "a reader that goes away ends the tool with 141" with scenarios {
  on_machine([("p", accepting), ("r", good_routes)], () => {
    process = start_command("run p -r r")
    process.close_output()
    expect process.wait_for_exit(1m) == 141
  })
}

test "the explanation agrees with the model" (seed: u64) with scenarios {
  _ = expect_as_model(random_cases.valid(seed))
}

test "so do a thousand fixed cases, which reach every kind of outcome" with scenarios {
  set_time_limit(120s)
  texts = List.filled_by(1000, seed => expect_as_model(random_cases.valid(u64(seed))))
  for phrase in [
    "[kept]", "[discarded]", "by preference", "by path length", "by name", "only route",
    "no route", "on reject", "so p1 accepts", "else if", "because", ") -> ", "would be -",
    "64-bit", "[unsettled]", "decline at p:", "decline at q:", "\n\n::/0: ", "\n\n10.0.0.0/16: ",
  ] {
    expect texts.count(text => text.contains(phrase)) >= 20
  }
}

// These are all that Unicode counts as line breaks, so an editor may show any of them as one.
test "however a file's lines end, it's explained as it looks or refused" (seed: u64)
    with scenarios {
  ending = each("\n", "\r\n", "\r", "\u{b}", "\u{c}", "\u{85}", "\u{2028}", "\u{2029}")
  trial = random_cases.valid(seed)
  for at, (name, text) in trial.files {
    var files = copy trial.files
    files[at] = (name, text.lines().map(line => "{line}{ending}").join(""))
    done = result_of(trial.command, files)
    if ending.has('\n') or done.exit_code != 1 {
      expect done == trial.expected
    } else {
      expect done.stdout == "" and done.stderr.starts_with("{name}:1:")
    }
  }
}

fn expect_refusal(seed: u64) {
  trial = random_cases.flawed(seed)
  done = result_of(trial.command, trial.files)
  expect done.exit_code == 1 and done.stdout == ""
  lines = done.stderr.lines()
  expect lines[0].starts_with("{trial.place}:") and lines[0].ends_with(": {trial.message}")
  expect lines[3..] == ["routepick: 1 mistake, so no route was evaluated"]
}

test "a mistake in any block is reported at its own line" (seed: u64) with scenarios {
  expect_refusal(seed)
}

test "so it is in five hundred fixed cases" with scenarios {
  set_time_limit(120s)
  for seed in 0..500 { expect_refusal(u64(seed)) }
}

test "a comparison explains what changed, and then counts it" with scenarios {
  files: List<NamedFile> = [
    ("both", `policy main { if destination in dropped { reject } accept }`),
    ("old", `let dropped: prefix_set = {}`),
    ("new", `let dropped: prefix_set = {::/0}`),
    ("r", "a ::/1 preference 1\na ::/0 preference 1"),
  ]
  explanation = `
    ::/0: lost
      before: a wins alone
      after: no route was accepted
      a verdict: accepted (both:1), now rejected (both:1)
    `
  counts = "total 2, unknown 0, lost 1, gained 0, moved 0, altered 0, backups 0, unchanged 1\n"
  command = "compare both --before old --after new --routes r"
  expect result_of(command, files)
    == CommandResult { exit_code: 5, stdout: "{explanation}\n\n{counts}" }
  expect result_of("{command} --brief", files) == CommandResult { exit_code: 5, stdout: counts }
}

test "both sides' mistakes are reported together, before the routes are read" with scenarios {
  files: List<NamedFile> = [
    ("both", "let x: number = level\nlet y: bool = 1"),
    ("old", "let level: number = 1\npolicy main \{ call f accept }"),
    ("new", accepting),
  ]
  expected = """
    before and after:
    both:2:15: `y` has to be a bool, but this is a number
        let y: bool = 1
                      ^
    before:
    old:2:15: there's no policy named `f`
        policy main \{ call f accept }
                      ^^^^^^
    after:
    both:1:17: there's no constant or parameter named `level`
        let x: number = level
                        ^^^^^
    routepick: 3 mistakes, so no route was evaluated
    """
  expect result_of("compare both --before old --after new -r missing", files)
    == refusal(1, expected)
}

test "a syntax error on one side doesn't hide a type error on the other" with scenarios {
  files: List<NamedFile> = [("p", "policy"), ("q", "let x: bool = 1")]
  (before, after) = each(("p", "q"), ("q", "p"))
  done = result_of("compare --before {before} --after {after} -r missing", files)
  expect done.exit_code == 1 and done.stdout == ""
  expect done.stderr.starts_with("before:\n{before}:1:")
  expect done.stderr.contains("\nafter:\n{after}:1:")
}

test "a side that lacks the outermost policy is named, unless the other has a mistake"
    with scenarios {
  files: List<NamedFile> = [("p", accepting), ("empty", ""), ("bad", "let"), ("r", good_routes)]
  message = "there's no policy named `main` (choose the outermost one with --policy)"
  expect result_of("compare --before empty --after p -r r", files)
    == refusal(2, "routepick: before: {message}")
  expect result_of("compare --before p --after empty -r r", files)
    == refusal(2, "routepick: after: {message}")
  expect result_of("compare --before empty --after bad -r r", files).exit_code == 1
}

test "a comparison refuses bad routes and missing files as a run does" with scenarios {
  files: List<NamedFile> = [("p", accepting), ("r", "{good_routes}b ::/0 preference x")]
  expect result_of("compare --before p --after p -r r", files) == result_of("run p -r r", files)
  for arguments in [
    "x --before p --after p -r r",
    "--before x --after p -r r",
    "--before p --after x -r r",
    "--before p --after p -r x",
  ] {
    expect result_of("compare {arguments}", files)
      == refusal(2, "routepick: \"x\": no such file or folder")
  }
}

test "a comparison needs both sides and the routes" with scenarios {
  (arguments, missing) = each(
    ("p --after p -r r", "--before"),
    ("p --before p -r r", "--after"),
    ("--before p --after p", "--routes"),
  )
  done = result_of("compare {arguments}", [("p", accepting), ("r", good_routes)])
  expect done.exit_code == 2 and done.stdout == "" and done.stderr.contains("{missing} is needed")
}

test "a comparison of no routes is refused, but only if nothing else is wrong" with scenarios {
  routes = each("", "\n \r\n", "\u{feff}# none yet\n")
  files: List<NamedFile> = [("p", accepting), ("bad", "let"), ("r", routes)]
  command = "compare --before p -r r{each("", " --brief")}"
  expect result_of("{command} --after p", files)
    == refusal(2, `routepick: "r": there are no routes to compare`)
  expect result_of("{command} --after bad", files).exit_code == 1
  expect result_of("{command} --after p -p edge", files).stderr.contains("no policy named `edge`")
}

const two_tables: List<NamedFile> = [
  ("old", "policy main \{ accept }\npolicy edge \{ reject }"),
  ("new", `policy main { if destination == 192.0.2.0/24 { reject } accept }`),
  ("v4", "a 192.0.2.0/24 preference 100 path 1"),
  ("v6", "a 2001:db8::/32 preference 100 path 1"),
]

test "a second --routes or --policy is refused, however it's spelled" with scenarios {
  command = each("run old", "compare --before old --after new")
  for (name, first, second, rest) in [
    ("routes", "v4", "v6", "-b"),
    ("routes", "v6", "v6", "-b"),
    ("policy", "edge", "main", "-r v6"),
    ("policy", "main", "main", "-r v6"),
  ] {
    spellings = ["--{name} ", "--{name}=", "-{name[..1]} ", "-{name[..1]}", "-b{name[..1]} "]
    for one in spellings {
      for other in spellings {
        expect result_of("{command} {one}{first} {rest} {other}{second}", two_tables)
          == refusal(2, "routepick: --{name} was given twice (see --help)")
      }
    }
  }
}

test "the other options may be repeated" with scenarios {
  files: List<NamedFile> = [("p", accepting), ("q", ""), ("r", good_routes)]
  command = each("run p", "compare --before p --before q --after p --after q")
  expect result_of("{command} -r r --brief -b", files).exit_code == 0
}

fn as_lines(text: Str) -> Text {
  if text.is_empty() { "" } else { "{text}\n" }
}

fn expect_example(example: Example) {
  files: List<NamedFile> = example.files.map(((name, text)) => (name, as_lines(text)))
  expect result_of(example.command, files) == CommandResult {
    exit_code: example.exit_code,
    stdout: as_lines(example.stdout),
    stderr: as_lines(example.stderr),
  }
}

test "the owner's examples of the language come out to the letter" with scenarios {
  expect_example(language_examples.all[each(0..language_examples.all.size)])
}

test "the owner's comparisons come out to the letter" with scenarios {
  expect_example(compare_examples.all[each(0..compare_examples.all.size)])
}

test "so do the owner's examples of meds" with scenarios {
  expect_example(med_examples.all[each(0..med_examples.all.size)])
}

test "a policy can't read or change the med" with scenarios {
  statement = each(`if med > 1 { reject }`, "med = 1")
  done = result_of("check p", [("p", "policy main \{ {statement} accept }")])
  expect done.exit_code == 1 and done.stderr.starts_with("p:1:")
}

test "a comparison agrees with the model" (seed: u64) with scenarios {
  _ = expect_as_model(random_cases.comparison(seed))
}

test "so do a thousand fixed comparisons, which reach every kind of line" with scenarios {
  set_time_limit(120s)
  texts = List.filled_by(1000, seed => expect_as_model(random_cases.comparison(u64(seed))))
  for phrase in [
    ": unknown\n", ": lost\n", ": gained\n", ": moved\n", ": altered\n", ": backups\n",
    "unchanged 1", "by preference", "by path length", "by name", "wins alone", "verdict: failed",
    "now failed", "verdict: declined", "now rejected", " path: ", " communities: ", " (r:",
    ", p:", ", t:",
  ] {
    expect texts.count(text => text.contains(phrase)) >= 10
  }
}

test "both commands agree with the model on routes that arrive tied" (seed: u64) with scenarios {
  _ = expect_as_model(random_cases.valid(seed, are_tied: true))
  _ = expect_as_model(random_cases.comparison(seed, are_tied: true))
}

test "so they do in three hundred fixed cases, where the med often has a part" with scenarios {
  set_time_limit(120s)
  runs = List.filled_by(300, seed => expect_as_model(random_cases.valid(u64(seed), are_tied: true)))
  expect runs.count(text => text.contains(", by med")) >= 20
  expect runs.count(text => text.contains("loses by med") and not text.contains(", by med")) >= 20

  comparisons =
    List.filled_by(300, seed => expect_as_model(random_cases.comparison(u64(seed), are_tied: true)))
  expect comparisons.count(text => text.contains("by med")) >= 20
}

test "a mistake in any block of either side, or both, stops a comparison" (seed: u64)
    with scenarios {
  (heading, sides) = each(
    ("before", "--before p --before q --after sound"),
    ("after", "--before sound --after p --after q"),
    ("before and after", "p --before q --after q"),
  )
  var files = random_cases.flawed(seed).files
  files.push(("sound", `policy p0 { accept }`))
  alone = result_of("run p q -r r -p p0", files)
  expect result_of("compare {sides} -r r -p p0", files)
    == CommandResult { exit_code: 1, stderr: "{heading}:\n{alone.stderr}" }
}
