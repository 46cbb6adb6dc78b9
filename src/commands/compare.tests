import server/scenarios { CommandResult }
import ../machine { NamedFile, accepting, expect_as_model, good_routes, refusal, result_of }
import ../random_cases

test "a comparison explains what changed, and then counts it" with scenarios {
  files: List<NamedFile> = [
    ("both", `policy main { if destination in dropped { reject } accept }`),
    ("old", `let dropped: prefix_set = {}`),
    ("new", `let dropped: prefix_set = {::/0}`),
    ("r", "a ::/1 preference 1\na ::/0 preference 1"),
  ]
  explanation = `
    ::/0: lost
      before: a wins alone
      after: no route was accepted
      a verdict: accepted (both:1), now rejected (both:1)
    `
  counts = "total 2, unknown 0, lost 1, gained 0, moved 0, altered 0, backups 0, unchanged 1\n"
  command = "compare both --before old --after new --routes r"
  expect result_of(command, files)
    == CommandResult { exit_code: 5, stdout: "{explanation}\n\n{counts}" }
  expect result_of("{command} --brief", files) == CommandResult { exit_code: 5, stdout: counts }
}

test "both sides' mistakes are reported together, before the routes are read" with scenarios {
  files: List<NamedFile> = [
    ("both", "let x: number = level\nlet y: bool = 1"),
    ("old", "let level: number = 1\npolicy main \{ call f accept }"),
    ("new", accepting),
  ]
  expected = """
    before and after:
    both:2:15: `y` has to be a bool, but this is a number
        let y: bool = 1
                      ^
    before:
    old:2:15: there's no policy named `f`
        policy main \{ call f accept }
                      ^^^^^^
    after:
    both:1:17: there's no constant or parameter named `level`
        let x: number = level
                        ^^^^^
    routepick: 3 mistakes, so no route was evaluated
    """
  expect result_of("compare both --before old --after new -r missing", files)
    == refusal(1, expected)
}

test "a syntax error on one side doesn't hide a type error on the other" with scenarios {
  files: List<NamedFile> = [("p", "policy"), ("q", "let x: bool = 1")]
  (before, after) = each(("p", "q"), ("q", "p"))
  done = result_of("compare --before {before} --after {after} -r missing", files)
  expect done.exit_code == 1 and done.stdout == ""
  expect done.stderr.starts_with("before:\n{before}:1:")
  expect done.stderr.contains("\nafter:\n{after}:1:")
}

test "a side that lacks the outermost policy is named, unless the other has a mistake"
    with scenarios {
  files: List<NamedFile> = [("p", accepting), ("empty", ""), ("bad", "let"), ("r", good_routes)]
  message = "there's no policy named `main` (choose the outermost one with --policy)"
  expect result_of("compare --before empty --after p -r r", files)
    == refusal(2, "routepick: before: {message}")
  expect result_of("compare --before p --after empty -r r", files)
    == refusal(2, "routepick: after: {message}")
  expect result_of("compare --before empty --after bad -r r", files).exit_code == 1
}

test "a comparison refuses bad routes and missing files as a run does" with scenarios {
  files: List<NamedFile> = [("p", accepting), ("r", "{good_routes}b ::/0 preference x")]
  expect result_of("compare --before p --after p -r r", files) == result_of("run p -r r", files)
  for arguments in [
    "x --before p --after p -r r",
    "--before x --after p -r r",
    "--before p --after x -r r",
    "--before p --after p -r x",
  ] {
    expect result_of("compare {arguments}", files)
      == refusal(2, "routepick: \"x\": no such file or folder")
  }
}

test "a comparison of no routes is refused, but only if nothing else is wrong" with scenarios {
  routes = each("", "\n \r\n", "\u{feff}# none yet\n")
  files: List<NamedFile> = [("p", accepting), ("bad", "let"), ("r", routes)]
  command = "compare --before p -r r{each("", " --brief")}"
  expect result_of("{command} --after p", files)
    == refusal(2, `routepick: "r": there are no routes to compare`)
  expect result_of("{command} --after bad", files).exit_code == 1
  expect result_of("{command} --after p -p edge", files).stderr.contains("no policy named `edge`")
}

test "a comparison agrees with the model" (seed: u64) with scenarios {
  _ = expect_as_model(random_cases.comparison(seed))
}

test "a thousand fixed comparisons agree with the model, and reach every kind of line"
    with scenarios {
  set_time_limit(120s)
  texts = List.filled_by(1000, seed => expect_as_model(random_cases.comparison(u64(seed))))
  for phrase in [
    ": unknown\n", ": lost\n", ": gained\n", ": moved\n", ": altered\n", ": backups\n",
    "unchanged 1", "by preference", "by path length", "by name", "wins alone", "verdict: failed",
    "now failed", "verdict: declined", "now rejected", " path: ", " communities: ", " (r:",
    ", p:", ", t:",
  ] {
    expect texts.count(text => text.contains(phrase)) >= 10
  }
}

test "a mistake in any block of either side, or both, stops a comparison" (seed: u64)
    with scenarios {
  (heading, sides) = each(
    ("before", "--before p --before q --after sound"),
    ("after", "--before sound --after p --after q"),
    ("before and after", "p --before q --after q"),
  )
  var files = random_cases.flawed(seed).files
  files.push(("sound", `policy p0 { accept }`))
  alone = result_of("run p q -r r -p p0", files)
  expect result_of("compare {sides} -r r -p p0", files)
    == CommandResult { exit_code: 1, stderr: "{heading}:\n{alone.stderr}" }
}
