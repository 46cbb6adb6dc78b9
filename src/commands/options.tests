import server/scenarios
import ../machine { NamedFile, accepting, good_routes, refusal, result_of }

test "a comparison needs both sides and the routes" with scenarios {
  (arguments, missing) = each(
    ("p --after p -r r", "--before"),
    ("p --before p -r r", "--after"),
    ("--before p --after p", "--routes"),
  )
  done = result_of("compare {arguments}", [("p", accepting), ("r", good_routes)])
  expect done.exit_code == 2 and done.stdout == "" and done.stderr.contains("{missing} is needed")
}

test "--before takes one file, so a second that follows it is on both sides" with scenarios {
  files: List<NamedFile> = [("p", accepting), ("empty", ""), ("r", good_routes)]
  expect result_of("compare --before empty p --after empty -r r", files).exit_code == 0
}

const two_tables: List<NamedFile> = [
  ("old", "policy main \{ accept }\npolicy edge \{ reject }"),
  ("new", `policy main { if destination == 192.0.2.0/24 { reject } accept }`),
  ("v4", "a 192.0.2.0/24 preference 100 path 1"),
  ("v6", "a 2001:db8::/32 preference 100 path 1"),
]

test "a second --routes or --policy is refused, however it's spelled" with scenarios {
  command = each("run old", "compare --before old --after new")
  for (name, first, second, rest) in [
    ("routes", "v4", "v6", "-b"),
    ("routes", "v6", "v6", "-b"),
    ("policy", "edge", "main", "-r v6"),
    ("policy", "main", "main", "-r v6"),
  ] {
    spellings = ["--{name} ", "--{name}=", "-{name[..1]} ", "-{name[..1]}", "-b{name[..1]} "]
    for one in spellings {
      for other in spellings {
        expect result_of("{command} {one}{first} {rest} {other}{second}", two_tables)
          == refusal(2, "routepick: --{name} was given twice (see --help)")
      }
    }
  }
}

test "--before, --after and --brief may be repeated" with scenarios {
  files: List<NamedFile> = [("p", accepting), ("q", ""), ("r", good_routes)]
  command = each("run p", "compare --before p --before q --after p --after q")
  expect result_of("{command} -r r --brief -b", files).exit_code == 0
}
