// Makes up whole runs of the command, each with the result that the model expects.
import random
import server/scenarios { CommandResult }
import ./model
import ./model_comparison
import ./model_report { Contender }
import ./model_values
import ./random_policies { Policies }
import ./random_terms { Author, prefixes }

// Each file has its name and its text.
pub data Trial { files: List<(Text, Text)>, command: Text, expected: CommandResult }

// The routes file, and each route in it with its destination.
type Routes { text: Text = "", all: List<(Int, Contender)> = [] }

// The destinations are interleaved and share their routes' names, which are in no order. With
// `are_tied`, the routes all arrive with one preference and one path length.
fn make_up_routes(edit author: Author, policies: Policies, are_tied: Bool = false) -> Routes {
  var routes = Routes {}
  destinations = List.filled_by(1 + author.rng.below(3), _ => author.rng.below(prefixes.size))
  tied_length = author.rng.below(3)
  for _ in 0..=author.rng.below((if are_tied { 15 } else { 5 }) * destinations.size) {
    destination = destinations[author.rng.below(destinations.size)]
    name = author.pick("a b B ab r2 r10 z-1 z.1")
    if routes.all.any(each => each.0 == destination and each.1.name == name) { continue }
    if author.rng.below(4) == 0 { routes.text.add("# A comment\n") }

    (preference, length) = if are_tied {
      (1, tied_length)
    } else {
      (author.rng.below(3), author.rng.below(3))
    }

    path = List.filled_by(length, _ => author.rng.below(3))
    (med, tag) = ([0, 9, 10, 4294967295][author.rng.below(4)], author.rng.below(3))
    place = "r:{routes.text.count("\n") + 1}"
    routes.text.add("{name} {prefixes[destination]} preference {preference}")
    if med > 0 or author.rng.below(2) == 0 { routes.text.add(" med {med}") }
    routes.text.add(" path {path.map(n => "{n}").join(" ")} communities 1:{tag}\n")

    arrived = model_values.route(destination, preference, path, [tag])
    run = model.run_outermost(policies, arrived)
    routes.all.push((destination, Contender { name, place, med, arrived, run }))
  }

  routes
}

fn Routes.expected(self, is_brief: Bool) -> CommandResult {
  var explanations = List<Text>(), failures = 0
  for destination in Set.of(@all.map(each => each.0)) {
    contenders = @all.filter(each => each.0 == destination).map(each => each.1)
    explanations.push(model_report.explanation(prefixes[destination], contenders, is_brief))
    if model_report.has_failed(contenders) { failures += 1 }
  }

  stdout = explanations.join("\n")
  if failures == 0 { return CommandResult { stdout } }
  CommandResult { exit_code: 3, stdout, stderr: model_report.failure_message(failures) }
}

// Some of them are saved as on Windows.
fn files_of(edit author: Author, routes: Routes) -> List<(Text, Text)> {
  files: List<(Text, Text)> = [
    (author.file_names[0], author.texts[0]),
    (author.file_names[1], author.texts[1]),
    ("r", routes.text),
  ]
  files.map(((name, text)) => {
    (name, if author.rng.below(4) == 0 { "\u{feff}{text.replace("\n", "\r\n")}" } else { text })
  })
}

fn command(edit author: Author) -> Text { "run {author.pick("p_q q_p")} --routes r --policy p0" }

pub fn valid(seed: u64, are_tied: Bool = false) -> Trial {
  var author = Author { rng: random.new(seed) }
  (policies, _) = random_policies.make_up(edit author)
  routes = make_up_routes(edit author, policies, are_tied)
  is_brief = author.rng.below(8) == 0
  Trial {
    files: files_of(edit author, routes),
    command: command(edit author) + if is_brief { " --brief" } else { "" },
    expected: routes.expected(is_brief),
  }
}

// One side's outermost policy, which rejects the routes with one community and gives p0 the rest.
// Two sides that differ only in these are as close as after a real edit.
type Filter { file: Text, tag: Int }

fn Filter.source(self) -> (Text, Text) {
  (@file, "policy main \{ if 1:{@tag} in communities \{ reject } call p0 decline }")
}

fn Filter.apply(self, policies: Policies, route: Contender) -> Contender {
  place = "{@file}:1"
  if model_values.attribute_text(route.arrived, "communities") == "\{1:{@tag}}" {
    return Contender { ..route, run: model.Run { route: route.arrived, verdict: "reject", place } }
  }

  var run = model.run_outermost(policies, route.arrived)
  if run.verdict == "decline" { run.place = place }
  Contender { ..route, run }
}

// The sides either share their other policies, or give the same names to unrelated ones.
pub fn comparison(seed: u64, are_tied: Bool = false) -> Trial {
  var author = Author { rng: random.new(seed) }
  var other = Author { rng: random.new(~seed), file_names: ["s", "t"] }
  (before, _) = random_policies.make_up(edit author)
  (unrelated, _) = random_policies.make_up(edit other)
  routes = make_up_routes(edit author, before, are_tied)
  (after, files) = if author.rng.below(2) == 0 {
    (before, "p q")
  } else {
    (unrelated, "--after t --before p --after s --before q")
  }

  old_filter = Filter { file: "old", tag: author.rng.below(4) }
  new_filter = Filter { file: "new", tag: author.rng.below(4) }
  destinations = Set.of(routes.all.map(each => each.0)).keys().map(destination => {
    contenders = routes.all.filter(each => each.0 == destination).map(each => each.1)
    model_comparison.Destination {
      prefix: prefixes[destination],
      before: contenders.map(each => old_filter.apply(before, each)),
      after: contenders.map(each => new_filter.apply(after, each)),
    }
  })

  is_brief = author.rng.below(8) == 0
  Trial {
    files: files_of(edit author, routes)
      + files_of(edit other, routes)
      + [old_filter.source(), new_filter.source()],
    command: "compare {files} --before old --after new -r r{if is_brief { " --brief" } else { "" }}",
    expected: model_comparison.expected(destinations, is_brief),
  }
}

// The policies have one mistake, which is reported at `place` with `message`.
pub data Flawed { files: List<(Text, Text)>, command: Text, place: Text, message: Text }

// Each statement has one mistake. `f` is a policy that takes a number and an AS.
const type_errors: List<(Text, Text)> = [
  ("preference = AS1", "`preference` has to be a number, but this is an asn"),
  ("prepend AS1, 1:1", "a community can't be part of a path"),
  ("path -= \{AS1, nothing}", "there's no constant or parameter named `nothing`"),
  ("communities += 1", "`+` can't be used on a community_set and a number"),
  ("if true \{} else if path \{}", "a condition has to be a bool, but this is a path"),
  ("if true or not preference \{}", "`not` can't be used on a number"),
  ("if path matches /(AS1 | 1:1)*/ \{}", "a community can't be part of a pattern"),
  ("call f(1, 2)", "`b` of `f` has to be an asn, but this is a number"),
  ("call f(1)", "`f` takes 2 arguments, not 1"),
  ("call g", "there's no policy named `g`"),
]

// Puts a type error or a circular call into any block of valid policies.
pub fn flawed(seed: u64) -> Flawed {
  var author = Author { rng: random.new(seed) }
  (policies, gaps) = random_policies.make_up(edit author)
  author.write("policy f(a: number, b: asn) \{ accept }")
  gap = gaps[author.rng.below(gaps.size)]
  (statement, message) = if author.rng.below(3) == 0 {
    (gap.own_call, "circular call: p{gap.policy} -> p{gap.policy}")
  } else {
    type_errors[author.rng.below(type_errors.size)]
  }

  author.texts[gap.file].insert(gap.offset, statement)
  routes = make_up_routes(edit author, policies)
  Flawed {
    files: files_of(edit author, routes),
    command: command(edit author),
    place: gap.place,
    message,
  }
}
