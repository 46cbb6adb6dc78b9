// routepick check FILE...
// routepick run FILE... --routes FILE [--policy NAME] [--brief]
//
// Only this module reads files or prints.
import cli
import io
import system
import ./checker { Program }
import ./decision { Candidate }
import ./evaluator
import ./report
import ./route { Route }
import ./route_file
import ./source { File, Problems, Sources }
import ./syntax { Policy }

// Tries routing policies on candidate routes, and explains which route wins.
type Command =
  | check(file: PolicyFiles)     // look for mistakes in policy files
  | run(file: PolicyFiles, Run)  // check them, run them on routes, and explain each winner

data Run {
  routes: cli.File,       // the candidate routes
  policy: Text = "main",  // the outermost policy
  brief: Bool,            // leave out each route's steps
}

type PolicyFiles = List<cli.File> where it.size > 0

Command is cli.Cli

Run is cli.Cli {
  routes as "-r --routes FILE", policy as "-p --policy NAME", brief as "-b --brief"
}

table Failure  | exit_code: u8 {
  mistakes     | 1
  cannot_start | 2
  route_failed | 3
  output_lost  | 4
}

data Stop { failure: Failure, message: Text }

fn read(file: cli.File) -> File {
  text = io.read_text(file.path()) catch e { fail Stop { failure: :cannot_start, message: "{e}" } }
  File { name: file.text(), text }
}

fn perform(command: Command, edit sources: Sources) {
  // No route is evaluated unless the policies have passed the checker.
  claim before evaluator.evaluate(_, _, _) { checker.compile returned _ }

  // The routes that are explained are all those that were read.
  claim after route_file.parse(_, _) returned _ { explain_all called }
  claim before explain_all(routes: given) {
    last route_file.parse returned parsed and identical(given, parsed)
  }

  (:check(files) | :run(files, _)) = command
  sources.files = files.map(read)
  program = checker.compile(sources.files)
  :run(_, options) = command else return print(add => add("No mistakes were found.\n"))

  policy = outermost(program, options.policy)
  sources.files.push(read(options.routes))
  routes = route_file.parse(files.size, sources.files[files.size].text)
  explain_all(sources, program, policy, routes, options.brief)
}

fn outermost(program: Program, name: Str) -> read Policy {
  from program

  policy = program.policies.get(name) else {
    message = "there's no policy named `{name}` (choose the outermost one with --policy)"
    fail Stop { failure: :cannot_start, message }
  }

  if not policy.parameters.is_empty() {
    message = "`{name}` has parameters, so it can't be the outermost policy"
    fail Stop { failure: :cannot_start, message }
  }

  policy
}

// Each destination is printed as it's decided, so only its traces are in memory.
fn explain_all(
  sources: Sources,
  program: Program,
  policy: Policy,
  take routes: List<Route>,
  is_brief: Bool,
) {
  // What's explained for a destination is the decision among all of its routes and no others, each
  // as the policy left it.
  claim before report.explain(_, destination, candidates, outcome, _) {
    identical(candidates.map(each => each.route), decision.routes_to(destination, old routes))
      and outcome == decision.decide(candidates)
      and every each in candidates {
        identical(each.evaluation, evaluator.evaluate(program, policy, each.route))
      }
  }

  // No destination is left out, even if a route fails, unless the output is lost.
  claim if succeeds or fails Stop { failure: :route_failed, .. } {
    every each in old routes { report.explain(destination: each.destination) called }
  }

  groups = decision.by_destination(routes)
  var undecided = 0, separator = ""
  print(add => {
    if groups.is_empty() { add("There are no routes.\n") }
    for destination, group in groups {
      candidates = group.map(each => Candidate {
        route: each,
        evaluation: evaluator.evaluate(program, policy, each),
      })

      outcome = decision.decide(candidates)
      if outcome is :unknown { undecided += 1 }
      add(separator + report.explain(sources, destination, candidates, outcome, is_brief))
      separator = "\n"
    }
  })

  if undecided > 0 {
    message = "evaluation failed for {undecided.with_noun("destination", "destinations")}"
    fail Stop { failure: :route_failed, message }
  }
}

fn print(fill: fn(fn([u8]) fails io.Error) fails io.Error) {
  io.with_stdout(fill) catch e {
    fail Stop { failure: :output_lost, message: "the output is incomplete: {e}" }
  }
}

fn stop(failure: Failure, message: Str) -> u8 {
  io.report(failure.exit_code, "routepick: {system.unquoted_line(message)}")
}

fn main() -> u8 {
  command = cli.read<Command>("routepick") catch e { return cli.report(e) }
  var sources = Sources { files: [] }
  perform(command, edit sources) catch e {
    return match e {
      Stop(found) => stop(found.failure, found.message)
      Problems(problems) => {
        for problem in problems.all { io.print_error(sources.describe(problem)) }
        stop(
          :mistakes,
          "{problems.all.size.with_noun("mistake", "mistakes")}, so no route was evaluated",
        )
      }
    }
  }

  0
}
