// `routepick run`, which runs the policies on the routes, and explains each destination.
import cli
import ../checker { Program }
import ../contest { Contest }
import ../decision
import ../evaluator
import ../report
import ../route { Route }
import ../route_file
import ../source { Sources }
import ../syntax { Policy }
import ./common
import ./exit { Exit, Stop }
import ./options { Run }

pub fn run(files: [cli.File], options: Run) -> Exit {
  // No route is evaluated unless the policies have passed the checker.
  claim before evaluator.evaluate(_, _, _) { checker.compile returned _ }

  // The routes that are explained are all those that were read.
  claim after route_file.parse(_, _) returned _ { explain_all called }
  claim before explain_all(routes: given) {
    last route_file.parse returned parsed and identical(given, parsed)
  }

  // Only `run` quotes the policies for every route, so only it needs them indexed. `compare` just
  // cites their lines.
  var sources = Sources { files: files.map(file => common.read(file).indexed()) }
  program = common.compile(sources)
  policy = common.outermost(program, options.policy)

  sources.files.push(common.read(options.routes))
  routes = route_file.parse(files.size, sources.files[files.size].text) catch problems {
    fail exit.print_mistakes(sources, problems)
  }

  explain_all(sources, program, policy, routes, options.brief)
  :success
}

// Each destination is printed as it's decided, so only its traces are in memory.
fn explain_all(
  sources: Sources,
  program: Program,
  policy: Policy,
  take routes: List<Route>,
  is_brief: Bool,
) {
  // What's explained for a destination is the decision among all of its routes and no others, each
  // as the policy left it.
  claim before report.explain(_, destination, decided, _) {
    decided.is_run_of(program, policy, decision.routes_to(destination, old routes))
      and decided.outcome == decision.decide(decided.candidates)
  }

  // No destination is left out, even if a route fails, unless the output is lost.
  claim if succeeds or fails Stop { exit: :route_failed, .. } {
    every each in old routes { report.explain(destination: each.destination) called }
  }

  groups = decision.by_destination(routes)
  var undecided = 0, separator = ""
  common.print(add => {
    if groups.is_empty() { add("There are no routes.\n") }
    for destination, group in groups {
      decided = Contest(program, policy, group)
      if decided.outcome is :unknown { undecided += 1 }
      add(separator + report.explain(sources, destination, decided, is_brief))
      separator = "\n"
    }
  })

  if undecided > 0 { fail exit.route_failed(undecided) }
}
