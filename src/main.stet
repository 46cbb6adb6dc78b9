// routepick check FILE...
// routepick run FILE... --routes FILE [--policy NAME] [--brief]
// routepick compare [FILE...] --before FILE --after FILE --routes FILE [--policy NAME] [--brief]
//
// Only this module reads files or prints.
import addr
import cli
import io
import ./checker { Program }
import ./commands/exit { Exit, Stop }
import ./comparison { Comparison, Kind, Side }
import ./comparison_report
import ./contest { Contest }
import ./decision
import ./evaluator
import ./report
import ./route { Route }
import ./route_file
import ./source { File, Problems, Sources }
import ./syntax { Policy }
import ./totals { Totals }

// Tries routing policies on candidate routes, and explains which route wins.
type Command =
  | check(file: PolicyFiles)     // look for mistakes in policy files
  | run(file: PolicyFiles, Run)  // check them, run them on routes, and explain each winner
  // show what a change does, where each FILE is on both sides
  | compare(file: List<cli.File>, Compare)

data Run {
  routes: cli.File,       // the candidate routes
  policy: Text = "main",  // the outermost policy
  brief: Bool,            // leave out each route's steps
}

data Compare {
  before: List<cli.File>,  // a policy file from before the change (required)
  after: List<cli.File>,   // a policy file from after the change (required)
  routes: cli.File,        // the candidate routes
  policy: Text = "main",   // the outermost policy on both sides
  brief: Bool,             // print only the totals
} where before.size > 0, "--before is needed", after.size > 0, "--after is needed"

type PolicyFiles = List<cli.File> where it.size > 0

Command is cli.Cli

Run is cli.Cli {
  routes as "-r --routes FILE", policy as "-p --policy NAME", brief as "-b --brief"
}

Compare is cli.Cli {
  before as "--before FILE",
  after as "--after FILE",
  routes as "-r --routes FILE",
  policy as "-p --policy NAME",
  brief as "-b --brief"
}

fn read(file: cli.File) -> File {
  text = io.read_text(file.path()) catch e { fail exit.cannot_start("{e}") }
  File { name: file.text(), text }
}

fn check(files: [cli.File]) -> Exit {
  // It never evaluates a route.
  claim never uses evaluator.evaluate

  _ = compile(Sources { files: files.map(read) })
  print(add => add("No mistakes were found.\n"))
  :success
}

fn run(files: [cli.File], options: Run) -> Exit {
  // No route is evaluated unless the policies have passed the checker.
  claim before evaluator.evaluate(_, _, _) { checker.compile returned _ }

  // The routes that are explained are all those that were read.
  claim after route_file.parse(_, _) returned _ { explain_all called }
  claim before explain_all(routes: given) {
    last route_file.parse returned parsed and identical(given, parsed)
  }

  // Only `run` quotes the policies for every route, so only it needs them indexed. `compare` just
  // cites their lines.
  var sources = Sources { files: files.map(file => read(file).indexed()) }
  program = compile(sources)
  policy = outermost(program, options.policy)

  sources.files.push(read(options.routes))
  routes = route_file.parse(files.size, sources.files[files.size].text) catch problems {
    fail exit.print_mistakes(sources, problems)
  }

  explain_all(sources, program, policy, routes, options.brief)
  :success
}

fn compile(sources: Sources) -> Program {
  claim if succeeds { checker.compile returned _ }

  checker.compile(sources.files) catch problems { fail exit.print_mistakes(sources, problems) }
}

fn outermost(program: Program, name: Str) -> read Policy {
  from program

  policy = program.policies.get(name) else fail exit.cannot_start(
    "there's no policy named `{name}` (choose the outermost one with --policy)"
  )

  if not policy.parameters.is_empty() {
    fail exit.cannot_start("`{name}` has parameters, so it can't be the outermost policy")
  }

  policy
}

// Each destination is printed as it's decided, so only its traces are in memory.
fn explain_all(
  sources: Sources,
  program: Program,
  policy: Policy,
  take routes: List<Route>,
  is_brief: Bool,
) {
  // What's explained for a destination is the decision among all of its routes and no others, each
  // as the policy left it.
  claim before report.explain(_, destination, decided, _) {
    decided.is_run_of(program, policy, decision.routes_to(destination, old routes))
      and decided.outcome == decision.decide(decided.candidates)
  }

  // No destination is left out, even if a route fails, unless the output is lost.
  claim if succeeds or fails Stop { exit: :route_failed, .. } {
    every each in old routes { report.explain(destination: each.destination) called }
  }

  groups = decision.by_destination(routes)
  var undecided = 0, separator = ""
  print(add => {
    if groups.is_empty() { add("There are no routes.\n") }
    for destination, group in groups {
      decided = Contest(program, policy, group)
      if decided.outcome is :unknown { undecided += 1 }
      add(separator + report.explain(sources, destination, decided, is_brief))
      separator = "\n"
    }
  })

  if undecided > 0 { fail exit.route_failed(undecided) }
}

fn compare(common: [cli.File], options: Compare) -> Exit {
  // The routes aren't even read until both sides have passed the checker.
  claim before evaluator.evaluate(_, _, _) { compile_both returned _ }
  claim before route_file.parse(_, _) { compile_both returned _ }

  // The two sides that passed are compared on all the routes that were read.
  claim if succeeds { compare_all returned _ }
  claim before compare_all(_, was, now, given, _, _) {
    last route_file.parse returned parsed
      and identical(given, decision.by_destination(parsed))
      and last compile_both returned sides
      and identical(sides, (was, now))
  }

  // There's no all-clear unless that was at least one route.
  claim if succeeds {
    last route_file.parse returned parsed and not parsed.is_empty()
  }

  both = common.map(read)
  (before, after) = compile_both(
    Sources { files: both + options.before.map(read) },
    Sources { files: both + options.after.map(read) },
    options.policy,
  )

  // Each side has its own sources, so the routes file belongs to neither.
  route_sources = Sources { files: [read(options.routes)] }
  routes = route_file.parse(0, route_sources.files[0].text) catch problems {
    fail exit.print_mistakes(route_sources, problems)
  }

  groups = decision.by_destination(routes)
  if groups.is_empty() {
    fail exit.cannot_start("\"{options.routes.text()}\": there are no routes to compare")
  }

  var found = Totals()
  print(add => {
    found = compare_all(route_sources, before, after, groups, options.brief, add)
  })

  if found.count(:unknown) > 0 { fail exit.route_failed(found.count(:unknown)) }
  if found.count(:unchanged) == found.total() { :success } else { :changed }
}

fn compile_both(take before: Sources, take after: Sources, name: Str) -> (Side, Side) {
  // Each side passed the checker with its own files alone.
  claim if succeeds {
    is_compiled(result.0, old before, name) and is_compiled(result.1, old after, name)
  }

  (was, old_mistakes) = compile_side(before)
  (now, new_mistakes) = compile_side(after)
  (some(old_program), some(new_program)) =
    (was, now) else fail exit.print_mistakes_by_side(old_mistakes, new_mistakes)
  (side("before", before, old_program, name), side("after", after, new_program, name))
}

spec fn is_compiled(side: Side, sources: Sources, name: Str) -> Bool {
  identical(side.sources, sources)
    and checker.compile(sources.files) returns program
    and identical(side.program, program)
    and program.policies.get(name) is some(policy)
    and identical(side.policy, policy)
}

// Returns the program, or else the files' mistakes in words.
fn compile_side(sources: Sources) -> (Program?, List<Text>) {
  program = checker.compile(sources.files) catch problems {
    return (none, problems.all.map(problem => sources.describe(problem)))
  }

  (program, [])
}

fn side(label: Str, take sources: Sources, take program: Program, name: Str) -> Side {
  policy = outermost(program, name) catch e { fail Stop { ..e, message: "{label}: {e.message}" } }
  Side { sources, program, policy }
}

// Like `explain_all`, it holds only one destination's traces at a time.
fn compare_all(
  route_sources: Sources,
  before: Side,
  after: Side,
  groups: Map<addr.Net, List<Route>>,
  is_brief: Bool,
  add: fn([u8]) fails io.Error,
) -> Totals {
  // Each destination is counted once, under its own kind.
  claim if succeeds {
    every kind: Kind {
      result.count(kind)
        == groups.entry_list().count(each => kind_of(before, after, each.value) == kind)
    }
  }

  // What's explained for a destination is each side's own run on its routes, and it has changed.
  claim before comparison_report.explain(_, destination, compared) {
    groups.get(destination) is some(group)
      and compared.before.is_run_of(before.program, before.policy, group)
      and compared.after.is_run_of(after.program, after.policy, group)
      and compared.kind() is not :unchanged
  }

  // None that changed is left out, unless the output is lost.
  claim if succeeds and not is_brief {
    every destination, group in groups {
      Comparison(before, after, group).kind() is :unchanged
        or comparison_report.explain(_, destination, _) called
    }
  }

  files = comparison_report.Files {
    before: before.sources,
    after: after.sources,
    routes: route_sources,
  }

  var found = Totals()
  for destination, group in groups {
    invariant every kind: Kind {
      found.count(kind)
          + _rest.entry_list().count(each => kind_of(before, after, each.value) == kind)
        == groups.entry_list().count(each => kind_of(before, after, each.value) == kind)
    }

    compared = Comparison(before, after, group)
    found.add(compared)
    if not is_brief and compared.kind() is not :unchanged {
      add(comparison_report.explain(files, destination, compared))
    }
  }

  add(found.text())
  found
}

// Only claims use this. It's optional so that a proof can read a call that doesn't return as none.
fn kind_of(before: Side, after: Side, routes: [Route]) -> Kind? {
  Comparison(before, after, routes).kind()
}

fn print(fill: fn(fn([u8]) fails io.Error) fails io.Error) {
  io.with_stdout(fill) catch e {
    fail Stop { exit: :output_lost, message: "the output is incomplete: {e}" }
  }
}

fn main() -> u8 {
  // If the last `--routes` simply won, a change to the others' routes would go unseen.
  command = cli.read<Command>("routepick", reject_repeats: true) catch e { return cli.report(e) }
  ending = match command {
    :check(files) => check(files)
    :run(files, options) => run(files, options)
    :compare(files, options) => compare(files, options)
  } catch stop {
    return stop.report()
  }

  ending.code
}
