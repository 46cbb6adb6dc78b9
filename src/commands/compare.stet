// `routepick compare`, which runs two sides' policies on the same routes, and shows what differs.
import addr
import cli
import io
import ../checker { Program }
import ../comparison { Comparison, Kind, Side }
import ../comparison_report
import ../decision
import ../evaluator
import ../route { Route }
import ../route_file
import ../source { Sources }
import ../totals { Totals }
import ./common
import ./exit { Exit, Stop }
import ./options { Compare }

pub fn compare(shared_files: [cli.File], options: Compare) -> Exit {
  // The routes aren't even read until both sides have passed the checker.
  claim before evaluator.evaluate(_, _, _) { compile_both returned _ }
  claim before route_file.parse(_, _) { compile_both returned _ }

  // The two sides that passed are compared on all the routes that were read.
  claim if succeeds { compare_all returned _ }
  claim before compare_all(_, was, now, given, _, _) {
    last route_file.parse returned parsed
      and identical(given, decision.by_destination(parsed))
      and last compile_both returned sides
      and identical(sides, (was, now))
  }

  // There's no all-clear unless that was at least one route.
  claim if succeeds {
    last route_file.parse returned parsed and not parsed.is_empty()
  }

  both = shared_files.map(common.read)
  (before, after) = compile_both(
    Sources { files: both + options.before.map(common.read) },
    Sources { files: both + options.after.map(common.read) },
    options.policy,
  )

  // Each side has its own sources, so the routes file belongs to neither.
  route_sources = Sources { files: [common.read(options.routes)] }
  routes = route_file.parse(0, route_sources.files[0].text) catch problems {
    fail exit.print_mistakes(route_sources, problems)
  }

  groups = decision.by_destination(routes)
  if groups.is_empty() {
    fail exit.cannot_start("\"{options.routes.text()}\": there are no routes to compare")
  }

  var found = Totals()
  common.print(add => {
    found = compare_all(route_sources, before, after, groups, options.brief, add)
  })

  if found.count(:unknown) > 0 { fail exit.route_failed(found.count(:unknown)) }
  if found.count(:unchanged) == found.total() { :success } else { :changed }
}

fn compile_both(take before: Sources, take after: Sources, name: Str) -> (Side, Side) {
  // Each side passed the checker with its own files alone.
  claim if succeeds {
    is_compiled(result.0, old before, name) and is_compiled(result.1, old after, name)
  }

  (was, old_mistakes) = compile_side(before)
  (now, new_mistakes) = compile_side(after)
  (some(old_program), some(new_program)) =
    (was, now) else fail exit.print_mistakes_by_side(old_mistakes, new_mistakes)
  (side("before", before, old_program, name), side("after", after, new_program, name))
}

spec fn is_compiled(side: Side, sources: Sources, name: Str) -> Bool {
  identical(side.sources, sources)
    and checker.compile(sources.files) returns program
    and identical(side.program, program)
    and program.policies.get(name) is some(policy)
    and identical(side.policy, policy)
}

// Returns the program, or else the files' mistakes in words.
fn compile_side(sources: Sources) -> (Program?, List<Text>) {
  program = checker.compile(sources.files) catch problems {
    return (none, problems.all.map(problem => sources.describe(problem)))
  }

  (program, [])
}

fn side(label: Str, take sources: Sources, take program: Program, name: Str) -> Side {
  policy = common.outermost(program, name) catch e {
    fail Stop { ..e, message: "{label}: {e.message}" }
  }

  Side { sources, program, policy }
}

// Like `run`, it holds only one destination's traces at a time.
fn compare_all(
  route_sources: Sources,
  before: Side,
  after: Side,
  groups: Map<addr.Net, List<Route>>,
  is_brief: Bool,
  add: fn([u8]) fails io.Error,
) -> Totals {
  // Each destination is counted once, under its own kind.
  claim if succeeds {
    every kind: Kind {
      result.count(kind)
        == groups.entry_list().count(each => kind_of(before, after, each.value) == kind)
    }
  }

  // What's explained for a destination is each side's own run on its routes, and it has changed.
  claim before comparison_report.explain(_, destination, compared) {
    groups.get(destination) is some(group)
      and compared.before.is_run_of(before.program, before.policy, group)
      and compared.after.is_run_of(after.program, after.policy, group)
      and compared.kind() is not :unchanged
  }

  // None that changed is left out, unless the output is lost.
  claim if succeeds and not is_brief {
    every destination, group in groups {
      Comparison(before, after, group).kind() is :unchanged
        or comparison_report.explain(_, destination, _) called
    }
  }

  files = comparison_report.Files {
    before: before.sources,
    after: after.sources,
    routes: route_sources,
  }

  var found = Totals()
  for destination, group in groups {
    invariant every kind: Kind {
      found.count(kind)
          + _rest.entry_list().count(each => kind_of(before, after, each.value) == kind)
        == groups.entry_list().count(each => kind_of(before, after, each.value) == kind)
    }

    compared = Comparison(before, after, group)
    found.add(compared)
    if not is_brief and compared.kind() is not :unchanged {
      add(comparison_report.explain(files, destination, compared))
    }
  }

  add(found.text())
  found
}

// Only claims use this. It's optional so that a proof can read a call that doesn't return as none.
fn kind_of(before: Side, after: Side, routes: [Route]) -> Kind? {
  Comparison(before, after, routes).kind()
}
