// Explains how one destination differs between the two sides of a comparison.
import addr
import ./comparison { Comparison }
import ./contest { Contest }
import ./decision { Candidate }
import ./journal { Rewrite }
import ./report
import ./source { Sources }
import ./story
import ./syntax { Attribute }

// A span only means something among the files that it came from, and each side has its own.
pub data Files { before: read Sources, after: read Sources, routes: read Sources }

pub fn explain(files: Files, destination: addr.Net, compared: Comparison) -> Text {
  var text = "{destination}: {compared.kind().name}\n"
  text.add("  before: {summary(compared.before)}\n  after: {summary(compared.after)}\n")
  for at, was in compared.before.candidates {
    text.add(route_lines(files, was, compared.after.candidates[at]))
  }

  text + "\n"
}

fn summary(decided: Contest) -> Text {
  choice = match decided.outcome {
    :won(found) => found
    :none_accepted => return "no route was accepted"
    :unknown => return "no winner can be named"
  }

  entries = decision.entries(decided.candidates)
  winner = entries[choice.winner]
  margin = choice.margin else return "{winner.name} wins alone"
  rival = entries[margin.runner_up]
  "{winner.name} wins over {rival.name} by {report.advantage(winner, rival, margin.criterion)}"
}

fn route_lines(files: Files, was: Candidate, now: Candidate) -> Text {
  name = was.route.name
  if not have_one_verdict(was, now) {
    return "  {name} verdict: {verdict(files.before, was)}, now {verdict(files.after, now)}\n"
  }

  if not was.is_accepted() { return "" }
  var text = ""
  for attribute in [Attribute.preference, Attribute.path, Attribute.communities] {
    before = Rewrite.of(was.evaluation.journal.current, attribute)
    after = Rewrite.of(now.evaluation.journal.current, attribute)
    if before == after { continue }
    text.add("  {name} {attribute.name}: {story.rewrite_text(before)}")
    text.add(" ({causes(files.before, files.routes, was, attribute)})")
    text.add(", now {story.rewrite_text(after)}")
    text.add(" ({causes(files.after, files.routes, now, attribute)})\n")
  }

  text
}

// A failure isn't a verdict, so a route that fails on both sides has none.
fn have_one_verdict(was: Candidate, now: Candidate) -> Bool {
  was.evaluation.outcome is :ended(before)
    and now.evaluation.outcome is :ended(after)
    and before.verdict == after.verdict
}

fn verdict(policies: Sources, candidate: Candidate) -> Text {
  match candidate.evaluation.outcome {
    :ended(ending) => "{ending.verdict.past} ({policies.cite(ending.span)})"
    :failed(problem) => "failed ({policies.cite(problem.span)})"
  }
}

// Cites each kept change to the attribute, or the route's own line if there's none.
fn causes(policies: Sources, routes: Sources, candidate: Candidate, attribute: Attribute) -> Text {
  journal = candidate.evaluation.journal
  var places = List<Text>()
  journal.each_kept_change(attribute, change => places.push(policies.cite(change.span)))
  if places.is_empty() { routes.cite(candidate.route.span) } else { places.join(", ") }
}
