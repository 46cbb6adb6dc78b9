// Explains the decision for one destination.
import addr
import ./contest { Contest }
import ./decision { Candidate, Decision }
import ./journal { Rewrite }
import ./ranking { Choice, Criterion, Entry }
import ./source { Sources }
import ./story
import ./syntax { Attribute }

// With `is_brief`, each route gets one line and not its whole story.
pub fn explain(sources: Sources, destination: addr.Net, decided: Contest, is_brief: Bool) -> Text {
  candidates = decided.candidates
  entries = decision.entries(candidates)
  var text = "{destination}: {summary(sources, candidates, entries, decided.outcome)}"
  for at, candidate in candidates {
    if not is_brief { text.add("\n") }
    text.add("  {candidate.route.name} ({sources.cite(candidate.route.span)}) ")
    text.add("{standing(sources, candidate, entries, at, decided.outcome)}\n")
    if is_brief { continue }
    for line in story.tell(sources, candidate.evaluation).lines() { text.add("    {line}\n") }
  }

  text
}

fn summary(sources: Sources, candidates: [Candidate], entries: [Entry], outcome: Decision) -> Text {
  match outcome {
    :won(choice) =>
      "{candidates[choice.winner].route.name} wins\n{why(sources, candidates, entries, choice)}"
    :none_accepted => "no route was accepted\n"
    :unknown => "no winner can be named, because a route's evaluation failed\n"
  }
}

fn why(sources: Sources, candidates: [Candidate], entries: [Entry], choice: Choice) -> Text {
  margin = choice.margin else return "  It's the only route that was accepted.\n"
  (winner, rival) = (candidates[choice.winner], candidates[margin.runner_up])
  (best, second) = (entries[choice.winner], entries[margin.runner_up])
  tie = match margin.criterion {
    :preference => ""
    :path_length => " Both have preference {best.preference}."
    :med | :name => " Both have preference {best.preference} and path length {best.path_length}."
  }

  var text = "  Decided against the runner-up, {second.name}, by {advantage(best, second, margin.criterion)}.{tie}\n"
  for each in [winner, rival] { add_history(edit text, sources, each, :preference) }
  if margin.criterion is not :preference {
    for each in [winner, rival] { add_history(edit text, sources, each, :path) }
  }

  if margin.criterion is :med {
    for each in [winner.route, rival.route] {
      text.add("    med of {each.name}: {each.med} ({sources.cite(each.span)})\n")
    }
  }

  text
}

// Words the winner's advantage, to follow "by".
pub fn advantage(winner: Entry, loser: Entry, criterion: Criterion) -> Text {
  match criterion {
    :preference => "preference: {winner.preference} is higher than {loser.preference}"
    :path_length => "path length: {winner.path_length} is shorter than {loser.path_length}"
    // The route that put the loser out needn't be the winner, which may have another neighbor.
    :med => "med: {loser.lowest_med} is lower than {loser.med}"
    :name => "name: {winner.name} sorts before {loser.name}"
  }
}

// Cites the route's own line, and each kept change. A discarded one had no part in the result.
fn add_history(edit text: Text, sources: Sources, candidate: Candidate, attribute: Attribute) {
  Candidate { route, evaluation } = candidate
  (noun, arrived) = measure(Rewrite.of(route.attributes, attribute))
  text.add("    {noun} of {route.name}: {arrived} ({sources.cite(route.span)})")
  evaluation.journal.each_kept_change(attribute, change => {
    (_, changed) = measure(change.after)
    text.add(" -> {changed} ({sources.cite(change.span)})")
  })

  text.add("\n")
}

// What routes are ranked by in this attribute, and how much of it there is.
fn measure(value: Rewrite) -> (Str, Int) {
  match value {
    :preference(preference) => ("preference", preference)
    :path(path) => ("path length", path.size)
    :communities(_) => panic("routes aren't ranked by their communities")
  }
}

// How a route's evaluation ended, and how it fared against the winner.
fn standing(
  sources: Sources,
  candidate: Candidate,
  entries: [Entry],
  at: Size,
  outcome: Decision,
) -> Text {
  ending = match candidate.evaluation.outcome {
    :ended(found) => found
    :failed(problem) => return "failed at {sources.cite(problem.span)}: {problem.message}"
  }

  verdict = "was {ending.verdict.past} at {sources.cite(ending.span)}"
  if ending.verdict is :decline { return "{verdict}, and so isn't accepted" }
  :won(choice) = outcome else return verdict
  if ending.verdict is :reject { return verdict }
  if at == choice.winner { return "{verdict}, and wins" }

  (winner, loser) = (entries[choice.winner], entries[at])
  "{verdict}, but loses by {advantage(winner, loser, ranking.separating(winner, loser))}"
}
