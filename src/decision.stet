// Decides among the routes to one destination, once the policy has been run on each.
import addr
import ./evaluator { Evaluation }
import ./ranking { Choice, Entry }
import ./route { Route }

pub data Candidate { route: Route, evaluation: Evaluation }

// It's `unknown` if a route's evaluation failed, since that route might have been the best.
pub type Decision = won(Choice) | none_accepted | unknown

// The destinations are in the order that they first appear, and so are the routes to each.
pub fn by_destination(take routes: List<Route>) -> Map<addr.Net, List<Route>> {
  var groups = Map<addr.Net, List<Route>>()
  for each in take routes { groups.get_or_insert(each.destination, []).push(each) }
  groups
}

pub fn Candidate.entry(self) -> Entry {
  attributes = @evaluation.journal.current
  Entry {
    is_accepted: @evaluation.outcome is :ended(ending) and ending.verdict is :accept,
    preference: attributes.preference,
    path_length: attributes.path.size,
    name: @route.name,
  }
}

spec fn was_accepted(candidate: Candidate) -> Bool {
  candidate.evaluation.outcome is :ended(ending) and ending.verdict == :accept
}

spec fn outranks(a: route.Attributes, b: route.Attributes) -> Bool {
  a.preference > b.preference or (a.preference == b.preference and a.path.size < b.path.size)
}

pub fn decide(candidates: [Candidate]) -> Decision {
  claim (result is :unknown) == candidates.any(each => each.evaluation.outcome is :failed(_))
  claim if result is :none_accepted {
    every each in candidates { not was_accepted(each) }
  }

  // Traffic never goes to a route that the policy refused, or past one that it made better.
  claim if result is :won(choice) {
    choice.winner < candidates.size
      and was_accepted(candidates[choice.winner])
      and every each in candidates {
        not (was_accepted(each)
          and outranks(
            each.evaluation.journal.current,
            candidates[choice.winner].evaluation.journal.current,
          ))
      }
  }

  if candidates.any(each => each.evaluation.outcome is :failed(_)) { return :unknown }
  :won(ranking.choose(candidates.map(each => each.entry())) else return :none_accepted)
}
