// Decides among the routes to one destination, once the policy has been run on each.
part decision_spec

import addr
import ./evaluator { Evaluation }
import ./ranking { Choice, Criterion, Entry }
import ./route { Asn, Med, Preference, Route }

pub data Candidate { route: Route, evaluation: Evaluation }

// It's `unknown` if a route's evaluation failed, since that route might have been the best.
pub type Decision = won(Choice) | none_accepted | unknown

// The destinations are in the order that they first appear, and so are the routes to each.
pub fn by_destination(take routes: List<Route>) -> Map<addr.Net, List<Route>> {
  // Every route's destination has a group, which is all of the routes to it and no others.
  claim every each in old routes { result.has(each.destination) }
  claim every destination, group in result {
    not group.is_empty() and identical(group, routes_to(destination, old routes))
  }

  var groups = Map<addr.Net, List<Route>>()
  for at, each in take routes {
    invariant every destination: addr.Net {
      match groups.get(destination) {
        some(group) =>
          not group.is_empty() and identical(group, routes_to(destination, (old routes)[..at]))
        none => routes_to(destination, (old routes)[..at]).is_empty()
      }
    }

    invariant every done in (old routes)[..at] { groups.has(done.destination) }

    groups.get_or_insert(each.destination, []).push(each)
  }

  groups
}

pub fn Candidate.is_accepted(self) -> Bool {
  @evaluation.outcome is :ended(ending) and ending.verdict is :accept
}

// Meds are only compared among routes that have all of this in common.
data Bracket { preference: Preference, path_length: Size, neighbor: Asn? }

fn Candidate.bracket(self) -> Bracket {
  attributes = @evaluation.journal.current
  Bracket {
    preference: attributes.preference,
    path_length: attributes.path.size,
    neighbor: @route.neighbor(),
  }
}

fn lowest_meds(candidates: [Candidate]) -> Map<Bracket, Med> {
  claim holds_lowest_meds(result, candidates)

  var lowest = Map<Bracket, Med>()
  for at, each in candidates {
    invariant holds_lowest_meds(lowest, candidates[..at])

    if not each.is_accepted() { continue }
    edit med = lowest.get_or_insert(each.bracket(), each.route.med)
    med = min(med, each.route.med)
  }

  lowest
}

// What each of a destination's routes is ranked by, in the same order.
pub fn entries(candidates: [Candidate]) -> List<Entry> {
  claim result.size == candidates.size and every at, each in candidates {
    result[at].is_accepted == was_accepted(each)
      and result[at].preference == final_attributes(each).preference
      and result[at].path_length == final_attributes(each).path.size
      and result[at].med == each.route.med
      and result[at].name == each.route.name
  }

  // The med that a route is told it lost to is a real rival's, and none of those has a lower one.
  claim every at, each in candidates {
    if was_accepted(each) {
      any other in candidates {
        competes_on_med(other, each) and other.route.med == result[at].lowest_med
      }
    }
  }

  claim every at, each in candidates {
    every other in candidates {
      if competes_on_med(other, each) { result[at].lowest_med <= other.route.med }
    }
  }

  // Most destinations have no meds, and needn't pay for a map of them.
  has_meds = candidates.any(each => each.route.med > 0)
  lowest = if has_meds { lowest_meds(candidates) } else { Map<Bracket, Med>() }
  candidates.map(each => {
    bracket = each.bracket()
    Entry {
      is_accepted: each.is_accepted(),
      preference: bracket.preference,
      path_length: bracket.path_length,
      med: each.route.med,
      // If its bracket isn't listed, nothing undercuts it.
      lowest_med: lowest.get(bracket) else each.route.med,
      name: each.route.name,
    }
  })
}

pub fn decide(candidates: [Candidate]) -> Decision {
  claim (result is :unknown) == candidates.any(each => each.evaluation.outcome is :failed(_))
  claim if result is :none_accepted {
    every each in candidates { not was_accepted(each) }
  }

  // Traffic never goes to a route that the policy refused, or past one that it made better.
  claim if result is :won(choice) {
    choice.winner < candidates.size
      and was_accepted(candidates[choice.winner])
      and every each in candidates {
        not (was_accepted(each)
          and outranks(final_attributes(each), final_attributes(candidates[choice.winner])))
      }
  }

  // Nor does it go down a link when the neighbor asked for another that's as good.
  claim if result is :won(choice) { not drops_out(candidates, candidates[choice.winner]) }

  // A tie goes to the name that sorts first, among the routes that didn't drop out.
  claim if result is :won(choice) {
    every each in candidates {
      if was_accepted(each) {
        is_no_worse_by_rules(candidates, candidates[choice.winner], each)
      }
    }
  }

  // There's a runner-up whenever another route was accepted, and it's the best of those.
  claim if result is :won(choice) {
    every i, each in candidates {
      if was_accepted(each) and i != choice.winner {
        choice.margin is some(margin)
          and is_no_worse_by_rules(candidates, candidates[margin.runner_up], each)
      }
    }
  }

  // The comparison that's named is the one by which the winner beats the runner-up.
  claim if result is :won(choice) and choice.margin is some(margin) {
    margin.runner_up < candidates.size
      and margin.runner_up != choice.winner
      and was_accepted(candidates[margin.runner_up])
      and wins_by(
        candidates,
        margin.criterion,
        candidates[choice.winner],
        candidates[margin.runner_up],
      )
  }

  // Nobody is told that a comparison decided while a rival needed a later one.
  claim if result is :won(choice) and choice.margin is some(margin) {
    every i, each in candidates {
      if was_accepted(each)
          and i != choice.winner
          and are_level_before(candidates, margin.criterion, candidates[choice.winner], each) {
        wins_by(candidates, margin.criterion, candidates[choice.winner], each)
      }
    }
  }

  // Unless one neighbor gives two different meds, the winner and the runner-up are those that
  // there would be without meds, and the med is never said to have decided.
  claim if result is :won(choice) and not has_rival_meds(candidates) {
    choice.margin?.criterion != :med and every i, each in candidates {
      if was_accepted(each) and i != choice.winner {
        choice.margin is some(margin)
          and is_no_worse_without_meds(candidates[choice.winner], each)
          and is_no_worse_without_meds(candidates[margin.runner_up], each)
      }
    }
  }

  if candidates.any(each => each.evaluation.outcome is :failed(_)) { return :unknown }
  :won(ranking.choose(entries(candidates)) else return :none_accepted)
}
