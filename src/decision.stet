// Decides among the routes to one destination, once the policy has been run on each.
import addr
import ./evaluator { Evaluation }
import ./ranking { Choice, Criterion, Entry }
import ./route { Asn, Med, Preference, Route }

pub data Candidate { route: Route, evaluation: Evaluation }

// It's `unknown` if a route's evaluation failed, since that route might have been the best.
pub type Decision = won(Choice) | none_accepted | unknown

pub spec fn routes_to(destination: addr.Net, routes: [Route]) -> [Route] {
  routes.filter(each => each.destination == destination)
}

// The destinations are in the order that they first appear, and so are the routes to each.
pub fn by_destination(take routes: List<Route>) -> Map<addr.Net, List<Route>> {
  // Every route's destination has a group, which is all of the routes to it and no others.
  claim every each in old routes { result.has(each.destination) }
  claim every destination, group in result {
    not group.is_empty() and identical(group, routes_to(destination, old routes))
  }

  var groups = Map<addr.Net, List<Route>>()
  for at, each in take routes {
    invariant every destination: addr.Net {
      match groups.get(destination) {
        some(group) =>
          not group.is_empty() and identical(group, routes_to(destination, (old routes)[..at]))
        none => routes_to(destination, (old routes)[..at]).is_empty()
      }
    }

    invariant every done in (old routes)[..at] { groups.has(done.destination) }

    groups.get_or_insert(each.destination, []).push(each)
  }

  groups
}

pub fn Candidate.is_accepted(self) -> Bool {
  @evaluation.outcome is :ended(ending) and ending.verdict is :accept
}

// Meds are only compared among routes that have all of this in common.
data Bracket { preference: Preference, path_length: Size, neighbor: Asn? }

fn Candidate.bracket(self) -> Bracket {
  attributes = @evaluation.journal.current
  Bracket {
    preference: attributes.preference,
    path_length: attributes.path.size,
    neighbor: @route.neighbor(),
  }
}

spec fn holds_lowest_meds(lowest: Map<Bracket, Med>, candidates: [Candidate]) -> Bool {
  every each in candidates {
    if was_accepted(each) {
      lowest.get(each.bracket()) is some(med) and med <= each.route.med
    }
  }
    and every bracket, med in lowest {
      any each in candidates {
        was_accepted(each) and each.bracket() == bracket and each.route.med == med
      }
    }
}

fn lowest_meds(candidates: [Candidate]) -> Map<Bracket, Med> {
  claim holds_lowest_meds(result, candidates)

  var lowest = Map<Bracket, Med>()
  for at, each in candidates {
    invariant holds_lowest_meds(lowest, candidates[..at])

    if not each.is_accepted() { continue }
    edit med = lowest.get_or_insert(each.bracket(), each.route.med)
    med = min(med, each.route.med)
  }

  lowest
}

// What each of a destination's routes is ranked by, in the same order.
pub fn entries(candidates: [Candidate]) -> List<Entry> {
  claim result.size == candidates.size and every at, each in candidates {
    result[at].is_accepted == was_accepted(each)
      and result[at].preference == final(each).preference
      and result[at].path_length == final(each).path.size
      and result[at].med == each.route.med
      and result[at].name == each.route.name
  }

  // The med that a route is told it lost to is a real rival's, and none of those has a lower one.
  claim every at, each in candidates {
    if was_accepted(each) {
      any other in candidates {
        competes_on_med(other, each) and other.route.med == result[at].lowest_med
      }
    }
  }

  claim every at, each in candidates {
    every other in candidates {
      if competes_on_med(other, each) { result[at].lowest_med <= other.route.med }
    }
  }

  // Most destinations have no meds, and needn't pay for a map of them.
  has_meds = candidates.any(each => each.route.med > 0)
  lowest = if has_meds { lowest_meds(candidates) } else { Map<Bracket, Med>() }
  candidates.map(each => {
    bracket = each.bracket()
    Entry {
      is_accepted: each.is_accepted(),
      preference: bracket.preference,
      path_length: bracket.path_length,
      med: each.route.med,
      // If its bracket isn't listed, nothing undercuts it.
      lowest_med: lowest.get(bracket) else each.route.med,
      name: each.route.name,
    }
  })
}

pub spec fn was_accepted(candidate: Candidate) -> Bool {
  candidate.evaluation.outcome is :ended(ending) and ending.verdict == :accept
}

spec fn outranks(a: route.Attributes, b: route.Attributes) -> Bool {
  a.preference > b.preference or (a.preference == b.preference and a.path.size < b.path.size)
}

// The claims read the routes themselves, and not their entries, so that they cover `entries` too.
pub spec fn final(candidate: Candidate) -> route.Attributes { candidate.evaluation.journal.current }

spec fn are_level(a: Candidate, b: Candidate) -> Bool {
  final(a).preference == final(b).preference and final(a).path.size == final(b).path.size
}

spec fn share_a_neighbor(a: Candidate, b: Candidate) -> Bool {
  (first, second) = (a.route.attributes.path, b.route.attributes.path)
  if first.is_empty() { second.is_empty() } else { not second.is_empty() and first[0] == second[0] }
}

spec fn competes_on_med(a: Candidate, b: Candidate) -> Bool {
  was_accepted(a) and are_level(a, b) and share_a_neighbor(a, b)
}

spec fn undercuts(a: Candidate, b: Candidate) -> Bool {
  competes_on_med(a, b) and a.route.med < b.route.med
}

spec fn drops_out(all: [Candidate], candidate: Candidate) -> Bool {
  any other in all { undercuts(other, candidate) }
}

// Routes that have both dropped out are only in an order if they share a neighbor.
spec fn is_no_worse(all: [Candidate], a: Candidate, b: Candidate) -> Bool {
  if not are_level(a, b) { return outranks(final(a), final(b)) }
  if not drops_out(all, a) { return drops_out(all, b) or a.route.name <= b.route.name }
  share_a_neighbor(a, b)
    and (a.route.med < b.route.med or (a.route.med == b.route.med and a.route.name <= b.route.name))
}

spec fn has_rival_meds(all: [Candidate]) -> Bool {
  any a in all {
    any b in all { share_a_neighbor(a, b) and a.route.med != b.route.med }
  }
}

spec fn is_no_worse_without_meds(a: Candidate, b: Candidate) -> Bool {
  outranks(final(a), final(b))
    or (not outranks(final(b), final(a)) and a.route.name <= b.route.name)
}

// Whether two routes are still level when this comparison's turn comes.
spec fn are_level_before(
  all: [Candidate],
  criterion: Criterion,
  a: Candidate,
  b: Candidate,
) -> Bool {
  match criterion {
    :preference => true
    :path_length => final(a).preference == final(b).preference
    :med => are_level(a, b)
    :name => are_level(a, b) and not drops_out(all, a) and not drops_out(all, b)
  }
}

// Whether this comparison is reached, and puts `a` ahead. The routes file can't repeat a name.
spec fn wins_by(all: [Candidate], criterion: Criterion, a: Candidate, b: Candidate) -> Bool {
  are_level_before(all, criterion, a, b) and match criterion {
    :preference => final(a).preference > final(b).preference
    :path_length => final(a).path.size < final(b).path.size
    :med => undercuts(a, b)
    :name => a.route.name <= b.route.name
  }
}

pub fn decide(candidates: [Candidate]) -> Decision {
  claim (result is :unknown) == candidates.any(each => each.evaluation.outcome is :failed(_))
  claim if result is :none_accepted {
    every each in candidates { not was_accepted(each) }
  }

  // Traffic never goes to a route that the policy refused, or past one that it made better.
  claim if result is :won(choice) {
    choice.winner < candidates.size
      and was_accepted(candidates[choice.winner])
      and every each in candidates {
        not (was_accepted(each) and outranks(final(each), final(candidates[choice.winner])))
      }
  }

  // Nor does it go down a link when the neighbor asked for another that's as good.
  claim if result is :won(choice) { not drops_out(candidates, candidates[choice.winner]) }

  // A tie goes to the name that sorts first, among the routes that didn't drop out.
  claim if result is :won(choice) {
    every each in candidates {
      if was_accepted(each) { is_no_worse(candidates, candidates[choice.winner], each) }
    }
  }

  // There's a runner-up whenever another route was accepted, and it's the best of those.
  claim if result is :won(choice) {
    every i, each in candidates {
      if was_accepted(each) and i != choice.winner {
        choice.margin is some(margin)
          and is_no_worse(candidates, candidates[margin.runner_up], each)
      }
    }
  }

  // The comparison that's named is the one by which the winner beats the runner-up.
  claim if result is :won(choice) and choice.margin is some(margin) {
    margin.runner_up < candidates.size
      and margin.runner_up != choice.winner
      and was_accepted(candidates[margin.runner_up])
      and wins_by(
        candidates,
        margin.criterion,
        candidates[choice.winner],
        candidates[margin.runner_up],
      )
  }

  // Nobody is told that a comparison decided while a rival needed a later one.
  claim if result is :won(choice) and choice.margin is some(margin) {
    every i, each in candidates {
      if was_accepted(each)
          and i != choice.winner
          and are_level_before(candidates, margin.criterion, candidates[choice.winner], each) {
        wins_by(candidates, margin.criterion, candidates[choice.winner], each)
      }
    }
  }

  // Unless one neighbor gives two different meds, the winner and the runner-up are those that
  // there would be without meds, and the med is never said to have decided.
  claim if result is :won(choice) and not has_rival_meds(candidates) {
    choice.margin?.criterion != :med and every i, each in candidates {
      if was_accepted(each) and i != choice.winner {
        choice.margin is some(margin)
          and is_no_worse_without_meds(candidates[choice.winner], each)
          and is_no_worse_without_meds(candidates[margin.runner_up], each)
      }
    }
  }

  if candidates.any(each => each.evaluation.outcome is :failed(_)) { return :unknown }
  :won(ranking.choose(entries(candidates)) else return :none_accepted)
}
