// Decides among the routes to one destination, once the policy has been run on each.
import addr
import ./evaluator { Evaluation }
import ./ranking { Choice, Criterion, Entry }
import ./route { Route }

pub data Candidate { route: Route, evaluation: Evaluation }

// It's `unknown` if a route's evaluation failed, since that route might have been the best.
pub type Decision = won(Choice) | none_accepted | unknown

pub spec fn routes_to(destination: addr.Net, routes: [Route]) -> [Route] {
  routes.filter(each => each.destination == destination)
}

// The destinations are in the order that they first appear, and so are the routes to each.
pub fn by_destination(take routes: List<Route>) -> Map<addr.Net, List<Route>> {
  // Every route's destination has a group, which is all of the routes to it and no others.
  claim every each in old routes { result.has(each.destination) }
  claim every destination, group in result {
    not group.is_empty() and identical(group, routes_to(destination, old routes))
  }

  var groups = Map<addr.Net, List<Route>>()
  for at, each in take routes {
    invariant every destination: addr.Net {
      match groups.get(destination) {
        some(group) =>
          not group.is_empty() and identical(group, routes_to(destination, (old routes)[..at]))
        none => routes_to(destination, (old routes)[..at]).is_empty()
      }
    }

    invariant every done in (old routes)[..at] { groups.has(done.destination) }

    groups.get_or_insert(each.destination, []).push(each)
  }

  groups
}

pub fn Candidate.is_accepted(self) -> Bool {
  @evaluation.outcome is :ended(ending) and ending.verdict is :accept
}

pub fn Candidate.entry(self) -> Entry {
  attributes = @evaluation.journal.current
  Entry {
    is_accepted: @is_accepted(),
    preference: attributes.preference,
    path_length: attributes.path.size,
    name: @route.name,
  }
}

pub spec fn was_accepted(candidate: Candidate) -> Bool {
  candidate.evaluation.outcome is :ended(ending) and ending.verdict == :accept
}

spec fn outranks(a: route.Attributes, b: route.Attributes) -> Bool {
  a.preference > b.preference or (a.preference == b.preference and a.path.size < b.path.size)
}

// The claims read the routes themselves, and not their entries, so that they cover `entry` too.
pub spec fn final(candidate: Candidate) -> route.Attributes { candidate.evaluation.journal.current }

spec fn is_no_worse(a: Candidate, b: Candidate) -> Bool {
  outranks(final(a), final(b))
    or (not outranks(final(b), final(a)) and a.route.name <= b.route.name)
}

// Whether two routes are still level when this comparison's turn comes.
spec fn are_level_before(criterion: Criterion, a: Candidate, b: Candidate) -> Bool {
  match criterion {
    :preference => true
    :path_length => final(a).preference == final(b).preference
    :name => final(a).preference == final(b).preference and final(a).path.size == final(b).path.size
  }
}

// Whether this comparison is reached, and puts `a` ahead. The routes file can't repeat a name.
spec fn wins_by(criterion: Criterion, a: Candidate, b: Candidate) -> Bool {
  are_level_before(criterion, a, b) and match criterion {
    :preference => final(a).preference > final(b).preference
    :path_length => final(a).path.size < final(b).path.size
    :name => a.route.name <= b.route.name
  }
}

pub fn decide(candidates: [Candidate]) -> Decision {
  claim (result is :unknown) == candidates.any(each => each.evaluation.outcome is :failed(_))
  claim if result is :none_accepted {
    every each in candidates { not was_accepted(each) }
  }

  // Traffic never goes to a route that the policy refused, or past one that it made better.
  claim if result is :won(choice) {
    choice.winner < candidates.size
      and was_accepted(candidates[choice.winner])
      and every each in candidates {
        not (was_accepted(each) and outranks(final(each), final(candidates[choice.winner])))
      }
  }

  // A tie goes to the name that sorts first.
  claim if result is :won(choice) {
    every each in candidates {
      if was_accepted(each) { is_no_worse(candidates[choice.winner], each) }
    }
  }

  // There's a runner-up whenever another route was accepted, and it's the best of those.
  claim if result is :won(choice) {
    every i, each in candidates {
      if was_accepted(each) and i != choice.winner {
        choice.margin is some(margin) and is_no_worse(candidates[margin.runner_up], each)
      }
    }
  }

  // The comparison that's named is the one by which the winner beats the runner-up.
  claim if result is :won(choice) and choice.margin is some(margin) {
    margin.runner_up < candidates.size
      and margin.runner_up != choice.winner
      and was_accepted(candidates[margin.runner_up])
      and wins_by(margin.criterion, candidates[choice.winner], candidates[margin.runner_up])
  }

  // Nobody is told that a comparison decided while a rival needed a later one.
  claim if result is :won(choice) and choice.margin is some(margin) {
    every i, each in candidates {
      if was_accepted(each)
          and i != choice.winner
          and are_level_before(margin.criterion, candidates[choice.winner], each) {
        wins_by(margin.criterion, candidates[choice.winner], each)
      }
    }
  }

  if candidates.any(each => each.evaluation.outcome is :failed(_)) { return :unknown }
  :won(ranking.choose(candidates.map(each => each.entry())) else return :none_accepted)
}
