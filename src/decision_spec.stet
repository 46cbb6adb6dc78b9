// What the decision's claims say of a destination's routes. None of this is built.
//
// This states the order of the routes as README.md's rules do, where only one neighbor's meds are
// compared. It reads the routes themselves and not their entries, so that it checks both `entries`
// and the order that the code ranks those in, which ranking_spec.stet states. Keep the two apart.
part of decision

pub spec fn routes_to(destination: addr.Net, routes: [Route]) -> [Route] {
  routes.filter(each => each.destination == destination)
}

pub spec fn was_accepted(candidate: Candidate) -> Bool {
  candidate.evaluation.outcome is :ended(ending) and ending.verdict == :accept
}

spec fn outranks(a: route.Attributes, b: route.Attributes) -> Bool {
  a.preference > b.preference or (a.preference == b.preference and a.path.size < b.path.size)
}

// The route as the policy left it.
pub spec fn final_attributes(candidate: Candidate) -> route.Attributes {
  candidate.evaluation.journal.current
}

spec fn routes_are_level(a: Candidate, b: Candidate) -> Bool {
  final_attributes(a).preference == final_attributes(b).preference
    and final_attributes(a).path.size == final_attributes(b).path.size
}

spec fn share_a_neighbor(a: Candidate, b: Candidate) -> Bool {
  (first, second) = (a.route.attributes.path, b.route.attributes.path)
  if first.is_empty() { second.is_empty() } else { not second.is_empty() and first[0] == second[0] }
}

spec fn competes_on_med(a: Candidate, b: Candidate) -> Bool {
  was_accepted(a) and routes_are_level(a, b) and share_a_neighbor(a, b)
}

spec fn undercuts(a: Candidate, b: Candidate) -> Bool {
  competes_on_med(a, b) and a.route.med < b.route.med
}

spec fn drops_out(all: [Candidate], candidate: Candidate) -> Bool {
  any other in all { undercuts(other, candidate) }
}

// Routes that have both dropped out are only in an order if they share a neighbor, so this can be
// false both ways round.
spec fn is_no_worse_by_rules(all: [Candidate], a: Candidate, b: Candidate) -> Bool {
  if not routes_are_level(a, b) { return outranks(final_attributes(a), final_attributes(b)) }
  if not drops_out(all, a) { return drops_out(all, b) or a.route.name <= b.route.name }
  share_a_neighbor(a, b)
    and (a.route.med < b.route.med or (a.route.med == b.route.med and a.route.name <= b.route.name))
}

spec fn has_rival_meds(all: [Candidate]) -> Bool {
  any a in all {
    any b in all { share_a_neighbor(a, b) and a.route.med != b.route.med }
  }
}

spec fn is_no_worse_without_meds(a: Candidate, b: Candidate) -> Bool {
  outranks(final_attributes(a), final_attributes(b))
    or (not outranks(final_attributes(b), final_attributes(a)) and a.route.name <= b.route.name)
}

// Whether two routes are still level when this comparison's turn comes.
spec fn are_level_before(
  all: [Candidate],
  criterion: Criterion,
  a: Candidate,
  b: Candidate,
) -> Bool {
  match criterion {
    :preference => true
    :path_length => final_attributes(a).preference == final_attributes(b).preference
    :med => routes_are_level(a, b)
    :name => routes_are_level(a, b) and not drops_out(all, a) and not drops_out(all, b)
  }
}

// Whether this comparison is reached, and puts `a` ahead. The routes file can't repeat a name.
spec fn wins_by(all: [Candidate], criterion: Criterion, a: Candidate, b: Candidate) -> Bool {
  are_level_before(all, criterion, a, b) and match criterion {
    :preference => final_attributes(a).preference > final_attributes(b).preference
    :path_length => final_attributes(a).path.size < final_attributes(b).path.size
    :med => undercuts(a, b)
    :name => a.route.name <= b.route.name
  }
}

// Whether the map has the lowest med of each bracket's accepted routes, and nothing else.
spec fn holds_lowest_meds(lowest: Map<Bracket, Med>, candidates: [Candidate]) -> Bool {
  every each in candidates {
    if was_accepted(each) {
      lowest.get(each.bracket()) is some(med) and med <= each.route.med
    }
  }
    and every bracket, med in lowest {
      any each in candidates {
        was_accepted(each) and each.bracket() == bracket and each.route.med == med
      }
    }
}
