// Runs a policy on each of the routes to one destination, and decides among them.
import ./checker { Program }
import ./decision { Candidate, Decision, was_accepted }
import ./evaluator
import ./route { Route }
import ./syntax { Policy }

pub type Contest { pub readonly candidates: List<Candidate>, pub readonly outcome: Decision }
  claim decision.decide(@candidates) returns _ and @outcome == decision.decide(@candidates)

// Whether the candidates are just these routes, each as this policy left it.
pub spec fn Contest.is_run_of(self, program: Program, policy: Policy, routes: [Route]) -> Bool {
  @candidates.size == routes.size and every at, each in @candidates {
    identical(each.route, routes[at])
      and identical(each.evaluation, evaluator.evaluate(program, policy, each.route))
  }
}

pub spec fn Contest.has_failure(self) -> Bool {
  @candidates.any(each => each.evaluation.outcome is :failed(_))
}

pub spec fn Contest.accepts_any(self) -> Bool { @candidates.any(each => was_accepted(each)) }

pub spec fn Contest.winner(self) -> Size? {
  if @outcome is :won(choice) { choice.winner } else { none }
}

pub fn Contest.new(program: Program, policy: Policy, routes: [Route]) -> Contest {
  claim result.is_run_of(program, policy, routes)

  candidates = routes.map(each => Candidate {
    route: each,
    evaluation: evaluator.evaluate(program, policy, each),
  })

  outcome = decision.decide(candidates)
  Contest { candidates, outcome }
}
