// Says how the routes to one destination fare before and after a change to the policies.
import ./checker { Program }
import ./decision { Candidate, Decision }
import ./evaluator
import ./route { Route }
import ./source { Sources }
import ./syntax { Policy }

// One side's policy files, what they declare, and the outermost policy.
pub data Version { sources: Sources, program: Program, policy: Policy }

// What one side makes of the routes to a destination.
pub type Side { pub readonly candidates: List<Candidate>, pub readonly outcome: Decision }

// Both sides have the same routes, in the same order.
pub type Comparison { pub readonly before: Side, pub readonly after: Side }

// A destination gets the first of these that fits.
pub type Kind = unknown | lost | gained | moved | altered | backups | unchanged

fn Side.new(version: Version, routes: [Route]) -> Side {
  candidates = routes.map(each => Candidate {
    route: each,
    evaluation: evaluator.evaluate(version.program, version.policy, each),
  })

  outcome = decision.decide(candidates)
  Side { candidates, outcome }
}

pub fn Comparison.new(before: Version, after: Version, routes: [Route]) -> Comparison {
  Comparison { before: Side(before, routes), after: Side(after, routes) }
}

pub fn Comparison.kind(self) -> Kind {
  match (@before.outcome, @after.outcome) {
    (:unknown, _) | (_, :unknown) => :unknown
    (:won(_), :none_accepted) => :lost
    (:none_accepted, :won(_)) => :gained
    (:none_accepted, :none_accepted) => :unchanged
    (:won(was), :won(now)) => {
      if was.winner != now.winner { return :moved }
      if not @ends_the_same(was.winner) { return :altered }
      if @accepts_the_same() { :unchanged } else { :backups }
    }
  }
}

fn Comparison.ends_the_same(self, at: Size) -> Bool {
  @before.candidates[at].evaluation.journal.current
    == @after.candidates[at].evaluation.journal.current
}

fn Comparison.accepts_the_same(self) -> Bool {
  for at, was in @before.candidates {
    if was.is_accepted() != @after.candidates[at].is_accepted() { return false }
  }

  true
}
