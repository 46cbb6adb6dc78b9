// Says how the routes to one destination fare before and after a change to the policies.
import ./checker { Program }
import ./contest { Contest }
import ./decision { final_attributes, was_accepted }
import ./route { Route }
import ./source { Sources }
import ./syntax { Policy }

// One side's policy files, what they declare, and the outermost policy.
pub data Side { sources: Sources, program: Program, policy: Policy }

// Both sides have the same routes, in the same order.
pub type Comparison { pub readonly before: Contest, pub readonly after: Contest }
  where before.candidates.size == after.candidates.size

// A destination gets the first of these that fits.
pub type Kind = unknown | lost | gained | moved | altered | backups | unchanged

pub fn Comparison.new(before: Side, after: Side, routes: [Route]) -> Comparison {
  claim result.before.is_run_of(before.program, before.policy, routes)
    and result.after.is_run_of(after.program, after.policy, routes)

  Comparison {
    before: Contest(before.program, before.policy, routes),
    after: Contest(after.program, after.policy, routes),
  }
}

pub fn Comparison.kind(self) -> Kind {
  spec fails_somewhere = @before.has_failure() or @after.has_failure()
  spec same_accepted = every at, was in @before.candidates {
    was_accepted(was) == was_accepted(@after.candidates[at])
  }

  spec same_winner = @before.winner() == @after.winner()
  spec same_ending = if @before.winner() is some(at) {
    final_attributes(@before.candidates[at]) == final_attributes(@after.candidates[at])
  } else {
    true
  }

  claim (result is :unchanged)
    == (not fails_somewhere and same_accepted and same_winner and same_ending)

  // The other kinds each mean what they say.
  claim (result is :unknown) == fails_somewhere
  claim if not fails_somewhere {
    (result is :lost) == (@before.accepts_any() and not @after.accepts_any())
      and (result is :gained) == (@after.accepts_any() and not @before.accepts_any())
      and (result is :moved) == (@before.accepts_any() and @after.accepts_any() and not same_winner)
      and (result is :altered) == (same_winner and not same_ending)
      and (result is :backups) == (same_winner and same_ending and not same_accepted)
  }

  // I'm never told that it's unchanged when a route that I could fall back on is gone, and an edit
  // that leaves every route as it was raises no alarm.
  claim every at, was in @before.candidates {
    if was_accepted(was) and not was_accepted(@after.candidates[at]) { result is not :unchanged }
  }

  claim if identical(@before.candidates, @after.candidates) { result is :unchanged | :unknown }

  match (@before.outcome, @after.outcome) {
    (:unknown, _) | (_, :unknown) => :unknown
    (:won(_), :none_accepted) => :lost
    (:none_accepted, :won(_)) => :gained
    (:none_accepted, :none_accepted) => :unchanged
    (:won(was), :won(now)) => {
      if was.winner != now.winner { return :moved }
      if not @ends_the_same(was.winner) { return :altered }
      if @accepts_the_same() { :unchanged } else { :backups }
    }
  }
}

fn Comparison.ends_the_same(self, at: Size) -> Bool {
  @before.candidates[at].evaluation.journal.current
    == @after.candidates[at].evaluation.journal.current
}

fn Comparison.accepts_the_same(self) -> Bool {
  for at, was in @before.candidates {
    if was.is_accepted() != @after.candidates[at].is_accepted() { return false }
  }

  true
}
