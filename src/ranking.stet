// Picks the best of the routes to one destination, and says which comparison decided.
part ranking_spec

import ./route { Med, Preference }

// All that the choice depends on, for one route as the policy left it.
pub data Entry {
  is_accepted: Bool,
  preference: Preference,
  path_length: Size,
  med: Med,
  // among the same neighbor's accepted routes with this preference and path length
  lowest_med: Med,
  name: Text,
}

// The comparisons, in the order that they're made.
pub type Criterion = preference | path_length | med | name

// The winner's closest rival, and the comparison that separates the two.
pub data Margin { runner_up: Size, criterion: Criterion }

// Routes are given by their positions. There's no margin if only one route was accepted.
pub data Choice { winner: Size, margin: Margin? }

// A route drops out if this is above 0. Ranking by it, and not by the med itself, puts all the
// routes in one order, though only meds from the same neighbor can be compared.
fn Entry.excess_med(self) -> Int { Int(@med) - @lowest_med }

// The first comparison in which two routes differ.
pub fn separating(a: Entry, b: Entry) -> Criterion {
  claim (result is :preference) == (a.preference != b.preference)
  claim (result is :med | :name) == entries_are_level(a, b)
  claim (result is :name) == (entries_are_level(a, b) and a.excess_med() == b.excess_med())

  if a.preference != b.preference { return :preference }
  if a.path_length != b.path_length { return :path_length }
  if a.excess_med() != b.excess_med() { return :med }
  :name
}

fn beats(a: Entry, b: Entry) -> Bool {
  match separating(a, b) {
    :preference => a.preference > b.preference
    :path_length => a.path_length < b.path_length
    :med => a.excess_med() < b.excess_med()
    :name => a.name < b.name
  }
}

// The best accepted route, leaving out the one at `except`.
fn best(entries: [Entry], except: Size?) -> Size? {
  claim if result is some(found) {
    found < entries.size and entries[found].is_accepted and except != found
  }

  claim every i, entry in entries {
    if entry.is_accepted and except != i {
      result is some(found) and ranks_no_lower(entries[found], entry)
    }
  }

  var leader: Size? = none
  for at, entry in entries {
    if not entry.is_accepted or except == at { continue }
    if leader is some(found) and not beats(entry, entries[found]) { continue }
    leader = at
  }

  leader
}

pub fn choose(entries: [Entry]) -> Choice? {
  // There's a winner whenever a route was accepted. It was accepted, and none of those is better.
  claim (result is not none) == entries.any(entry => entry.is_accepted)
  claim if result is some(choice) {
    choice.winner < entries.size and entries[choice.winner].is_accepted and every entry in entries {
      if entry.is_accepted { ranks_no_lower(entries[choice.winner], entry) }
    }
  }

  // The runner-up is the best of the other accepted routes, if there are any.
  claim if result is some(choice) and choice.margin is some(margin) {
    margin.runner_up < entries.size
      and margin.runner_up != choice.winner
      and entries[margin.runner_up].is_accepted
  }

  claim if result is some(choice) {
    every i, entry in entries {
      if entry.is_accepted and i != choice.winner {
        choice.margin is some(margin) and ranks_no_lower(entries[margin.runner_up], entry)
      }
    }
  }

  // The comparison that's named is the first after which the winner stands alone.
  claim if result is some(choice) and choice.margin is some(margin) {
    match margin.criterion {
      :preference => not is_tied_on_preference(entries, choice.winner)
      :path_length => is_tied_on_preference(entries, choice.winner)
        and not is_tied_on_preference_and_length(entries, choice.winner)
      :med => is_tied_on_preference_and_length(entries, choice.winner)
        and not is_tied_on_preference_length_and_med(entries, choice.winner)
      :name => is_tied_on_preference_length_and_med(entries, choice.winner)
    }
  }

  winner = try best(entries, none)
  runner_up = best(entries, winner) else return Choice { winner, margin: none }
  criterion = separating(entries[winner], entries[runner_up])
  Choice { winner, margin: Margin { runner_up, criterion } }
}
