// What the ranking's claims say of its entries. None of this is built.
//
// This states the order that the code searches in, where any two entries can be compared. So it
// also ranks two neighbors' routes that have both dropped out by med, which README.md's rules
// don't. decision_spec.stet states those rules, and `decision.decide` is proved to follow them.
part of ranking

spec fn entries_are_level(a: Entry, b: Entry) -> Bool {
  a.preference == b.preference and a.path_length == b.path_length
}

spec fn ranks_no_lower(a: Entry, b: Entry) -> Bool {
  a.preference > b.preference
    or (a.preference == b.preference and a.path_length < b.path_length)
    or (entries_are_level(a, b) and a.excess_med() < b.excess_med())
    or (entries_are_level(a, b) and a.excess_med() == b.excess_med() and a.name <= b.name)
}

// Whether another accepted route is still level with the winner after the preferences have been
// compared, after the path lengths have too, or after the meds as well.
spec fn is_tied_on_preference(entries: [Entry], winner: Int) -> Bool {
  any i, entry in entries {
    i != winner and entry.is_accepted and entry.preference == entries[winner].preference
  }
}

spec fn is_tied_on_preference_and_length(entries: [Entry], winner: Int) -> Bool {
  any i, entry in entries {
    i != winner
      and entry.is_accepted
      and entry.preference == entries[winner].preference
      and entry.path_length == entries[winner].path_length
  }
}

spec fn is_tied_on_preference_length_and_med(entries: [Entry], winner: Int) -> Bool {
  any i, entry in entries {
    i != winner
      and entry.is_accepted
      and entries_are_level(entry, entries[winner])
      and entry.excess_med() == entries[winner].excess_med()
  }
}
