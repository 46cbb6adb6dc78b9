// What the evaluator's claims say of a trace. None of this is built.
part of evaluator

// The decline that discards the step at `at`. It's the first later one by a policy that was running
// at that step, which is one that the trace hasn't come out of since.
spec fn first_decline(trace: [Step], at: Int) -> Span? {
  if not 0 <= at < trace.size - 1 { return none }
  if first_decline(trace[..trace.size - 1], at) is some(earlier) { return earlier }
  latest = trace[trace.size - 1]
  is_inside = every k in at..trace.size { trace[k].depth >= latest.depth }
  if is_inside and latest.event is :decided(_, :decline) { latest.span } else { none }
}

spec fn change_count(trace: [Step]) -> Int { trace.count(step => step.event is :changed(_)) }

// Whether the trace has each change once and in order, and just those that a decline discards are
// marked, each with that decline.
spec fn accounts_for(trace: [Step], changes: [Change]) -> Bool {
  change_count(trace) == changes.size and every at, step in trace {
    if step.event is :changed(change) {
      change == change_count(trace[..at])
        and change < changes.size
        and changes[change].span == step.span
        and changes[change].undone_by == first_decline(trace, at)
    }
  }
}

// Whether `trace` is `earlier` followed by steps that are at least this deep.
spec fn goes_on(trace: [Step], earlier: [Step], depth: Int) -> Bool {
  earlier.size <= trace.size
    and identical(trace[..earlier.size], earlier)
    and every k in earlier.size..trace.size { trace[k].depth >= depth }
}

// Whether the latest `accept`, `reject` or `decline` statement that ran is this one.
spec fn last_decided(trace: [Step], ending: Ending) -> Bool {
  step = trace.last() else return false
  :decided(_, verdict) = step.event else return last_decided(trace[..trace.size - 1], ending)
  verdict == ending.verdict and step.span == ending.span
}

// The same as `accounts_for`, once some of a policy's statements have run. If they ended in a
// decline, that's the last step, and the journal is yet to be rolled back for it.
spec fn accounts_for_block(trace: [Step], changes: [Change], ending: Ending?, depth: Int) -> Bool {
  if ending is some(found) and found.verdict is :decline {
    trace.last() is some(step)
      and step.event is :decided(_, :decline)
      and step.depth == depth
      and accounts_for(trace[..trace.size - 1], changes)
  } else {
    accounts_for(trace, changes)
  }
}
