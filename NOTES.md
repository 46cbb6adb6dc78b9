# Notes

## Open questions about the spec
- **Does a subpolicy's accept end the evaluation?** The spec has a policy decline after a deeper one
  accepted, so not always. Here accept and reject end the caller too, unless the call has an
  `on accept` or `on reject` handler.
- **Does a reject roll anything back?** The spec only says that a decline does. So a caller that
  carries on after `on reject` sees the subpolicy's changes.
- **What if a preference leaves its range?** It's neither wrapped nor clamped. That route's
  evaluation fails, and its destination gets no winner, since the route might have won.

## Rules that must always hold
1. A subpolicy that declines leaves no mark. I get back the route that I passed in, even if deeper
   subpolicies changed and accepted it, and my later conditions see that route.
2. Only an accepted route wins. No accepted route to that destination has a higher preference, or
   the same preference and a shorter path.
3. The comparison that I'm told decided the outcome really did: it's the one that separates the
   winner from its closest rival.
4. The changes that I'm told were kept give exactly the final route. All the others are shown as
   discarded, with the decline that undid them.
5. If my policies have a type error or a circular call anywhere, even in a branch that never runs,
   I'm told before any route is evaluated.
6. Every source line that's cited is the line that did it.
