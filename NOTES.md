# Notes

## Open questions about the spec
- **Does a subpolicy's accept end the evaluation?** The spec has a policy decline after a deeper one
  accepted, so not always. Here accept and reject end the caller too, unless the call has an
  `on accept` or `on reject` handler.
- **Does a reject roll anything back?** The spec only says that a decline does. So a caller that
  carries on after `on reject` sees the subpolicy's changes.
- **What if a preference leaves its range?** It's neither wrapped nor clamped. That route's
  evaluation fails, and its destination gets no winner, since the route might have won. That's so even
  in a subpolicy that would have gone on to decline, and so undone the change. The alternative is to
  check the range only when the outermost policy accepts.
- **Should the work for one route be limited?** It isn't, since any limit could refuse a real policy.
  So 22 policies that each call the next twice take 1.8 GB, and each further one doubles that. Patterns
  that each use the last twice, and a repeated `prepend path`, double in the same way. The alternative
  is to fail a route after some number of steps, and to limit the size of a pattern and of a path.

## Rules that must always hold
1. A subpolicy that declines leaves no mark. I get back the route that I passed in, even if deeper
   subpolicies changed and accepted it, and my later conditions see that route.
2. Only an accepted route wins. No accepted route to that destination has a higher preference, or
   the same preference and a shorter path.
3. The comparison that I'm told decided the outcome really did: it's the one that separates the
   winner from its closest rival.
4. The changes that I'm told were kept give exactly the final route. All the others are shown as
   discarded, with the decline that undid them.
5. If my policies have a type error or a circular call anywhere, even in a branch that never runs,
   I'm told before any route is evaluated.
6. Every source line that's cited is the line that did it.

## Other rules
- A change counts as kept unless a decline undid it, even if a later change overwrites it or the route
  is rejected. If the evaluation fails, such a change is shown as unsettled.
- A discarded change names the first decline that undid it.
- A subpolicy's arguments are worked out at the call, and don't follow later changes to the route.
- Whether a policy can reach its end without a verdict goes by its shape: any condition may be true or
  false, and any call may decline. Statements after a verdict are allowed, and are checked.
- Only the first syntax error in each policy file is reported, and types are checked once there are
  none. All the other mistakes in the policies are reported together, before the routes are read.
- In a set of mixed types, the members that are blamed are those that don't suit the place where it's
  used. If none suits it, the set's type is that of its first member other than `{}`.
- A parameter can't have a constant's name. Policies have names of their own.
- Numbers have 64 bits. An overflow in a constant part of an expression is a mistake in the policy,
  wherever it is. Any other fails just the route that reaches it.
- Blocks and expressions nest up to 200 levels, where each term of a sum is a level. A route's
  evaluation fails if its calls and blocks together go more than 1,000 deep. Both protect the stack.
- Destinations are explained in the order that they first appear, and so are their routes.
- Quoted source is cut off after about 100 bytes.
- Files are UTF-8, and may have a byte-order mark. Lines end with LF or CR LF. Any other line break
  within a line, such as a lone CR, is a mistake, even in a comment.
