# Notes

## Open questions about the spec
None.

## Rules that must always hold
1. A subpolicy that declines leaves no mark. I get back the route that I passed in, even if deeper
   subpolicies changed and accepted it, and my later conditions see that route.
2. Only an accepted route wins. No accepted route to that destination has a higher preference, or
   the same preference and a shorter path.
3. The comparison that I'm told decided the outcome really did: it's the one that separates the
   winner from its closest rival, which is one that stayed in the running longest.
4. The changes that I'm told were kept give exactly the final route. All the others are shown as
   discarded, with the decline that undid them.
5. If my policies have a type error or a circular call anywhere, even in a branch that never runs,
   I'm told before any route is evaluated.
6. Every source line that's cited is the line that did it.
7. In a comparison, a destination is unchanged exactly when no route to it fails, both sides accept
   the same routes, and any winner is the same and ends the same. Each is counted once.
8. All that I'm told about a side is what `run` finds with that side's files alone.
9. If either side has a mistake anywhere, no route is evaluated.
10. A route never wins while an accepted route from the same neighbor has the same preference, the
    same path length and a lower med.
11. If a routes file gives no med, its routes are decided and explained exactly as they would be if
    there were no such thing.
12. `compare` exits with 0 only if it compared at least one route, and ignored no routes file that I
    named.
13. A route's time and output don't grow with comments, or with the size of a set that I test or strip
    after adding or removing a few members.

## Other rules
- A route that drops out by med is said to lose by med, whatever its name and the winner's neighbor.
  The lower med that's quoted is the lowest among its own neighbor's accepted routes that are level
  with it. The route that has it isn't named.
- If the name decides, the runner-up is the next by name of those that didn't drop out by med, and
  needn't be the route that would take over. Otherwise it's the one that would win without the winner.
- An empty path's neighbor is none of the ASes, not even AS0.
- A reject rolls nothing back, so a caller that carries on after `on reject` sees the subpolicy's
  changes.
- A preference that leaves its range is neither wrapped nor clamped. It fails the route at once, even
  in a subpolicy that would then decline.
- A change counts as kept unless a decline undid it, even if a later change overwrites it or the route
  is rejected. If the evaluation fails, such a change is shown as unsettled.
- A discarded change names the first decline that undid it.
- A subpolicy's arguments are worked out at the call, and don't follow later changes to the route.
- Whether a policy can reach its end without a verdict goes by its shape: any condition may be true or
  false, and any call may decline. Statements after a verdict are allowed, and are checked.
- Only the first syntax error in each policy file is reported, and types are checked once there are
  none. All the other mistakes in the policies are reported together, before the routes are read.
- In a set of mixed types, the members that are blamed are those that don't suit the place where it's
  used. If none suits it, the set's type is that of its first member other than `{}`.
- A parameter can't have a constant's name. Policies have names of their own.
- Numbers have 64 bits. An overflow in a constant part of an expression is a mistake in the policy,
  wherever it is. Any other fails just the route that reaches it.
- Blocks and expressions nest up to 200 levels, where each term of a sum is a level. A route's
  evaluation fails if its calls and blocks together go more than 1,000 deep. Both protect the stack.
- Destinations are explained in the order that they first appear, and so are their routes.
- Quoted source is cut off after about 100 bytes.
- Files are UTF-8, and may have a byte-order mark. Lines end with LF or CR LF, though the last needs
  neither. A lone CR at either end of a line is just a space. Within a line, that or any other line
  break is a mistake, even in a comment.
- A file may be a pipe, but a socket needn't be read.
- After a route's preference, a stray word's message lists `med` too, unless one has been given.
- In a comparison, a side's files are the plain ones and then its own. The plain ones and the routes
  are read only once.
- Both sides' mistakes are reported together, under headings that say which side has them. One that
  both have is reported and counted once.
- A side that lacks the outermost policy is named, but only once neither side has a mistake. Both
  come before the error that there are no routes to compare.
- Comparing a full table of 900,000 routes costs about two brief runs at most.
