# Notes

## Rules that must always hold
1. A subpolicy that declines leaves no mark. I get back the route that I passed in, even if deeper
   subpolicies changed and accepted it, and my later conditions see that route.
2. Only an accepted route wins. No accepted route to that destination has a higher preference, or
   the same preference and a shorter path. Nor does one from the same neighbor have the same
   preference, the same path length and a lower med.
3. The comparison that I'm told decided the outcome really did: it's the one that separates the
   winner from its closest rival, which is one that stayed in the running longest.
4. The changes that I'm told were kept give exactly the final route. All the others are shown as
   discarded, with the decline that undid them.
5. If my policies have a type error, a circular call or any other mistake, I'm told before any route
   is evaluated, even if it's in a branch that never runs, or on just one side of a comparison.
6. Every source line that's cited is the line that did it.
7. In a comparison, a destination is unchanged exactly when no route to it fails, both sides accept
   the same routes, and any winner is the same and ends the same. Each is counted once.
8. All that I'm told about a side is what `run` finds with that side's files alone.
9. `compare` exits with 0 only if it compared at least one route, and ignored no routes file that I
   named.
10. A route's time and output don't grow with comments, or with the size of a set that I test or strip
    after adding or removing a few members.

## Other rules

### Files
- Files are UTF-8, and may have a byte-order mark. Lines end with LF or CR LF, though the last needs
  neither. A lone CR at either end of a line is just a space. Within a line, that or any other line
  break is a mistake, even in a comment.
- A file may be a pipe, but a socket needn't be read.
- In a comparison, a side's files are the plain ones and then its own. The plain ones and the routes
  are read only once.

### Mistakes
- Only the first syntax error in each policy file is reported, and types are checked once there are
  none. All the other mistakes in the policies are reported together, before the routes are read. A
  comparison puts them under headings that say which side has them, and one that both sides have is
  reported and counted once.
- A side that lacks the outermost policy is named, but only once neither side has a mistake. Both
  come before the error that there are no routes to compare.
- Whether a policy can reach its end without a verdict goes by its shape: any condition may be true or
  false, and any call may decline. Statements after a verdict are allowed, and are checked.
- In a set of mixed types, the members that are blamed are those that don't suit the place where it's
  used. If none suits it, the set's type is that of its first member other than `{}`.
- A policy may have the same name as a constant or a parameter.
- After a route's preference, a stray word's message lists `med` too, unless one has been given.

### Evaluating
- A subpolicy's arguments are worked out at the call, and don't follow later changes to the route.
- A preference that leaves its range is neither wrapped nor clamped. It fails the route at once, even
  in a subpolicy that would then decline.
- Numbers have 64 bits. An overflow in a constant part of an expression is a mistake in the policy,
  wherever it is. Any other fails just the route that reaches it.
- Blocks and expressions nest up to 200 levels, where each term of a sum is a level. A route's
  evaluation fails if its calls and blocks together go more than 1,000 deep. Both protect the stack.
- Comparing a full table of 900,000 routes costs about two brief runs at most.

### Deciding and explaining
- An empty path's neighbor is none of the ASes, not even AS0.
- A route that drops out by med is said to lose by med, whatever its name and the winner's neighbor.
  The lower med that's quoted is the lowest among its own neighbor's accepted routes that are level
  with it. The route that has it isn't named.
- Unless the name decides, the runner-up is the route that would win without the winner.
- A change counts as kept unless a decline undid it, even if a later change overwrites it or the route
  is rejected. If the evaluation fails, such a change is shown as unsettled.
- Destinations are explained in the order that they first appear, and so are their routes.
- Quoted source is cut off after about 100 bytes.
