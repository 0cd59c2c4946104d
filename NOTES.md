# Notes

## Open questions
- **How is "would change most" measured?** Here it's the largest factor by which one state's share
  of the message would grow or shrink. A difference would miss a move from 1e-30 to 1e-20, which
  strong evidence further on can turn into the whole answer. A message that hasn't been sent yet is
  compared with even shares.
- **Must the largest change go first on a tree's first run too?** Here, unsent messages on branches
  go first, which is an exception to rule 5. A branch is an edge whose cutting would leave a tree on
  either side, so that's every edge of a graph without loops. It settles a tree with one update for
  each message, where the strict order can take quadratic time. The finished answer is the same, but
  a run that's cut short may not have reached the inspected nodes.
- **May a tree resume in a faster order?** Here it sends the largest change, as the spec says. With
  new evidence on all 4,000 leaves of a star, that takes about 650,000 updates. Another sweep would
  give the same answer in 8,000.
- **Should a run with loops resume after evidence is changed or taken back?** Here it does, as the
  spec says, and strong loops keep the old answer. Correct the one observation on a strong grid from
  a to b, and its middle is still 99% a, and converged. Restarting by itself would give b, at the
  cost of a whole run. On weak loops, a lean about the size of the tolerance is left, and shows in
  `toward`.
- **May a loop that never settles hold up the rest of the graph?** Here it does, since its change
  stays the largest. Smaller changes are then never sent, even in another piece, and the run says
  that it hasn't converged. Taking turns would break rule 5.
- **Does a contradiction spoil nodes that aren't connected to it?** Here it doesn't. Each connected
  piece is answered by itself, although enumerating the whole graph would give a total of zero.
- **What do two edges between the same nodes mean?** They could be two tendencies, or one that was
  listed from both ends. The second edge is refused, so that nothing is silently counted twice.
- **How low may loops drive a share?** Loops that force agreement can square it without end. Here it
  stops at 2^-(2^32), which is an exception to rule 2. A much lower floor would break rule 6, since
  such shares' logarithms would be too coarse to add up, and their products wouldn't fit.
- **Must every contradiction be found on a graph with loops?** Here, "left with no possible state"
  in rule 4 means by the node's evidence and messages. Finding the rest would take a search.

## Rules that must always hold
1. On a graph without loops, a finished run gives me what full enumeration would, up to rounding,
   however large or small my weights are and whatever evidence I gave before.
2. I'm never told that an answer is exact if the graph has a loop or the run isn't finished, nor
   that it converged while a message would still change by more than my tolerance.
3. A state that I gave zero weight has exactly zero probability.
4. A node with no possible state is reported as a contradiction, and never given probabilities.
   I'm never told of a contradiction that isn't real, or that came from evidence I've withdrawn.
5. The message that's updated next is always one that would change most, and after a change of
   evidence the work resumes from the messages that have already been passed.
6. The pushes that I'm shown, with the node's own evidence, account for its whole answer.
7. Input that's refused changes nothing.

## Other rules
- One loop anywhere makes every node's answer approximate, even in a piece that has none.
- Unsent messages on branches go first, in from the leaves and then out again, and count as an
  infinite change. Messages that would gain a zero go next. Ties follow that same order, and then
  the order that the other edges were added in. Splitting a run into shorter ones doesn't change the
  order.
- Evidence that makes a state possible again withdraws its node's messages with zeros, and those with
  zeros that were worked out from them, and so on. They count as unsent.
- Giving a node the very weights that it already has changes nothing, not even the accuracy.
- Once a run finishes, a contradiction has spread to every node of its piece. Without loops,
  following the pushes that rule out every state leads back to its source. Around a loop, they all
  come to rule out every state.
- A possible state whose probability is too small for a float is shown as 0, but isn't ruled out.
  So is a push's share, whose size is still in `log_support`.
- On a graph with loops, a message's share that would fall below 2^-(2^32) stays there, and so stops
  counting as a change. A graph without loops has no such floor.
- States that the evidence and the tables treat alike get exactly the same probability.
- Shares within one part in 10^12 count as tied in a push's `toward`.
- An edge from a node to itself is refused, as is a node with no states, or a repeated name.
