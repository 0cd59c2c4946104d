# Notes

## Open questions
- **How is "would change most" measured?** Here it's the largest factor by which one state's share
  of the message would grow or shrink. A difference would miss a move from 1e-30 to 1e-20, which
  strong evidence further on can turn into the whole answer. A message that hasn't been sent yet has
  no value to compare with, so it counts as an infinite change.
- **Does a contradiction spoil nodes that aren't connected to it?** Here it doesn't. Each connected
  piece is answered by itself, although enumerating the whole graph would give a total of zero.
- **What do two edges between the same nodes mean?** They could be two tendencies, or one that was
  listed from both ends. The second edge is refused, so that nothing is silently counted twice.

## Rules that must always hold
1. On a graph without loops, a finished run gives me what full enumeration would, up to rounding,
   however large or small my weights are and whatever evidence I gave before.
2. I'm never told that an answer is exact if the graph has a loop or the run isn't finished, nor
   that it converged while a message would still change by more than my tolerance.
3. A state that I gave zero weight has exactly zero probability.
4. A node with no possible state is reported as a contradiction, and never given probabilities.
   I'm never told of a contradiction that isn't real, or that came from evidence I've withdrawn.
5. The message that's updated next is always one that would change most, and a change of evidence
   keeps the work that it doesn't affect.
6. The pushes that I'm shown, with the node's own evidence, account for its whole answer.
7. Input that's refused changes nothing.
