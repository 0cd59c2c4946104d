# Notes

## Open questions
None.

## Rules that must always hold
1. On a graph without loops, a finished run gives me what full enumeration would, up to rounding,
   however large or small my weights are and whatever evidence I gave before.
2. I'm never told that a run's answer is exact if the graph has a loop or the run isn't finished,
   nor that it converged while a message would still change by more than my tolerance. A share
   that's held at the floor (see below) doesn't count as changing.
3. A state that I gave zero weight has exactly zero probability.
4. A node that its evidence and messages leave with no possible state is reported as a
   contradiction, and never given probabilities. I'm never told of a contradiction that isn't real,
   or that came from evidence I've withdrawn or a table I've replaced.
5. Within a piece, once its branches are swept, the next message is always one that would change
   most. After a change of evidence, the work resumes from the messages that have already been
   passed, unless I took something back in a strong piece, or rule 8 needs a fresh start at a loose
   tolerance. README.md says what those are. After I replace a table it resumes too, wherever rules
   4 and 8 allow, and other pieces keep all of their messages.
6. The pushes that I'm shown, with the node's own evidence, account for its whole answer.
7. Input that's refused changes nothing.
8. Evidence or a table that I've taken back leaves no lean in a converged answer, beyond what the
   default tolerance leaves, whatever tables I replace before or after.
9. A piece that never settles can't keep another piece from settling.
10. Whatever a solution tells me matches full enumeration, up to rounding, loops and all. It never
    guesses, and never misses a contradiction in a piece that it has solved.
11. A solution depends only on the graph, the limit, and the tables and evidence when I solved,
    never on earlier runs or on earlier or later tables or evidence. After I replace a table, it's
    the one that I'd get from a network built with the new table.
12. Solving changes nothing in the network.
13. A piece without loops is always solved. Whether another is too large never depends on weights,
    evidence or other pieces.
14. Replacing a table changes no evidence, no other table, and no solution that I already have.

## Other rules
- One loop anywhere makes all of a run's answers approximate, even in a piece that has none.
- A message's change is the largest factor by which one state's share of it would grow or shrink. A
  message that hasn't been sent yet is compared with even shares.
- Unsent messages on branches go first, in from the leaves and then out again, and count as an
  infinite change. So a first run that's cut short may not have reached the inspected nodes.
- A message that would gain a zero has an infinite change too. Ties follow the sweep's order, and
  then the order that the other edges were added in. Splitting a run into shorter ones doesn't
  change the order.
- A graph without loops takes no turns, and sends the largest change in any of its pieces.
- Only `restart()` gives the turn back to the first piece. Sweeping a branch uses up no turn, and
  new evidence or a new table doesn't move it, even if that makes a piece forget its messages.
- A tree resumes by the largest change too, even where another sweep would take fewer updates.
- A converged run may leave a message unsent, if it isn't on a branch and its change is within the
  tolerance.
- In a piece that isn't strong, evidence that makes a state possible again withdraws its node's
  messages with zeros, and those with zeros that were worked out from them, and so on. They count as
  unsent. A lean about the size of the default tolerance can be left there, and shows in `toward`.
- A table that allows a pair of states that the old one forbade withdraws its edge's messages with
  zeros in the same way.
- Whether a piece is strong goes by the tables that it has now. So taking back the table that made a
  piece strong lets it resume.
- A run at a tolerance above the default starts a leaning piece afresh even if `max_updates` is 0.
  After a run that was cut short, it may do so in a piece that had settled, if another leaning one
  hadn't or a branch was still unswept.
- Pulls that add up to within 10^-12 of 0.99 count as 0.99, so that rounding can't make a strong
  piece weak.
- Giving a node or an edge the very weights that it already has changes nothing, not even the
  accuracy. The same ratios at another scale count as a change.
- Each connected piece is answered by itself, so a contradiction doesn't spoil the others.
- Once a run finishes, a contradiction has spread to every node of its piece. Without loops,
  following the pushes that rule out every state leads back to its source. Around a loop, they all
  come to rule out every state.
- A possible state whose probability is too small for a float is shown as 0, but isn't ruled out.
  So is a push's share, whose size is still in `log_support`.
- On a graph with loops, a message's share that would fall below 2^-(2^32) stays there, and so stops
  counting as a change. A graph without loops has no such floor, and nor has a solution.
- States that the evidence and the tables treat alike get exactly the same probability.
- Shares within one part in 10^12 count as tied in a push's `toward`.
- In a solution, a node's probabilities that are within one part in 10^12 are made equal. So states
  are also exactly tied where only a mirror image of the graph treats them alike.
- In a solution, pushes are equally strong if their strengths are within 10^-12, or above 1, within
  one part in 10^12. They're shown with the same strength.
- A piece whose cost is just the limit is solved. A higher limit never changes a solved piece's
  answers, but adding its nodes or edges in another order can change its cost.
- A piece that's too large is never listed as a contradiction, even if it plainly is one.
- An edge from a node to itself is refused, as is a node with no states, or a repeated name. So is a
  second edge between the same two nodes, in either direction.
- A new table for two nodes with no edge between them is refused as `unknown_edge`, whatever its
  rows. So is one for a node with itself.
