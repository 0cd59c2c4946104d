# Notes

## Rules that must always hold
1. A solution, or a finished run on a graph without loops, gives me what full enumeration would, up
   to rounding, however large or small my weights are and whatever evidence I gave before. A
   solution never guesses, and never misses a contradiction in a piece that it has solved.
2. I'm never told that a run's answer is exact if the graph has a loop or the run isn't finished,
   nor that it converged while a message would still change by more than my tolerance. A share
   that's held at the floor (see below) doesn't count as changing.
3. A state that I gave zero weight has exactly zero probability.
4. A node that its evidence and messages leave with no possible state is reported as a
   contradiction, and never given probabilities. I'm never told of a contradiction that isn't real,
   or that came from evidence I've withdrawn or a table I've replaced.
5. Evidence or a table that I've taken back leaves no lean in a converged answer, beyond what the
   default tolerance leaves, whatever tables I replace before or after.
6. Within a piece, once its branches are swept, the next message is always one that would change
   most. After I change evidence or a table, the work resumes from the messages that have been
   passed, except where README.md has the piece start afresh or rule 4 needs zeros withdrawn. Other
   pieces keep all of their messages.
7. A piece that never settles can't keep another piece from settling.
8. The pushes that I'm shown, with the node's own evidence, account for its whole answer.
9. Input that's refused changes nothing, and solving changes nothing in the network. Replacing a
   table changes no evidence and no other table.
10. A solution depends only on the graph, the limit, and the tables and evidence when I solved. It's
    the one that a new network built with those would give, and nothing that I do later changes it.
11. A piece without loops is always solved. Whether another is too large never depends on weights,
    evidence or other pieces.

## Other rules
Input:
- An edge from a node to itself is refused, as is a node with no states, or a repeated name. So is a
  second edge between the same two nodes, in either direction.
- Giving a node or an edge the very weights that it already has changes nothing, not even the
  accuracy. The same ratios at another scale count as a change.

The order of a run:
- Unsent messages on branches go first, in from the leaves and then out again, and count as an
  infinite change. So a first run that's cut short may not have reached the inspected nodes.
- Any other unsent message is compared with even shares, and a converged run may leave it unsent.
- A message that would gain a zero has an infinite change. Ties follow the sweep's order, and then
  the order that the other edges were added in. Splitting a run into shorter ones doesn't change the
  order.
- With loops, the pieces that have a change above the tolerance get one update each, in the order of
  their first-added nodes. Sweeping a branch uses up no turn. Only `restart()` gives the turn back
  to the first piece, even if a piece forgets its messages.

Taking back:
- In a piece that resumes, weights that allow something again withdraw their node's or their edge's
  messages with zeros, and those with zeros that were worked out from them, and so on. They count as
  unsent. A lean about the size of the default tolerance can be left there, and shows in `toward`.
- A run at a tolerance above the default starts a leaning piece afresh even if `max_updates` is 0.
  After a run that was cut short, it may do so in a piece that had settled, if another leaning one
  hadn't or a branch was still unswept.
- Pulls that add up to within 10^-12 of 0.99 count as 0.99, so that rounding can't make a strong
  piece weak.

Answers:
- Once a run finishes, a contradiction has spread to every node of its piece. Without loops,
  following the pushes that rule out every state leads back to its source. Around a loop, they all
  come to rule out every state.
- On a graph with loops, a message's share that would fall below 2^-(2^32) stays at that floor. A
  graph without loops has no such floor, and nor has a solution.
- Shares within one part in 10^12 count as tied in a push's `toward`. In a solution, a node's
  probabilities that are so close are made equal, so states are also exactly tied where only a
  mirror image of the graph treats them alike.
- In a solution, pushes are equally strong if their strengths are within 10^-12, or above 1, within
  one part in 10^12. They're shown with the same strength, in the order of their earliest edges.
- Lists of nodes, and a scenario's `states`, are in the order that the nodes were added. A joint
  push's `neighbors` are in the order of their edges to the node.

A piece's cost:
- A piece is split into blocks at each node that would cut it in two, and costs what they all do. A
  block's nodes are removed one at a time, and each leaves a result that ties together the nodes
  that it was tied to. Removing one costs the number of combinations of its states and theirs, times
  the number of earlier results that it takes in, if that's more than one. So a triangle of
  two-state nodes costs 8 + 4 + 2. A node with one state is tied to nothing.
- Each block uses the cheaper of two orders of removal: a sweep across it, and the node that makes
  the fewest new ties first. A higher limit never changes a solved piece's answers.
