# beliefs
A Stet package that estimates each node's likely state from local evidence and pairwise tendencies,
by belief propagation. A run is exact on graphs without loops. Elsewhere its answers are marked
approximate, and it says whether they converged. A network that's narrow enough can be
[solved](#solving) exactly instead, loops and all.

Add it to a project with `stet add PATH/TO/THIS/FOLDER local/beliefs`.

```stet
import local/beliefs { Model, Network }

fn main() {
  var model = Model.new()
  for pipe in ["mill", "bridge", "market"] { model.add_node(pipe, ["sound", "rusty"]) }

  // A table has a row for each state of the first node, and a column for each of the second.
  model.connect("mill", "bridge", [[4.0, 1.0], [1.0, 4.0]])  // These tend to be alike,
  model.connect("bridge", "market", [[1.0, 3.0], [3.0, 1.0]])  // and these opposite.

  var network = Network.new(model)
  network.observe("mill", "rusty")
  _ = network.run()
  show(network, "bridge")

  network.set_evidence("market", [1.0, 9.0])  // It's probably rusty.
  _ = network.run()  // This resumes from the messages that have already been passed.
  show(network, "bridge")
}

fn show(network: Network, node: Str) {
  belief = network.belief(node)  // This fails if the node has no possible state.
  Console.print("{belief.probabilities.map(p => p.round_to(3))} ({belief.accuracy})")
  for push in network.explain(node).pushes {
    if not push.toward.is_empty() { Console.print("  {push.neighbor} says {push.toward.join(" or ")}") }
  }
}
```
```text
[0.2, 0.8] (exact)
  mill says rusty
[0.368, 0.632] (exact)
  mill says rusty
  market says sound
```
demo/main.stet is a longer example, with a loop.

## Calls
| Call | What it does |
|-|-|
| `model.add_node(name, states)` | Adds a node. Nodes may have different numbers of states. |
| `model.connect(first, second, rows)` | Adds an edge and its compatibility table. A zero forbids that pair of states. |
| `Network.new(model)` | Fixes the graph. Every node starts with no evidence. |
| `set_evidence(node, weights)` | Replaces a node's evidence. A zero rules a state out. |
| `observe(node, state)`, `clear_evidence(node)` | Replace it with certainty, or with equal weights. |
| `set_table(first, second, rows)` | Replaces the table of the edge between two nodes, with a row for each state of `first` (see Replacing a table). |
| `run(tolerance:, max_updates:)` | Passes messages, always the one that would change most in its piece, after a first sweep of the branches (see Speed). Its `Report` has the `accuracy`, the number of `updates`, the `largest_change` that's left, and the nodes that are `contradictions`. |
| `belief(node)` | Returns the node's `states`, `probabilities` and `accuracy`, with `probability(state)` and `likeliest()`. It fails with `Contradiction` if no state is possible. |
| `explain(node)` | Returns the node's own `evidence` and `log_evidence`, and its neighbors' `pushes`, strongest first. Each has its `support` and `log_support` for every state, the states that it pushes `toward` or has `ruled_out`, and its `strength`. It works on a contradiction too. |
| `restart()` | Forgets the messages and keeps the evidence. The first piece has the next turn. |
| `solve(max_cost:)` | Returns a `Solution`, with exact answers for the evidence and the tables as they stand (see Solving). |

A node's belief is its `evidence` times every push's `support`, scaled to add up to 1. But a strong
push can have a share that's too small for a float, which shows as 0. So to work a belief out, add
every push's `log_support` to the explanation's `log_evidence`. Those are the same shares as natural
logarithms, and are -infinity only for a true zero.

A weight can be any finite number from 0 up, and only ratios matter. Bad input fails with a
`Problem` that says what's wrong.

## When to solve and when to run
**Solve if the graph has loops.** There even a run that converges can be far off, and can name the
wrong likeliest state. Solve too if you want the likeliest scenario, or to be sure that there's no
contradiction.

**Run for the pieces that are too large to solve,** such as wide grids, and treat those answers as
estimates. Run too if the graph has no loops and its evidence keeps changing. A run is exact there,
and resumes where each solve starts afresh.

## Solving
```stet
import local/beliefs { Model, Network }

fn main() {
  var model = Model.new()
  for pipe in ["mill", "bridge", "market"] { model.add_node(pipe, ["sound", "rusty"]) }
  for (first, second) in [("mill", "bridge"), ("bridge", "market"), ("market", "mill")] {
    model.connect(first, second, [[3.0, 1.0], [1.0, 3.0]])
  }

  var network = Network.new(model)
  network.observe("mill", "rusty")
  solution = network.solve()
  belief = solution.belief("bridge")  // This fails if its piece is too large, or a contradiction.
  Console.print("{belief.probabilities.map(p => p.round_to(3))} ({belief.accuracy})")
  for push in solution.explain("bridge").pushes {
    Console.print("  {push.neighbors.join(" and ")}: {push.toward.join(" or ")}")
  }

  scenario = solution.scenario("bridge")
  Console.print("{scenario.states.map(each => each.state).join(", ")}: {scenario.probability}")
}
```
```text
[0.167, 0.833] (exact)
  mill and market: rusty
rusty, rusty, rusty: 0.75
```
Solving needs no run, and changes nothing in the network. Each connected piece is answered by
itself, and the solution keeps its answers whatever happens to the network later.

| Call on a `Solution` | What it returns |
|-|-|
| `belief(node)` | The probabilities that full enumeration would give, up to rounding, marked `:exact`. |
| `explain(node)` | An explanation like a run's, except that neighbors that would still be connected without the node give one joint push. Its `neighbors` are in the order of their edges to the node, and `neighbor` is only the first. Equally strong pushes go by their earliest edge. |
| `scenario(node)` | The likeliest combination of `states` for the node's whole piece, each with its `node` and `state`, in the order that the nodes were added. It has its `probability` within the piece, and a `log_probability` that survives when that's too small for a float. In a tie, it's any one. |
| `contradictions()` | Every node of each solved piece that has no possible combination, in the order that they were added. For those, `belief` and `scenario` fail with `Contradiction`. |
| `too_large()` | Every node of each piece that costs more than `max_cost`, in that order too. For those, `belief`, `explain` and `scenario` fail with `TooLarge`. |

### A piece's cost
`max_cost` limits each piece, and is 10,000,000 by default. A piece without loops is always solved.

A piece is split into blocks, at each node that would cut it in two. A block's nodes are then
removed one at a time, and each leaves a result that ties together the nodes that it was tied to.
Removing a node **costs the number of combinations of its states and those of the nodes that it's
still tied to,** times the number of earlier results that it takes in, if that's more than one. A
piece's cost is the total over its blocks. So a triangle of two-state nodes costs 8 + 4 + 2 = 14. A
node with one state is tied to nothing, and takes no longer for being beside a costly block.

Two orders of removal are tried for each block, a sweep across it and the node that makes the fewest
new ties first, and the cheaper is used. That needn't be the cheapest that there is. The cost
depends only on the piece's state counts and edges, and on the order that they were added in.

The cost grows exponentially with a piece's width, and only in proportion to its length. With two
states, the largest square grid that fits the default is about 15 by 15. Each million of cost takes
up to about 0.3 s and 40 MB, so choose a higher limit to suit your memory.

## How far to trust a run
| `accuracy` | Meaning |
|-|-|
| `:exact` | The graph has no loops and the run finished. The answer is full enumeration's, up to rounding. |
| `:approximate(:converged)` | The graph has a loop, and no state's share of any message would change by more than a factor of e^`tolerance`. The default is 1e-9, or one part in a billion. |
| `:approximate(:not_converged)` | The run stopped at `max_updates`, or evidence or a table has changed since. Run again to carry on. |

A graph without loops ignores `tolerance`, and by default runs to the end. With loops, the default
`max_updates` is 400 for each edge, and at least 100,000. There, once the branches are swept, the
connected pieces that have a change above the tolerance take turns, one update each, in the order of
their first-added nodes. The turn carries over between runs. The limit, the accuracy and the largest
change are those of the whole network, so a piece that has settled is still marked as not converged
if another hasn't.

Loops also bring the method's usual limits, none of which applies to a solution:
- Converged doesn't mean right. Strong loops count evidence twice, and make answers overconfident.
  Many mild loops through one node make a run overconfident too.
- The tolerance bounds each message, and many small changes can add up in a belief.
- A strong piece can keep an earlier lean after a change that takes nothing back (see below).
- A loop that never settles can take all of its piece's updates, so that smaller changes in that
  piece are never sent.
- Pieces share one limit on updates, so beside many that never settle, another can need many runs.
- A contradiction that's reported is real, but one can be missed, as in three two-state nodes that
  must all differ and have no evidence.

## Changing evidence
A run resumes from the messages that have already been passed. But strong loops can keep up a lean
by themselves, so taking back evidence anywhere in a strong piece makes that piece forget its
messages at once, as a restart would. Other pieces keep theirs.
- Evidence is **taken back** when new weights make a state possible that the node's old ones ruled
  out, or when unequal weights are replaced by equal, positive ones. Any call can do it.
- An edge's **pull** is (largest − smallest) / (largest + smallest) of its table's weights, or 1 if
  the table has a zero. So 4 to 1 pulls 0.6.
- A connected piece is **strong** if, at some node, the pulls of its edges that aren't branches (see
  Speed), leaving out one that is smallest, add up to 0.99 or more. One without loops never is.

A piece that isn't strong resumes, and a run at the default tolerance wears the old lean away. A
looser one wouldn't. So **a run at a tolerance above the default starts a piece afresh** if
something was taken back there, and it hasn't settled to within the default since.

The package can't tell a corrected reading from a newer one. So a strong piece can still keep an
earlier lean after other changes, such as from [9, 1] to [1, 9]. To get rid of that, clear the
node's evidence before replacing it, or call `restart()`. If the node's weights were equal anyway,
clearing them takes nothing back, so restart.

## Replacing a table
`network.set_table("bridge", "mill", [[2.0, 1.0], [1.0, 2.0]])` corrects one edge. The rows are for
the node that's named first, whichever way round the edge was added, and the edge keeps its place in
the order. Two nodes with no edge between them fail with `unknown_edge`, as does a node with itself.
Nodes and edges can't be added to a network or removed from it.

Later runs and solutions use the new table. The next run resumes from the messages that have been
passed, so a small correction is cheap. A table is **taken back** in the same two cases as evidence:
the new one allows a pair of states that the old one forbade, or unequal weights are replaced by
equal, positive ones. Other pieces keep all of their messages, and the edge's own piece loses some
in just these cases:
- If the table is taken back, and the piece is strong with the new one, it forgets them all.
- So it does if the new table makes it strong, and it still has its messages from when evidence or a
  table was taken back there. Its loops would otherwise magnify what's left of that.
- Otherwise, if the new table allows a pair that the old one forbade, the messages whose zeros may
  have come from the old one are withdrawn.

After any other correction, **a strong piece can keep a lean that the old table gave it.** To get
rid of that, replace the table with ones first, or call `restart()`.

## Speed
bench/main.stet measured these on one core, with two states and some evidence on every node.

| Graph | First run | After 10 observations |
|-|-|-|
| A chain of 1,000,000 nodes | 1 s | under 1 ms |
| A random tree of 1,000,000 nodes | 7 s | 4 s |
| A star of 100,000 nodes | 0.07 s | 0.3 s |
| A grid of 250,000 nodes | 36 s | 0.03 s |

A branch is an edge whose cutting would leave a tree on either side. A first run begins by sending
each message on a branch once, which is all that a graph without loops needs. After that, an update
usually takes time in proportion to the number of neighbors that its receiver has. So these shapes
are slow:
- **Resuming around a hub** can be slow when only 1% of its leaves have changed. That takes 9 s in a
  star of 100,000 nodes, and 10% takes over a minute. Call `restart()` before such a run.
- **A node with hundreds of edges that are on loops, or lead to them,** can make any run slow, and a
  restart doesn't help. With 500 mild triangles and one that never settles, a run takes 23 s.

A loop that's slow to settle, or never does, isn't held up for long by the branches that hang from
one of its nodes. With 4,000 leaves on a triangle that never settles, a run's 1.6 million updates
take 1 s, or up to 3 s if the leaves all differ and keep needing updates too. After a few hundred
updates with no new evidence or table, such a node keeps a bound on how much each message to a
branch could change, and works one out only when no other change is larger.

Replacing every table of a chain or a star of 100,000 nodes takes 0.1 s, and a restart and a run
take as long again. Restart before running such a star if its leaves have evidence or its tables
favor a state, since resuming then takes 2 s for just 4,000 nodes. In the grid above, the run after
replacing one table took about 1 ms.

test/large.stet measured solving, and then reading every belief and explanation, with two states.

| Graph | Added in order | Shuffled |
|-|-|-|
| A 12 by 12 grid | 0.03 s | 0.04 s |
| A 6 by 1,000 grid | 0.1 s | 0.1 s |
| A ring of 100,000 nodes | 0.6 s | 1 s |
| 30,000 triangles that share a node | 0.3 s | 0.5 s |
| A chain or a star of 100,000 nodes | 0.5 s | 1 s |
| A 500 by 500 grid, found to be too large | 1 s | 1.2 s |

Besides its cost, solving takes about 2 KB for each node while it works, so a tree of 1,000,000
nodes takes 8 s and 2 GB. A tangled piece is soon found to be too large. That takes 0.6 s for
150,000 nodes that are each joined to five out of 3,000 others, and the whole program then needs 0.7
GB.

## What's proved
Each of these is about calls that return. Three gaps apply throughout, and are only tested:
- **The numbers.** No probability is proved right, apart from the zeros below. That includes those
  that are marked exact.
- **The graph's shape:** finding its pieces, loops and branches, and which pieces are strong.
- **How much a message would change.** The rules below go by the change that's recorded for it. At a
  node with many branches, that can be a bound (see Speed).

These are proved of the calls that you make:
- **Input.** `add_node`, `connect`, `set_evidence`, `observe`, `clear_evidence` and `run` refuse
  exactly the input that's bad, and a refusal leaves the model or the network as it was. A node
  keeps the states and the evidence that it's given, and an edge its two ends. That `connect` stores
  its table, making a network from the model, and keeping a weight's value beyond whether it's zero,
  are only tested.
- **Replacing a table.** `set_table` succeeds exactly when both nodes are known, an edge is found
  between them, and the rows have their shape and good weights. Their edge then has those rows, the
  right way round. No evidence changes, nor any table between other nodes, nor any edge's ends or
  place, and a refusal changes nothing at all. That an edge is always found if it's there is only
  tested.
- **Zero evidence.** A state that a node's evidence gives zero weight has a probability of exactly
  0, in a run and in a solution. Running, restarting and giving evidence to another node all leave
  that evidence as it is.
- **Contradictions.** A network's `belief` fails with one, and a run's report lists one, exactly
  when each of the node's states has a zero in its evidence or in a neighbor's message. That the
  contradiction is real, and goes away with the evidence or the table that caused it, is only
  tested.
- **Accuracy.** No run's answer is marked exact if a loop was found. It's marked exact only if every
  message has been sent and none would change. It's marked converged only if every message on a
  branch has been sent, and no message would change by more than the tolerance. New evidence, a new
  table or a restart takes either mark away.
- **Limits.** A run's `updates` is the number of messages that it sent. It never goes past a
  `max_updates` that it's given, and stops unfinished only at its limit. If no loop was found and no
  limit is given, it ends exact. With loops, the default limit is 400 for each edge, or 100,000 if
  that's more. That a run ends at all, and the default tolerance, are only tested.
- **Order.** Unsent messages on branches go first. After that, each message that's sent has the
  largest change in its piece (without loops, in the graph). The order of ties is only tested.
- **Solutions.** Solving changes nothing in the network, and a solution keeps the evidence that the
  network had. `too_large()` and `contradictions()` list, in order, just the nodes for which
  `belief` and `scenario` fail that way. `explain` fails for just those that are too large, and all
  three fail for an unknown node. Which pieces are too large or contradictions, and that a solution
  uses the latest tables, are only tested.

These are proved of single steps inside the package. That your calls take just those steps, with the
right inputs, is only tested.
- **No state is ruled out by underflow.** Adding, multiplying or dividing positive weights never
  gives zero. A message gives a state zero exactly when the table forbids it with every state that's
  open to the sender, going by its evidence and its other neighbors. A node that keeps bounds works
  out which states those are in another way, which is only tested. A probability that's too small
  for a float is still shown as 0, so a 0 there doesn't mean impossible.
- **Ruling out.** A push's `ruled_out` lists exactly the states that have a true zero in its
  message, however small the other shares are.
- **Turns.** A turn goes to the next piece that has a change above the tolerance, and every other
  piece that has one gets nearer to its own. A restart gives the turn to the first piece, and
  neither new evidence nor a new table moves it. That a run takes one turn for each update, and
  carries on from the last run's, is only tested.
- **Forgetting.** Taking back evidence or a table in a strong piece makes all of that piece's
  messages count as unsent, and no other piece's. Evidence that takes nothing back makes none count
  as unsent. A piece that isn't strong, and has sent messages, makes a note when either is taken
  back there. A table that makes it strong while it has that note has it forget too. Any other table
  that allows no new pair of states leaves every message as it was. Telling which changes take
  something back or allow a new pair, that the note lasts, and that forgetting leaves no lean, are
  only tested.
- **Loose runs.** With loops, a piece that makes that note is also listed as unworn. Starting the
  listed pieces afresh makes just their messages count as unsent. The step that ends a run takes a
  piece off the list only if no change there is above the default tolerance. No answer is marked
  converged while a piece is listed.
- **Cost.** The plan that's chosen for solving a piece with loops costs no more than the limit.
  Counting that cost is only tested, and nothing is proved about time or memory.

## What's only tested
- A solution's beliefs, contradictions, pushes and scenarios match full enumeration, on drawn graphs
  of up to eight nodes in a piece, with loops, zeros, and weights from 1e-322 to 1e307. Its pushes
  are grouped and ordered as they should be, and add up to its beliefs.
- A solution is the very same after runs and changes of evidence or tables as on a new network. A
  piece's cost doesn't change with its weights, and neither that nor its beliefs change with other
  pieces.
- Pieces without loops are solved with a limit of 0. The sizes under Speed are solved in order and
  shuffled, and a sweep of a grid stays narrow in drawn orders. Blocks are found on every connected
  graph of five nodes.
- A block that's turned down at once, as too tangled, has no order within the limit, against every
  order of drawn blocks of up to eight nodes. Drawn webs of thousands of hubs are turned down
  quickly.
- Thousands of one-state nodes around a costly block are solved quickly, and count just as the same
  weights would as evidence.
- Runs on graphs without loops match full enumeration, piece by piece. They're drawn with up to four
  pieces and six states, with zeros, with weights from 1e-322 to 1e307, and with evidence and
  tables that change after runs that finished or were cut short. So do their pushes, with `toward`
  and `strength`, as the evidence changes.
- Each update after the branches' sweep is the largest of the piece whose turn it is, and a
  converged run has no change left above its tolerance, against working out every message again in
  logarithms, on all those kinds of weight.
- A bound is never less than the change that it stands for. Around drawn hubs on loops that drift or
  circle, updates keep that order, and runs stay quick.
- Pieces end just where they would have if the loops beside them that never settle were at rest.
  Turns stay quick among 33,000 pieces.
- After evidence or a table is taken back, its piece converges on a new network's answer, with weak
  or strong loops, even if new tables turn one kind into the other. Where nothing else favors a
  state, it ends within 0.000001 of even, at tolerances from 1e-12 to 1,000.
- New evidence keeps every message, apart from the zeros that may have depended on the old, and
  those of a strong piece that forgets. Giving it takes linear time in all, around a hub of 100,000
  nodes and in strong pieces of that size.
- A new table withdraws just the zeros that may have depended on the old, unless its piece forgets.
  Replacing every table takes linear time in all, in a chain or a star of 100,000 nodes.
- With or without loops, a state that's ruled out is really impossible, and contradictions go away
  with the evidence or the table that caused them.
- The logarithms of a node's pushes and evidence add up to its belief, on all those kinds of weight.
  The error is their own rounding, so about five digits are left where loops have driven shares as
  low as they go.
- States that the model treats alike are exactly tied, in a run and in a solution, so loops have no
  rounding to magnify there.
- Pieces, loops and branches are found, on every graph of five nodes, on drawn graphs of several
  pieces, and on long rings.

## What's checked at run time
Indexes, sizes, integer overflow and the range of a weight's exponent inside the package, that a
change is never NaN, that no message is sent on the strength of a bound, and that a float splits
into the fraction that's expected. Each would panic if it failed.
