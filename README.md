# beliefs
This Stet package estimates what you haven't seen from what you have. Say that you've inspected a
few water pipes, and know that pipes which touch tend to rust together. It tells you how likely each
other pipe is to be rusty, and which neighbors pushed it toward that answer.

You describe a graph. Each **node** has some states, and may have **evidence**, which is a weight
for each state. Each **edge** has a **table**, which is a weight for each pair of its two nodes'
states. A weight can be any finite number from 0 up. Only ratios matter, and a zero rules something
out.

There are two ways to get answers. Both treat each connected **piece** of the graph by itself, so a
contradiction in one doesn't spoil the others.
- **Run** the network if it has no loops. A run passes messages between neighbors, which is known as
  belief propagation. It's exact there, and resumes when the evidence changes.
- **Solve** it if it has loops, or if you want the likeliest scenario or to be sure that there's no
  contradiction. A solution is always exact, but starts afresh each time. Some pieces, such as wide
  grids, are too large to solve. Run those, and treat the answers as estimates.

## Running a network
Add the package to your project with `stet add PATH/TO/THIS/FOLDER local/beliefs`. Then put this in
src/main.stet, and type `stet run`.

```stet
import local/beliefs { Model, Network }

fn main() {
  var model = Model.new()
  for pipe in ["mill", "bridge", "market"] { model.add_node(pipe, ["sound", "rusty"]) }

  // A table has a row for each state of the first node, and a column for each of the second.
  model.connect("mill", "bridge", [[4.0, 1.0], [1.0, 4.0]])  // These tend to be alike,
  model.connect("bridge", "market", [[1.0, 3.0], [3.0, 1.0]])  // and these opposite.

  var network = Network.new(model)
  network.observe("mill", "rusty")
  _ = network.run()
  show(network, "bridge")

  network.set_evidence("market", [1.0, 9.0])  // It's probably rusty.
  _ = network.run()  // This resumes from the messages that have already been passed.
  show(network, "bridge")
}

fn show(network: Network, node: Str) {
  belief = network.belief(node)  // This fails if the node has no possible state.
  Console.print("{belief.probabilities.map(p => p.round_to(3))} ({belief.accuracy})")
  for push in network.explain(node).pushes {
    if not push.toward.is_empty() { Console.print("  {push.neighbor} says {push.toward.join(" or ")}") }
  }
}
```
```text
[0.2, 0.8] (exact)
  mill says rusty
[0.368, 0.632] (exact)
  mill says rusty
  market says sound
```
demo/main.stet is a longer example, with a loop.

| Call | What it does |
|-|-|
| `model.add_node(name, states)` | Adds a node. Nodes may have different numbers of states. |
| `model.connect(first, second, rows)` | Adds an edge and its table. |
| `Network.new(model)` | Makes a network with no evidence. Its nodes and edges can't be added to or removed. |
| `set_evidence(node, weights)` | Replaces a node's evidence. |
| `observe(node, state)`, `clear_evidence(node)` | Replace it with certainty, or with equal weights. |
| `set_table(first, second, rows)` | Replaces an edge's table. The rows are for `first`, whichever way round the edge was added. Two nodes with no edge between them fail with `unknown_edge` whatever the rows, as does a node with itself. |
| `run(tolerance:, max_updates:)` | Passes messages, one in each update. Its `Report` has the `accuracy`, the number of `updates`, the `largest_change` that's left, and the nodes that are `contradictions`. |
| `belief(node)` | Returns the node's `states`, `probabilities` and `accuracy`, with `probability(state)` and `likeliest()`. It fails with `Contradiction` if no state is possible. |
| `explain(node)` | Returns the node's `evidence` and its neighbors' `pushes`, strongest first, even for a contradiction. Each push has its `support` for every state, the states that it pushes `toward` or has `ruled_out`, and its `strength`. |
| `restart()` | Forgets the messages, and keeps the evidence. |

Bad input fails with a `Problem` that says what's wrong.

A node's belief is its `evidence` times every push's `support`, scaled to add up to 1. A probability
or a share that's too small for a float shows as 0, though the state is still possible. So to work a
belief out, add every push's `log_support` to the explanation's `log_evidence`. Those are natural
logarithms, and are -infinity only for a true zero.

## Solving a network
```stet
import local/beliefs { Model, Network }

fn main() {
  var model = Model.new()
  for pipe in ["mill", "bridge", "market"] { model.add_node(pipe, ["sound", "rusty"]) }
  for (first, second) in [("mill", "bridge"), ("bridge", "market"), ("market", "mill")] {
    model.connect(first, second, [[3.0, 1.0], [1.0, 3.0]])
  }

  var network = Network.new(model)
  network.observe("mill", "rusty")
  solution = network.solve()
  belief = solution.belief("bridge")  // This fails if its piece is too large, or a contradiction.
  Console.print("{belief.probabilities.map(p => p.round_to(3))} ({belief.accuracy})")
  for push in solution.explain("bridge").pushes {
    Console.print("  {push.neighbors.join(" and ")}: {push.toward.join(" or ")}")
  }

  scenario = solution.scenario("bridge")
  Console.print("{scenario.states.map(each => each.state).join(", ")}: {scenario.probability}")
}
```
```text
[0.167, 0.833] (exact)
  mill and market: rusty
rusty, rusty, rusty: 0.75
```
Solving needs no run, and a solution keeps its answers whatever happens to the network later.

| Call on a `Solution` | What it does |
|-|-|
| `belief(node)` | Returns the probabilities that trying every combination of states would give, up to rounding. |
| `explain(node)` | Returns an explanation like a run's, except that `neighbors` that would still be connected without the node give one joint push. Its `neighbor` is only the first of them. |
| `scenario(node)` | Returns the likeliest combination of `states` for the node's piece, or any one in a tie, with its `probability` and `log_probability` within the piece. |
| `contradictions()` | Lists the nodes of the solved pieces that have no possible combination. For those, `belief` and `scenario` fail with `Contradiction`. |
| `too_large()` | Lists the nodes of the pieces that weren't solved. For those, `belief`, `explain` and `scenario` fail with `TooLarge`. |

A piece with loops is too large if it costs more than `solve(max_cost:)` allows, which is 10,000,000
by default. A piece without loops is always solved. The cost counts the combinations of states that
solving works through, so it grows exponentially with a piece's width, and only in proportion to its
length. With two states, a triangle costs 14, and the largest square grid that fits the default is
about 15 by 15. Each million of cost takes up to about 0.3 s and 40 MB, so choose a higher limit to
suit your memory. The package may not find the cheapest way to solve a piece, and adding its nodes
or edges in another order can change its cost.

## How far to trust a run
| `accuracy` | What it means |
|-|-|
| `:exact` | The graph has no loops and the run finished. The answer is right, up to rounding. |
| `:approximate(:converged)` | The graph has a loop, and no state's share of any message would change by more than a factor of e^`tolerance`. The default is 1e-9, or one part in a billion. |
| `:approximate(:not_converged)` | The run stopped at `max_updates`, or evidence or a table has changed since. Run again to carry on. |

The accuracy is that of the whole network, so one loop anywhere makes every answer approximate, and
one piece that hasn't settled leaves them all not converged. A graph without loops ignores
`tolerance`, and by default runs to the end. With loops, the default `max_updates` is 400 for each
edge, and at least 100,000.

Loops bring these limits to a run, and none of them applies to a solution:
- A converged answer can be far off, and can name the wrong likeliest state. Strong loops count
  evidence twice, which makes answers overconfident. So do many mild loops through one node.
- The tolerance applies to each message, and many small changes can add up in a belief.
- A loop that never settles can take all of its piece's updates, so that smaller changes in that
  piece are never sent.
- Pieces take turns under one limit on updates, so beside many that never settle, another can need
  many runs.
- A contradiction that's reported is real, but one can be missed, as in three two-state nodes that
  must all differ and have no evidence.

## Changing evidence or a table
The next run resumes from the messages that have been passed, so a small correction is cheap. But
loops can keep up a **lean** toward the old answer. The package gets rid of that when you **take
back** evidence or a table. You do so when the new weights allow something that the old ones ruled
out, or when you replace unequal weights with equal, positive ones. Then:
- If the piece's loops are strong, it forgets its messages at once, as a restart would.
- Otherwise it resumes, and a run at the default tolerance wears the lean away. It starts afresh
  instead if you run at a looser tolerance before it has settled to within the default, or if a new
  table ever makes it strong while it still has those messages.
- Other pieces keep their messages.

**After any other change, a strong piece can keep its old lean,** as when evidence goes from [9, 1]
to [1, 9]. The package can't tell a corrected reading from a newer one. To get rid of the lean, call
`restart()`. Clearing the evidence or replacing the table with ones first works too, unless its
weights were equal already.

Whether a piece is **strong** goes by the tables that it has now. An edge's pull is (largest −
smallest) / (largest + smallest) of its weights, or 1 if one is zero, so 4 to 1 pulls 0.6. A
**branch** is an edge whose cutting would leave a tree on one side or both. At each node, add up the
pulls of the edges that aren't branches, leaving out one that is smallest. The piece is strong if
that ever comes to 0.99 or more, so one without loops never is.

## Speed
These times are for one core and nodes with two states. Every node had some evidence in the runs.

| Running | First run | After 10 observations |
|-|-|-|
| A chain of 1,000,000 nodes | 1 s | under 1 ms |
| A random tree of 1,000,000 nodes | 7 s | 4 s |
| A star of 100,000 nodes | 0.07 s | 0.3 s |
| A grid of 250,000 nodes | 36 s | 0.03 s |

| Solving, and reading every answer | Added in order | Shuffled |
|-|-|-|
| A 12 by 12 grid | 0.03 s | 0.04 s |
| A 6 by 1,000 grid | 0.1 s | 0.1 s |
| A ring of 100,000 nodes | 0.6 s | 1 s |
| 30,000 triangles that share a node | 0.3 s | 0.5 s |
| A chain or a star of 100,000 nodes | 0.5 s | 1 s |
| A 500 by 500 grid, found to be too large | 1 s | 1.2 s |

A first run on a graph without loops sends each message once. Otherwise an update usually takes time
in proportion to the number of neighbors that its receiver has. So a **hub**, which is a node with
many neighbors, can make a run slow:
- **Resuming around a hub** takes 9 s in a star of 100,000 nodes when only 1% of its leaves have
  changed, and over a minute for 10%. After every table is replaced, it takes 2 s for just 4,000
  nodes, if the leaves have evidence or the tables favor a state. Call `restart()` before such a
  run. Replacing 100,000 tables takes only 0.1 s itself.
- **A hub with hundreds of edges that are on loops, or lead to them,** can make any run slow, and a
  restart doesn't help. With 500 mild triangles and one that never settles, a run takes 23 s.
- **A hub's branches** don't hold up a slow loop for long. With 4,000 leaves on a triangle that
  never settles, a run's 1.6 million updates take 1 s, or up to 3 s if the leaves all differ.

Besides its cost, solving takes about 2 KB for each node, so a tree of 1,000,000 nodes takes 8 s and
2 GB. Finding that a tangled piece is too large takes 0.6 s and 0.7 GB in all, for 150,000 nodes
that are each joined to five out of 3,000 others.

## What's proved
The proofs are about calls that return, and say nothing about time or memory. These three gaps apply
to all of them:
- **No probability is proved right,** apart from the zeros below, even if it's marked exact.
- Finding a graph's pieces, loops and branches, and which pieces are strong, is only tested.
- So is working out how much a message would change. The rules below go by the package's own figure,
  which at a busy hub can be an overestimate.

These rules are proved of the calls that you make:
- **Input.** `add_node`, `connect`, `set_evidence`, `observe`, `clear_evidence` and `run` refuse
  exactly the input that's bad, and a refusal changes nothing. A node keeps the states and the
  evidence that it's given, and an edge its two ends. That `connect` stores its table, making a
  network from the model, and keeping a weight's value beyond whether it's zero, are only tested.
- **Tables.** `set_table` succeeds exactly when it finds the edge and the rows are good. That edge
  then has those rows, the right way round. No evidence, no other table and no edge's ends or place
  changes, and a refusal changes nothing. That it always finds an edge that's there is only tested.
- **Zeros.** A state that a node's evidence gives zero weight has a probability of exactly 0, in a
  run and in a solution. Runs, restarts and other nodes' evidence leave that evidence alone.
- **Contradictions.** A network reports one exactly when each of the node's states has a zero in its
  evidence or in a neighbor's message. That it's real, and goes away with its cause, is only tested.
- **Accuracy.** A run is marked exact only if no loop was found, every message has been sent and
  none would change. It's marked converged only if every message on a branch has been sent, and none
  would change by more than the tolerance. New evidence, a new table or a restart takes either mark
  away.
- **Updates.** A run counts its updates truly, never goes past a `max_updates` that it's given, and
  stops unfinished only at that or the default limit. With no loop and no limit, it ends exact. That
  a run ends at all, and the default tolerance, are only tested.
- **Order.** Unsent messages on branches go first. After that, each message that's sent has the
  largest change in its piece, or without loops, in the graph. The order of ties is only tested.
- **Solutions.** Solving changes nothing in the network, and a solution keeps the network's
  evidence. Its calls fail for just the nodes that `too_large()` and `contradictions()` list, as its
  table above says, and for unknown ones. Which pieces belong on those lists, and that a solution
  uses the latest tables, are only tested.

The next rules are proved only of single steps inside the package. That your calls take just those
steps, with the right inputs, is only tested.
- **Underflow never rules a state out.** A message gives a state zero exactly when the table forbids
  it with every state that's open to the sender, and a push's `ruled_out` lists exactly those zeros.
  A busy hub finds its open states in another way, which is only tested.
- **No piece is passed over.** A turn goes to the next piece that has a change above the tolerance,
  and each of the others gets nearer to its own. A restart gives the turn to the first piece, and
  new evidence or a new table doesn't move it. That a run takes one turn for each update, and
  carries on from the last run's, is only tested.
- **Just the right pieces forget.** Taking something back in a strong piece makes it forget all of
  its messages, and no other piece's. A weaker piece that has sent messages is known to lean
  instead. It forgets if a table makes it strong, or if a looser run comes before it has settled to
  within the default, and no run is marked converged until it has settled or forgotten. Otherwise no
  message is withdrawn for evidence that takes nothing back, or for a table that allows no new pair
  of states. Recognizing those changes, remembering a lean for long enough, and that forgetting
  leaves none, are only tested.
- **A piece with loops is solved only within `max_cost`.** Counting the cost is only tested.

Indexes, sizes, overflow, the range and parts of a weight, that a change is never NaN, and that no
message is sent on the strength of an overestimate, are checked as the package runs. Each would
panic if it failed.

## What's only tested
Many tests draw random graphs, with zeros and with weights from 1e-322 to 1e307. They check that:
- Solutions match trying every combination, on pieces of up to eight nodes, and owe nothing to
  earlier runs, evidence or tables, or to other pieces. A piece's cost doesn't depend on its
  weights.
- Runs without loops match it too, with up to four pieces and six states, as evidence and tables
  change.
- Each update, what each change withdraws, and each report of convergence agree with a slow model
  that works every message out again. That includes runs around busy hubs.
- Pieces end just where they would have if the loops beside them that never settle were at rest.
- After something is taken back, a piece converges on a new network's answer. Where nothing else
  favors a state, it ends within 0.000001 of even, at tolerances from 1e-12 to 1,000.
- A state that's ruled out is really impossible, with or without loops.
- The logarithms of a node's pushes and evidence add up to its belief. About five digits are left
  where loops have driven shares as low as they go.
- States that the evidence and the tables treat alike are exactly tied, in a run and in a solution.
- Changing evidence or tables stays quick among 100,000 nodes, and taking turns among 33,000 pieces.
  So does solving with thousands of one-state nodes, or finding a web of hubs too large.

## Working on the package
NOTES.md has the rules that must always hold, and the finer ones that this page leaves out. A change
has to pass `stet prove --thorough` and `stet test --thorough --scripts`.

| Where | What's there |
|-|-|
| The top folder | It has the public calls, starting from beliefs.stet. |
| engine/ | It does the work. Start at exchange.stet for runs, and at solver.stet for solving. |
| x.tests, beside x.stet | These test one module from inside. |
| tests/ | These test the whole package through its public calls, with helpers and slow models of their own. `stet test` runs both kinds. |
| test/ | These scripts run large networks as built programs, and fail on a wrong answer or a time limit. They only run with `--scripts`. large.stet measured the times for solving. |
| bench/ | It prints the times for runs, and checks nothing. Run it by hand, with `stet build bench/main.stet -o tmp/bench && tmp/bench`. |
