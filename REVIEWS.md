# Reviews

## 2027-01-09, at f618749
Two bugs, neither of them in an exact answer. Nodes have the states a and b unless it says otherwise,
and "alike at r" is the table [[r, 1], [1, r]].

### What I tried
- A separate project that imports the package, against full enumeration written in Python: 64,000
  drawn networks of up to eight nodes, with loops, zeros, many ties, one to four states, and weights
  from 5e-324 to 1.7e308. Each had its evidence and tables changed between full runs, short runs and
  restarts. Runs on trees, contradictions, the messages of converged runs, and solutions' beliefs,
  pushes and scenarios were all right.
- Solving wheels, shared hubs, scale-free and random graphs of 100,000 nodes, cylinders, and a
  triangle with 200 states. Each was solved or found too large in about a second at most.
- Changing the tolerance, the number of corrections and the number of one-state nodes, to compare
  answers and times, and the gaps that README.md and NOTES.md name.

### Bugs
**1. With a loose tolerance, cleared evidence can still decide a converged answer.**
- Input: a triangle h, y, z is alike at 1.2, so it isn't strong. Node h also has 1,000 leaves, each
  alike at 4. Give every leaf [1.01, 1], and `run(tolerance: 0.01)`. Clear every leaf's evidence,
  and run in the same way again.
- Right answer: h is about 0.5 a, since no evidence is left. Solving gives 0.5, as does the same run
  after `restart()`. Rule 8 allows only "what the tolerance leaves", which NOTES.md puts at "about
  the size of the tolerance", and README.md says that the piece converges on a new network's answer.
- What it did: the run made 0 updates and said converged, and **h was still 0.9975 a.** In log odds,
  that's 600 times the tolerance.
- It also happens with one observation. A triangle x, y, z is alike at 190, which is just short of
  strong. Observe x as a, run at 0.01, clear x, and run at 0.01. It converges with **x at 0.728 a.**
- Each message is within the tolerance, as rule 2 asks. At the default tolerance, both answers are
  within 0.0000001 of 0.5.

**2. Nodes with one state make solving take minutes, within the default `max_cost`.**
- Input: nodes 0 to 21 are all connected to each other, alike at 1.1. Add 50,000 nodes with one state
  each. Connect the q-th to node q mod 22 by [[1, 1.01]], and to node (q + 1) mod 22 by [[1.01, 1]].
  Solve.
- Right answer: a few seconds. The cost is under 10,000,000, and README.md says that each million
  takes up to about 0.3 s, and that a node with one state is tied to nothing. The 22 nodes alone take
  1.3 s, and a piece of 100,000 nodes otherwise takes about 1 s.
- What it did: it solved the piece, in **138 s.** With 20,000 such nodes it took 56 s, and with 2,000
  it took 7 s.

### Known gaps that could hurt, for the owner to decide
1. **A corrected table or reading can leave the opposite answer, marked converged.** README.md warns
   of both, but a report doesn't say when it has happened. Should these changes make a strong piece
   forget, or should the report say that it needs a restart?
   - A 4 by 4 grid is alike at 4, with [1, 2] on its last corner. An extra node p, observed as a,
     hangs from the first corner, alike at 4. Run, replace p's table with all ones, and run. Node
     (2, 2), counting from 0, is **0.973 a.** It's 0.014 after a restart and a run, and 0.370 if solved.
   - A 4 by 4 grid is alike at 5. Give its first corner [9, 1] and run, and then [1, 9] and run. Node
     (2, 2) is **0.994 a,** though the only evidence favors b. It's 0.005 after a restart and a run.
2. **Resuming around a hub is slow well before "most" of the evidence has changed,** which is when
   README.md says to restart. Run a star with 100,000 leaves, alike at 1.5, and then observe some
   leaves, half as a and half as b. The next run takes 9 s for 1% of them and **85 s for 10%,** where
   a restart and a run take 0.05 s. After replacing every table of a star with evidence, it takes 5 s
   for just 8,000 leaves. Should a tree sweep again when that's cheaper, in spite of rule 5?
3. **A run can miss a contradiction.** Three nodes that must all differ converge in 0 updates, with no
   contradiction listed. Solving finds it, but a piece that's too large has no such check.

## 2027-01-09, a second review, at 75d3e7d
Two more bugs, both of speed, and no wrong exact answer. The code hasn't changed since the review
above, so its bugs and gaps still stand. The words for states and tables are the same.

### What I tried
I looked at larger solved networks, at loops that never settle, and at finding a piece too large.
- 6,099 drawn networks of 9 to 60 nodes, with loops, zeros, ties, one to four states, weights up to
  2^900 and replaced tables, against variable elimination in whole numbers. Whether each was a
  contradiction, its scenario, and the beliefs of three of its nodes were all right.
- Mirror images in stars and chains of 100,001 nodes, which a solution kept exactly tied, and fully
  connected pieces near the default `max_cost`, with 2 to 214 states, which kept to README.md's rate.
- An empty model, lone nodes, odd names, the ends of the ranges of `tolerance` and `max_cost`, and
  README.md's two examples. All were right.
- A loop that never settles, with a hub on it, a chain from it, or other pieces beside it, and
  sparse graphs in which many small nodes share a few thousand hubs.

### Bugs
**1. A first run takes minutes on 4,003 nodes with one loop.**
- Input: a triangle h, y, z must agree, by [[1, 0], [0, 1]]. Node h also has 4,000 leaves, each alike
  at 4. Give y [9, 1], and `run()`.
- Right answer: "not converged", in seconds at most. With the same 4,000 nodes in a chain from h, the
  run makes just as many updates, in 0.4 s. With the triangle alike at 1,000,000 and 2,000 leaves, it
  converges in 6 ms. README.md says that an update's time goes by its receiver's neighbors, but the
  only slow runs that it names are resumed ones, and those with a node "on thousands of loops".
- What it did: it took **183 s** for its 1,601,200 updates, and the leaf that I read was still at 0.5
  and 0.5. With 1,000 leaves it took 17 s, and with 2,000 it took 43 to 61 s, so the time grows about
  as the square. Solving takes 13 ms.

**2. Finding that a sparse piece is too large can take a minute and gigabytes.**
- Input: 3,000 products and 150,000 customers. Connect each customer to five different products,
  drawn at random, alike at 1.1. Solve, with the default `max_cost`.
- Right answer: too large, in a few seconds. README.md gives 1.2 s for a grid of 250,000 nodes, and
  about 2 KB for each node. It only warns that dense pieces are slower, and this one has five edges
  for each node. With `max_cost: 1000`, the same answer takes 0.4 s.
- What it did: it said too large after **64 s,** and the caller's memory peaked at **2.4 GB,** which
  is 16 KB for each node. With 2,000 products and 100,000 customers it took 28 to 39 s. With 4,000
  products and 300,000 customers of four each, it took 73 s and 3 GB.

### Known gaps that could hurt, for the owner to decide
1. **Many pieces that never settle can use up another piece's default run.** Rule 9 says that one
   can't keep another from settling. That holds only over repeated runs, since they share one limit,
   and no report says when the other piece is done. Should each piece have its own default limit, or
   should the report name the pieces that haven't settled?
   - A 30 by 30 grid is alike at 4, with its first corner observed as a. Alone, one run converges
     with the far corner at 0.899 a. Add 1,000 separate triangles that must differ, by
     [[0, 1], [1, 0]], each with [9, 1] on one node. After a run **the far corner is still 0.5,**
     marked not converged. It takes 17 runs to get where one did.
   - Ten such triangles are enough to leave that grid short of its answer, by 0.0002, if it's alike
     at 1.9 and every node has [1.01, 1] in place of the observation.
2. **A converged run can be certain where the evidence is evenly split, even with mild tables.**
   README.md warns of "strong loops", but a caller can't ask whether a piece is strong. Should a
   report say so? Take 500 triangles that share the node h, all alike at 1.5. Give one outer node of
   each [2, 1] and [1, 2] by turns. Solving gives h 0.5, and a run converges at **0.9999994 a.**
   Start the turns with [1, 2], and it converges at 0.9999994 b.
