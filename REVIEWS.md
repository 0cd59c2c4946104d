# Reviews

## 2027-01-09, at f618749
Two bugs, neither of them in an exact answer. Nodes have the states a and b unless it says otherwise,
and "alike at r" is the table [[r, 1], [1, r]].

### What I tried
- A separate project that imports the package, against full enumeration written in Python: 64,000
  drawn networks of up to eight nodes, with loops, zeros, many ties, one to four states, and weights
  from 5e-324 to 1.7e308. Each had its evidence and tables changed between full runs, short runs and
  restarts. Runs on trees, contradictions, the messages of converged runs, and solutions' beliefs,
  pushes and scenarios were all right.
- Solving wheels, shared hubs, scale-free and random graphs of 100,000 nodes, cylinders, and a
  triangle with 200 states. Each was solved or found too large in about a second at most.
- Changing the tolerance, the number of corrections and the number of one-state nodes, to compare
  answers and times, and the gaps that README.md and NOTES.md name.

### Bugs
**1. With a loose tolerance, cleared evidence can still decide a converged answer.**
- Input: a triangle h, y, z is alike at 1.2, so it isn't strong. Node h also has 1,000 leaves, each
  alike at 4. Give every leaf [1.01, 1], and `run(tolerance: 0.01)`. Clear every leaf's evidence,
  and run in the same way again.
- Right answer: h is about 0.5 a, since no evidence is left. Solving gives 0.5, as does the same run
  after `restart()`. Rule 8 allows only "what the tolerance leaves", which NOTES.md puts at "about
  the size of the tolerance", and README.md says that the piece converges on a new network's answer.
- What it did: the run made 0 updates and said converged, and **h was still 0.9975 a.** In log odds,
  that's 600 times the tolerance.
- It also happens with one observation. A triangle x, y, z is alike at 190, which is just short of
  strong. Observe x as a, run at 0.01, clear x, and run at 0.01. It converges with **x at 0.728 a.**
- Each message is within the tolerance, as rule 2 asks. At the default tolerance, both answers are
  within 0.0000001 of 0.5.

**2. Nodes with one state make solving take minutes, within the default `max_cost`.**
- Input: nodes 0 to 21 are all connected to each other, alike at 1.1. Add 50,000 nodes with one state
  each. Connect the q-th to node q mod 22 by [[1, 1.01]], and to node (q + 1) mod 22 by [[1.01, 1]].
  Solve.
- Right answer: a few seconds. The cost is under 10,000,000, and README.md says that each million
  takes up to about 0.3 s, and that a node with one state is tied to nothing. The 22 nodes alone take
  1.3 s, and a piece of 100,000 nodes otherwise takes about 1 s.
- What it did: it solved the piece, in **138 s.** With 20,000 such nodes it took 56 s, and with 2,000
  it took 7 s.

### Known gaps that could hurt, for the owner to decide
1. **A corrected table or reading can leave the opposite answer, marked converged.** README.md warns
   of both, but a report doesn't say when it has happened. Should these changes make a strong piece
   forget, or should the report say that it needs a restart?
   - A 4 by 4 grid is alike at 4, with [1, 2] on its last corner. An extra node p, observed as a,
     hangs from the first corner, alike at 4. Run, replace p's table with all ones, and run. Node
     (2, 2), counting from 0, is **0.973 a.** It's 0.014 after a restart and a run, and 0.370 if solved.
   - A 4 by 4 grid is alike at 5. Give its first corner [9, 1] and run, and then [1, 9] and run. Node
     (2, 2) is **0.994 a,** though the only evidence favors b. It's 0.005 after a restart and a run.
2. **Resuming around a hub is slow well before "most" of the evidence has changed,** which is when
   README.md says to restart. Run a star with 100,000 leaves, alike at 1.5, and then observe some
   leaves, half as a and half as b. The next run takes 9 s for 1% of them and **85 s for 10%,** where
   a restart and a run take 0.05 s. After replacing every table of a star with evidence, it takes 5 s
   for just 8,000 leaves. Should a tree sweep again when that's cheaper, in spite of rule 5?
3. **A run can miss a contradiction.** Three nodes that must all differ converge in 0 updates, with no
   contradiction listed. Solving finds it, but a piece that's too large has no such check.
