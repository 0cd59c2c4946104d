// Works out one connected piece exactly.
//
// The blocks are solved from the bottom up, and each node's evidence is joined by the results of
// the blocks that hang from it before it's removed. So each side of a node is some step's result,
// or what's outside one.

import ./blocks { Block, Link, find_blocks }
import ./graph { Edge }
import ./removal { Shape }
import ./plan { Plan, find_plan, ranks_in }
import ./steps { Step, find_heaviest, gather, spread }
import ./table { Axis, Table }
import ./weight { Weight }

// One of the parts that a piece would fall into without some node. For each of that node's states,
// `support` has the total weight of everything in the part. The node's `neighbors` there are in the
// order of their edges to it.
pub data Side { neighbors: List<Size>, first_edge: Size, support: List<Weight> }

// A state for each node, and the probability that they're all in those states.
pub data Likeliest { states: List<Size>, probability: Weight }

pub data Answer {
  sides: List<List<Side>>,  // For each node, in the order of their first edges.
  likeliest: Likeliest?,    // This is none if no combination of states is possible.
}

// Returns none if the piece has loops, and would cost more than `max_cost`.
pub fn solve(evidence: [List<Weight>], edges: [Edge], max_cost: Size) -> Answer? {
  state_counts: List<Size> = evidence.map(weights => weights.size)
  blocks = find_blocks(evidence.size, edges)
  has_loops = edges.size >= evidence.size
  plans = try plan_blocks(blocks, state_counts, if has_loops { max_cost } else { Int.max_value() })

  layout = Layout.new(evidence, edges, blocks, plans)
  results = gather(layout.steps, :sum)
  total = results[results.size - 1].weights[0]
  sides = layout.find_sides(blocks, results)
  if total.is_zero() { return Answer { sides, likeliest: none } }
  (states, most) = find_heaviest(layout.steps, state_counts)
  Answer { sides, likeliest: Likeliest { states, probability: most.divided_by(total) } }
}

// Returns a plan for each block, or none if they'd cost more than `max_cost` in all.
fn plan_blocks(blocks: [Block], state_counts: [Size], max_cost: Int) -> List<Plan>? {
  require max_cost >= 0
  claim if result is some(plans) {
    plans.size == blocks.size and plans.sum(plan => plan.cost) <= max_cost
  }

  var plans = List<Plan>(), cost = 0
  for block in blocks {
    plan = try find_plan(Shape.of(block, state_counts), max_cost - cost)
    cost += plan.cost
    plans.push(plan)
  }

  plans
}

// A piece's steps, and where to find each side in them.
type Layout {
  steps: List<Step>,
  node_steps: List<Size>,     // For each node, the step with its evidence and the blocks under it.
  block_steps: List<Size>,    // For each block, the step whose result is what it says to its top.
  hanging: List<List<Size>>,  // For each node, the block steps that its own step will take in.
}

fn Layout.new(evidence: [List<Weight>], edges: [Edge], blocks: [Block], plans: [Plan]) -> Layout {
  var layout = Layout {
    steps: [],
    node_steps: List<Size>.filled(evidence.size, 0),
    block_steps: List<Size>.filled(blocks.size, 0),
    hanging: List.filled(evidence.size, List<Size>()),
  }

  for number, block in reverse blocks {
    for node in block.nodes[1..] { layout.add_node(node, evidence[node]) }
    layout.add_block(number, block, plans[number], share_out(evidence, edges, block, plans[number]))
  }

  layout.add_node(0, evidence[0])
  _ = layout.add(Step { tables: [], inputs: [layout.node_steps[0]], removes: 0 })
  layout
}

fn Layout.add(edit self, take step: Step) -> Size {
  @steps.push(step)
  @steps.size - 1
}

fn Layout.add_node(edit self, node: Size, evidence: [Weight]) {
  own = Table.new([Axis { node, state_count: evidence.size }], evidence)
  inputs = replace(edit @hanging[node], [])
  @node_steps[node] = @add(Step { tables: [own], inputs, removes: none })
}

// Adds a step for each of a block's nodes, which removes it unless it's the top.
fn Layout.add_block(
  edit self,
  number: Size,
  block: Block,
  plan: Plan,
  take tables: List<List<Table>>,
) {
  var steps = List<Size>.filled(block.nodes.size, 0)
  for place in plan.order {
    node = block.nodes[place]
    var inputs = plan.inputs[place].map(earlier => steps[earlier])
    if place != 0 { inputs.insert(0, @node_steps[node]) }
    removes = if place == 0 { none } else { some(node) }
    steps[place] = @add(Step { tables: replace(edit tables[place], []), inputs, removes })
  }

  @block_steps[number] = steps[0]
  @hanging[block.nodes[0]].push(steps[0])
}

// Returns the edges' tables that each of a block's nodes multiplies by. Each goes to the end that's
// removed first, leaving aside one that has a single state.
fn share_out(
  evidence: [List<Weight>],
  edges: [Edge],
  block: Block,
  plan: Plan,
) -> List<List<Table>> {
  ranks = ranks_in(plan.order)
  var tables = List.filled(block.nodes.size, List<Table>()), joined = Map<Size, Table>()
  for link in block.links {
    edge = edges[link.edge]
    rows = Axis { node: edge.first, state_count: evidence[edge.first].size }
    columns = Axis { node: edge.second, state_count: evidence[edge.second].size }
    is_first_earlier =
      (rows.state_count == 1, ranks[link.first]) < (columns.state_count == 1, ranks[link.second])
    owner = if is_first_earlier { link.first } else { link.second }
    own = Table.new([columns, rows], edge.weights)
    if rows.state_count > 1 and columns.state_count > 1 {
      tables[owner].push(own)
    } else {
      // The cost doesn't count edges to one-state nodes, so a step gets them all as one table.
      edit product = joined.get_or_insert_by(owner, () => Table.one())
      product = product.times(own)
    }
  }

  for owner, product in joined { tables[owner].push(product) }

  // The smallest go first, so that a step's product stays small for longer.
  for edit own in tables { own.sort_by(each => each.weights.size) }
  tables
}

fn Layout.find_sides(self, blocks: [Block], results: [Table]) -> List<List<Side>> {
  outsides = spread(@steps, results)
  var sides = List.filled(@node_steps.size, List<Side>())
  for number, block in blocks {
    var touching = List.filled(block.nodes.size, List<Link>())
    for link in block.links {
      touching[link.first].push(link)
      touching[link.second].push(link)
    }

    for place, node in block.nodes {
      said = if place == 0 { results[@block_steps[number]] } else { outsides[@node_steps[node]] }
      sides[node].push(Side {
        neighbors: touching[place].map(link => block.nodes[link.end_opposite(place)]),
        first_edge: touching[place][0].edge,
        support: said.weights,
      })
    }
  }

  for edit own in sides { own.sort_by(side => side.first_edge) }
  sides
}
