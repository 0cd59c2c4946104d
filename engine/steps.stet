// Adds up a product of many tables over every combination of states, without listing them all, by
// removing one node at a time. This is known as bucket elimination.

import ./table { Combine, Table }
import ./weight { Weight }

// A step multiplies its own tables by the results of some earlier steps, its inputs. Its result is
// that product, without the node that it removes. No other step's result may be left with that
// node.
//
// Every step but the last is an input of just one other, so the steps form a tree.
pub data Step { tables: List<Table>, inputs: List<Size>, removes: Size? }

fn Step.multiply(self, take start: Table) -> Table {
  var product = start
  for own in @tables { product = product.times(own) }
  product
}

// Returns each step's result, which stands for all of the tables at or under that step.
pub fn gather(steps: [Step], combine: Combine) -> List<Table> {
  var results = List<Table>()
  for step in steps {
    var product = step.multiply(Table.one())
    for input in step.inputs { product = product.times(results[input]) }
    results.push(if step.removes is some(node) { product.without(node, combine) } else { product })
  }

  results
}

// Returns what's outside each step: the product of all the tables that its result leaves out, added
// up along every axis that its result doesn't have.
pub fn spread(steps: [Step], results: [Table]) -> List<Table> {
  var outsides = List.filled(steps.size, Table.one())
  for number, step in reverse steps {
    // Dividing one input out of the whole product would fail on zeros. So each gets the product of
    // those before it and those after it.
    var afters: List<Table> = [Table.one()]
    for at in reverse 1..step.inputs.size {
      afters.push(afters[afters.size - 1].times(results[step.inputs[at]]))
    }

    var before = step.multiply(outsides[number])
    for input in step.inputs {
      after = afters.pop() else panic("each input has one")
      outsides[input] = before.times(after).summed_onto(results[input])
      if not afters.is_empty() { before = before.times(results[input]) }
    }
  }

  outsides
}

// Returns a state for each node, such that no combination has a larger weight, and that weight.
pub fn find_heaviest(steps: [Step], state_counts: [Size]) -> (List<Size>, Weight) {
  results = gather(steps, :largest)
  var states = List<Size>.filled(state_counts.size, 0), weights = List<Weight>()

  // A step's other nodes are removed by later steps, so their states have been chosen.
  for step in reverse steps {
    node = step.removes else continue
    weights.clear()
    for state in 0..state_counts[node] {
      states[node] = state
      var product = weight.one
      for own in step.tables { product = product.times(own.at(states)) }
      for input in step.inputs { product = product.times(results[input].at(states)) }
      weights.push(product)
    }

    states[node] = weight.find_largest(weights)
  }

  (states, results[results.size - 1].at(states))
}
