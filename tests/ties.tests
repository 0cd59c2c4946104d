// States that the model treats alike have to come out exactly tied. Loops magnify any lean, even
// one that's only rounding.

import ./plain { agreement, are_close, grid }

test "a grid doesn't make up an answer among states that nothing tells apart" {
  evidence: List<F64> = each([1.0, 1.0, 1.0, 1.0], [0.0, 1.0, 1.0, 1.0])
  var network = grid(30, agreement(4, same: 0.7, different: 0.1)).network()
  network.set_evidence("n0", evidence)
  expect network.run().accuracy == :approximate(:converged)
  [_, b, c, d] = network.belief("n465").probabilities else panic("it has four states")
  expect are_close([c, d], [b, b])
}
