// Chooses the order of loops, so that the inner ones move through memory in the smallest steps.

import ./expression { Index, Node }
import ./point { Step }

// Orders a nest's loops from the outermost inward. The nest computes `body`, and writes it with the
// steps in `written`. Ties keep the given order.
pub fn loop_order(loops: [Size], written: [Step], body: Node, indices: [Index]) -> List<Size> {
  claim is_permutation(result, loops)

  if loops.size < 2 { return copy loops }

  // allow(may-not-terminate): a part has all of its own indices, so its parts are visited next.
  steps = written + steps_read(body, loops, indices)
  loops.sorted_by(index => -distance(index, steps))
}

// A computed part that lacks one of the loops will be lifted out of the nest. So it counts as a
// temporary, laid out in the order in which that part is best computed.
fn steps_read(node: Node, loops: [Size], indices: [Index]) -> List<Step> {
  match node.kind {
    :element(access) => access.steps
    :number(_) => []
    _ if loops.any(index => not node.indices.has(index)) => {
      temporary_steps(loop_order(node.indices, [], node, indices), indices)
    }
    :product(factors) => factors.flat_map(factor => steps_read(factor, loops, indices))
    :terms(terms) => terms.flat_map(term => steps_read(term.node, loops, indices))
    :sum(_, body) => steps_read(body, loops, indices)
  }
}

// The steps through a temporary over these loops, of which the last varies fastest. They only rank
// loops, so a stride that's too large for any real temporary may saturate.
pub fn temporary_steps(loops: [Size], indices: [Index]) -> List<Step> {
  var steps = List<Step>(), stride = 1
  for index in reverse loops {
    steps.push(Step { index, stride })
    stride = stride.saturating_mul(indices[index].size)
  }

  steps
}

// How far an index moves all of the arrays. It adds up logarithms, so that one huge stride doesn't
// outvote several arrays that agree with each other.
fn distance(index: Size, steps: [Step]) -> Int {
  steps.sum(step => if step.index == index { step.stride.abs().bit_width() } else { 0 })
}
