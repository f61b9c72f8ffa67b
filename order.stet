// Chooses the order of loops, so that the inner ones move through memory in the smallest steps.

import ./expression { Node, Step }

// Orders the indices from the outermost loop inward, for a nest that computes `body` and writes it
// with the steps in `written`. Ties keep the given order.
pub fn loop_order(indices: [Size], written: [Step], body: Node) -> List<Size> {
  claim is_permutation(result, indices)

  steps = written + steps_read(body, indices)
  indices.sorted_by(index => -distance(index, steps))
}

// Leaves out any computed part that lacks one of the nest's indices, since that will be lifted out
// and get an order of its own.
fn steps_read(node: Node, indices: [Size]) -> List<Step> {
  match node.kind {
    :element(access) => access.steps
    :number(_) => []
    _ if indices.any(index => not node.indices.has(index)) => []
    :product(factors) => factors.flat_map(factor => steps_read(factor, indices))
    :terms(terms) => terms.flat_map(term => steps_read(term.node, indices))
    :sum(_, body) => steps_read(body, indices)
  }
}

// How far an index moves all of the arrays. It adds up logarithms, so that one huge stride doesn't
// outvote several arrays that agree with each other.
fn distance(index: Size, steps: [Step]) -> Int {
  steps.sum(step => if step.index == index { step.stride.abs().bit_width() } else { 0 })
}
