// Chooses the order of loops, so that the inner ones move through memory in the smallest steps.

import ./expression { Node, Step }

// Orders the indices from the outermost loop inward, for a nest that computes `body` and writes it
// with the steps in `written`. Ties keep the given order.
pub fn loop_order(indices: [Size], written: [Step], body: Node) -> List<Size> {
  claim is_permutation(result, indices)

  steps = written + body.accesses().flat_map(access => access.steps)
  indices.sorted_by(index => -distance(index, steps))
}

// How far an index moves all of the arrays. It adds up logarithms, so that one huge stride doesn't
// outvote several arrays that agree with each other.
fn distance(index: Size, steps: [Step]) -> Int {
  steps.sum(step => if step.index == index { step.stride.abs().bit_width() } else { 0 })
}
