// Finds the dimensions along which an update in place is a batch of separate rows.

import ./formula { Formula }
import ./indices { references }
import ./view { View }

// Returns the indices of the output's batch dimensions, from the largest stride to the smallest.
// Each is listed once, even if it stands in two of them.
pub fn batch_indices(formula: Formula, output: View) -> List<Text> {
  uses = references(formula.terms).filter(use => use.array == formula.output.array)
  var found = List<Text>()
  for at in output.widest_first() {
    if output.axes[at].size == 1 { continue }
    subscript = formula.output.subscripts[at]
    :alone(index) = subscript else break
    if uses.any(use => use.subscripts[at] != subscript) { break }
    found.push_unique(index)
  }

  found
}
