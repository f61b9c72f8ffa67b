// Finds the largest integer in a routine, for a language that can't hold all 64 bits of one.

import ./code { Code, Offset }
import ./walk { walk }

// The largest offset or size of a loop, where an array's first element is at `origin`. No value on
// the way to an offset is larger, or negative. A named offset is that of a real element, and what's
// subtracted is taken last, from a total that's also an element's.
pub fn largest_integer(code: Code, origin: Int) -> Int {
  var largest = 0
  var highest = List.filled(code.integers.size, 0)  // The most that each integer variable holds.
  walk(code.body, visit => match visit {
    :begin(:repeat(inner)) => {
      largest = max(largest, inner.size)
      highest[inner.index] = inner.size - 1
    }
    :begin(:declare_offset(variable, offset)) => highest[variable] = top(offset, highest)
    :element(element) => largest = max(largest, origin + top(element.offset, highest))
    :begin(_) | :end(_) | :product(_) => {}
  })

  largest
}

fn top(offset: Offset, highest: [Int]) -> Int {
  offset.constant + offset.parts.sum(part => max(part.stride, 0) * highest[part.variable])
}
