// Refuses a formula if one of its subscripts would leave its dimension.

import ./formula { Formula, Multiple, Range, Reference }
import ./indices { Ranges, all_references }
import ./problem { Overrun, Problem }
import ./view { View }

// A subscript with its like parts added together, so that an index can cancel out.
pub data Gathered { constant: i128, multiples: Map<Text, i128> }

// Each index is at one end of its range: its first, or that which gives the lowest or highest
// value.
pub type Corner = first | lowest | highest

pub fn check_edges(formula: Formula, views: Map<Text, View>, ranges: Ranges) {
  for reference in all_references(formula) {
    if overrun(reference, views[reference.array], ranges) is some(found) {
      fail Problem.leaves_dimension(found)
    }
  }
}

fn overrun(reference: Reference, view: View, ranges: Ranges) -> Overrun? {
  if reference.indices().any(index => ranges[index].is_empty()) { return none }
  for at, subscript in reference.subscripts {
    (array, position, size) = (reference.array[..], at + 1, view.axes[at].size)
    value = outside(subscript.parts(), size, ranges) catch TooLarge(_) {
      fail Problem.subscript_too_large(array, position)
    }

    if value is some(reached) { return Overrun { array, position, value: reached, size } }
  }

  none
}

type TooLarge {}

// Returns a value that a subscript reaches outside a dimension of this size, if there is one.
fn outside(parts: [Multiple], size: Int, ranges: Ranges) -> Int? {
  gathered = gather(parts)
  lowest = gathered.at(:lowest, ranges) else fail TooLarge {}
  if lowest < 0 { return lowest }
  highest = gathered.at(:highest, ranges) else fail TooLarge {}
  if highest >= size { highest } else { none }
}

pub fn gather(parts: [Multiple]) -> Gathered {
  var gathered = Gathered { constant: 0, multiples: Map() }
  for part in parts {
    match part.index {
      some(index) => gathered.multiples[index] = (gathered.multiples.get(index) else 0) + part.times
      none => gathered.constant += part.times
    }
  }

  gathered
}

// Returns none if the value is too large.
pub fn Gathered.at(self, corner: Corner, ranges: Ranges) -> Int? {
  var total = @constant
  for index, times in @multiples {
    total = try total.checked_add(try times.checked_mul(end_of(ranges[index], times, corner)))
  }

  Int.of(total)
}

fn end_of(range: Range, times: i128, corner: Corner) -> Int {
  is_last = match corner {
    :first => false
    :lowest => times < 0
    :highest => times > 0
  }

  if is_last { range.last } else { range.first }
}
