// Refuses a formula if one of its subscripts would leave its dimension.

part proofs/edges

import ./formula { Formula, Multiple, Range, Reference, WrittenSubscript, has_index }
import ./indices { Ranges, all_references, are_ranges_of }
import ./problem { Overrun, Problem }
import ./view { View }

// A subscript with its like parts added together, so that an index can cancel out.
pub data Gathered { constant: i128, multiples: Map<Text, i128> }

// Each index is at one end of its range: its first, or that which gives the lowest or highest
// value.
pub type Corner = first | lowest | highest

pub fn check_edges(formula: Formula, views: Map<Text, View>, ranges: Ranges) {
  proved require are_ranges_of(formula, views, ranges)
  claim if succeeds { keeps_its_edges(formula, views) }
  claim if fails Problem.leaves_dimension(found) { crosses_an_edge(formula, views, found) }

  for reference in all_references(formula) {
    if overrun(reference, views[reference.array], ranges) is some(found) {
      fail Problem.leaves_dimension(found)
    }
  }
}

fn overrun(reference: Reference, view: View, ranges: Ranges) -> Overrun? {
  require reference.subscripts.size == view.axes.size
  claim if succeeds and result is none { stays_inside(reference, view, ranges) }
  claim if succeeds and result is some(found) { reaches(reference, view, ranges, found) }
  claim if fails { fails Problem.subscript_too_large(_, _) }

  if reference.indices().any(index => ranges[index].is_empty()) { return none }
  for at, subscript in reference.subscripts {
    invariant every n in 0..at { is_below(reference.subscripts[n], view.axes[n].size, ranges) }

    (array, position, size) = (reference.array[..], at + 1, view.axes[at].size)
    value = outside(subscript, size, ranges) catch TooLarge(_) {
      fail Problem.subscript_too_large(array, position)
    }

    if value is some(reached) { return Overrun { array, position, value: reached, size } }
  }

  none
}

type TooLarge {}

// Returns a value that a subscript reaches outside a dimension of this size, if there is one.
fn outside(subscript: WrittenSubscript, size: Int, ranges: Ranges) -> Int? {
  claim if succeeds and result is none { is_below(subscript, size, ranges) }
  claim if succeeds and result is some(value) {
    not (0 <= value < size) and is_at_a_corner(subscript, value, ranges)
  }

  gathered = gather(subscript)
  lowest = gathered.at(:lowest, ranges) else fail TooLarge {}
  proof corner_is_reached(subscript, gathered, :lowest, ranges)
  if lowest < 0 { return lowest }
  highest = gathered.at(:highest, ranges) else fail TooLarge {}
  proof corner_is_reached(subscript, gathered, :highest, ranges)  // As for the lowest.
  proof corners_are_extreme(subscript, gathered, ranges)
  if highest >= size { highest } else { none }
}

pub fn gather(subscript: WrittenSubscript) -> Gathered {
  claim is_gathered(subscript, result)

  parts = subscript.parts()
  var gathered = Gathered { constant: 0, multiples: Map() }
  for at, part in parts {
    invariant every values: Values { gathered.value(values) == total(parts[..at], values) }

    match part.index {
      some(index) => gathered.multiples[index] = (gathered.multiples.get(index) else 0) + part.times
      none => gathered.constant += part.times
    }
  }

  gathered
}

// Returns none if the value is too large.
pub fn Gathered.at(self, corner: Corner, ranges: Ranges) -> Int? {
  claim if result is some(value) { value == @exactly_at(corner, ranges) }

  var value = @constant
  entries = @multiples.entry_list()
  for done, entry in entries {
    invariant value == @constant + at_ends(entries[..done], corner, ranges)

    end = end_of(ranges[entry.key], entry.value, corner)
    value = try value.checked_add(try entry.value.checked_mul(end))
  }

  Int.of(value)
}

fn end_of(range: Range, times: i128, corner: Corner) -> Int {
  is_last = match corner {
    :first => false
    :lowest => times < 0
    :highest => times > 0
  }

  if is_last { range.last } else { range.first }
}

// What follows says what a subscript means as it's written, with no gathering and no corners.

// A value for each index.
pub type Values = SpecMap<Text, Int>

// No use of an array leaves its dimensions, for any values of its own indices.
pub spec fn keeps_its_edges(formula: Formula, views: Map<Text, View>) -> Bool {
  any ranges: Ranges {
    are_ranges_of(formula, views, ranges) and keeps_inside(formula, views, ranges)
  }
}

// Some use of an array, for some values of its own indices, does just what the refusal says.
pub spec fn crosses_an_edge(formula: Formula, views: Map<Text, View>, found: Overrun) -> Bool {
  any ranges: Ranges {
    are_ranges_of(formula, views, ranges) and has_overrun(formula, views, ranges, found)
  }
}

spec fn keeps_inside(formula: Formula, views: Map<Text, View>, ranges: Ranges) -> Bool {
  every reference: Reference {
    if formula.mentions(reference) {
      views.get(reference.array) is some(view) and stays_inside(reference, view, ranges)
    }
  }
}

spec fn has_overrun(
  formula: Formula,
  views: Map<Text, View>,
  ranges: Ranges,
  found: Overrun,
) -> Bool {
  any reference: Reference {
    formula.mentions(reference)
      and views.get(reference.array) is some(view)
      and reaches(reference, view, ranges, found)
  }
}

spec fn stays_inside(reference: Reference, view: View, ranges: Ranges) -> Bool {
  reference.subscripts.size == view.axes.size and every values: Values {
    if every subscript in reference.subscripts { are_allowed(values, subscript, ranges) } {
      every at, subscript in reference.subscripts {
        0 <= value_of(subscript, values) < view.axes[at].size
      }
    }
  }
}

spec fn reaches(reference: Reference, view: View, ranges: Ranges, found: Overrun) -> Bool {
  subscript = reference.subscripts.get(found.position - 1) else return false
  found.array == reference.array
    and view.axes.get(found.position - 1)?.size == found.size
    and not (0 <= found.value < found.size)
    and any values: Values {
      value_of(subscript, values) == found.value
        and every each in reference.subscripts { are_allowed(values, each, ranges) }
    }
}

spec fn are_allowed(values: Values, subscript: WrittenSubscript, ranges: Ranges) -> Bool {
  every index: Text {
    if has_index(subscript, index) {
      ranges.get(index) is some(range) and range.first <= (values.get(index) else 0) <= range.last
    }
  }
}

spec fn value_of(subscript: WrittenSubscript, values: Values) -> Int {
  match subscript {
    :alone(index) => values.get(index) else 0
    :arithmetic(parts) => total(parts, values)
  }
}

spec fn total(parts: [Multiple], values: Values) -> Int {
  parts.sum(part => if part.index is some(index) {
    part.times * (values.get(index) else 0)
  } else {
    part.times
  })
}
