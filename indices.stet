// Finds the values that each index runs over.

import ./formula { Formula, Range, Reference, Term, WrittenSubscript, appears_in, is_or_holds }
import ./problem { IndexUse, Problem }
import ./view { View }

pub type Ranges = Map<Text, Range>

// Returns the indices in the order of their first use. A formula that passes has only declared
// arrays, each with the right number of subscripts.
pub fn index_ranges(formula: Formula, views: Map<Text, View>) -> Ranges {
  claim if succeeds {
    has_no_conflict(formula, views) and are_ranges_of(formula, views, result)
  }

  given = given_ranges(formula)
  sizes = index_sizes(formula, views, given)
  var ranges = Ranges()
  mentioned = all_references(formula)
  for done, reference in mentioned {
    invariant are_taken_from(ranges, given, sizes)
    invariant every earlier in mentioned[..done] { is_covered(earlier, ranges) }

    add_ranges(edit ranges, reference, given, sizes)
  }

  for index, _ in given {
    if not ranges.has(index) { fail Problem.unused_range(index) }
  }

  ranges
}

fn add_ranges(edit ranges: Ranges, reference: Reference, given: Ranges, sizes: Map<Text, Int>) {
  claim if are_taken_from(old ranges, given, sizes) { are_taken_from(ranges, given, sizes) }
  claim every index, _ in old ranges { ranges.has(index) }
  claim if succeeds { is_covered(reference, ranges) }

  for index in reference.indices() {
    ranges[index] = given.get(index) else {
      size = sizes.get(index) else fail Problem.index_has_no_size(index)
      Range { first: 0, last: size - 1 }
    }
  }
}

fn given_ranges(formula: Formula) -> Ranges {
  claim if succeeds {
    every given in formula.ranges { result.get(given.index) == given.range }
  }

  claim if succeeds {
    every index: Text { result.has(index) == formula.has_range(index) }
  }

  var ranges = Ranges()
  for given in formula.ranges {
    if ranges.has(given.index) { fail Problem.duplicate_range(given.index) }
    ranges[given.index] = given.range
  }

  ranges
}

// Returns the size of each index that's written alone, and isn't given a range.
fn index_sizes(formula: Formula, views: Map<Text, View>, given: Ranges) -> Map<Text, Int> {
  claim if succeeds {
    every reference: Reference {
      if formula.mentions(reference) { has_sizes(reference, views, given, result) }
    }
  }

  var uses = List<IndexUse>()
  mentioned = all_references(formula)
  for done, reference in mentioned {
    invariant every earlier in mentioned[..done] { is_listed(earlier, views, given, uses) }

    view = views.get(reference.array) else fail Problem.unknown_array(reference.array)
    if reference.subscripts.size != view.axes.size {
      fail Problem.wrong_index_count(reference.array)
    }

    for at, subscript in reference.subscripts {
      invariant every n in 0..at {
        has_use(reference.subscripts[n], view.axes[n].size, given, uses)
      }

      if subscript is :alone(index) and not given.has(index) {
        uses.push(IndexUse { index, array: reference.array, size: view.axes[at].size })
      }
    }
  }

  agree_on_sizes(uses)
}

pub fn all_references(formula: Formula) -> List<Reference> {
  claim every reference: Reference { result.has(reference) == formula.mentions(reference) }

  [formula.output] + references(formula.terms)
}

pub fn references(terms: [Term]) -> List<Reference> {
  claim every reference: Reference { result.has(reference) == appears_in(terms, reference) }

  var found = List<Reference>()
  for done, term in terms {
    for at, factor in term.factors {
      invariant every wanted: Reference {
        found.has(wanted)
          == (appears_in(terms[..done], wanted)
            or any each in term.factors[..at] { is_or_holds(each, wanted) })
      }

      match factor {
        :number(_) => {}
        :element(reference) => found.push(reference)
        :group(inner) => found.append(references(inner))
      }
    }
  }

  found
}

fn agree_on_sizes(uses: [IndexUse]) -> Map<Text, Int> {
  claim fails == any a in uses {
    any b in uses { a.index == b.index and a.size != b.size }
  }

  // So a loop over an index neither overruns a dimension nor stops short of its end.
  claim if succeeds {
    every use in uses { result.get(use.index) == use.size }
  }

  var sizes = Map<Text, Int>()
  for at, use in uses {
    invariant every earlier in uses[..at] { sizes.get(earlier.index) == earlier.size }
    invariant every index, _ in sizes {
      any earlier in uses[..at] { earlier.index == index }
    }

    if sizes.get(use.index) is some(size) and size != use.size {
      first = uses.first_where(each => each.index == use.index) else panic("it was used earlier")
      fail Problem.conflicting_sizes(first, use)
    }

    sizes[use.index] = use.size
  }

  sizes
}

// An index has the range that it's given, or else covers each dimension where it's written alone.
pub spec fn are_ranges_of(formula: Formula, views: Map<Text, View>, ranges: Ranges) -> Bool {
  every given in formula.ranges { ranges.get(given.index) == given.range }
    and every reference: Reference {
      if formula.mentions(reference) {
        every at, subscript in reference.subscripts {
          if subscript is :alone(index) and not formula.has_range(index) {
            ranges.get(index) is some(range)
              and range.first == 0
              and dimension(reference, at, views) is some(size)
              and range.last == size - 1
          }
        }
      }
    }
}

// No index without a range is written alone in two dimensions of different sizes, anywhere in the
// formula.
pub spec fn has_no_conflict(formula: Formula, views: Map<Text, View>) -> Bool {
  every a: Reference {
    every b: Reference {
      if formula.mentions(a) and formula.mentions(b) { agree(formula, a, b, views) }
    }
  }
}

spec fn agree(formula: Formula, a: Reference, b: Reference, views: Map<Text, View>) -> Bool {
  every m, subscript in a.subscripts {
    every n, other in b.subscripts {
      if subscript is :alone(index) and not formula.has_range(index) and subscript == other {
        dimension(a, m, views) is some(size) and dimension(b, n, views) == size
      }
    }
  }
}

spec fn dimension(reference: Reference, at: Int, views: Map<Text, View>) -> Int? {
  view = views.get(reference.array) else return none
  view.axes.get(at)?.size
}

spec fn has_sizes(
  reference: Reference,
  views: Map<Text, View>,
  given: Ranges,
  sizes: Map<Text, Int>,
) -> Bool {
  view = views.get(reference.array) else return false
  view.axes.size == reference.subscripts.size and every at, subscript in reference.subscripts {
    if subscript is :alone(index) and not given.has(index) {
      sizes.get(index) == view.axes[at].size
    }
  }
}

spec fn is_listed(
  reference: Reference,
  views: Map<Text, View>,
  given: Ranges,
  uses: [IndexUse],
) -> Bool {
  view = views.get(reference.array) else return false
  view.axes.size == reference.subscripts.size and every at, subscript in reference.subscripts {
    has_use(subscript, view.axes[at].size, given, uses)
  }
}

spec fn has_use(subscript: WrittenSubscript, size: Int, given: Ranges, uses: [IndexUse]) -> Bool {
  :alone(index) = subscript else return true
  given.has(index) or any use in uses { use.index == index and use.size == size }
}

spec fn are_taken_from(ranges: Ranges, given: Ranges, sizes: Map<Text, Int>) -> Bool {
  every index, range in ranges {
    if given.has(index) {
      given.get(index) == range
    } else {
      sizes.get(index) is some(size) and range.first == 0 and range.last == size - 1
    }
  }
}

spec fn is_covered(reference: Reference, ranges: Ranges) -> Bool {
  every subscript in reference.subscripts {
    if subscript is :alone(index) { ranges.has(index) }
  }
}
