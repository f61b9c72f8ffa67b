// Finds the size of each index from the dimensions that it's used for.

import ./formula { Formula, Reference, Term }
import ./problem { IndexUse, Problem }
import ./view { View }

// Returns the indices in the order of their first use. A formula that passes has only declared
// arrays, each with the right number of indices.
pub fn index_sizes(formula: Formula, views: Map<Text, View>) -> Map<Text, Int> {
  var uses = List<IndexUse>()
  for reference in [formula.output] + references(formula.terms) {
    view = views.get(reference.array) else fail Problem.unknown_array(reference.array)
    if reference.indices.size != view.axes.size { fail Problem.wrong_index_count(reference.array) }
    for at, index in reference.indices {
      uses.push(IndexUse { index, array: reference.array, size: view.axes[at].size })
    }
  }

  agree_on_sizes(uses)
}

pub fn references(terms: [Term]) -> List<Reference> {
  var found = List<Reference>()
  for term in terms {
    for factor in term.factors {
      match factor {
        :number(_) => {}
        :element(reference) => found.push(reference)
        :group(inner) => found.append(references(inner))
      }
    }
  }

  found
}

fn agree_on_sizes(uses: [IndexUse]) -> Map<Text, Int> {
  claim fails == any a in uses {
    any b in uses { a.index == b.index and a.size != b.size }
  }

  // So a loop over an index neither overruns a dimension nor stops short of its end.
  claim if succeeds {
    every use in uses { result.get(use.index) == use.size }
  }

  var sizes = Map<Text, Int>()
  for at, use in uses {
    invariant every earlier in uses[..at] { sizes.get(earlier.index) == earlier.size }
    invariant every index, _ in sizes {
      any earlier in uses[..at] { earlier.index == index }
    }

    if sizes.get(use.index) is some(size) and size != use.size {
      first = uses.first_where(each => each.index == use.index) else panic("it was used earlier")
      fail Problem.conflicting_sizes(first, use)
    }

    sizes[use.index] = use.size
  }

  sizes
}
