// Shares a sum's loops out between the target and an accumulator, so that each term counts once.

import ./formula { Update }

// The target is cleared inside the `outer` loops, if at all, and stored to inside the `adding`
// ones. What's stored is the total over the `accumulated` ones.
pub data Nest {
  outer: List<Size>,
  clears_target: Bool,
  adding: List<Size>,
  update: Update,
  accumulated: List<Size>,
}

// Summed loops that come last get an accumulator. Any that come earlier add into the target itself.
pub fn arrange(order: [Size], summed: [Size], update: Update) -> Nest {
  // Each loop is there once. An element is cleared before any of its terms, and an accumulator
  // holds the terms of only one element.
  claim result.outer + result.adding + result.accumulated == order
  claim every index in result.outer { not summed.has(index) }
  claim every index in result.accumulated { summed.has(index) }

  // However many stores an element gets, it ends up as if their total had been stored at once.
  claim every before: Int {
    every stored: List<Int> {
      if stored.size == 1 or result.adding.any(index => summed.has(index)) {
        after_stores(result, before, stored) == updated(before, update, stored.sum())
      }
    }
  }

  first_summed = first_of(summed, order)
  innermost = (order.find_last_where(index => not summed.has(index)) else -1) + 1
  clears_target = update == :set and first_summed < innermost
  Nest {
    outer: order[..first_summed],
    clears_target,
    adding: order[first_summed..innermost],
    update: if clears_target { :add } else { update },
    accumulated: order[innermost..],
  }
}

pub fn first_of(summed: [Size], order: [Size]) -> Size {
  order.find_where(index => summed.has(index)) else panic("a sum has an index")
}

spec fn updated(before: Int, update: Update, value: Int) -> Int {
  match update {
    :set => value
    :add => before + value
    :subtract => before - value
  }
}

spec fn after_stores(nest: Nest, before: Int, stored: [Int]) -> Int {
  last = stored.last() else return if nest.clears_target { 0 } else { before }
  updated(after_stores(nest, before, stored[..stored.size - 1]), nest.update, last)
}

proof fn stores_add_up(nest: Nest, before: Int, stored: [Int]) {
  about after_stores
  spec start = if nest.clears_target { 0 } else { before }
  claim if nest.update != :set or stored.size == 1 {
    after_stores(nest, before, stored) == updated(start, nest.update, stored.sum())
  }
}
