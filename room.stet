// Decides what fits in a temporary, and orders loops so that a sum which doesn't fit can be worked
// out a slice at a time, and still only once.

import ./expression { Index, Node }

// `elements` is the most in a temporary that only saves time.
pub data Room { indices: [Index], elements: Int }

// Whether there's room for a table over these indices.
pub fn Room.fits(self, spread: [Size]) -> Bool {
  var size = 1
  for index in spread {
    size = size.checked_mul(@indices[index].size) else return false
  }

  size <= @elements
}

// Whether there's room for the smallest table that holds a value with these indices, for use inside
// the loops of `path`.
pub fn Room.can_tabulate(self, path: [Size], indices: [Size]) -> Bool {
  @fits(least_spread(path, indices))
}

// How many of the loops in `path` a table for these indices can stay inside. It has to be outside
// the first that isn't one of them, or each pass of that would fill it again.
pub fn deepest_table(path: [Size], indices: [Size]) -> Size {
  path.find_where(index => not indices.has(index)) else path.size
}

// The indices that are left for that table to spread over.
pub fn least_spread(path: [Size], indices: [Size]) -> List<Size> {
  outer = path[..deepest_table(path, indices)]
  indices.filter(index => not outer.has(index))
}

// How many combinations these indices have. That only ranks choices, so it may saturate.
pub fn Room.count(self, indices: [Size]) -> Int {
  var count = 1
  for index in indices { count = count.saturating_mul(@indices[index].size) }
  count
}

// Whether a nest can have this order, without repeating a sum that another order wouldn't.
pub fn Room.allows(self, open: [Size], order: [Size], body: Node) -> Bool {
  (@without_repeats(open, order, body) else order) == order
}

// Reorders a nest's loops as little as it takes for no sum in its body to be repeated. A sum that's
// too large for a table needs its own indices outermost, until the rest of it fits. Returns none if
// the sums have no such index in common, or if one of the `open` loops around the nest isn't one.
pub fn Room.without_repeats(self, open: [Size], loops: [Size], body: Node) -> List<Size>? {
  var order = open + loops, settled = 0
  loop {
    large = @oversized(body, order[..settled])
    if large.is_empty() { return order[open.size..] }
    skipped = try order[settled..].find_where(index => large.all(indices => indices.has(index)))
    if skipped > 0 and settled < open.size { return none }
    order.insert(settled, order.remove(settled + skipped))
    settled += 1
  }
}

// Whether a sum has to be added up in its target, because one of its own loops has to go outside
// the target's.
pub fn Room.must_add_into(self, open: [Size], loops: [Size], node: Node) -> Bool {
  :sum(summed, body) = node.kind else return false
  @without_repeats(open, loops, node) is none
    and @without_repeats(open, loops + summed, body) is not none
}

pub fn Room.has_oversized(self, node: Node) -> Bool { not @oversized(node, []).is_empty() }

// Lists the indices of each sum of products that doesn't fit inside these loops. One that fits gets
// a nest of its own, so what's in it doesn't matter here.
fn Room.oversized(self, node: Node, outer: [Size]) -> List<List<Size>> {
  spread = node.indices.filter(index => not outer.has(index))
  if spread.is_empty() or @fits(spread) { return [] }
  match node.kind {
    :number(_) | :element(_) => []
    :product(factors) => factors.flat_map(factor => @oversized(factor, outer))
    :terms(terms) => terms.flat_map(term => @oversized(term.node, outer))
    :sum(_, body) if body.kind is :product(_) => [node.indices] + @oversized(body, outer)
    :sum(_, body) => @oversized(body, outer)
  }
}
