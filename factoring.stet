// Moves each sum inward, past the factors that don't depend on its index. So A[i,j] * B[j,k] * x[k]
// takes two matrix-vector products, and not a pass over every i, j and k.

part proofs/factoring

import ./expression { Index, Node, Signed, check_loop_count, product, sum }
import ./meaning { World, are_equivalent, meaning, node_count, product_at, sum_of, total_at }
import ./order { loop_order }
import ./point { Point, moved, travel, value_at }

// The cheapest grouping may have no index that all of its products share, so that they can't be
// worked out a slice at a time. The others build each product around one index: the first or the
// last of those that the sum's result has, or one that it sums.
pub type Grouping = cheapest | around_first | around_last | around_summed

pub fn factored(node: Node, indices: [Index], grouping: Grouping) -> Node {
  // No term is lost or repeated, whatever the arrays hold and however large they are.
  claim if succeeds { are_equivalent(result, node) }

  match node.kind {
    :number(_) | :element(_) => node
    :product(factors) => {
      parts = factors.map(factor => factored(factor, indices, grouping))
      proof same_products(parts, factors)
      product(parts)
    }
    :terms(terms) => {
      parts = terms.map(term => Signed {
        is_negated: term.is_negated,
        node: factored(term.node, indices, grouping),
      })

      proof same_totals(parts, terms)
      Node(:terms(parts))
    }
    :sum(summed, body) => {
      inner = factored(body, indices, grouping)
      factors: List<Node> = if inner.kind is :product(parts) { parts } else { [inner] }

      // Of two sums that cost the same, the one that suits an inner loop is taken first.
      order = loop_order(summed, [], body, indices).reversed()
      proof sum_is_reordered(summed, order, body, factors)
      pivot: Size? = match grouping {
        :cheapest => none
        :around_first => node.indices.first()
        :around_last => node.indices.last()
        :around_summed => summed.first()
      }

      sum_cheapest_first(order, factors, indices, pivot)
    }
  }
}

// This is greedy, since finding the best order is NP-hard. Products that have the `pivot` go before
// others. If it's summed, that's done last, around all of the factors.
fn sum_cheapest_first(
  take summed: List<Size>,
  take factors: List<Node>,
  indices: [Index],
  pivot: Size?,
) -> Node {
  claim if succeeds { is_sum_of_product(result, old summed, old factors) }

  loop {
    invariant are_equal_sums(summed, factors, old summed, old factors)

    users = users_by_index(factors)
    index = summed
        .filter(each => users.has(each) and each != pivot)
        .min_by(each => cost(each, users[each], factors, indices, pivot)) else {
      // Apart from the pivot, no factor has the indices that are left, since they canceled out or
      // were beside an empty sum.
      check_loop_count(summed.size)
      spec before = factors
      body = product(factors)
      proof sum_is_reordered(summed, summed, body, before)
      return sum(summed, body)
    }

    at = summed.find(index) else panic("it was chosen from these")
    spec before = factors
    factors = with_sum_inside(index, factors, users[index][0])
    proof one_sum_is_done(summed, at, before, factors)
    summed.remove(at)
  }
}

// Replaces the factors that depend on an index by their sum over it, which goes at `position`.
fn with_sum_inside(index: Size, take factors: List<Node>, position: Size) -> List<Node> {
  claim if succeeds { is_summed(result, index, old factors) }

  var inside = List<Node>(), outside = List<Node>()
  for at, factor in take factors {
    invariant is_permutation(outside + inside, (old factors)[..at])

    if factor.indices.has(index) { inside.push(factor) } else { outside.push(factor) }
  }

  spec (outer, inner) = (outside, inside)
  outside.insert(position, sum_over(index, inside))
  proof sum_is_inside(index, old factors, outer, inner, outside, position)
  outside
}

// Gives the positions of the factors that depend on each index, in increasing order.
fn users_by_index(factors: [Node]) -> Map<Size, List<Size>> {
  var users = Map<Size, List<Size>>()
  for at, factor in factors {
    for index in factor.indices { users.get_or_insert(index, []).push(at) }
  }

  users
}

// Ranks the sum of these factors over an index. A sum of one factor takes no multiplications, so it
// goes first. Then the smallest result wins, because later sums have to work through it.
fn cost(
  summed: Size,
  positions: [Size],
  factors: [Node],
  indices: [Index],
  pivot: Size?,
) -> (Bool, Bool, F64) {
  involved = Set.of(positions.flat_map(at => factors[at].indices))
  var result_size = 1.0
  for index in involved {
    if index != summed { result_size *= F64(indices[index].size) }
  }

  (positions.size > 1, pivot is some(index) and not involved.has(index), result_size)
}

// A sum of a sum becomes one, so that its loops can go in any order.
fn sum_over(index: Size, take factors: List<Node>) -> Node {
  claim if succeeds { is_sum_of_product(result, [index], old factors) }

  body = product(factors)
  check_loop_count(body.indices.size)
  proof sum_is_reordered([index], [index], body, old factors)
  if body.kind is :sum(summed, inner) { sum([index] + summed, inner) } else { sum([index], body) }
}

// Returns the product of the other factors, followed by that of the factors with each of these sets
// of indices.
pub fn set_apart(factors: [Node], groups: [List<Size>]) -> List<Node> {
  claim every world: World {
    every point: Point {
      product_at(result, point, world) == product_at(factors, point, world)
    }
  }

  var places = Map<List<Size>, Size>()
  for at, group in groups { places[group] = at + 1 }
  sorted = factors.sorted_by(factor => places.get(factor.indices) else 0)

  var parts = List<Node>(), start: Size = 0
  for at, factor in sorted {
    invariant start <= at and (at < sorted.size or start == at)
    invariant every world: World {
      every point: Point {
        product_at(parts, point, world) == product_at(sorted[..start], point, world)
      }
    }

    if sorted.get(at + 1) is some(next) and places.get(next.indices) == places.get(factor.indices) {
      continue
    }

    proof product_is_split(sorted[..at + 1], sorted[..start], sorted[start..at + 1])
    parts.push(product(sorted[start..at + 1]))
    start = at + 1
  }

  proof product_is_split(factors, sorted, [])  // Sorting the factors keeps their product.
  parts
}
