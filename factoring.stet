// Moves each sum inward, past the factors that don't depend on its index. So A[i,j] * B[j,k] * x[k]
// takes two matrix-vector products, and not a pass over every i, j and k.

import ./expression { Index, Node, Signed, product, sum }
import ./order { loop_order }
import ./problem { Problem }

pub fn factored(node: Node, indices: [Index]) -> Node {
  match node.kind {
    :number(_) | :element(_) => node
    :product(factors) => product(factors.map(factor => factored(factor, indices)))
    :terms(terms) => Node(:terms(terms.map(term => Signed {
      is_negated: term.is_negated,
      node: factored(term.node, indices),
    })))
    :sum(summed, body) => {
      inner = factored(body, indices)
      factors: List<Node> = if inner.kind is :product(parts) { parts } else { [inner] }

      // Of two sums that cost the same, the one that suits an inner loop is taken first.
      sum_cheapest_first(loop_order(summed, [], body, indices).reversed(), factors, indices)
    }
  }
}

// This is greedy, since finding the best order is NP-hard.
fn sum_cheapest_first(take summed: List<Size>, take factors: List<Node>, indices: [Index]) -> Node {
  loop {
    users = users_by_index(factors)
    index = summed
        .filter(each => users.has(each))
        .min_by(each => cost(each, users[each], factors, indices)) else {
      // No factor has the indices that are left, which happens if they were beside an empty sum.
      return sum(summed, product(factors))
    }

    summed.retain(each => each != index)
    positions = users[index]
    var inside = List<Node>()
    for at in reverse positions { inside.push(factors.remove(at)) }
    inside.reverse()
    body = product(inside)

    // Each loop makes at least two passes, so these couldn't be counted. Finding that out only
    // after planning them can take minutes.
    if body.indices.size >= 63 { fail Problem.too_much_work }
    factors.insert(positions[0], sum_over(index, body))
  }
}

// Gives the positions of the factors that depend on each index, in increasing order.
fn users_by_index(factors: [Node]) -> Map<Size, List<Size>> {
  var users = Map<Size, List<Size>>()
  for at, factor in factors {
    for index in factor.indices { users.get_or_insert(index, []).push(at) }
  }

  users
}

// Ranks the sum of these factors over an index. A sum of one factor takes no multiplications, so it
// goes first. Then the smallest result wins, because later sums have to work through it.
fn cost(summed: Size, positions: [Size], factors: [Node], indices: [Index]) -> (Bool, F64) {
  var result_size = 1.0
  for index in Set.of(positions.flat_map(at => factors[at].indices)) {
    if index != summed { result_size *= F64(indices[index].size) }
  }

  (positions.size > 1, result_size)
}

// A sum of a sum becomes one, so that its loops can go in any order.
fn sum_over(index: Size, take body: Node) -> Node {
  if body.kind is :sum(summed, inner) { sum([index] + summed, inner) } else { sum([index], body) }
}
