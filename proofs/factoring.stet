// The algebra that lets a sum move past its factors.

part of factoring

spec fn passes(index: Size, world: World) -> [Int] { range_list(0, value_at(world.sizes, index)) }

spec fn sum_of_product(summed: [Size], factors: [Node], point: Point, world: World) -> Int {
  index = summed.first() else return product_at(factors, point, world)
  passes(index, world).sum(n => sum_of_product(summed[1..], factors, moved(point, index, n), world))
}

spec fn is_sum_of_product(node: Node, summed: [Size], factors: [Node]) -> Bool {
  every world: World {
    every point: Point {
      meaning(node, point, world) == sum_of_product(summed, factors, point, world)
    }
  }
}

spec fn are_equal_sums(a: [Size], of_a: [Node], b: [Size], of_b: [Node]) -> Bool {
  every world: World {
    every point: Point {
      sum_of_product(a, of_a, point, world) == sum_of_product(b, of_b, point, world)
    }
  }
}

spec fn is_summed(after: [Node], index: Size, before: [Node]) -> Bool {
  every world: World {
    every point: Point {
      product_at(after, point, world) == sum_of_product([index], before, point, world)
    }
  }
}

proof fn same_products(a: [Node], b: [Node]) {
  require a.size == b.size, every at in 0..a.size { are_equivalent(a[at], b[at]) }
  claim every world: World {
    every point: Point { product_at(a, point, world) == product_at(b, point, world) }
  }

  if a.size > 0 { same_products(a[..a.size - 1], b[..a.size - 1]) }
}

proof fn same_totals(a: [Signed], b: [Signed]) {
  require a.size == b.size,
    every at in 0..a.size {
      a[at].is_negated == b[at].is_negated and are_equivalent(a[at].node, b[at].node)
    }

  claim every world: World {
    every point: Point { total_at(a, point, world) == total_at(b, point, world) }
  }

  if a.size > 0 { same_totals(a[..a.size - 1], b[..a.size - 1]) }
}

spec fn agree_on(indices: [Size], a: Point, b: Point) -> Bool {
  every index in indices { value_at(a, index) == value_at(b, index) }
}

// A node's value depends on no other indices than those that it lists.
proof fn node_ignores_others(node: Node, a: Point, b: Point, world: World) {
  require agree_on(node.indices, a, b)
  decreases (node_count(node), 0)
  claim meaning(node, a, world) == meaning(node, b, world)

  match node.kind {
    :number(_) => {}
    :element(access) => prove travel(access.steps, a) == travel(access.steps, b)
    :product(factors) => product_ignores_others(factors, a, b, world)
    :terms(terms) => total_ignores_others(terms, a, b, world)
    :sum(summed, body) => sum_ignores_others(summed, body, a, b, world)
  }
}

proof fn product_ignores_others(factors: [Node], a: Point, b: Point, world: World) {
  require every factor in factors { agree_on(factor.indices, a, b) }
  decreases (factors.sum(factor => node_count(factor)), 1)
  claim product_at(factors, a, world) == product_at(factors, b, world)

  if factors.last() is some(last) {
    product_ignores_others(factors[..factors.size - 1], a, b, world)
    node_ignores_others(last, a, b, world)
  }
}

proof fn total_ignores_others(terms: [Signed], a: Point, b: Point, world: World) {
  require every term in terms { agree_on(term.node.indices, a, b) }
  decreases (terms.sum(term => node_count(term.node)), 1)
  claim total_at(terms, a, world) == total_at(terms, b, world)

  if terms.last() is some(last) {
    total_ignores_others(terms[..terms.size - 1], a, b, world)
    node_ignores_others(last.node, a, b, world)
  }
}

proof fn sum_ignores_others(summed: [Size], body: Node, a: Point, b: Point, world: World) {
  require every index in body.indices {
    summed.has(index) or value_at(a, index) == value_at(b, index)
  }

  decreases (node_count(body), summed.size + 1)
  claim sum_of(summed, body, a, world) == sum_of(summed, body, b, world)

  if summed.first() is some(index) {
    prove every n in passes(index, world) {
      sum_of(summed[1..], body, moved(a, index, n), world)
        == sum_of(summed[1..], body, moved(b, index, n), world)
    } by {
      sum_ignores_others(summed[1..], body, moved(a, index, n), moved(b, index, n), world)
    }
  } else {
    node_ignores_others(body, a, b, world)
  }
}

proof fn body_as_factors(summed: [Size], body: Node, factors: [Node], point: Point, world: World) {
  require every each: Point {
    meaning(body, each, world) == product_at(factors, each, world)
  }

  claim sum_of(summed, body, point, world) == sum_of_product(summed, factors, point, world)

  if summed.first() is some(index) {
    prove every n in passes(index, world) {
      sum_of(summed[1..], body, moved(point, index, n), world)
        == sum_of_product(summed[1..], factors, moved(point, index, n), world)
    } by {
      body_as_factors(summed[1..], body, factors, moved(point, index, n), world)
    }
  }
}

proof fn products_join(a: [Node], b: [Node], point: Point, world: World) {
  claim product_at(a + b, point, world) == product_at(a, point, world) * product_at(b, point, world)

  if b.size > 0 { products_join(a, b[..b.size - 1], point, world) }
}

proof fn factors_commute(a: [Node], b: [Node], point: Point, world: World) {
  require is_permutation(a, b)
  claim product_at(a, point, world) == product_at(b, point, world)

  if a.last() is some(last) and b.find(last) is some(at) {
    factors_commute(a[..a.size - 1], b.without(at), point, world)
    one_factor_moves_out(b, at, point, world)
  }
}

proof fn one_factor_moves_out(factors: [Node], at: Int, point: Point, world: World) {
  require 0 <= at < factors.size
  claim product_at(factors, point, world)
    == product_at(factors.without(at), point, world) * meaning(factors[at], point, world)

  products_join(factors[..at + 1], factors[at + 1..], point, world)
  products_join(factors[..at], factors[at + 1..], point, world)
}

// Factors that don't depend on an index can be taken out of the sum over it.
proof fn others_move_out(
  index: Size,
  factors: [Node],
  outer: [Node],
  inner: [Node],
  point: Point,
  world: World,
) {
  require is_permutation(outer + inner, factors),
    every factor in outer { not factor.indices.has(index) }

  spec scale = product_at(outer, point, world)
  claim sum_of_product([index], factors, point, world)
    == scale * sum_of_product([index], inner, point, world)

  prove every n in passes(index, world) {
    product_at(factors, moved(point, index, n), world)
      == scale * product_at(inner, moved(point, index, n), world)
  } by {
    factors_commute(outer + inner, factors, moved(point, index, n), world)
    products_join(outer, inner, moved(point, index, n), world)
    product_ignores_others(outer, point, moved(point, index, n), world)
  }

  sum_scaled(
    passes(index, world),
    scale,
    n => product_at(inner, moved(point, index, n), world),
    n => product_at(factors, moved(point, index, n), world),
  )
}

proof fn equal_points_give_equal_sums(
  summed: [Size],
  factors: [Node],
  a: Point,
  b: Point,
  world: World,
) {
  require every index: Size { value_at(a, index) == value_at(b, index) }
  claim sum_of_product(summed, factors, a, world) == sum_of_product(summed, factors, b, world)

  if summed.first() is some(index) {
    prove every n in passes(index, world) {
      sum_of_product(summed[1..], factors, moved(a, index, n), world)
        == sum_of_product(summed[1..], factors, moved(b, index, n), world)
    } by {
      equal_points_give_equal_sums(
        summed[1..],
        factors,
        moved(a, index, n),
        moved(b, index, n),
        world,
      )
    }
  } else {
    product_ignores_others(factors, a, b, world)
  }
}

proof fn two_sums_swap(
  i: Size,
  j: Size,
  rest: [Size],
  factors: [Node],
  point: Point,
  world: World,
) {
  claim sum_of_product([i, j] + rest, factors, point, world)
    == sum_of_product([j, i] + rest, factors, point, world)

  if i != j {
    prove every m in passes(i, world) {
      every n in passes(j, world) {
        sum_of_product(rest, factors, moved(moved(point, j, n), i, m), world)
          == sum_of_product(rest, factors, moved(moved(point, i, m), j, n), world)
      }
    } by {
      equal_points_give_equal_sums(
        rest,
        factors,
        moved(moved(point, j, n), i, m),
        moved(moved(point, i, m), j, n),
        world,
      )
    }

    sum_by_rows_or_columns(
      passes(i, world),
      passes(j, world),
      (m, n) => sum_of_product(rest, factors, moved(moved(point, i, m), j, n), world),
      m => sum_of_product([j] + rest, factors, moved(point, i, m), world),
      n => sum_of_product([i] + rest, factors, moved(point, j, n), world),
    )
  }
}

proof fn one_sum_moves_out(summed: [Size], at: Int, factors: [Node], point: Point, world: World) {
  require 0 <= at < summed.size
  claim sum_of_product(summed, factors, point, world)
    == sum_of_product([summed[at]] + summed.without(at), factors, point, world)

  if at > 0 {
    spec first = summed[0]
    spec rest = summed[1..].without(at - 1)
    prove every n in passes(first, world) {
      sum_of_product(summed[1..], factors, moved(point, first, n), world)
        == sum_of_product([summed[at]] + rest, factors, moved(point, first, n), world)
    } by {
      one_sum_moves_out(summed[1..], at - 1, factors, moved(point, first, n), world)
    }

    two_sums_swap(first, summed[at], rest, factors, point, world)
  }
}

proof fn sums_commute(a: [Size], b: [Size], factors: [Node], point: Point, world: World) {
  require is_permutation(a, b)
  claim sum_of_product(a, factors, point, world) == sum_of_product(b, factors, point, world)

  if a.first() is some(index) and b.find(index) is some(at) {
    prove is_permutation(a[1..], b.without(at))
    prove every n in passes(index, world) {
      sum_of_product(a[1..], factors, moved(point, index, n), world)
        == sum_of_product(b.without(at), factors, moved(point, index, n), world)
    } by {
      sums_commute(a[1..], b.without(at), factors, moved(point, index, n), world)
    }

    one_sum_moves_out(b, at, factors, point, world)
  }
}

proof fn innermost_sum_is_done(
  rest: [Size],
  index: Size,
  before: [Node],
  after: [Node],
  point: Point,
  world: World,
) {
  require is_summed(after, index, before)
  claim sum_of_product(rest + [index], before, point, world)
    == sum_of_product(rest, after, point, world)

  if rest.first() is some(first) {
    prove every n in passes(first, world) {
      sum_of_product(rest[1..] + [index], before, moved(point, first, n), world)
        == sum_of_product(rest[1..], after, moved(point, first, n), world)
    } by {
      innermost_sum_is_done(rest[1..], index, before, after, moved(point, first, n), world)
    }
  }
}

proof fn one_sum_is_done(summed: [Size], at: Int, before: [Node], after: [Node]) {
  require 0 <= at < summed.size, is_summed(after, summed[at], before)

  spec rest = summed.without(at)
  claim are_equal_sums(summed, before, rest, after)

  prove every world: World {
    every point: Point {
      sum_of_product(summed, before, point, world) == sum_of_product(rest, after, point, world)
    }
  } by {
    sums_commute(summed, rest + [summed[at]], before, point, world)
    innermost_sum_is_done(rest, summed[at], before, after, point, world)
  }
}

proof fn sum_is_reordered(summed: [Size], order: [Size], body: Node, factors: [Node]) {
  require is_permutation(summed, order)
  require every world: World {
    every point: Point {
      meaning(body, point, world) == product_at(factors, point, world)
    }
  }

  claim every world: World {
    every point: Point {
      sum_of(summed, body, point, world) == sum_of_product(order, factors, point, world)
    }
  } by {
    body_as_factors(summed, body, factors, point, world)
    sums_commute(summed, order, factors, point, world)
  }
}

// `after` is the outer factors, with the sum of the inner ones at `at`.
proof fn sum_is_inside(
  index: Size,
  before: [Node],
  outer: [Node],
  inner: [Node],
  after: [Node],
  at: Int,
) {
  require is_permutation(outer + inner, before),
    every factor in outer { not factor.indices.has(index) }
  require 0 <= at < after.size,
    after.without(at) == outer,
    is_sum_of_product(after[at], [index], inner)
  claim is_summed(after, index, before)

  prove every world: World {
    every point: Point {
      product_at(after, point, world) == sum_of_product([index], before, point, world)
    }
  } by {
    one_factor_moves_out(after, at, point, world)
    others_move_out(index, before, outer, inner, point, world)
  }
}

proof fn product_is_split(factors: [Node], a: [Node], b: [Node]) {
  require is_permutation(a + b, factors)
  claim every world: World {
    every point: Point {
      product_at(a, point, world) * product_at(b, point, world) == product_at(factors, point, world)
    }
  } by {
    products_join(a, b, point, world)
    factors_commute(a + b, factors, point, world)
  }
}
