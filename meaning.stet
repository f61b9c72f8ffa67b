// What a node's value is, for claims to talk about. Its arithmetic is exact, so regrouping never
// changes it, while a term that's lost or repeated does.

import ./expression { Node, Signed }
import ./point { Point, Whole, address_at, moved, value_at }

// All that a value depends on: each index's size, each storage's elements, and each number.
pub spec data World {
  sizes: Point,
  contents: SpecMap<(Size, Int), Whole>,
  numbers: SpecMap<Text, Whole>,
}

pub spec fn are_equivalent(a: Node, b: Node) -> Bool {
  every world: World {
    every point: Point { meaning(a, point, world) == meaning(b, point, world) }
  }
}

pub spec fn meaning(node: Node, point: Point, world: World) -> Int {
  decreases (node_count(node), 0, 0)

  match node.kind {
    :number(digits) => world.numbers.get(digits)?.n else 0
    :element(access) =>
      element_at(world, access.view.storage, address_at(access.view, access.subscripts, point))
    :product(factors) => product_at(factors, point, world)
    :terms(terms) => total_at(terms, point, world)
    :sum(summed, body) => sum_of(summed, body, point, world)
  }
}

pub spec fn product_at(factors: [Node], point: Point, world: World) -> Int {
  decreases (factors.sum(factor => node_count(factor)), 1, 0)

  last = factors.last() else return 1
  product_at(factors[..factors.size - 1], point, world) * meaning(last, point, world)
}

pub spec fn total_at(terms: [Signed], point: Point, world: World) -> Int {
  decreases (terms.sum(term => node_count(term.node)), 1, 0)

  last = terms.last() else return 0
  value = meaning(last.node, point, world)
  total_at(terms[..terms.size - 1], point, world) + if last.is_negated { -value } else { value }
}

// Adds the body once for each combination of these indices.
pub spec fn sum_of(summed: [Size], body: Node, point: Point, world: World) -> Int {
  decreases (node_count(body), 2 * summed.size + 1, 0)

  index = summed.first() else return meaning(body, point, world)
  sum_below(value_at(world.sizes, index), index, summed[1..], body, point, world)
}

pub spec fn sum_below(
  end: Int,
  index: Size,
  rest: [Size],
  body: Node,
  point: Point,
  world: World,
) -> Int {
  decreases (node_count(body), 2 * rest.size + 2, max(end, 0))

  if end <= 0 { return 0 }
  sum_below(end - 1, index, rest, body, point, world)
    + sum_of(rest, body, moved(point, index, end - 1), world)
}

spec fn element_at(world: World, storage: Size, address: Int) -> Int {
  if not (0 <= address <= Int.max_value()) { return 0 }
  world.contents.get((storage, address))?.n else 0
}

pub spec fn node_count(node: Node) -> Int {
  claim result >= 1

  match node.kind {
    :number(_) | :element(_) => 1
    :product(factors) => 1 + factors.sum(factor => node_count(factor))
    :terms(terms) => 1 + terms.sum(term => node_count(term.node))
    :sum(_, body) => 1 + node_count(body)
  }
}

pub proof fn sum_below_is_a_sum(
  end: Int,
  index: Size,
  rest: [Size],
  body: Node,
  point: Point,
  world: World,
) {
  about sum_below(end, index, rest, body, point, world)
  claim sum_below(end, index, rest, body, point, world)
    == range_list(0, end).sum(n => sum_of(rest, body, moved(point, index, n), world))
}
