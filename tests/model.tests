// Random formulas, and what they mean when worked out an element at a time. This uses none of the
// package's code.

import indexloops { Array }
import random { Rng }

pub data Use { array: Array, indices: List<Text> }
pub data Term { sign: Int, factors: List<Factor> }
pub type Factor = number(Int) | use(Use) | group(List<Term>)

pub data Case {
  sizes: Map<Text, Int>,
  uses: List<Use> = [],  // The first is the output.
  update: Text,
  terms: List<Term> = [],
}

pub fn random_case(edit rng: Rng) -> Case {
  var case = Case { sizes: Map(), update: ["=", "=", "+=", "-="][rng.below(4)] }

  // Two of these are names that the package would choose for itself.
  for index in ["i", "j", "sum", "at"] {
    case.sizes[index] = if rng.chance(0.15) { rng.below(2) } else { rng.between(2, 4) }
  }

  _ = case.new_use(edit rng)
  case.terms = case.new_terms(edit rng, 2)
  case
}

fn Case.new_terms(edit self, edit rng: Rng, depth: Int) -> List<Term> {
  List.filled_by(if rng.chance(0.5) { 1 } else { rng.between(2, 3) }, _ => {
    factors = List.filled_by(rng.between(1, depth + 2), _ => @new_factor(edit rng, depth))
    Term { sign: if rng.chance(0.25) { -1 } else { 1 }, factors }
  })
}

fn Case.new_factor(edit self, edit rng: Rng, depth: Int) -> Factor {
  match rng.below(12) {
    0 => :number(rng.below(9))
    1 | 2 if depth > 0 => :group(@new_terms(edit rng, depth - 1))
    3 => :use(@uses[0])
    else => :use(@new_use(edit rng))
  }
}

fn Case.new_use(edit self, edit rng: Rng) -> Use {
  indices = List.filled_by(rng.below(4), _ => @sizes.keys()[rng.below(4)])
  var array = Array { name: "a{@uses.size}", dimensions: indices.map(index => @sizes[index]) }
  match rng.below(3) {
    0 => {}
    1 => array.layout = :column_major
    else => {
      // Only an input's elements may coincide.
      var strides = List.filled(indices.size, 0)
      var room = 1
      var order = List.filled_by(indices.size, at => at)
      rng.shuffle(edit order)
      for at in order {
        stride = if @uses.is_empty() { room + rng.below(2) } else { rng.below(room + 2) }
        room += stride * max(array.dimensions[at] - 1, 0)
        strides[at] = if rng.chance(0.3) { -stride } else { stride }
      }

      array.layout = :strides(strides)
      array.offset = room - 1
    }
  }

  array.offset += rng.below(3)
  if rng.chance(0.06) { array.storage = "a0" }
  @uses.push(Use { array, indices })
  Use { array, indices }
}

pub fn Case.formula(self) -> Text { "{@uses[0].written()} {@update} {written(@terms)}" }

fn Use.written(self) -> Text { "{@array.name}[{@indices.join(",")}]" }

fn written(terms: [Term]) -> Text {
  terms
    .map(term => {
      factors = term.factors.map(factor => match factor {
        :number(n) => "{n}"
        :use(use) => use.written()
        :group(inner) => "({written(inner)})"
      })

      "{if term.sign < 0 { "-" } else { "+" }} {factors.join(" * ")}"
    })
    .join(" ")
}

pub type Point = Map<Text, Int>

// Extends a point in every way, by those of the indices that it lacks.
pub fn Case.points(self, start: Point, indices: [Text]) -> List<Point> {
  var points: List<Point> = [start]
  for index in Set.of(indices) {
    if start.has(index) { continue }
    points = points.flat_map(point => List.filled_by(@sizes[index], n => {
      var extended = copy point
      extended[index] = n
      extended
    }))
  }

  points
}

pub fn Use.storage(self) -> Text { @array.storage else @array.name }

pub fn Use.address(self, point: Point) -> Int {
  sizes = @array.dimensions
  var address = 0
  match @array.layout {
    :row_major => for at, index in @indices { address = address * sizes[at] + point[index] }
    :column_major => for at, index in reverse @indices {
      address = address * sizes[at] + point[index]
    }
    :strides(strides) => for at, index in @indices { address += strides[at] * point[index] }
  }

  @array.offset + address
}

pub fn Case.value(self, terms: [Term], point: Point, buffers: Map<Text, List<Int?>>) -> Int {
  var total = 0
  for term in terms {
    for inner in @points(point, @summed(term)) {
      var product = term.sign
      for factor in term.factors {
        product = product *% match factor {
          :number(n) => n
          :use(use) => buffers[use.storage()][use.address(inner)] else panic("it was filled")
          :group(group) => @value(group, inner, buffers)
        }
      }

      total = total +% product
    }
  }

  total
}

// Counts the multiplications in working a formula out as it's written.
pub fn Case.plain_count(self, terms: [Term], point: Point) -> Int {
  terms.sum(term => @points(point, @summed(term)).sum(inner => {
    inside = term.factors.sum(factor => if factor is :group(group) {
      @plain_count(group, inner)
    } else {
      0
    })

    inside + term.factors.size - 1
  }))
}

fn Case.summed(self, term: Term) -> List<Text> {
  @sizes.keys().filter(index => {
    term.factors.any(factor => factor is :use(_) and mentions(factor, index))
      or term.factors.count(factor => mentions(factor, index)) > 1
  })
}

fn mentions(factor: Factor, index: Str) -> Bool {
  match factor {
    :number(_) => false
    :use(use) => use.indices.has(index)
    :group(terms) => terms.any(term => term.factors.any(inner => mentions(inner, index)))
  }
}
