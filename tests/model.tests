// Random formulas, and what they mean when worked out an element at a time. This uses none of the
// package's code.

import indexloops { Array, Overrun }
import random { Rng }

pub data Use { array: Array, subscripts: List<Subscript> }
pub type Subscript = alone(Text) | parts(List<(Int, Text?)>)
pub data Term { sign: Int, factors: List<Factor> }
pub type Factor = number(Int) | use(Use) | group(List<Term>)

pub data Case {
  values: Map<Text, List<Int>>,  // Those of each index.
  ranged: Set<Text> = Set(),     // The indices that get a range, even if they're written alone.
  has_arithmetic: Bool = false,
  is_batch: Bool = false,  // Whether it's meant to read its output within rows.
  uses: List<Use> = [],    // The first is the output.
  update: Text,
  terms: List<Term> = [],
}

pub fn random_case(edit rng: Rng, has_arithmetic: Bool = false) -> Case {
  var case = Case { values: Map(), has_arithmetic, update: ["=", "=", "+=", "-="][rng.below(4)] }

  // Two of these are names that the package would choose for itself.
  for index in ["i", "j", "sum", "at"] {
    size = if rng.chance(0.15) { rng.below(2) } else { rng.between(2, 4) }
    if has_arithmetic and rng.chance(0.5) { case.ranged.add(index) }
    first = if case.ranged.has(index) { rng.between(-2, 2) } else { 0 }
    case.values[index] = List.filled_by(size, n => first + n)
  }

  _ = case.new_use(edit rng)
  case.terms = case.new_terms(edit rng, 2)
  case
}

// A case whose output has several dimensions, and is often read with the widest ones left alone.
pub fn random_batch(edit rng: Rng) -> Case {
  loop {
    var case = random_case(edit rng, has_arithmetic: rng.chance(0.5))
    (case.uses, case.terms, case.is_batch) = ([case.uses[0]], [], true)
    if case.uses[0].subscripts.size < 2 or case.batch_dimensions().is_empty() { continue }
    case.terms = case.new_terms(edit rng, 2)
    return case
  }
}

fn Case.new_terms(edit self, edit rng: Rng, depth: Int) -> List<Term> {
  List.filled_by(if rng.chance(0.5) { 1 } else { rng.between(2, 3) }, _ => {
    factors = List.filled_by(rng.between(1, depth + 2), _ => @new_factor(edit rng, depth))
    Term { sign: if rng.chance(0.25) { -1 } else { 1 }, factors }
  })
}

fn Case.new_factor(edit self, edit rng: Rng, depth: Int) -> Factor {
  match rng.below(12) {
    0 => :number(rng.below(9))
    1 | 2 if depth > 0 => :group(@new_terms(edit rng, depth - 1))
    3 => :use(@uses[0])
    4..=7 if @is_batch => :use(@output_within_rows(edit rng))
    4 if @has_arithmetic => :use(@shifted_output(edit rng))
    else => :use(@new_use(edit rng))
  }
}

fn Case.new_subscript(self, edit rng: Rng) -> Subscript {
  index = @values.keys()[rng.below(4)]
  if not @has_arithmetic or (rng.chance(0.3) and @values[index].all(n => n >= 0)) {
    return :alone(index)
  }

  var parts = List<(Int, Text?)>()
  for _ in 0..rng.below(4) {
    parts.push(([1, 1, 1, -1, -1, 2, -2, 3, 0][rng.below(9)], @values.keys()[rng.below(4)]))
  }

  lowest = @reached(:parts(parts)).min() else 0
  parts.insert(rng.below(parts.size + 1), (margin(edit rng) - lowest, none))
  :parts(parts)
}

// How far a subscript stays from an edge. Now and then it just crosses it.
fn margin(edit rng: Rng) -> Int {
  if rng.chance(0.005) { -1 } else { rng.below(3) }
}

fn Case.reached(self, subscript: Subscript) -> List<Int> {
  @points(Map(), subscript.indices()).map(point => subscript.at(point))
}

// The output's array, with any subscripts replaced for which another that fits is found.
fn Case.shifted_output(edit self, edit rng: Rng) -> Use {
  var use = @uses[0]
  for at, size in @uses[0].array.dimensions {
    subscript = @new_subscript(edit rng)
    if subscript is :parts(_) and @reached(subscript).all(n => n < size) {
      use.subscripts[at] = subscript
    }
  }

  @uses.push(use)
  use
}

// The same, but the subscripts of one or more of the widest dimensions are kept.
fn Case.output_within_rows(edit self, edit rng: Rng) -> Use {
  var use = @uses[0]
  widest = use.widest_first()
  for at in widest.last_items(rng.below(widest.size)) {
    (subscript, size) = (@new_subscript(edit rng), use.array.dimensions[at])
    is_exact = subscript is :alone(index) and not @ranged.has(index)
    reached = @reached(subscript)
    if reached.all(n => n < size) and (not is_exact or reached.size == size) {
      use.subscripts[at] = subscript
    }
  }

  @uses.push(use)
  use
}

fn Case.new_use(edit self, edit rng: Rng) -> Use {
  subscripts = List.filled_by(rng.below(4), _ => @new_subscript(edit rng))
  dimensions = subscripts.map(subscript => {
    is_exact = subscript is :alone(index) and not @ranged.has(index)
    max((@reached(subscript).max() else -1) + 1 + if is_exact { 0 } else { margin(edit rng) }, 0)
  })

  var array = Array { name: "a{@uses.size}", dimensions }
  match rng.below(3) {
    0 => {}
    1 => array.layout = :column_major
    else => {
      // Only an input's elements may coincide.
      var strides = List.filled(dimensions.size, 0)
      var room = 1
      var order = List.filled_by(dimensions.size, at => at)
      rng.shuffle(edit order)
      for at in order {
        stride = if @uses.is_empty() { room + rng.below(2) } else { rng.below(room + 2) }
        room += stride * max(array.dimensions[at] - 1, 0)
        strides[at] = if rng.chance(0.3) { -stride } else { stride }
      }

      array.layout = :strides(strides)
      array.offset = room - 1
    }
  }

  array.offset += rng.below(3)
  if rng.chance(0.06) { array.storage = "a0" }
  @uses.push(Use { array, subscripts })
  Use { array, subscripts }
}

pub fn Case.arrays(self) -> List<Array> {
  Map.of(@uses, use => (use.array.name, use.array)).values()
}

pub fn Case.formula(self) -> Text {
  ranges = Set.of(@uses.flat_map(use => use.indices()))
    .filter(index => @ranged.has(index) or not @uses.any(use => use.subscripts.has(:alone(index))))
    .map(index => "{index} = {@values[index].first() else 3}..{@values[index].last() else 1}")

  ending = if ranges.is_empty() { "" } else { " for {ranges.join(", ")}" }
  "{@uses[0].written()} {@update} {written(@terms)}{ending}"
}

fn Use.written(self) -> Text {
  "{@array.name}[{@subscripts.map(subscript => subscript.written()).join(",")}]"
}

fn Subscript.written(self) -> Text {
  match self {
    :alone(index) => index
    :parts(parts) => {
      texts = parts.map(((times, index)) => "{times}{index.map(name => "*{name}") else ""}")
      texts.join("+").replace("+-", "-")
    }
  }
}

fn Subscript.indices(self) -> List<Text> {
  match self {
    :alone(index) => [index]
    :parts(parts) => parts.filter_map(part => part.1)
  }
}

fn Subscript.at(self, point: Point) -> Int {
  match self {
    :alone(index) => point[index]
    :parts(parts) => parts.sum(((times, index)) => times * (index.map(name => point[name]) else 1))
  }
}

pub fn Use.indices(self) -> List<Text> { @subscripts.flat_map(subscript => subscript.indices()) }

// Lists each time that a subscript leaves its dimension.
pub fn Case.overruns(self) -> List<Overrun> {
  var found = List<Overrun>()
  for use in @uses {
    for point in @points(Map(), use.indices()) {
      for at, size in use.array.dimensions {
        value = use.subscripts[at].at(point)
        if not (0 <= value < size) {
          found.push(Overrun { array: use.array.name, position: at + 1, value, size })
        }
      }
    }
  }

  found
}

pub fn Case.addresses(self, use: Use) -> List<Int> {
  @points(Map(), use.indices()).map(point => use.address(point))
}

fn written(terms: [Term]) -> Text {
  terms
    .map(term => {
      factors = term.factors.map(factor => match factor {
        :number(n) => "{n}"
        :use(use) => use.written()
        :group(inner) => "({written(inner)})"
      })

      "{if term.sign < 0 { "-" } else { "+" }} {factors.join(" * ")}"
    })
    .join(" ")
}

pub type Point = Map<Text, Int>

// Extends a point in every way, by those of the indices that it lacks.
pub fn Case.points(self, start: Point, indices: [Text]) -> List<Point> {
  var points: List<Point> = [start]
  for index in Set.of(indices) {
    if start.has(index) { continue }
    points = points.flat_map(point => List.filled_by(@values[index].size, n => {
      var extended = copy point
      extended[index] = @values[index][n]
      extended
    }))
  }

  points
}

pub fn Use.storage(self) -> Text { @array.storage else @array.name }

pub fn Use.address(self, point: Point) -> Int {
  sizes = @array.dimensions
  values = @subscripts.map(subscript => subscript.at(point))
  var address = 0
  match @array.layout {
    :row_major => for at, value in values { address = address * sizes[at] + value }
    :column_major => for at, value in reverse values { address = address * sizes[at] + value }
    :strides(strides) => for at, value in values { address += strides[at] * value }
  }

  @array.offset + address
}

pub fn Case.value(self, terms: [Term], point: Point, buffers: Map<Text, List<Int?>>) -> Int {
  var total = 0
  for term in terms {
    for inner in @points(point, @summed(term)) {
      var product = term.sign
      for factor in term.factors {
        product = product *% match factor {
          :number(n) => n
          :use(use) => buffers[use.storage()][use.address(inner)] else panic("it was filled")
          :group(group) => @value(group, inner, buffers)
        }
      }

      total = total +% product
    }
  }

  total
}

// Counts the multiplications in working a formula out as it's written.
pub fn Case.plain_count(self, terms: [Term], point: Point) -> Int {
  terms.sum(term => @points(point, @summed(term)).sum(inner => {
    inside = term.factors.sum(factor => if factor is :group(group) {
      @plain_count(group, inner)
    } else {
      0
    })

    inside + term.factors.size - 1
  }))
}

fn Case.summed(self, term: Term) -> List<Text> {
  @values.keys().filter(index => {
    term.factors.any(factor => factor is :use(_) and mentions(factor, index))
      or term.factors.count(factor => mentions(factor, index)) > 1
  })
}

fn mentions(factor: Factor, index: Str) -> Bool {
  match factor {
    :number(_) => false
    :use(use) => use.indices().has(index)
    :group(terms) => terms.any(term => term.factors.any(inner => mentions(inner, index)))
  }
}

// Whether each read lies wholly before or after all that's written.
pub fn Case.reads_apart(self) -> Bool {
  stored = @addresses(@uses[0])
  (first, last) = (stored.min() else 0, stored.max() else -1)
  reads(@terms).all(use => {
    addresses = @addresses(use)
    use.storage() != "a0" or addresses.all(n => n < first) or addresses.all(n => n > last)
  })
}

// The positions of the dimensions, from the largest stride to the smallest, without any of size 1.
fn Use.widest_first(self) -> List<Int> {
  positions = List.filled_by(@subscripts.size, at => at).filter(at => @array.dimensions[at] != 1)
  match @array.layout {
    :row_major => positions
    :column_major => positions.reversed()
    :strides(strides) => positions.sorted_by(at => -strides[at].abs())
  }
}

pub fn Case.batch_dimensions(self) -> List<Int> {
  output = @uses[0]
  own = reads(@terms).filter(use => use.array.name == output.array.name)
  widest = output.widest_first()
  count = widest.find_where(at => {
    output.subscripts[at] is :parts(_)
      or own.any(use => use.subscripts[at] != output.subscripts[at])
  })

  widest[..count else widest.size]
}

// Whether an array other than the output is read in the output's storage.
pub fn Case.has_neighbor(self) -> Bool {
  reads(@terms).any(use => use.storage() == "a0" and use.array.name != "a0")
}

// Gives the row that each of the output array's addresses is in, as its batch subscripts.
pub fn Case.rows(self) -> Map<Int, List<Int>> {
  var rows = Map<Int, List<Int>>()
  batch = @batch_dimensions()
  for use in @uses.filter(each => each.array.name == "a0") {
    for point in @points(Map(), use.indices()) {
      rows[use.address(point)] = batch.map(at => use.subscripts[at].at(point))
    }
  }

  rows
}

fn reads(terms: [Term]) -> List<Use> {
  terms.flat_map(term => term.factors).flat_map(factor => match factor {
    :number(_) => List<Use>()
    :use(use) => [use]
    :group(inner) => reads(inner)
  })
}

// A case for a test to fill in, whose indices i0, i1 and so on have these sizes.
pub fn blank_case(sizes: [Int]) -> Case {
  var case = Case { values: Map(), update: "=" }
  for at, size in sizes { case.values["i{at}"] = List.filled_by(size, n => n) }
  case
}

// Adds an array with these indices, which is as likely to be column-major as row-major. With a
// `pitch`, a small matrix has its rows or columns as far apart as a large one does.
pub fn Case.new_array(edit self, indices: [Int], edit rng: Rng, pitch: Int? = none) -> Factor {
  is_column_major = rng.chance(0.5)
  array = Array {
    name: "a{@uses.size}",
    dimensions: indices.map(index => @values["i{index}"].size),
    layout: match pitch {
      some(far) if indices.size == 2 => :strides(if is_column_major { [1, far] } else { [far, 1] })
      else => if is_column_major { :column_major } else { :row_major }
    },
  }

  use = Use { array, subscripts: indices.map(index => Subscript.alone("i{index}")) }
  @uses.push(use)
  :use(use)
}
