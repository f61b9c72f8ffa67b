// A formula with its arrays, and what it means when it's worked out an element at a time. This uses
// none of the package's code.

import indexloops { Array, Overrun }

pub data Use { array: Array, subscripts: List<Subscript> }
pub type Subscript = alone(Text) | parts(List<(Int, Text?)>)
pub data Term { sign: Int, factors: List<Factor> }
pub type Factor = number(Int) | use(Use) | group(List<Term>)

pub data Case {
  values: Map<Text, List<Int>>,  // Those of each index.
  ranged: Set<Text> = Set(),     // The indices that get a range, even if they're written alone.
  uses: List<Use> = [],          // The first is the output.
  update: Text,
  terms: List<Term> = [],
}

pub fn Case.arrays(self) -> List<Array> {
  Map.of(@uses, use => (use.array.name, use.array)).values()
}

pub fn Case.formula(self) -> Text {
  ranges = Set.of(@uses.flat_map(use => use.indices()))
    .filter(index => @ranged.has(index) or not @uses.any(use => use.subscripts.has(:alone(index))))
    .map(index => "{index} = {@values[index].first() else 3}..{@values[index].last() else 1}")

  ending = if ranges.is_empty() { "" } else { " for {ranges.join(", ")}" }
  "{@uses[0].written()} {@update} {written(@terms)}{ending}"
}

fn Use.written(self) -> Text {
  "{@array.name}[{@subscripts.map(subscript => subscript.written()).join(",")}]"
}

fn Subscript.written(self) -> Text {
  match self {
    :alone(index) => index
    :parts(parts) => {
      texts = parts.map(((times, index)) => "{times}{index.map(name => "*{name}") else ""}")
      texts.join("+").replace("+-", "-")
    }
  }
}

fn Subscript.indices(self) -> List<Text> {
  match self {
    :alone(index) => [index]
    :parts(parts) => parts.filter_map(part => part.1)
  }
}

fn Subscript.at(self, point: Point) -> Int {
  match self {
    :alone(index) => point[index]
    :parts(parts) => parts.sum(((times, index)) => times * (index.map(name => point[name]) else 1))
  }
}

pub fn Use.indices(self) -> List<Text> { @subscripts.flat_map(subscript => subscript.indices()) }

pub fn Case.reached(self, subscript: Subscript) -> List<Int> {
  @points(Map(), subscript.indices()).map(point => subscript.at(point))
}

// Lists each time that a subscript leaves its dimension.
pub fn Case.overruns(self) -> List<Overrun> {
  var found = List<Overrun>()
  for use in @uses {
    for point in @points(Map(), use.indices()) {
      for at, size in use.array.dimensions {
        value = use.subscripts[at].at(point)
        if not (0 <= value < size) {
          found.push(Overrun { array: use.array.name, position: at + 1, value, size })
        }
      }
    }
  }

  found
}

pub fn Case.addresses(self, use: Use) -> List<Int> {
  @points(Map(), use.indices()).map(point => use.address(point))
}

fn written(terms: [Term]) -> Text {
  terms
    .map(term => {
      factors = term.factors.map(factor => match factor {
        :number(n) => "{n}"
        :use(use) => use.written()
        :group(inner) => "({written(inner)})"
      })

      "{if term.sign < 0 { "-" } else { "+" }} {factors.join(" * ")}"
    })
    .join(" ")
}

pub type Point = Map<Text, Int>

// Extends a point in every way, by those of the indices that it lacks.
pub fn Case.points(self, start: Point, indices: [Text]) -> List<Point> {
  var points: List<Point> = [start]
  for index in Set.of(indices) {
    if start.has(index) { continue }
    points = points.flat_map(point => List.filled_by(@values[index].size, n => {
      var extended = copy point
      extended[index] = @values[index][n]
      extended
    }))
  }

  points
}

pub fn Use.storage(self) -> Text { @array.storage else @array.name }

pub fn Use.address(self, point: Point) -> Int {
  sizes = @array.dimensions
  values = @subscripts.map(subscript => subscript.at(point))
  var address = 0
  match @array.layout {
    :row_major => for at, value in values { address = address * sizes[at] + value }
    :column_major => for at, value in reverse values { address = address * sizes[at] + value }
    :strides(strides) => for at, value in values { address += strides[at] * value }
  }

  @array.offset + address
}

pub fn Case.value(self, terms: [Term], point: Point, buffers: Map<Text, List<Int?>>) -> Int {
  var total = 0
  for term in terms {
    for inner in @points(point, @summed(term)) {
      var product = term.sign
      for factor in term.factors {
        product = product *% match factor {
          :number(n) => n
          :use(use) => buffers[use.storage()][use.address(inner)] else panic("it was filled")
          :group(group) => @value(group, inner, buffers)
        }
      }

      total = total +% product
    }
  }

  total
}

// Counts the multiplications in working a formula out as it's written.
pub fn Case.plain_count(self, terms: [Term], point: Point) -> Int {
  terms.sum(term => @points(point, @summed(term)).sum(inner => {
    inside = term.factors.sum(factor => if factor is :group(group) {
      @plain_count(group, inner)
    } else {
      0
    })

    inside + term.factors.size - 1
  }))
}

fn Case.summed(self, term: Term) -> List<Text> {
  @values.keys().filter(index => {
    term.factors.any(factor => factor is :use(_) and mentions(factor, index))
      or term.factors.count(factor => mentions(factor, index)) > 1
  })
}

fn mentions(factor: Factor, index: Str) -> Bool {
  match factor {
    :number(_) => false
    :use(use) => use.indices().has(index)
    :group(terms) => terms.any(term => term.factors.any(inner => mentions(inner, index)))
  }
}

// Whether each read lies wholly before or after all that's written.
pub fn Case.reads_apart(self) -> Bool {
  stored = @addresses(@uses[0])
  (first, last) = (stored.min() else 0, stored.max() else -1)
  reads(@terms).all(use => {
    addresses = @addresses(use)
    use.storage() != "a0" or addresses.all(n => n < first) or addresses.all(n => n > last)
  })
}

// The positions of the dimensions, from the largest stride to the smallest, without any of size 1.
pub fn Use.widest_first(self) -> List<Int> {
  positions = List.filled_by(@subscripts.size, at => at).filter(at => @array.dimensions[at] != 1)
  match @array.layout {
    :row_major => positions
    :column_major => positions.reversed()
    :strides(strides) => positions.sorted_by(at => -strides[at].abs())
  }
}

pub fn Case.batch_dimensions(self) -> List<Int> {
  output = @uses[0]
  own = reads(@terms).filter(use => use.array.name == output.array.name)
  widest = output.widest_first()
  count = widest.find_where(at => {
    output.subscripts[at] is :parts(_)
      or own.any(use => use.subscripts[at] != output.subscripts[at])
  })

  widest[..count else widest.size]
}

// Whether an array other than the output is read in the output's storage.
pub fn Case.has_neighbor(self) -> Bool {
  reads(@terms).any(use => use.storage() == "a0" and use.array.name != "a0")
}

// Gives the row that each of the output array's addresses is in, as its batch subscripts.
pub fn Case.rows(self) -> Map<Int, List<Int>> {
  var rows = Map<Int, List<Int>>()
  batch = @batch_dimensions()
  for use in @uses.filter(each => each.array.name == "a0") {
    for point in @points(Map(), use.indices()) {
      rows[use.address(point)] = batch.map(at => use.subscripts[at].at(point))
    }
  }

  rows
}

fn reads(terms: [Term]) -> List<Use> {
  terms.flat_map(term => term.factors).flat_map(factor => match factor {
    :number(_) => List<Use>()
    :use(use) => [use]
    :group(inner) => reads(inner)
  })
}
