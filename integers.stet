// Finds the largest integer in a routine, for a language that can't hold all 64 bits of one.

import ./code { Code, Offset, Place, Statement, Value }

// The largest offset or size of a loop, where an array's first element is at `origin`. No value on
// the way to an offset is larger, or negative. A named offset is that of a real element, and what's
// subtracted is taken last, from a total that's also an element's.
pub fn largest_integer(code: Code, origin: Int) -> Int {
  var search = Search { origin, highest: List.filled(code.integers.size, 0) }
  search.block(code.body)
  search.largest
}

// `highest` has the most that each integer variable holds.
type Search { origin: Int, highest: List<Int>, largest: Int = 0 }

fn Search.block(edit self, statements: [Statement]) {
  for statement in statements {
    match statement {
      :repeat(inner) => {
        @largest = max(@largest, inner.size)
        @highest[inner.index] = inner.size - 1
        @block(inner.body)
      }
      :declare_offset(variable, offset) => @highest[variable] = @top(offset)
      :declare_constant(_, value) => @value(value)
      :declare_accumulator(_) => {}
      :store(place, _, value) => {
        @place(place)
        @value(value)
      }
    }
  }
}

fn Search.value(edit self, value: Value) {
  match value {
    :number(_) => {}
    :load(place) => @place(place)
    :product(factors) => for factor in factors { @value(factor) }
    :terms(terms) => for term in terms { @value(term.value) }
  }
}

fn Search.place(edit self, place: Place) {
  if place is :element(element) { @largest = max(@largest, @origin + @top(element.offset)) }
}

fn Search.top(self, offset: Offset) -> Int {
  offset.constant + offset.parts.sum(part => max(part.stride, 0) * @highest[part.variable])
}
