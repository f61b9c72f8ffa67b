// The values of a routine's integer variables at one moment, and sums of their multiples.

import ./view { Axis, View, distance, is_element }

// An integer of any size, so that an offset which overflows would count as out of bounds.
pub spec data Whole { n: Int }
pub type Point = SpecMap<Size, Whole>

pub spec fn value_at(point: Point, variable: Size) -> Int { point.get(variable)?.n else 0 }

pub spec fn moved(point: Point, variable: Size, n: Int) -> Point {
  point.with_entry(variable, Whole { n })
}

// A subscript with no index is 0.
pub spec fn subscripts_at(subscripts: [Size?], point: Point) -> [Int] {
  subscripts.map(subscript => if subscript is some(index) { value_at(point, index) } else { 0 })
}

pub spec fn names_an_element(view: View, subscripts: [Size?], point: Point) -> Bool {
  is_element(view.axes, subscripts_at(subscripts, point))
}

pub spec fn address_at(view: View, subscripts: [Size?], point: Point) -> Int {
  view.start + distance(view.axes, subscripts_at(subscripts, point))
}

// Adds to a variable's stride, in a sum that has one stride for each variable.
pub fn add_stride(edit strides: Map<Size, Int>, variable: Size, stride: Int) {
  claim every point: Point {
    weighted(strides, point) == weighted(old strides, point) + stride * value_at(point, variable)
  }

  strides[variable] = (strides.get(variable) else 0) + stride
}

pub spec fn weighted(strides: Map<Size, Int>, point: Point) -> Int {
  strides.entry_list().sum(entry => entry.value * value_at(point, entry.key))
}
