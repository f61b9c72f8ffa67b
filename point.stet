// The values of a routine's integer variables at one moment, and sums of their multiples.

import ./view { Axis, View, distance, is_element }

// An integer of any size, so that an offset which overflows would count as out of bounds.
pub spec data Whole { n: Int }
pub type Point = SpecMap<Size, Whole>

pub spec fn value_at(point: Point, variable: Size) -> Int { point.get(variable)?.n else 0 }

pub spec fn moved(point: Point, variable: Size, n: Int) -> Point {
  point.with_entry(variable, Whole { n })
}

pub data Step { index: Size, stride: Int }

// The constant, plus each step's index times its stride. Here every index counts from 0.
pub data Subscript { constant: Int = 0, steps: List<Step> = [] }

pub fn just(index: Size) -> Subscript { Subscript { steps: [Step { index, stride: 1 }] } }

// The values that a start and some steps reach, as an array with an axis for each step.
pub fn swept(storage: Size, start: Int, steps: [Step], sizes: [Int]) -> View {
  claim result.storage == storage and result.start == start and is_sweep(result.axes, steps, sizes)

  axes = steps.map(step => Axis { size: sizes[step.index], stride: step.stride })
  View(storage, start, axes) catch _ { panic("subscripts stay inside their dimensions") }
}

pub spec fn travel(steps: [Step], point: Point) -> Int {
  steps.sum(step => step.stride * value_at(point, step.index))
}

// Each step's index has one of its own values. `sizes` says how many each index has.
pub spec fn are_in_range(steps: [Step], sizes: [Int], point: Point) -> Bool {
  every step in steps {
    sizes.get(step.index) is some(size) and 0 <= value_at(point, step.index) < size
  }
}

pub spec fn subscripts_at(subscripts: [Subscript], point: Point) -> [Int] {
  subscripts.map(subscript => subscript.constant + travel(subscript.steps, point))
}

pub spec fn names_an_element(view: View, subscripts: [Subscript], point: Point) -> Bool {
  is_element(view.axes, subscripts_at(subscripts, point))
}

pub spec fn address_at(view: View, subscripts: [Subscript], point: Point) -> Int {
  view.start + distance(view.axes, subscripts_at(subscripts, point))
}

// Adds to a variable's stride, in a sum that has one stride for each variable.
pub fn add_stride(edit strides: Map<Size, Int>, variable: Size, stride: Int) {
  claim every point: Point {
    weighted(strides, point) == weighted(old strides, point) + stride * value_at(point, variable)
  }

  strides[variable] = (strides.get(variable) else 0) + stride
}

pub spec fn weighted(strides: Map<Size, Int>, point: Point) -> Int {
  strides.entry_list().sum(entry => entry.value * value_at(point, entry.key))
}

pub spec fn is_sweep(axes: [Axis], steps: [Step], sizes: [Int]) -> Bool {
  axes.size == steps.size and every at, step in steps {
    axes[at].stride == step.stride and sizes.get(step.index) == axes[at].size
  }
}

pub spec fn values_at(steps: [Step], point: Point) -> [Int] {
  steps.map(step => value_at(point, step.index))
}

// The indices' values are the subscripts of an element of the swept array, at the same address.
pub proof fn sweep_has_the_point(axes: [Axis], steps: [Step], sizes: [Int], point: Point) {
  require is_sweep(axes, steps, sizes), are_in_range(steps, sizes, point)
  claim is_element(axes, values_at(steps, point))
  claim distance(axes, values_at(steps, point)) == travel(steps, point)

  if steps.size > 0 {
    last = steps.size - 1
    sweep_has_the_point(axes[..last], steps[..last], sizes, point)
  }
}
