// An array with a subscript for each of its axes.

import ./point {
  Point, Step, Subscript, add_stride, address_at, are_in_range, is_sweep, names_an_element,
  subscripts_at, sweep_has_the_point, swept, travel, values_at, weighted,
}
import ./view { Subscripts, View, distance, has_distinct_elements, is_element }

pub type Access {
  pub readonly view: View,
  pub readonly subscripts: Frozen<List<Subscript>>,  // Shared, since the planner copies them often.
  pub readonly start: Int,
  pub readonly steps: List<Step>,
  pub readonly names_output: Bool,  // Whether the formula calls the array by the output's name.
}
  // The element that the subscripts name is at `start`, plus each step's index times its stride.
  claim every point: Point {
    @start + travel(@steps, point) == address_at(@view, @subscripts, point)
  }

// The steps are in the order of the axes.
pub fn Access.new(
  take view: View,
  take subscripts: List<Subscript>,
  names_output: Bool = false,
) -> Access {
  require subscripts.size == view.axes.size
  claim result.view == old view and result.subscripts.value == old subscripts

  // An index that's repeated, as on a diagonal, moves along all of its axes at once.
  var start = view.start, strides = Map<Size, Int>()
  for at, axis in view.axes {
    invariant every point: Point {
      start + weighted(strides, point)
        == view.start + distance(view.axes[..at], subscripts_at(subscripts, point)[..at])
    }

    start += axis.stride * subscripts[at].constant
    add_steps(edit strides, subscripts[at].steps, axis.stride)
  }

  Access {
    view,
    subscripts: Frozen.of(subscripts),
    start,
    steps: strides.map((index, stride) => Step { index, stride }),
    names_output,
  }
}

fn add_steps(edit strides: Map<Size, Int>, steps: [Step], scale: Int) {
  claim every point: Point {
    weighted(strides, point) == weighted(old strides, point) + scale * travel(steps, point)
  }

  for step in steps { add_stride(edit strides, step.index, scale * step.stride) }
}

// Sorts the steps by index, so that two arrays which move alike have equal steps.
pub fn Access.sorted(take self) -> Access {
  claim result.view == old @view and result.subscripts == old @subscripts

  Access { ..self, steps: @steps.sorted_by(step => step.index) }
}

pub fn Access.indices(self) -> List<Size> { @steps.map(step => step.index) }

// Just the elements that the subscripts name.
pub fn Access.footprint(self, sizes: [Int]) -> View {
  claim @has_footprint(result, sizes)

  swept(@view.storage, @start, @steps, sizes)
}

// Whether no two combinations of the indices name one element. It may miss a few where that's so.
pub fn Access.names_each_once(self, sizes: [Int]) -> Bool {
  claim if result { @is_one_to_one(sizes) }

  footprint = @footprint(sizes)
  if not footprint.keeps_elements_apart() { return false }
  proof distinct_elements_are_named_once(self, footprint, sizes)
  true
}

pub spec fn Access.has_footprint(self, footprint: View, sizes: [Int]) -> Bool {
  footprint.storage == @view.storage
    and footprint.start == @start
    and is_sweep(footprint.axes, @steps, sizes)
}

pub spec fn Access.is_one_to_one(self, sizes: [Int]) -> Bool {
  every a: Point {
    every b: Point {
      if are_in_range(@steps, sizes, a)
          and are_in_range(@steps, sizes, b)
          and address_at(@view, @subscripts, a) == address_at(@view, @subscripts, b) {
        values_at(@steps, a) == values_at(@steps, b)
      }
    }
  }
}

// The loops can use the access at this point.
pub spec fn is_reached(access: Access, point: Point, sizes: [Int]) -> Bool {
  names_an_element(access.view, access.subscripts, point)
    and are_in_range(access.steps, sizes, point)
}

// What the input reads at one point of the loops is what the output writes at another.
pub spec fn meets(
  input: Access,
  reading: Point,
  output: Access,
  writing: Point,
  sizes: [Int],
) -> Bool {
  is_reached(input, reading, sizes)
    and is_reached(output, writing, sizes)
    and input.view.storage == output.view.storage
    and address_at(input.view, input.subscripts, reading)
      == address_at(output.view, output.subscripts, writing)
}

proof fn distinct_elements_are_named_once(access: Access, footprint: View, sizes: [Int]) {
  require access.has_footprint(footprint, sizes), has_distinct_elements(footprint)
  claim access.is_one_to_one(sizes)

  spec steps = access.steps
  prove every a: Point {
    every b: Point {
      if are_in_range(steps, sizes, a)
          and are_in_range(steps, sizes, b)
          and travel(steps, a) == travel(steps, b) {
        values_at(steps, a) == values_at(steps, b)
      }
    }
  } by {
    sweep_has_the_point(footprint.axes, steps, sizes, a)
    sweep_has_the_point(footprint.axes, steps, sizes, b)
  }
}
