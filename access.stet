// An array with an index for each of its axes.

import ./point {
  Point, add_stride, address_at, names_an_element, subscripts_at, value_at, weighted,
}
import ./view { View, distance }

// `subscripts` has each axis's index, or none if the axis has only one element.
pub type Access {
  pub readonly view: View,
  pub readonly subscripts: List<Size?>,
  pub readonly steps: List<Step>,
}
  // The element that the subscripts name is at `start`, plus each step's index times its stride.
  claim every point: Point {
    @view.start + travel(@steps, point) == address_at(@view, @subscripts, point)
  }

pub data Step { index: Size, stride: Int }

// The steps are in the order of the axes.
pub fn Access.new(take view: View, take subscripts: List<Size?>) -> Access {
  require subscripts.size == view.axes.size
  claim result.view == old view and result.subscripts == old subscripts

  // An index that's repeated, as on a diagonal, moves along all of its axes at once.
  var strides = Map<Size, Int>()
  for at, axis in view.axes {
    invariant every point: Point {
      weighted(strides, point) == distance(view.axes[..at], subscripts_at(subscripts, point)[..at])
    }

    if subscripts[at] is some(index) { add_stride(edit strides, index, axis.stride) }
  }

  Access { view, subscripts, steps: strides.map((index, stride) => Step { index, stride }) }
}

// Sorts the steps by index, so that two arrays which move alike have equal steps.
pub fn Access.sorted(take self) -> Access {
  claim result.view == old @view and result.subscripts == old @subscripts

  Access { ..self, steps: @steps.sorted_by(step => step.index) }
}

pub fn Access.indices(self) -> List<Size> { @steps.map(step => step.index) }

pub spec fn travel(steps: [Step], point: Point) -> Int {
  steps.sum(step => step.stride * value_at(point, step.index))
}
