// An array with a subscript for each of its axes.

import ./point {
  Point, Step, Subscript, add_stride, address_at, subscripts_at, swept, travel, weighted,
}
import ./view { View, distance }

pub type Access {
  pub readonly view: View,
  pub readonly subscripts: Frozen<List<Subscript>>,  // Shared, since the planner copies them often.
  pub readonly start: Int,
  pub readonly steps: List<Step>,
}
  // The element that the subscripts name is at `start`, plus each step's index times its stride.
  claim every point: Point {
    @start + travel(@steps, point) == address_at(@view, @subscripts, point)
  }

// The steps are in the order of the axes.
pub fn Access.new(take view: View, take subscripts: List<Subscript>) -> Access {
  require subscripts.size == view.axes.size
  claim result.view == old view and result.subscripts.value == old subscripts

  // An index that's repeated, as on a diagonal, moves along all of its axes at once.
  var start = view.start, strides = Map<Size, Int>()
  for at, axis in view.axes {
    invariant every point: Point {
      start + weighted(strides, point)
        == view.start + distance(view.axes[..at], subscripts_at(subscripts, point)[..at])
    }

    start += axis.stride * subscripts[at].constant
    add_steps(edit strides, subscripts[at].steps, axis.stride)
  }

  Access {
    view,
    subscripts: Frozen.of(subscripts),
    start,
    steps: strides.map((index, stride) => Step { index, stride }),
  }
}

fn add_steps(edit strides: Map<Size, Int>, steps: [Step], scale: Int) {
  claim every point: Point {
    weighted(strides, point) == weighted(old strides, point) + scale * travel(steps, point)
  }

  for at, step in steps {
    invariant every point: Point {
      weighted(strides, point) == weighted(old strides, point) + scale * travel(steps[..at], point)
    }

    add_stride(edit strides, step.index, scale * step.stride)
  }
}

// Sorts the steps by index, so that two arrays which move alike have equal steps.
pub fn Access.sorted(take self) -> Access {
  claim result.view == old @view and result.subscripts == old @subscripts

  Access { ..self, steps: @steps.sorted_by(step => step.index) }
}

pub fn Access.indices(self) -> List<Size> { @steps.map(step => step.index) }

// Just the elements that the subscripts name.
pub fn Access.footprint(self, sizes: [Int]) -> View { swept(@view.storage, @start, @steps, sizes) }

// Whether no two combinations of the indices name one element. It may miss a few where that's so.
pub fn Access.names_each_once(self, sizes: [Int]) -> Bool {
  @footprint(sizes).keeps_elements_apart()
}
