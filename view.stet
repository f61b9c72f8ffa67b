// Where an array's elements lie in flat storage.

pub data Axis { size: Int, stride: Int } where size >= 0

// An array in a numbered storage. Its elements lie from `first` up to but not including `end`.
pub type View {
  pub readonly storage: Size,
  pub readonly start: Int,
  pub readonly axes: List<Axis>,
  pub readonly first: Int,
  pub readonly end: Int,
}
  claim if has_elements(@axes) {
    0 <= @first and @first == @start + lowest(@axes) and @end == @start + highest(@axes) + 1
  } else {
    @first == 0 and @end == 0
  }

pub type Misfit = before_storage | too_large

pub fn View.new(storage: Size, start: Int, take axes: List<Axis>) -> View fails Misfit {
  claim if succeeds {
    result.storage == storage and result.start == start and result.axes == old axes
  }

  claim fails
    == (has_elements(old axes)
      and (start + lowest(old axes) < 0 or start + highest(old axes) >= Int.max_value()))

  if axes.any(axis => axis.size == 0) { return View { storage, start, axes, first: 0, end: 0 } }
  var first = start, last = start
  for at, axis in axes {
    invariant first == start + lowest(axes[..at]) and last == start + highest(axes[..at])

    reach = i128(axis.stride) * (axis.size - 1)
    if reach < 0 {
      first = Int.of(first + reach) else fail :before_storage
    } else {
      last = Int.of(last + reach) else fail :too_large
    }
  }

  if first < 0 { fail :before_storage }
  end = last.checked_add(1) else fail :too_large
  View { storage, start, axes, first, end }
}

// Returns the axes of an array with no gaps, in which the last index varies fastest.
pub fn packed(sizes: [Int]) -> List<Axis> fails Misfit {
  require every size in sizes { size >= 0 }
  claim if succeeds { has_sizes(result, sizes) }
  claim if succeeds and has_elements(result) { is_row_major(result) }

  if sizes.has(0) { return sizes.map(size => Axis { size, stride: 0 }) }
  var axes = List<Axis>(), stride = 1
  for size in reverse sizes {
    invariant every n, axis in axes { axis.size == sizes[sizes.size - 1 - n] }
    invariant is_column_major(axes)

    axes.push(Axis { size, stride })
    stride = stride.checked_mul(size) else fail :too_large
  }

  axes.reversed()
}

pub fn View.in_storage(take self, storage: Size) -> View { View { ..self, storage } }

// The positions of the axes, from the largest stride to the smallest, ignoring signs.
pub fn View.widest_first(self) -> List<Size> {
  List.filled_by(@axes.size, at => Size(at)).sorted_by(at => -i128(@axes[at].stride).abs())
}

// Whether two views lie in the same stretch of one storage. If they don't, they share no element.
pub fn View.may_overlap(self, other: View) -> Bool {
  @storage == other.storage and max(@first, other.first) < min(@end, other.end)
}

// Whether each stride steps past all that the smaller ones reach, so that no two elements coincide.
pub fn View.keeps_elements_apart(self) -> Bool {
  claim if result { has_distinct_elements(self) }

  if @first == @end { return true }
  are_spread = @axes.all(axis => axis.size == 1 or steps_past_the_rest(axis, @axes))
  if are_spread {
    proof spread_elements_are_distinct(self)
  }

  are_spread
}

fn steps_past_the_rest(axis: Axis, axes: [Axis]) -> Bool {
  claim result == is_spread(axis, axes)

  stride = axis.stride.abs()
  reach = axes.sum(each => {
    if each.size > 1 and each.stride.abs() <= stride {
      each.stride.abs() * (each.size - 1)
    } else {
      0
    }
  })

  reach - stride * (axis.size - 1) < stride
}

pub spec fn has_distinct_elements(view: View) -> Bool {
  every a: Subscripts {
    every b: Subscripts {
      if is_element(view.axes, a.list)
          and is_element(view.axes, b.list)
          and distance(view.axes, a.list) == distance(view.axes, b.list) {
        a.list == b.list
      }
    }
  }
}

pub spec data Subscripts { list: List<Int> }

// How far the axes whose strides are at most `limit` can move an address.
spec fn reach_of(axes: [Axis], limit: Int) -> Int {
  axes.sum(axis => if axis.size > 1 and axis.stride.abs() <= limit {
    axis.stride.abs() * (axis.size - 1)
  } else {
    0
  })
}

spec fn is_spread(axis: Axis, axes: [Axis]) -> Bool {
  reach_of(axes, axis.stride.abs()) < axis.stride.abs() * axis.size
}

proof fn spread_elements_are_distinct(view: View) {
  require every axis in view.axes { axis.size == 1 or is_spread(axis, view.axes) }
  claim has_distinct_elements(view)

  prove every a: Subscripts {
    every b: Subscripts {
      if is_element(view.axes, a.list) and is_element(view.axes, b.list) and a.list != b.list {
        distance(view.axes, a.list) != distance(view.axes, b.list)
      }
    }
  } by {
    spec axis = widest_difference(view.axes, a.list, b.list)
    others_fall_short(view.axes, a.list, b.list, axis, view.axes[axis].stride.abs())
  }
}

// Of the axes on which two elements differ, the one with the largest stride, or else -1.
spec fn widest_difference(axes: [Axis], a: [Int], b: [Int]) -> Int {
  require a.size == axes.size, b.size == axes.size
  claim -1 <= result < axes.size
  claim if result >= 0 { a[result] != b[result] }
  claim every at, axis in axes {
    if a[at] != b[at] {
      result >= 0 and axis.stride.abs() <= axes[result].stride.abs()
    }
  }

  if axes.size == 0 { return -1 }
  last = axes.size - 1
  before = widest_difference(axes[..last], a[..last], b[..last])
  if a[last] != b[last] and (before < 0 or axes[before].stride.abs() < axes[last].stride.abs()) {
    last
  } else {
    before
  }
}

// Apart from the `widest` axis, two elements are no further apart than the other axes reach.
proof fn others_fall_short(axes: [Axis], a: [Int], b: [Int], widest: Int, limit: Int) {
  require is_element(axes, a), is_element(axes, b), widest >= 0
  require every at, axis in axes { a[at] == b[at] or axis.stride.abs() <= limit }
  require widest >= axes.size or (a[widest] != b[widest] and axes[widest].stride.abs() == limit)

  spec gap = distance(axes, a) - distance(axes, b)
  claim if widest < axes.size {
    gap.abs() >= limit * axes[widest].size - reach_of(axes, limit)
  } else {
    gap.abs() <= reach_of(axes, limit)
  }

  if axes.size > 0 {
    last = axes.size - 1
    others_fall_short(axes[..last], a[..last], b[..last], widest, limit)
    one_axis(axes[last], a[last], b[last])
  }
}

proof fn one_axis(axis: Axis, a: Int, b: Int) {
  require 0 <= a < axis.size, 0 <= b < axis.size
  claim if a != b {
    axis.stride.abs()
      <= (axis.stride * a - axis.stride * b).abs()
      <= axis.stride.abs() * (axis.size - 1)
  }
}

pub spec fn has_sizes(axes: [Axis], sizes: [Int]) -> Bool {
  axes.size == sizes.size and every at, axis in axes { axis.size == sizes[at] }
}

pub spec fn is_row_major(axes: [Axis]) -> Bool {
  every at, axis in axes {
    axis.stride == if at == axes.size - 1 { 1 } else { axes[at + 1].stride * axes[at + 1].size }
  }
}

pub spec fn is_column_major(axes: [Axis]) -> Bool {
  every at, axis in axes {
    axis.stride == if at == 0 { 1 } else { axes[at - 1].stride * axes[at - 1].size }
  }
}

pub spec fn has_elements(axes: [Axis]) -> Bool {
  every axis in axes { axis.size > 0 }
}

spec fn lowest(axes: [Axis]) -> Int {
  claim result <= 0

  axes.sum(axis => min(0, axis.stride * (axis.size - 1)))
}

spec fn highest(axes: [Axis]) -> Int {
  claim result >= 0

  axes.sum(axis => max(0, axis.stride * (axis.size - 1)))
}

pub spec fn is_element(axes: [Axis], subscripts: [Int]) -> Bool {
  subscripts.size == axes.size and every at, axis in axes { 0 <= subscripts[at] < axis.size }
}

// How far an element is from the one whose subscripts are all 0.
pub spec fn distance(axes: [Axis], subscripts: [Int]) -> Int {
  axis = axes.last() else return 0
  subscript = subscripts.last() else return 0
  distance(axes[..axes.size - 1], subscripts[..subscripts.size - 1]) + axis.stride * subscript
}

pub proof fn holds_its_elements(view: View, subscripts: [Int]) {
  require is_element(view.axes, subscripts)
  claim 0 <= view.first <= view.start + distance(view.axes, subscripts) < view.end
}

pub proof fn no_overlap_is_missed(a: View, in_a: [Int], b: View, in_b: [Int]) {
  require is_element(a.axes, in_a), is_element(b.axes, in_b), a.storage == b.storage
  require a.start + distance(a.axes, in_a) == b.start + distance(b.axes, in_b)
  claim a.may_overlap(b)

  holds_its_elements(a, in_a)  // The shared element lies in a's stretch.
  holds_its_elements(b, in_b)  // It lies in b's too, so the two meet.
}
