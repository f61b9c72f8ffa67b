// Where an array's elements lie in flat storage.

pub data Axis { size: Int, stride: Int } where size >= 0

// An array in a numbered storage. Its elements lie from `first` up to but not including `end`.
pub type View {
  pub readonly storage: Size,
  pub readonly start: Int,
  pub readonly axes: List<Axis>,
  pub readonly first: Int,
  pub readonly end: Int,
}
  claim if has_elements(@axes) {
    0 <= @first and @first == @start + lowest(@axes) and @end == @start + highest(@axes) + 1
  } else {
    @first == 0 and @end == 0
  }

pub type Misfit = before_storage | too_large

pub fn View.new(storage: Size, start: Int, take axes: List<Axis>) -> View fails Misfit {
  claim if succeeds {
    result.storage == storage and result.start == start and result.axes == old axes
  }

  claim fails
    == (has_elements(old axes)
      and (start + lowest(old axes) < 0 or start + highest(old axes) >= Int.max_value()))

  if axes.any(axis => axis.size == 0) { return View { storage, start, axes, first: 0, end: 0 } }
  var first = start, last = start
  for at, axis in axes {
    invariant first == start + lowest(axes[..at]) and last == start + highest(axes[..at])

    reach = i128(axis.stride) * (axis.size - 1)
    if reach < 0 {
      first = Int.of(first + reach) else fail :before_storage
    } else {
      last = Int.of(last + reach) else fail :too_large
    }
  }

  if first < 0 { fail :before_storage }
  end = last.checked_add(1) else fail :too_large
  View { storage, start, axes, first, end }
}

// Returns the axes of an array with no gaps, in which the last index varies fastest.
pub fn packed(sizes: [Int]) -> List<Axis> fails Misfit {
  require every size in sizes { size >= 0 }
  claim if succeeds { has_sizes(result, sizes) }
  claim if succeeds and has_elements(result) { is_row_major(result) }

  if sizes.has(0) { return sizes.map(size => Axis { size, stride: 0 }) }
  var axes = List<Axis>(), stride = 1
  for at, size in reverse sizes {
    invariant axes.size == sizes.size - at
    invariant every n, axis in axes { axis.size == sizes[sizes.size - 1 - n] }
    invariant is_column_major(axes)
    invariant stride == if axes.last() is some(axis) { axis.stride * axis.size } else { 1 }

    axes.push(Axis { size, stride })
    stride = stride.checked_mul(size) else fail :too_large
  }

  axes.reversed()
}

// Whether two views lie in the same stretch of one storage. If they don't, they share no element.
pub fn View.may_overlap(self, other: View) -> Bool {
  @storage == other.storage and max(@first, other.first) < min(@end, other.end)
}

// Whether each stride steps past all that the smaller ones reach, so that no two elements coincide.
pub fn View.keeps_elements_apart(self) -> Bool {
  if @first == @end { return true }
  var reach = 0
  for axis in @axes.filter(each => each.size > 1).sorted_by(each => each.stride.abs()) {
    if axis.stride.abs() <= reach { return false }
    reach += axis.stride.abs() * (axis.size - 1)
  }

  true
}

pub spec fn has_sizes(axes: [Axis], sizes: [Int]) -> Bool {
  axes.size == sizes.size and every at, axis in axes { axis.size == sizes[at] }
}

pub spec fn is_row_major(axes: [Axis]) -> Bool {
  every at, axis in axes {
    axis.stride == if at == axes.size - 1 { 1 } else { axes[at + 1].stride * axes[at + 1].size }
  }
}

pub spec fn is_column_major(axes: [Axis]) -> Bool {
  every at, axis in axes {
    axis.stride == if at == 0 { 1 } else { axes[at - 1].stride * axes[at - 1].size }
  }
}

pub spec fn has_elements(axes: [Axis]) -> Bool {
  every axis in axes { axis.size > 0 }
}

spec fn lowest(axes: [Axis]) -> Int {
  claim result <= 0

  axes.sum(axis => min(0, axis.stride * (axis.size - 1)))
}

spec fn highest(axes: [Axis]) -> Int {
  claim result >= 0

  axes.sum(axis => max(0, axis.stride * (axis.size - 1)))
}

pub spec fn is_element(axes: [Axis], subscripts: [Int]) -> Bool {
  subscripts.size == axes.size and every at, axis in axes { 0 <= subscripts[at] < axis.size }
}

// How far an element is from the one whose subscripts are all 0.
pub spec fn distance(axes: [Axis], subscripts: [Int]) -> Int {
  axis = axes.last() else return 0
  subscript = subscripts.last() else return 0
  distance(axes[..axes.size - 1], subscripts[..subscripts.size - 1]) + axis.stride * subscript
}

pub proof fn holds_its_elements(view: View, subscripts: [Int]) {
  require is_element(view.axes, subscripts)
  claim 0 <= view.first <= view.start + distance(view.axes, subscripts) < view.end
}

pub proof fn no_overlap_is_missed(a: View, in_a: [Int], b: View, in_b: [Int]) {
  require is_element(a.axes, in_a), is_element(b.axes, in_b), a.storage == b.storage
  require a.start + distance(a.axes, in_a) == b.start + distance(b.axes, in_b)
  claim a.may_overlap(b)

  holds_its_elements(a, in_a)  // The shared element lies in a's stretch.
  holds_its_elements(b, in_b)  // It lies in b's too, so the two meet.
}
