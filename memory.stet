// The caller's arrays, and the storage that they lie in.

import ./formula { is_name }
import ./problem { Problem }
import ./view {
  Axis, Misfit, View, distance, has_elements, has_sizes, holds_its_elements, is_column_major,
  is_element, is_row_major, packed,
}

// Strides count elements, and may be zero or negative.
pub type Layout = row_major | column_major | strides(List<Int>)

pub data Array {
  name: Text,
  dimensions: List<Int> = [],  // A scalar has none, and takes up one element.
  layout: Layout = :row_major,
  storage: Text? = none,  // The flat buffer that it lies in. By default that has the array's name.
  offset: Int = 0,        // Where the element whose indices are all 0 lies in that buffer.
}

// A flat buffer, and how many elements it has to hold.
pub data Storage { name: Text, size: Int }

pub data Memory { storages: List<Storage>, views: Map<Text, View> }

// Storages are numbered in the order in which the arrays first name them.
pub fn lay_out(arrays: [Array]) -> Memory {
  claim if succeeds {
    every array in arrays { holds(result.storages, result.views, array) }
  }

  // No storage is larger than its arrays need.
  claim if succeeds {
    every number, storage in result.storages { is_needed(storage.size, number, result.views) }
  }

  // So arrays that name one storage are in the same one, where their overlap can be seen.
  claim if succeeds { has_distinct_names(result.storages) }

  var storages = List<Storage>(), numbers = Map<Text, Size>(), views = Map<Text, View>()
  for at, array in arrays {
    invariant every earlier in arrays[..at] { holds(storages, views, earlier) }
    invariant every number, storage in storages { is_needed(storage.size, number, views) }
    invariant every number, storage in storages { numbers.get(storage.name) == number }
    invariant every name, number in numbers {
      number < storages.size and storages[number].name == name
    }

    storage_name = array.storage else array.name
    if not is_name(array.name) { fail Problem.bad_name(array.name) }
    if not is_name(storage_name) { fail Problem.bad_name(storage_name) }
    if views.has(array.name) { fail Problem.duplicate_array(array.name) }

    storage = numbers.get_or_insert(storage_name, storages.size)
    if storage == storages.size { storages.push(Storage { name: storage_name, size: 0 }) }
    placed = View.new(storage, array.offset, axes_of(array)) catch Misfit(misfit) {
      fail match misfit {
        :before_storage => Problem.starts_before_storage(array.name)
        :too_large => Problem.array_too_large(array.name)
      }
    }

    storages[storage].size = max(storages[storage].size, placed.end)
    views[array.name] = placed
  }

  Memory { storages, views }
}

fn axes_of(array: Array) -> List<Axis> {
  claim if succeeds { has_layout(result, array) }

  sizes = array.dimensions
  if sizes.any(size => size < 0) { fail Problem.negative_dimension(array.name) }
  match array.layout {
    :row_major => packed(sizes)
    :column_major => packed(sizes.reversed()).reversed()
    :strides(strides) => {
      if strides.size != sizes.size { fail Problem.wrong_stride_count(array.name) }
      List.filled_by(sizes.size, at => Axis { size: sizes[at], stride: strides[at] })
    }
  }
}

spec fn is_needed(size: Int, storage: Int, views: Map<Text, View>) -> Bool {
  size == 0 or any _, view in views { view.storage == storage and view.end == size }
}

spec fn has_distinct_names(storages: [Storage]) -> Bool {
  every a in 0..storages.size {
    every b in 0..a { storages[a].name != storages[b].name }
  }
}

// The array has a view of its own shape, in the storage that it names, which is large enough.
pub spec fn holds(storages: [Storage], views: Map<Text, View>, array: Array) -> Bool {
  view = views.get(array.name) else return false
  storage = storages.get(view.storage) else return false
  view.start == array.offset
    and has_layout(view.axes, array)
    and storage.name == (array.storage else array.name)
    and view.end <= storage.size
}

spec fn has_layout(axes: [Axis], array: Array) -> Bool {
  has_sizes(axes, array.dimensions) and match array.layout {
    :row_major => not has_elements(axes) or is_row_major(axes)
    :column_major => not has_elements(axes) or is_column_major(axes)
    :strides(strides) => strides.size == axes.size
      and every at, axis in axes { axis.stride == strides[at] }
  }
}

// What follows says where a caller expects an element to be, without working out any strides.

pub spec fn is_in_dimensions(array: Array, subscripts: [Int]) -> Bool {
  subscripts.size == array.dimensions.size
    and every at, size in array.dimensions { 0 <= subscripts[at] < size }
}

pub spec fn address(array: Array, subscripts: [Int]) -> Int {
  array.offset + match array.layout {
    :row_major => by_rows(array.dimensions, subscripts)
    :column_major => by_columns(array.dimensions, subscripts)
    :strides(strides) => by_strides(strides, subscripts)
  }
}

spec fn by_rows(sizes: [Int], subscripts: [Int]) -> Int {
  size = sizes.last() else return 0
  subscript = subscripts.last() else return 0
  by_rows(sizes[..sizes.size - 1], subscripts[..subscripts.size - 1]) * size + subscript
}

spec fn by_columns(sizes: [Int], subscripts: [Int]) -> Int {
  size = sizes.first() else return 0
  subscript = subscripts.first() else return 0
  subscript + size * by_columns(sizes[1..], subscripts[1..])
}

spec fn by_strides(strides: [Int], subscripts: [Int]) -> Int {
  stride = strides.last() else return 0
  subscript = subscripts.last() else return 0
  by_strides(strides[..strides.size - 1], subscripts[..subscripts.size - 1]) + stride * subscript
}

pub spec fn fits(array: Array, size: Int) -> Bool {
  every subscripts: List<Int> {
    if is_in_dimensions(array, subscripts) { 0 <= address(array, subscripts) < size }
  }
}

pub proof fn fits_its_storage(storages: [Storage], views: Map<Text, View>, array: Array) {
  require holds(storages, views, array)

  spec size = storages[views[array.name].storage].size
  claim fits(array, size)

  prove every subscripts: List<Int> {
    if is_in_dimensions(array, subscripts) { 0 <= address(array, subscripts) < size }
  } by {
    elements_are_in_place(storages, views, array, subscripts)
  }
}

// A view puts each element where its array's layout says, and that's inside its storage.
pub proof fn elements_are_in_place(
  storages: [Storage],
  views: Map<Text, View>,
  array: Array,
  subscripts: [Int],
) {
  require holds(storages, views, array), is_in_dimensions(array, subscripts)

  spec view = views[array.name]
  claim view.start + distance(view.axes, subscripts) == address(array, subscripts)
  claim 0 <= address(array, subscripts) < storages[view.storage].size

  holds_its_elements(view, subscripts)
  match array.layout {
    :row_major => rows_agree(view.axes, array.dimensions, subscripts, 1)
    :column_major => columns_agree(view.axes, array.dimensions, subscripts, 1)
    :strides(strides) => strides_agree(view.axes, strides, subscripts)
  }
}

// `unit` is the last axis's stride.
proof fn rows_agree(axes: [Axis], sizes: [Int], subscripts: [Int], unit: Int) {
  require has_sizes(axes, sizes), subscripts.size == axes.size
  require every at, axis in axes {
    axis.stride == if at == axes.size - 1 { unit } else { axes[at + 1].stride * axes[at + 1].size }
  }

  claim distance(axes, subscripts) == unit * by_rows(sizes, subscripts)

  if axes.size > 0 {
    last = axes.size - 1
    rows_agree(axes[..last], sizes[..last], subscripts[..last], unit * sizes[last])
  }
}

// `unit` is the first axis's stride.
proof fn columns_agree(axes: [Axis], sizes: [Int], subscripts: [Int], unit: Int) {
  require has_sizes(axes, sizes), subscripts.size == axes.size
  require every at, axis in axes {
    axis.stride == if at == 0 { unit } else { axes[at - 1].stride * axes[at - 1].size }
  }

  claim distance(axes, subscripts) == unit * by_columns(sizes, subscripts)

  if axes.size > 0 {
    columns_agree(axes[1..], sizes[1..], subscripts[1..], unit * sizes[0])
    distance_from_the_front(axes, subscripts)
  }
}

proof fn distance_from_the_front(axes: [Axis], subscripts: [Int]) {
  require subscripts.size == axes.size, axes.size > 0
  claim distance(axes, subscripts)
    == axes[0].stride * subscripts[0] + distance(axes[1..], subscripts[1..])
}

proof fn strides_agree(axes: [Axis], strides: [Int], subscripts: [Int]) {
  require strides.size == axes.size, every at, axis in axes { axis.stride == strides[at] }
  claim distance(axes, subscripts) == by_strides(strides, subscripts)
}
