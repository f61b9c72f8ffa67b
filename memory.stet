// The caller's arrays, and the storage that they lie in.

import ./formula { is_name }
import ./problem { Problem }
import ./view { Axis, Misfit, View, packed }

// Strides count elements, and may be zero or negative.
pub type Layout = row_major | column_major | strides(List<Int>)

pub data Array {
  name: Text,
  dimensions: List<Int> = [],  // A scalar has none, and takes up one element.
  layout: Layout = :row_major,
  storage: Text? = none,  // The flat buffer that it lies in. By default that has the array's name.
  offset: Int = 0,        // Where the element whose indices are all 0 lies in that buffer.
}

// A flat buffer, and how many elements it has to hold.
pub data Storage { name: Text, size: Int }

pub data Memory { storages: List<Storage>, views: Map<Text, View> }

// Storages are numbered in the order in which the arrays first name them.
pub fn lay_out(arrays: [Array]) -> Memory {
  var storages = List<Storage>(), numbers = Map<Text, Size>(), views = Map<Text, View>()
  for array in arrays {
    storage_name = array.storage else array.name
    if not is_name(array.name) { fail Problem.bad_name(array.name) }
    if not is_name(storage_name) { fail Problem.bad_name(storage_name) }
    if views.has(array.name) { fail Problem.duplicate_array(array.name) }

    storage = numbers.get_or_insert(storage_name, storages.size)
    if storage == storages.size { storages.push(Storage { name: storage_name, size: 0 }) }
    placed = View.new(storage, array.offset, axes_of(array)) catch Misfit(misfit) {
      fail match misfit {
        :before_storage => Problem.starts_before_storage(array.name)
        :too_large => Problem.array_too_large(array.name)
      }
    }

    storages[storage].size = max(storages[storage].size, placed.end)
    views[array.name] = placed
  }

  Memory { storages, views }
}

fn axes_of(array: Array) -> List<Axis> {
  sizes = array.dimensions
  if sizes.any(size => size < 0) { fail Problem.negative_dimension(array.name) }
  match array.layout {
    :row_major => packed(sizes)
    :column_major => packed(sizes.reversed()).reversed()
    :strides(strides) => {
      if strides.size != sizes.size { fail Problem.wrong_stride_count(array.name) }
      List.filled_by(sizes.size, at => Axis { size: sizes[at], stride: strides[at] })
    }
  }
}
