fn strides(layout: Layout) -> List<Int> {
  lay_out([Array { name: "A", dimensions: [2, 3, 4], layout }]).views["A"].axes
    .map(axis => axis.stride)
}

test strides {
  :row_major          => [12, 4, 1]
  :column_major       => [1, 2, 6]
  :strides([0, 9, 2]) => [0, 9, 2]
}

test "a storage is large enough for every array in it" {
  memory = lay_out([
    Array { name: "tail", dimensions: [3], storage: "x", offset: 7 },
    Array { name: "s" },
    Array { name: "x", dimensions: [4], layout: :strides([-2]), offset: 6 },
  ])

  expect memory.storages == [Storage { name: "x", size: 10 }, Storage { name: "s", size: 1 }]
}

test "an array that can't be laid out is refused" {
  x = Array { name: "x", dimensions: [3] }
  expect lay_out([x, x]) fails :duplicate_array("x")
  expect lay_out([Array { name: "x;" }]) fails :bad_name("x;")
  expect lay_out([Array { ..x, storage: "" }]) fails :bad_name("")
  expect lay_out([Array { ..x, dimensions: [0, -1] }]) fails :negative_dimension("x")
  expect lay_out([Array { ..x, layout: :strides([1, 1]) }]) fails :wrong_stride_count("x")
  expect lay_out([Array { ..x, offset: -1 }]) fails :starts_before_storage("x")
  expect lay_out([Array { ..x, layout: :strides([-1]), offset: 1 }]) fails :starts_before_storage(
    "x"
  )
  expect lay_out([Array { ..x, dimensions: [1 << 32, 1 << 32] }]) fails :array_too_large("x")
  expect lay_out([Array { ..x, offset: Int.max_value() - 2 }]) fails :array_too_large("x")
}
