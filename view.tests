fn addresses(view: View) -> List<Int> {
  var found: List<Int> = [view.start]
  for axis in view.axes {
    found = found.flat_map(address => List.filled_by(axis.size, n => address + n * axis.stride))
  }

  found
}

test "every small view knows where it lies, and never hides a collision" {
  for size in 0..4 {
    for a in -4..=4 {
      for b in -7..=7 {
        view = View(0, 30, [
          Axis { size, stride: a },
          Axis { size: 3, stride: b },
          Axis { size: 2, stride: 2 },
        ])
        found = addresses(view)
        expect view.first == (found.min() else 0) and view.end == (found.max() else -1) + 1
        if view.keeps_elements_apart() { expect Set.of(found).size == found.size }
      }
    }
  }
}

test "packed, padded, transposed and reversed views keep their elements apart" {
  (a, b) = each((4, 1), (9, 2), (1, 3), (-4, 1), (4, -1))
  axes = [Axis { size: 3, stride: a }, Axis { size: 1, stride: 0 }, Axis { size: 4, stride: b }]
  expect View(0, 20, axes).keeps_elements_apart()
}

test "views that only touch, or are in different storage, don't overlap" {
  left = View(0, 0, packed([4]))
  expect left.may_overlap(View(0, 3, packed([4])))
  expect not left.may_overlap(View(0, 4, packed([4])))
  expect not left.may_overlap(View(1, 0, packed([4])))
  expect not left.may_overlap(View(0, 1, packed([0])))
}
