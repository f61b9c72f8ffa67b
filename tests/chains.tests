// Chains of matrix products, none of which should be worked out twice.

import indexloops { Array, Routine, c, generate }

fn matrix(name: Str, rows: Int, columns: Int, is_column_major: Bool) -> Array {
  Array {
    name,
    dimensions: [rows, columns],
    layout: if is_column_major { :column_major } else { :row_major },
  }
}

fn three_layers(columns: Int, layouts: Int, max_temporary: Int?) -> Routine {
  shapes = [("Y", 64, columns), ("X", 64, columns), ("V", 64, 256), ("U", 256, 256), ("W", 256, 64)]
  arrays = List.filled_by(5, at => {
    matrix(shapes[at].0, shapes[at].1, shapes[at].2, (layouts >> at) & 1 == 1)
  })

  generate("f", "Y[i,n] = V[i,g] * (U[g,h] * (W[h,j] * X[j,n]))", arrays, c(), max_temporary)
}

test "three layers are applied a column at a time, whatever the layouts" {
  (layouts, max_temporary): (Int, Int?) = (each(0..32), each(none, 256))
  expect three_layers(2000, layouts, max_temporary).multiplications == 196_608_000
  expect three_layers(257, layouts, max_temporary).multiplications == 25_264_128
}

test "attention works out each score once" {
  arrays = ["O", "Q", "K", "V"].map(name => matrix(name, 2048, 64, true))
  expect generate("f", "O[i,d] = (Q[i,e] * K[j,e]) * V[j,d]", arrays, c()).multiplications
    == 536_870_912
}

test "a layer with a bias is worked out once for each row" {
  arrays = [
    matrix("Y", 10_000, 64, true),
    matrix("X", 10_000, 64, false),
    matrix("V", 64, 256, false),
    matrix("W", 256, 64, false),
    Array { name: "b", dimensions: [256] },
  ]

  expect generate("f", "Y[n,i] = V[i,h] * (W[h,j] * X[n,j] + b[h])", arrays, c()).multiplications
    == 327_680_000
}
