// More terms of one shape should take no more temporary elements, and no slower loops.

import indexloops { Array, Routine, generate }
import ./machine { lisp }
import ./strides { busiest_stride }
import ./subscripts { Filled, outcome }

fn sum_of_products(count: Size, max_temporary: Int?) -> Routine {
  terms = List.filled_by(count, n => "A[{n},k,i] * B[{n},k,j]")
  arrays = [
    Array { name: "C", dimensions: [2048, 2048] },
    Array { name: "A", dimensions: [100, 16, 2048] },
    Array { name: "B", dimensions: [100, 16, 2048] },
  ]

  generate("f", "C[i,j] = {terms.join(" + ")}", arrays, lisp(true, false), max_temporary)
}

test "100 products take no more temporary elements than 10" {
  (max_temporary, most): (Int?, Int) = each((none, 8_388_608), (4096, 4096))
  routine = sum_of_products(100, max_temporary)
  expect routine.multiplications == 6_710_886_400 and busiest_stride(routine) == 1
  expect routine.temporary_elements
    <= min(most, sum_of_products(10, max_temporary).temporary_elements)
}

fn filled(name: Str, dimensions: List<Int>, contents: List<Int>) -> Filled {
  Filled { array: Array { name, dimensions }, contents }
}

test "a term between two products reads the output's old value" {
  found = outcome("C[i,j] = A[0,k,i] * B[0,k,j] + C[j,i] - A[1,k,i] * B[1,k,j]", [
    filled("C", [2, 2], [100, 200, 300, 400]),
    filled("A", [2, 2, 2], [1, 2, 3, 4, 5, 6, 7, 8]),
    filled("B", [2, 2, 2], [1, 0, 0, 1, 1, 1, 0, 2]),
  ])

  expect found.output == [96, 284, 196, 382] and found.routine.multiplications == 16
}
