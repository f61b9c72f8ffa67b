// On large matrices, the busiest loops should run along neighboring memory.

import indexloops { Array, generate }
import random { Rng }
import ./checks { check_within }
import ./drawing { blank_case, new_array }
import ./examples { filled, outcome }
import ./machine { lisp }
import ./model { Case, Factor, Term }
import ./walks { busiest_stride }

fn square(name: Str) -> Array { Array { name, dimensions: [2048, 2048] } }

test "a trace runs along rows" {
  formula = each(
    "s = A[i,j] * B[j,k] * C[k,i]",
    "s = (A[i,j] * B[j,k]) * C[k,i]",
    "d[i] = A[i,j] * B[j,k] * C[k,i]",
  )

  others = [Array { name: "s" }, Array { name: "d", dimensions: [2048] }]
  routine = generate("f", formula, others + ["A", "B", "C"].map(square), lisp())
  expect routine.multiplications <= 8_594_128_896 and routine.temporary_elements == 2048
  expect busiest_stride(routine) == 1
}

test "a trace has the right value" {
  given = [
    filled("s", [], [0]),
    filled("A", [2, 2], [1, 2, 3, 4]),
    filled("B", [2, 2], [5, 6, 7, 8]),
    filled("C", [2, 2], [1, 0, 2, 1]),
  ]

  expect outcome("s = A[i,j] * B[j,k] * C[k,i]", given).output == [113]
}

test "a product of column-major matrices goes by way of one column, if there's room" {
  formula = "C[i,j] = A[i,k] * B[k,j]"
  arrays = [square("C")] + ["A", "B"].map(name => Array { ..square(name), layout: :column_major })
  routine = generate("f", formula, arrays, lisp())
  expect routine.multiplications == 8_589_934_592 and routine.temporary_elements == 2048
  expect busiest_stride(routine) == 1

  limited = generate("f", formula, arrays, lisp(), max_temporary: 0)
  expect limited.multiplications == 8_589_934_592 and limited.temporary_elements == 0
}

// A product of two or three matrices, or the diagonal or the trace of three. It may be scaled, have
// parentheses, or be added to the output.
fn random_product(size: Int, pitch: Int?, edit rng: Rng) -> Case {
  var case = blank_case(List.filled(4, size))
  shapes: List<(List<Int>, List<Int>)> = [
    ([0, 2], [0, 1, 2]),
    ([0, 3], [0, 1, 2, 3]),
    ([0], [0, 1, 2, 0]),
    ([], [0, 1, 2, 0]),
  ]

  (written, path) = shapes[rng.below(4)]
  output = new_array(edit case, written, edit rng, pitch)
  var factors =
    List.filled_by(path.size - 1, at => new_array(edit case, path[at..at + 2], edit rng, pitch))
  if factors.size == 3 and rng.chance(0.5) {
    at = rng.below(2)
    pair = [factors.remove(at), factors.remove(at)]
    factors.insert(at, :group([Term { sign: 1, factors: pair }]))
  }

  if rng.chance(0.3) { factors.push(:number(3)) }
  case.terms = [Term { sign: 1, factors }]
  if rng.chance(0.3) {
    case.terms.push(Term { sign: -1, factors: [Factor.number(2), output] })
  }

  if rng.chance(0.3) { case.update = "+=" }
  case
}

test "any product of large matrices runs along neighboring memory, if a row fits" (seed: u64) {
  var rng = random.new(seed)
  for _ in 0..10 {
    size = [100, 257, 2048][rng.below(3)]
    case = random_product(size, none, edit rng)
    max_temporary: Int? = if rng.chance(0.5) { size } else { none }
    routine = generate("f", case.formula(), case.arrays(), lisp(), max_temporary)
    expect busiest_stride(routine) == 1
    expect routine.multiplications < (case.uses.size - 2) * size.pow(3) + 4 * size.pow(2)
  }
}

test "a product that has to go a column at a time still runs along neighboring memory" {
  arrays = [
    Array { name: "Y", dimensions: [256, 2048] },
    Array { name: "V", dimensions: [256, 2048], layout: :column_major },
    Array { name: "U", dimensions: [2048, 300] },
    Array { name: "X", dimensions: [300, 2048], layout: :column_major },
  ]

  formula = "Y[i,n] = V[i,g] * (U[g,h] * X[h,n]){each("", " + 1")}"
  routine = generate("f", formula, arrays, lisp())
  expect busiest_stride(routine) == 1 and routine.temporary_elements <= 2048 + 256
}

test "a product whose rows are far apart has the right value" {
  set_time_limit(120s)
  var rng = random.new(each(0..100))
  max_temporary: Int? = if rng.chance(0.5) { 8 } else { none }
  check_within(max_temporary, random_product(8, 512, edit rng), edit rng)
}
