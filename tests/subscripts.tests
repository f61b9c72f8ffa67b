// Subscripts with arithmetic, and ranges, on examples whose answers were worked out by hand.

import indexloops { Array, Layout, Overrun, c, generate }
import ./examples { Filled, array, filled, outcome, vector }

fn scalar() -> Filled { filled("s", [], [0]) }

fn two_rows() -> Filled { filled("A", [2, 3], [1, 2, 3, 4, 5, 6]) }

fn refusal(formula: Str, given: [Filled]) -> Text {
  _ = outcome(formula, given) catch e { return "{e}" }
  "accepted"
}

test "a convolution can skip elements, but not run off the end" {
  formula = "y[i] = x[2*i+k] * w[k]"
  others = [vector("y", [0, 0, 0]), vector("w", [1, 10, 100])]
  found = outcome(formula, others + [vector("x", [1, 2, 3, 4, 5, 6, 7])])
  expect found.output == [321, 543, 765] and found.routine.multiplications == 9
  expect outcome(formula, others + [vector("x", [1, 2, 3, 4, 5, 6])]) fails :leaves_dimension(
    Overrun { array: "x", position: 1, value: 6, size: 6 }
  )
}

test "a stencil leaves the ends alone, and works in place" {
  given = [vector("u", [1, 4, 9, 16, 26]), vector("v", [7, 7, 7, 7, 7])]
  stencil = "u[i-1] - 2*u[i] + u[i+1]"
  found = outcome("v[i] = {stencil} for i = 1..3", given)
  expect found.output == [7, 2, 2, 3, 7] and found.routine.multiplications == 3
  expect outcome("u[i] = {stencil} for i = 1..3", given).output == [1, 2, 2, 3, 26]
  expect outcome("v[i] = {stencil} for i = 0..3", given) fails :leaves_dimension(Overrun {
    array: "u",
    position: 1,
    value: -1,
    size: 5,
  })
}

test "a range lets an index stand in dimensions of different sizes" {
  given = [vector("x", [1, 4, 9, 16]), vector("d", [0, 0, 0])]
  expect refusal("d[i] = x[i+1] - x[i]", given) == "index i has size 3 in d, but 4 in x"
  expect outcome("d[i] = x[i+1] - x[i] for i = 0..2", given).output == [3, 5, 7]
}

test "an index that cancels out is still summed" {
  expect outcome("s = x[i-i] for i = 1..3", [scalar(), vector("x", [1, 4, 9, 16])]).output == [3]
}

fn filtered(ranges: Str) -> List<Int> {
  outcome("y[i] = x[i+k+1] * w[k+1] + b[i] for {ranges}", [
    vector("y", [7, 7]),
    vector("x", [1, 2, 3, 4]),
    vector("w", [1, 10, 100]),
    vector("b", [1000, 2000]),
  ]).output
}

test filtered {
  "k = -1..1"           => [1321, 2432]
  "k = 9..8"            => [1000, 2000]
  "k = 1..1, i = 1..1"  => [7, 2400]
  "k = -1..1, i = 9..0" => [7, 7]
}

fn smoothed(layout: Layout, contents: List<Int>) -> List<Int> {
  outcome("U[i,j] = U[i-1,j] + U[i+1,j] + U[i,j-1] + U[i,j+1] for i = 1..1, j = 1..2", [
    Filled { array: Array { name: "U", dimensions: [3, 4], layout }, contents },
  ]).output
}

test "a grid is updated in place, in either layout" {
  expect smoothed(:row_major, [1, 2, 3, 4, 5, 6, 7, 8, 9, 10, 11, 12])
    == [1, 2, 3, 4, 5, 24, 28, 8, 9, 10, 11, 12]
  expect smoothed(:column_major, [1, 5, 9, 2, 6, 10, 3, 7, 11, 4, 8, 12])
    == [1, 5, 9, 2, 24, 10, 3, 28, 11, 4, 8, 12]
}

test "polynomials are multiplied, even in place" {
  given = [vector("a", [1, 2, 3]), vector("b", [4, 5]), vector("c", [9, 9, 9, 9, 9])]
  found = outcome("c[i+k] = a[i] * b[k]", given)
  expect found.output == [4, 13, 22, 15, 9] and found.routine.multiplications == 6
  expect found.routine.temporary_elements == 0
  expect outcome("c[i+k] -= a[i] * b[k]", given).output == [5, -4, -13, -6, 9]

  in_place = outcome("a[i+k] = a[i] * b[k] for i = 0..2", [vector("a", [1, 2, 3, 9]), given[1]])
  expect in_place.output == [4, 13, 22, 15] and in_place.routine.temporary_elements == 4
}

test "a separable blur takes less work as two routines" {
  (image, blurred) =
    (filled("I", [3, 3], [1, 2, 3, 4, 5, 6, 7, 8, 9]), filled("O", [2, 2], [0, 0, 0, 0]))
  (a, b) = (vector("a", [1, 100]), vector("b", [1, 10]))
  whole = outcome("O[y,x] = (I[y+r,x+s] * b[s]) * a[r]", [blurred, image, a, b])
  expect whole.output == [5421, 6532, 8754, 9865] and whole.routine.multiplications == 24

  across = outcome("T[y,x] = I[y,x+s] * b[s]", [filled("T", [3, 2], List.filled(6, 0)), image, b])
  down = outcome("O[y,x] = T[y+r,x] * a[r]", [blurred, filled("T", [3, 2], across.output), a])
  expect down.output == whole.output
  expect across.routine.multiplications == 12 and down.routine.multiplications == 8
}

fn large_blur(formula: Str) -> Int {
  images = [array("I", [4100, 4100]), array("T", [4100, 4000]), array("O", [4000, 4000])]
  generate("f", formula, images + [array("a", [101]), array("b", [101])], c()).multiplications
}

// With 101 weights each way, the two routines take a fiftieth of the one's multiplications.
test large_blur {
  "O[y,x] = (I[y+r,x+s] * b[s]) * a[r]" => 164_832_000_000
  "T[y,x] = I[y,x+s] * b[s]"            => 1_656_400_000
  "O[y,x] = T[y+r,x] * a[r]"            => 1_616_000_000
}

fn totals(formula: Str) -> (List<Int>, Int) {
  found = outcome(formula, [vector("c", [1, 2, 3, 4, 5, 6, 7]), vector("b", [10, 100])])
  (found.output, found.routine.temporary_elements)
}

// Each has the output, and the size of the temporary.
test totals {
  "c[2*i+2*k+1] = b[i] * b[k]"               => ([1, 100, 3, 2000, 5, 10000, 7], 0)
  "c[i+k] = b[i] * b[k] + 1"                 => ([101, 2002, 10001, 4, 5, 6, 7], 0)
  "c[i+k] = c[i+k+3] for i = 0..1, k = 0..1" => ([4, 10, 6, 4, 5, 6, 7], 0)
  "c[i+k] = c[i+k] for i = 0..1, k = 0..1"   => ([1, 4, 3, 4, 5, 6, 7], 3)
  "c[5-i-k] += c[3+i] * b[k] for i = 0..1"   => ([1, 2, 3, 504, 455, 46, 7], 3)
  "c[2*i+2*k] -= c[i] * b[k] for i = 0..1"   => ([-9, 2, -117, 4, -195, 6, 7], 5)
  "c[k-k+6] = b[k] + 1"                      => ([1, 2, 3, 4, 5, 6, 112], 0)
  "c[i+0*k] = c[i] for k = 1..2, i = 5..6"   => ([1, 2, 3, 4, 5, 12, 14], 0)
  "c[k-k] = 1 for k = 1..0"                  => ([1, 2, 3, 4, 5, 6, 7], 0)
}

test "one row is written from another with no temporary" {
  found = outcome("A[0,j] = A[1,2-j]", [two_rows()])
  expect found.output == [6, 5, 4, 4, 5, 6]
  expect found.routine.temporary_elements == 0 and found.routine.parameters[0].size == 6
}

test "a trace is written to a corner of its matrix with no temporary" {
  matrix = Array { name: "A", dimensions: [2, 2], layout: :strides([2, -1]), offset: 1 }
  corner = Filled { array: Array { name: "s", storage: "A" }, contents: [] }
  found = outcome("s = A[i,i]", [Filled { array: matrix, contents: [1, 2, 3, 4] }, corner])
  expect found.output == [5, 2, 3, 4] and found.routine.temporary_elements == 0
}

fn edge(formula: Str) -> Text {
  nothing = filled("E", [0, 3], [])
  refusal(formula, [scalar(), two_rows(), nothing, vector("x", [1, 2, 3, 4]), vector("y", [1, 2])])
}

test edge {
  "y[i] = x[i+2] + x[1-i] + x[3*i] + x[3]"    => "accepted"
  "y[i] = x[i+3]"                             => "subscript 1 of x reaches 4, outside its dimension of size 4"
  "y[i] = x[-i]"                              => "subscript 1 of x reaches -1, outside its dimension of size 4"
  "y[i] = x[9*i-8*i]"                         => "accepted"
  "y[i] = 2 * (1 + A[0,i+2])"                 => "subscript 2 of A reaches 3, outside its dimension of size 3"
  "y[i] = x[9223372036854775807*i+1]"         => "subscript 1 of x reaches a number that doesn't fit in 64 bits"
  "y[i+1] = x[i] for i = 0..1"                => "subscript 1 of y reaches 2, outside its dimension of size 2"
  "s = A[0,j+1] for j = 0..2"                 => "subscript 2 of A reaches 3, outside its dimension of size 3"
  "s = x[i] for i = 0..9223372036854775807"   => "subscript 1 of x reaches 9223372036854775807, outside its dimension of size 4"
  "s = x[4611686018427387904*i] for i = 0..4" => "subscript 1 of x reaches a number that doesn't fit in 64 bits"
  "s = x[i-i] for i = 0..9223372036854775807" => "the routine does too much work to count in 64 bits"

  // Large numbers are fine if the subscript's values are small.
  "s = x[9223372036854775807*i + 9223372036854775807*i] for i = 0..0" => "accepted"
  "s = x[2*i - 9223372036854775807 - 1] for i = 4611686018427387904..4611686018427387905" => "accepted"

  // A use is only let off if one of its own indices has no values.
  "s = E[k,9]"                                => "accepted"
  "s = E[k,0] * x[k-k+9]"                     => "accepted"
  "s = E[k,0] * x[9]"                         => "subscript 1 of x reaches 9, outside its dimension of size 4"
  "E[k,j] = x[j+2]"                           => "subscript 1 of x reaches 4, outside its dimension of size 4"
  "s = E[0,0]"                                => "subscript 1 of E reaches 0, outside its dimension of size 0"
}
