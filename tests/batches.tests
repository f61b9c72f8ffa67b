// Updates in place that go a row at a time, on examples whose answers were worked out by hand.

import indexloops { Array, Layout, c, generate, javascript, python }
import ./examples { Filled, array, cost, filled, outcome, vector }

fn matrix() -> Filled { filled("M", [2, 2], [1, 10, 100, 1000]) }
fn points() -> Filled { filled("P", [3, 2], [1, 2, 3, 4, 5, 6]) }

test "points are transformed in place, one at a time" {
  formula = "P[n,i] = M[i,j] * P[n,j]"
  found = outcome(formula, [points(), matrix()])
  expect found.output == [21, 2100, 43, 4300, 65, 6500] and cost(found.routine) == (12, 2)

  arrays = [array("P", [100_000, 4]), array("M", [4, 4])]
  routine = generate("f", formula, arrays, each(c(), python(), javascript()))
  expect cost(routine) == (1_600_000, 4) and not routine.source.contains("alloc")
}

test "a row is a column if the columns lie furthest apart" {
  columns = Filled { ..points(), array: Array { ..array("P", [2, 3]), layout: :column_major } }
  found = outcome("P[i,n] += M[i,j] * P[j,n] for n = 1..2", [columns, matrix()])
  expect found.output == [1, 2, 46, 4304, 70, 6506] and cost(found.routine) == (8, 2)
}

test "an image is recolored one pixel at a time" {
  arrays = [array("I", [480, 640, 3]), array("K", [3, 3]), array("t", [3])]
  expect cost(generate("f", "I[y,x,c] = K[c,d] * I[y,x,d] + t[c]", arrays, c())) == (2_764_800, 3)
}

test "each row's totals start afresh" {
  given = [filled("C", [2, 4], [1, 2, 3, 9, 0, 1, 0, 9]), vector("b", [4, 5])]
  found = outcome("C[n,i+k] = C[n,i] * b[k] for i = 0..2", given)
  expect found.output == [4, 13, 22, 15, 0, 4, 5, 0] and cost(found.routine) == (12, 4)
}

test "totals are held for one column only if the columns lie furthest apart" {
  (layout, size): (Layout, Int) = each((:row_major, 12 * 20), (:column_major, 12))
  arrays = [Array { ..array("C", [50, 50]), layout }, array("w", [3])]
  formula = "C[i+k,j] = C[i,j] * w[k] for i = 0..9, j = 0..19"
  expect generate("f", formula, arrays, c()).temporary_elements == size
}

test "work that's the same for every row is done once, if there's room for it" {
  formula = "P[n,i] = (A[i,k] * B[k,j]) * P[n,j]"
  arrays = [array("P", [1000, 4]), array("A", [4, 4]), array("B", [4, 4])]
  expect cost(generate("f", formula, arrays, c())) == (16_064, 20)
  expect cost(generate("f", formula, arrays, c(), max_temporary: 16)) == (16_064, 20)
  expect cost(generate("f", formula, arrays, c(), max_temporary: 0)) == (80_000, 4)
}

test "a limit that's one element too tight repeats a large table for every row" {
  formula = "P[n,i] = A[i,j] * B[i,k] * C[j,k] * P[n,j]"
  arrays = [array("P", [100_000, 64])] + ["A", "B", "C"].map(name => array(name, [64, 64]))
  expect cost(generate("f", formula, arrays, c(), max_temporary: 4096)) == (409_866_240, 4160)
  expect cost(generate("f", formula, arrays, c(), max_temporary: 4095)) == (27_033_600_000, 64)
}

fn cost_of_terms(count: Size) -> (Int, Int) {
  terms = List.filled_by(count, n => "(A[{n},i,k] * B[{n},k,j]) * P[n,j]")
  arrays = [array("P", [1000, 4]), array("A", [10, 4, 4]), array("B", [10, 4, 4])]
  cost(generate("f", "P[n,i] = {terms.join(" + ")}", arrays, c()))
}

// Each term keeps its own table of what's the same for every row.
test cost_of_terms {
  3  => (48_192, 52)
  10 => (160_640, 164)
}

fn multiplications(value: Str, max_temporary: Int?) -> Int {
  arrays = [array("P", [1000, 4]), array("M", [4, 4]), array("a", [4]), array("s", [1000])]
  generate("f", "P[n,i] = {value}", arrays, c(), max_temporary).multiplications
}

// Factors that are the same for every row are multiplied once, if their table fits.
test multiplications {
  "2 * a[i] * P[n,j]", none       => 4004
  "P[n,j] * a[i] * 2", 4          => 4004
  "2 * a[i] * P[n,j]", 3          => 5000
  "M[i,j] * a[j] * P[n,j]", none  => 16_016
  "M[i,j] * a[j] * P[n,j]", 15    => 20_000
  "P[n,3-i] * s[n] * a[i] * 2", 4 => 8004
  "P[n,3-i] * s[n] * s[n]", none  => 5000
}

test "a sum that would rather be the outer loop is still worked out in its own row" {
  wide = Array { ..array("M", [4, 4]), layout: :strides([4096, 1]) }
  arrays = [array("P", [1000, 4]), wide, array("t", [4])]
  expect cost(generate("f", "P[n,i] = P[n,j] * M[j,i] + t[i]", arrays, c())) == (16_000, 4 + 4)
}

// Applies a matrix 70 times, which takes two stages. `row` is any subscript that it has for rows.
fn chain(row: Str) -> Text {
  var value = "P[n,i70]"
  for at in reverse 0..70 { value = "M[{row}i{at},i{at + 1}] * {value}" }
  "P[n,i0] = {value}"
}

test "a long chain's stages are worked out in each row, or once if they're the same for all" {
  own = outcome(chain("n,"), [
    points(),
    filled("M", [3, 2, 2], [1, 1, 0, 1, 1, 0, 2, 1, 0, 1, 1, 0]),
  ])
  expect own.output == [141, 2, 3, 424, 5, 6] and cost(own.routine) == (3 * 70 * 4, 3 * 2)

  common = outcome(chain(""), [points(), filled("M", [2, 2], [1, 1, 0, 1])])
  expect common.output == [141, 2, 283, 4, 425, 6]
  expect common.routine.multiplications == 69 * 8 + 3 * 4
}

test "a stencil along each row holds only that row" {
  formula = "U[r,j] = U[r,j-1] + U[r,j+1] for j = 1..2"
  found = outcome(formula, [filled("U", [2, 4], [1, 2, 3, 4, 5, 6, 7, 8])])
  expect found.output == [1, 4, 6, 4, 5, 12, 14, 8] and found.routine.temporary_elements == 2
  expect generate("f", formula, [array("U", [1000, 4])], c()).temporary_elements == 2
}

test "a stencil across rows holds all that it writes" {
  formula = "U[i,j] = U[i-1,j] + U[i+1,j] for i = 1..2"
  expect generate("f", formula, [array("U", [4, 4])], python()).source == """
    def f(U):
        result = [0.0] * 8
        for i in range(2):
            at = 4 * i
            at_2 = 4 * i + 8
            for j in range(4):
                result[at + j] = U[at + j] + U[at_2 + j]
        for i in range(2):
            at_3 = 4 * i + 4
            at_4 = 4 * i
            for j in range(4):
                U[at_3 + j] = result[at_4 + j]

    """
}

test "a row of one element is read back in its own pass" {
  found = outcome("D[n,n] = D[n,j] * D[n,j]", [filled("D", [2, 2], [1, 2, 3, 4])])
  expect found.output == [5, 2, 3, 25] and found.routine.temporary_elements == 1
}

test "a batch index can also shift the row's totals" {
  given = [filled("C", [2, 4], [1, 2, 3, 4, 5, 6, 7, 8]), vector("b", [1, 10])]
  found = outcome("C[n,n+i+k] -= C[n,i] * b[k] for i = 0..1", given)
  expect found.output == [0, -10, -17, 4, 5, 1, -49, -52] and found.routine.temporary_elements == 3
}

// Q lies in P's storage, where each of P's rows is followed by a gap of two elements.
fn beside(formula: Str, strides: List<Int>, offset: Int) -> (List<Int>, Int) {
  spaced = Array { ..array("P", [3, 2]), layout: :strides([4, 1]) }
  other = Array { ..array("Q", [3, 2]), layout: :strides(strides), storage: "P", offset }
  found = outcome(formula, [
    Filled { array: spaced, contents: List.filled_by(14, n => n) },
    Filled { array: other, contents: [] },
  ])

  ([0, 1, 4, 5, 8, 9].map(at => found.output[at]), found.routine.temporary_elements)
}

// Each has P's elements, and the size of the temporary.
test beside {
  // Q is the gaps, P itself, the next row, and the last row.
  "P[n,i] = P[n,1-i] + Q[n,i]", [4, 1], 2  => ([3, 3, 11, 11, 19, 19], 2)
  "P[n,i] = P[n,1-i] * Q[n,i]", [4, 1], 0  => ([0, 0, 20, 20, 72, 72], 2)
  "P[n,i] = P[n,1-i] + Q[n,i]", [4, 1], 4  => ([5, 5, 13, 13, 21, 21], 2)
  "P[n,i] = P[n,1-i] + Q[n,i]", [0, 1], 8  => ([9, 9, 13, 13, 17, 17], 2)

  // Q is the first row, and the rows in reverse, which would have been overwritten.
  "P[n,i] = P[n,1-i] + Q[n,i]", [0, 1], 0  => ([1, 1, 5, 5, 9, 9], 6)
  "P[n,i] = P[n,1-i] + Q[n,i]", [-4, 1], 8 => ([9, 9, 9, 9, 9, 9], 6)

  // Reading P isn't what takes a temporary here.
  "P[n,i] = Q[n,1-i]", [4, 1], 0           => ([1, 0, 5, 4, 9, 8], 6)
  "P[n,i] = P[n,i] + Q[n,1-i]", [4, 1], 0  => ([1, 1, 9, 9, 17, 17], 6)
}

test "fields that interleave in one storage take a temporary of the whole output" {
  positions = Array { ..array("P", [2, 2]), layout: :strides([4, 1]) }
  velocities = Array { ..positions, name: "V", storage: "P", offset: 2 }
  found = outcome("P[n,i] += dt * V[n,i]", [
    Filled { array: positions, contents: [1, 2, 10, 20, 3, 4, 30, 40] },
    filled("dt", [], [2]),
    Filled { array: velocities, contents: [] },
  ])

  expect found.output == [21, 42, 10, 20, 63, 84, 30, 40] and cost(found.routine) == (4, 4)
}

test "an array that reads across pixels, but not across lines, leaves a temporary of one line" {
  first_pixels = Array { ..array("F", [48, 3]), layout: :strides([64 * 3, 1]), storage: "I" }
  arrays = [array("I", [48, 64, 3]), first_pixels]
  expect generate("f", "I[y,x,c] = I[y,x,2-c] - F[y,c]", arrays, c()).temporary_elements == 64 * 3
}

fn held(formula: Str, dimensions: List<Int>, layout: Layout) -> Int {
  arrays = [Array { name: "T", dimensions, layout, offset: 500 }, array("E", [0])]
  generate("f", formula, arrays, c(), max_temporary: 0).temporary_elements
}

// Each has the size of the temporary for shared storage, since there's no room for any other.
test held {
  "T[a,b,i] = T[a,b,j]", [5, 7, 3], :row_major                => 3
  "T[a,b,i] = T[a,b,j]", [5, 7, 3], :column_major             => 105
  "T[a,b,i] = T[a,b,j]", [5, 7, 3], :strides([-21, 1, 7])     => 21
  "T[a,b,i] = T[a,j,i]", [5, 7, 3], :row_major                => 21
  "T[a,a,i] = T[a,a,j]", [5, 5, 3], :row_major                => 3
  "T[a,b,i] = T[b,a,j]", [5, 5, 3], :row_major                => 75

  // A dimension of size 1 is passed over, but not a larger one of which just one value is used.
  "T[0,b,i] = T[k,b,j]", [1, 7, 3], :row_major                => 3
  "T[0,b,i] = T[0,b,j]", [5, 7, 3], :row_major                => 21
  "T[a,b,i] = T[a,b,j] for a = 2..2", [5, 7, 3], :row_major   => 3

  // What's written decides, and every use counts.
  "T[a+0,i] = T[a,j]", [5, 3], :row_major                     => 15
  "T[a,i] = T[1*a,j]", [5, 3], :row_major                     => 15
  "T[a,i] = T[a,j] + T[0,i] for a = 1..4", [5, 3], :row_major => 12
  "T[a,i] = T[a,j] + 2 * (E[k] * T[0,i])", [5, 3], :row_major => 15
}
