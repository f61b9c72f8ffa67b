import ./tests/examples { array }

// The routine's body in Python, which is the shortest to read.
fn body(formula: Str, arrays: [Array]) -> Text {
  lines = generate("f", formula, arrays, python()).source.lines()
  lines[1..].map(line => copy line[4..]).join("\n")
}

test "a matrix is applied to a vector" {
  arrays = [array("y", [2]), array("A", [2, 3]), array("x", [3])]
  routine = generate("apply", "y[i] = A[i,j] * x[j]", arrays, c())
  expect routine.multiplications == 6
  expect routine.source == """
    #include <stddef.h>

    void apply(double *y, const double *A, const double *x) \{
      for (ptrdiff_t i = 0; i < 2; i++) \{
        double sum = 0.0;
        const ptrdiff_t at = 3 * i;
        for (ptrdiff_t j = 0; j < 3; j++) \{
          sum += A[at + j] * x[j];
        }
        y[i] = sum;
      }
    }

    """
}

test "an output that shares storage with an input goes through a temporary" {
  reversed = Array { ..array("r", [3]), layout: :strides([-1]), storage: "x", offset: 2 }
  expect body("x[i] = r[i]", [array("x", [3]), reversed]) == """
    result = [0.0] * 3
    for i in range(3):
        result[i] = x[2 - i]
    for i in range(3):
        x[i] = result[i]
    """
}

test "separate stretches of one storage need no temporary" {
  tail = Array { ..array("tail", [3]), storage: "x", offset: 3 }
  expect generate("f", "x[i] = tail[i]", [array("x", [3]), tail], c()).temporary_elements == 0
}

test "an empty sum is zero, and an empty output needs no code" {
  arrays = [array("y", [1]), array("A", [1, 0]), array("x", [0])]
  expect body("y[i] = A[i,j] * x[j]", arrays) == "y[0] = 0.0"
  expect body("x[j] = A[i,j] * y[i]", arrays) == "pass"
}

test "a count is exact up to the largest Int, and refused past it" {
  arrays = [array("s", []), array("x", [Int.max_value()])]
  expect generate("f", "s = x[i] * x[i]", arrays, c()).multiplications == Int.max_value()
  expect generate("f", "s = x[i] * x[i] * x[i]", arrays, c()) fails :too_much_work
}

// The loops around the last statement that accumulates, from the outermost inward.
fn nesting(formula: Str, arrays: [Array]) -> Text {
  var open = List<Text>(), found = ""
  for line in body(formula, arrays).lines() {
    open.truncate((line.size - line.trim_start().size) / 4)
    if line.trim().strip_prefix("for ") is some(rest) { open.push(rest.cut(' ').0) }
    if line.contains("+=") { found = open.join("") }
  }

  found
}

fn product_order(c_layout: Layout, a_layout: Layout, b_layout: Layout) -> Text {
  nesting("C[i,j] = A[i,k] * B[k,j]", [
    Array { ..array("C", [50, 60]), layout: c_layout },
    Array { ..array("A", [50, 70]), layout: a_layout },
    Array { ..array("B", [70, 60]), layout: b_layout },
  ])
}

test product_order {
  :row_major, :row_major, :row_major          => "ikj"
  :column_major, :column_major, :column_major => "jki"
  :row_major, :row_major, :column_major       => "ijk"
  :row_major, :column_major, :row_major       => "kij"
}

test "a sum outside the output's loop clears the output first" {
  expect body("y[j] = A[i,j]", [array("y", [9]), array("A", [2, 9])]) == """
    for j in range(9):
        y[j] = 0.0
    for i in range(2):
        at = 9 * i
        for j in range(9):
            y[j] += A[at + j]
    """
}

test "what doesn't change in a loop is computed outside it" {
  arrays = [array("C", [4, 5]), array("x", [4]), array("y", [5]), array("a", [])]
  expect body("C[i,j] = y[j] * 2 * x[i] * a", arrays) == """
    value = 2.0 * a[0]
    for i in range(4):
        at = 5 * i
        value_2 = value * x[i]
        for j in range(5):
            C[at + j] = value_2 * y[j]
    """
}

test "a sum that's copied along a row is computed once" {
  arrays = [array("C", [4, 5]), array("A", [4, 6]), array("x", [6])]
  expect generate("f", "C[i,j] = A[i,k] * x[k]", arrays, c()).multiplications == 4 * 6
  expect nesting("C[i,j] = A[i,k] * x[k]", arrays) == "ik"
}

test "work that an outer loop would repeat is tabulated before it" {
  arrays = [array("C", [4, 5]), array("x", [4]), array("y", [5])]
  routine = generate("f", "C[i,j] = y[j] * x[i] * y[j]", arrays, c())
  expect routine.multiplications == 5 + 4 * 5 and routine.temporary_elements == 5
}

test "a sum inside a larger formula keeps its best order, by way of one row" {
  arrays = [array("C", [50, 600]), array("A", [50, 7]), array("B", [7, 600])]
  formula = "C[i,j] = 1 + A[i,k] * B[k,j]"
  expect nesting(formula, arrays) == "ikj"
  expect generate("f", formula, arrays, c()).temporary_elements == 600
}

test "work is repeated if its table would pass the limit, but shared storage is still protected" {
  arrays = [array("y", [9]), array("A", [9, 9]), array("x", [9])]
  formula = "y[i] = A[i,j] * A[j,k] * x[k]"
  expect generate("f", formula, arrays, c(), max_temporary: 9).multiplications == 81 + 81
  limited = generate("f", formula, arrays, c(), max_temporary: 8)
  expect limited.temporary_elements == 0 and limited.multiplications == 81 + 81

  // That uses up the inner product an element at a time, which can't be done for two of them.
  longer = generate("f", "y[i] = A[i,j] * A[j,k] * A[k,l] * x[l]", arrays, c(), max_temporary: 8)
  expect longer.temporary_elements == 0 and longer.multiplications == 729 + 81 + 81
  expect generate("f", "y[i] = A[i,j] * y[j]", arrays, c(), max_temporary: 0).temporary_elements
    == 9
}

test "by default, a table is no larger than the largest array, unless it's small" {
  formula = "s = x[i] * (x[i] * x[j] + x[k]) * (x[j] * x[k] + x[i]) * (x[i] * x[k] + x[j])"
  small = generate("f", formula, [array("s", []), array("x", [256])], c())
  large = generate("f", formula, [array("s", []), array("x", [100_000])], c())
  expect small.temporary_elements >= 256 * 256 and large.temporary_elements <= 3 * 100_000
}

fn count(formula: Str) -> Int {
  arrays = [
    array("A", [10, 10]),
    array("B", [10, 10]),
    array("tall", [10, 2]),
    array("x", [10]),
    array("y", [10]),
    array("s", []),
  ]

  generate("f", formula, arrays, c()).multiplications
}

test count {
  "s = 2 * x[i] * y[i]"                     => 11
  "s = x[i] * y[j]"                         => 1
  "s = x[i] * A[i,j] * y[j]"                => 110
  "y[i] = A[i,j] * B[j,k] * x[k]"           => 200
  "y[i] = (A[i,j] * B[j,k]) * x[k]"         => 1100
  "A[i,l] = tall[i,j] * tall[k,j] * B[k,l]" => 400
  "s = A[i,j] * B[j,k] * A[k,l] * B[l,i]"   => 2100
}

test "each loop works out its own part of an offset, once for all the arrays" {
  arrays = [array("A", [2, 3, 4]), array("B", [2, 3, 4])]
  expect body("A[i,j,k] += B[i,j,k]", arrays) == """
    for i in range(2):
        at = 12 * i
        for j in range(3):
            at_2 = at + 4 * j
            for k in range(4):
                A[at_2 + k] += B[at_2 + k]
    """

  expect generate("f", "A[i,j,k] += B[i,j,k]", arrays, c()).offset_multiplications == 2 + 6
}

fn temporary_elements(formula: Str) -> Int {
  shifted = Array { ..array("shifted", [9]), storage: "y", offset: 1 }
  generate("f", formula, [array("y", [9]), shifted, array("A", [9, 9])], c()).temporary_elements
}

test temporary_elements {
  "y[i] = 2 * y[i]"                      => 0
  "y[i] = y[i] + A[i,j]"                 => 0
  "y[i] = (y[i] + A[j,i]) * A[j,i]"      => 9
  "y[i] = A[i,j] * y[j]"                 => 9
  "y[i] += shifted[i]"                   => 9
  "A[i,j] = A[j,i]"                      => 81

  // Only the stretches that are read and written matter, and only what's written is held.
  "y[i] = y[i+4] for i = 0..3"           => 0
  "y[i] = y[i+3] for i = 0..3"           => 4
  "y[i] = y[8-i] + y[i] for i = 0..3"    => 0
  "y[i] = y[8-i] for i = 0..4"           => 5
  "y[i] = y[i-3] + y[i+3] for i = 3..5"  => 0
  "y[i] = 2 * shifted[i-1] for i = 1..8" => 0
  "y[i] = y[i] * y[0] for i = 1..8"      => 0
  "y[i] = y[i] * y[0]"                   => 9
}

test "an array in a corner that a diagonal doesn't reach needs no temporary" {
  arrays = [
    Array { ..array("y", [2]), storage: "A" },
    Array { ..array("A", [2, 2]), layout: :strides([4, -2]), offset: 2 },
  ]

  expect generate("f", "y[i] = A[i,i]", arrays, c()).temporary_elements == 0
  expect generate("f", "y[i] = A[i,i] for i = 0..1", arrays, c()).temporary_elements == 0
}

test "an input that names the output's elements by other axes needs no temporary" {
  transposed = Array { ..array("T", [3, 2]), layout: :column_major, storage: "A" }
  arrays = [array("A", [2, 3]), transposed]
  expect generate("f", "A[i,j] = 2 * T[j,i]", arrays, c()).temporary_elements == 0
}

test "a temporary is laid out to suit the loops that fill it" {
  arrays = [array("D", [50, 50]), array("A", [50, 50])]
  source = body("D[i,l] = A[i,j] * A[j,k] * A[k,l]", arrays)
  expect not source.contains("+ 50 *")
}

test "a covariance reads its data a row at a time" {
  arrays = [array("S", [8, 8]), array("X", [1000, 8]), array("m", [8])]
  formula = "S[j,k] = (X[i,j] - m[j]) * (X[i,k] - m[k])"
  expect nesting(formula, arrays) == "ijk"
  expect generate("f", formula, arrays, c()).temporary_elements == 8
}

// The body of "s = formula", where at most `limit` operators may nest.
fn split_body(formula: Str, limit: Int) -> Text {
  language = Language { ..python(), element: "$array$offset", max_value_depth: limit }
  lines = generate("f", "s = {formula}", [array("s", []), array("x", [])], language).source.lines()
  lines[1..]
    .map(line => line.trim().replace("0", "").replace(".", "").replace("value", "v"))
    .join("; ")
}

test split_body {
  "x + 1 - 2", 2             => "s = x + 1 - 2"
  "x + 1 - 2 + 3 - 4 + 5", 2 => "v = x + 1 - 2; v_2 = v + 3 - 4; s = v_2 + 5"
  "x * 2 * 3 * 4", 2         => "v = x * 2 * 3; s = v * 4"
  "-x - 1 - 2", 2            => "v = -x - 1; s = v - 2"
  "1 - 2 * (x + 3)", 2       => "v = 2 * (x + 3); s = 1 - v"
  "-(x + 1)", 1              => "v = x + 1; s = -v"
  "x + 1 + 2", 0             => "v = x + 1; s = v + 2"
}

test "a temporary for totals is laid out like the output" {
  layout: Layout = each(:row_major, :column_major)
  arrays = [Array { ..array("C", [50, 50]), layout }, array("w", [3])]
  formula = "C[i+k,j] = C[i,j+1] * w[k] for i = 0..9, j = 0..19"
  expect generate("f", formula, arrays, c()).temporary_elements == 12 * 20
  expect nesting(formula, arrays).ends_with("j") == (layout == :row_major)
}

test "a stencil's loop counts from 0, and its offsets take up the shift" {
  expect body("v[i] = u[i-1] - 2*u[i] + u[i+1] for i = 1..98", [
    array("v", [100]),
    array("u", [100]),
  ]) == """
    for i in range(98):
        v[i + 1] = u[i] - 2.0 * u[i + 1] + u[i + 2]
    """
}

test "work is lifted out of a loop whose index cancels out" {
  expect count("s = x[i-i] * y[j] * y[j] for i = 1..50") == 10 + 1
  expect count("y[i+k-k] = 2 * x[i] * A[i,k]") == 10 + 10
}
