fn array(name: Str, dimensions: List<Int>) -> Array { Array { name, dimensions } }

// The routine's body in Python, which is the shortest to read.
fn body(formula: Str, arrays: [Array]) -> Text {
  lines = generate("f", formula, arrays, python()).source.lines()
  lines[1..].map(line => copy line[4..]).join("\n")
}

test "a matrix is applied to a vector" {
  arrays = [array("y", [2]), array("A", [2, 3]), array("x", [3])]
  routine = generate("apply", "y[i] = A[i,j] * x[j]", arrays, c())
  expect routine.multiplications == 6
  expect routine.source == """
    #include <stddef.h>
    #include <stdlib.h>

    void apply(double *y, const double *A, const double *x) \{
      for (ptrdiff_t i = 0; i < 2; i++) \{
        double sum = 0.0;
        for (ptrdiff_t j = 0; j < 3; j++) \{
          sum += A[3 * i + j] * x[j];
        }
        y[i] = sum;
      }
    }

    """
}

test "an output that shares storage with an input goes through a temporary" {
  reversed = Array { ..array("r", [3]), layout: :strides([-1]), storage: "x", offset: 2 }
  expect body("x[i] = r[i]", [array("x", [3]), reversed]) == """
    result = [0.0] * 3
    for i in range(3):
        result[i] = x[2 - i]
    for i in range(3):
        x[i] = result[i]
    """
}

test "separate stretches of one storage need no temporary" {
  tail = Array { ..array("tail", [3]), storage: "x", offset: 3 }
  expect generate("f", "x[i] = tail[i]", [array("x", [3]), tail], c()).temporary_elements == 0
}

test "an empty sum is zero, and an empty output needs no code" {
  arrays = [array("y", [1]), array("A", [1, 0]), array("x", [0])]
  expect body("y[i] = A[i,j] * x[j]", arrays) == "y[0] = 0.0"
  expect body("x[j] = A[i,j] * y[i]", arrays) == "pass"
}

test "a count is exact up to the largest Int, and refused past it" {
  arrays = [array("s", []), array("x", [Int.max_value()])]
  expect generate("f", "s = x[i] * x[i]", arrays, c()).multiplications == Int.max_value()
  expect generate("f", "s = x[i] * x[i] * x[i]", arrays, c()) fails :too_much_work
}
