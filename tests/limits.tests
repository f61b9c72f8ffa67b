import indexloops { Array, Language, Layout, Routine, c, generate, javascript, python }

fn numbered(count: Size, text: fn(Int) -> Text) -> List<Text> {
  List.filled_by(count, n => text(n))
}

fn total_of_rank(rank: Size) -> (Text, List<Array>) {
  x = Array { name: "x", dimensions: List.filled(rank, 2), layout: :strides(List.filled(rank, 0)) }
  ("s = x[{numbered(rank, n => "i{n}").join(",")}]", [Array { name: "s" }, x])
}

test "62 loops can be counted, and more are refused at once" {
  (formula, arrays) = total_of_rank(62)
  expect generate("f", formula, arrays, c()) succeeds
  expect generate("f", formula, arrays, python()) fails :loops_too_deep(20)

  (longer, more) = total_of_rank(each(63, 1000))
  expect generate("f", longer, more, c()) fails :too_much_work
}

test "a long chain of matrices is applied one at a time" {
  formula = "y[i0] = {numbered(100, n => "A[i{n},i{n + 1}]").join(" * ")} * y[i100]"
  arrays = [Array { name: "y", dimensions: [9] }, Array { name: "A", dimensions: [9, 9] }]
  expect generate("f", formula, arrays, c()).multiplications == 100 * 81
}

test "the deepest parentheses that are allowed can be planned" {
  formula = "s = {"s * (1 + ".repeat(99)}s{")".repeat(99)}"
  expect generate("f", formula, [Array { name: "s" }], c()).multiplications == 99
}

test "extreme sizes, strides and offsets are planned or refused, and never panic" {
  size = each(0, 1, 2, 1 << 31, Int.max_value())
  stride = each(Int.min_value(), -(1 << 31), -1, 0, 1 << 31, Int.max_value())
  offset = each(Int.min_value(), 0, 1 << 62, Int.max_value() - 1)
  arrays = [
    Array { name: "y", dimensions: [size], layout: :strides([stride]), offset },
    Array { name: "A", dimensions: [size, size], layout: :strides([stride, 1]), offset },
  ]

  formula = each("y[i] = A[i,j] * y[j] + A[i,i]", "A[i,j] = A[j,i] * y[i] * y[j]")
  routine = generate("f", formula, arrays, c()) catch _ { return }
  expect routine.parameters.all(parameter => parameter.size == 0 or parameter.size > offset)
}

// A formula in which each # stands for a sum of this many parts, whose indices have two values.
fn with_parts(formula: Str, part: Str, count: Size) -> Text {
  parts = numbered(count, n => part.replace("i", "i{n}")).join("+")
  "{formula.replace("#", parts)} for {numbered(count, n => "i{n} = 0..1").join(",")}"
}

test "one subscript can have 62 loops, and more are refused at once" {
  formula = each("x[#] = 1", "x[#] = x[0]", "x[0] = x[#]")
  part = each("i", "i-i")
  arrays = [Array { name: "x", dimensions: [5000] }]
  expect generate("f", with_parts(formula, part, 62), arrays, c()) succeeds
  expect generate("f", with_parts(formula, part, each(63, 3000)), arrays, c()) fails :too_much_work
}

test "extreme numbers in subscripts and ranges are planned or refused, and never panic" {
  set_time_limit(120s)
  numbers = [Int.min_value(), -1, 0, 1, 1 << 62, Int.max_value()]
  formula = each("x[#] = x[i]", "x[0] += x[#] * x[#]", "x[#] -= x[#]")
  size = each(2, Int.max_value())
  arrays = [Array { name: "x", dimensions: [size], layout: :strides([-1]), offset: size - 1 }]
  for times in numbers {
    for constant in numbers {
      subscript = "{times}*i + {times}*k + {times}*i + {constant}".replace("+ -", "-")
      for first in numbers {
        for last in numbers {
          text = "{formula.replace("#", subscript)} for i = {first}..{last}, k = 0..1"
          routine = generate("f", text, arrays, c(), max_temporary: 0) catch _ { continue }
          expect routine.temporary_elements <= size
        }
      }
    }
  }
}

// The sum of a vector with this size and stride.
fn strided_sum(size: Int, stride: Int, language: Language) -> Routine {
  x = Array { name: "x", dimensions: [size], layout: :strides([stride]) }
  generate("f", "s = x[i]", [Array { name: "s" }, x], language)
}

test "JavaScript only gets offsets and loops that it can count exactly" {
  expect strided_sum(2, 9_007_199_254_740_991, javascript()) succeeds
  expect strided_sum(9_007_199_254_740_991, 0, javascript()) succeeds

  (size, stride) = each(
    (2, 9_007_199_254_740_992),
    (2, 9_007_199_254_740_993),
    (9_007_199_254_740_992, 0),
    (9_007_199_254_740_994, 0),
  )

  expect strided_sum(size, stride, javascript()) fails :integer_too_large(9_007_199_254_740_991)
  expect strided_sum(size, stride, each(c(), python())) succeeds
}
