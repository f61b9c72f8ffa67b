// Subscripts with arithmetic, and ranges, on examples whose answers were worked out by hand.

import indexloops { Array, Overrun, Routine, generate }
import ./machine { infix, run }

// An array with a storage of its own, and all that's in that storage.
data Filled { array: Array, contents: List<Int> }

fn vector(name: Str, contents: List<Int>) -> Filled {
  Filled { array: Array { name, dimensions: [contents.size] }, contents }
}

fn scalar() -> Filled { Filled { array: Array { name: "s" }, contents: [0] } }

fn two_rows() -> Filled {
  Filled { array: Array { name: "A", dimensions: [2, 3] }, contents: [1, 2, 3, 4, 5, 6] }
}

data Outcome { output: List<Int>, routine: Routine }

// Runs the routine, in a language that counts from 0 and in one that counts from 1.
fn outcome(formula: Str, given: [Filled]) -> Outcome {
  buffers = given.map(filled => filled.contents.map(n => some(n)))
  outcomes = [false, true].map(counts_from_one => {
    routine =
      generate("f", formula, given.map(filled => filled.array), infix(true, counts_from_one))
    machine = run(routine.source, buffers)
    expect machine.multiplications == routine.multiplications
    expect machine.offset_multiplications == routine.offset_multiplications
    written =
      routine.parameters.first_where(each => each.is_written) else panic("there's an output")
    Outcome { output: machine.buffers[written.storage].filter_map(n => n), routine }
  })

  expect outcomes[0].output == outcomes[1].output
  outcomes[0]
}

fn refusal(formula: Str, given: [Filled]) -> Text {
  _ = outcome(formula, given) catch e { return "{e}" }
  "accepted"
}

test "a convolution can skip elements, but not run off the end" {
  formula = "y[i] = x[2*i+k] * w[k]"
  others = [vector("y", [0, 0, 0]), vector("w", [1, 10, 100])]
  found = outcome(formula, others + [vector("x", [1, 2, 3, 4, 5, 6, 7])])
  expect found.output == [321, 543, 765] and found.routine.multiplications == 9
  expect outcome(formula, others + [vector("x", [1, 2, 3, 4, 5, 6])]) fails :leaves_dimension(
    Overrun { array: "x", position: 1, value: 6, size: 6 }
  )
}

fn edge(formula: Str) -> Text {
  nothing = Filled { array: Array { name: "E", dimensions: [0, 3] }, contents: [] }
  refusal(formula, [scalar(), two_rows(), nothing, vector("x", [1, 2, 3, 4]), vector("y", [1, 2])])
}

test edge {
  "y[i] = x[i+2] + x[1-i] + x[3*i] + x[3]" => "accepted"
  "y[i] = x[i+3]"                          => "subscript 1 of x reaches 4, outside its dimension of size 4"
  "y[i] = x[-i]"                           => "subscript 1 of x reaches -1, outside its dimension of size 4"
  "y[i] = x[9*i-8*i]"                      => "accepted"
  "y[i] = 2 * (1 + A[0,i+2])"              => "subscript 2 of A reaches 3, outside its dimension of size 3"
  "y[i] = x[9223372036854775807*i+1]"      => "subscript 1 of x reaches a number that doesn't fit in 64 bits"

  // A use is only let off if one of its own indices has no values.
  "s = E[k,9]"                             => "accepted"
  "s = E[k,0] * x[k-k+9]"                  => "accepted"
  "s = E[k,0] * x[9]"                      => "subscript 1 of x reaches 9, outside its dimension of size 4"
  "E[k,j] = x[j+2]"                        => "subscript 1 of x reaches 4, outside its dimension of size 4"
  "s = E[0,0]"                             => "subscript 1 of E reaches 0, outside its dimension of size 0"
}
