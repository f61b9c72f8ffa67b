// Helps to write examples whose answers were worked out by hand.

import indexloops { Array, Routine, generate }
import ./machine { infix, run }

pub fn array(name: Str, dimensions: List<Int>) -> Array { Array { name, dimensions } }

// An array with a storage of its own, and all that's in that storage.
pub data Filled { array: Array, contents: List<Int> }

pub fn filled(name: Str, dimensions: List<Int>, contents: List<Int>) -> Filled {
  Filled { array: array(name, dimensions), contents }
}

pub fn vector(name: Str, contents: List<Int>) -> Filled { filled(name, [contents.size], contents) }

// The multiplications, and the temporary elements.
pub fn cost(routine: Routine) -> (Int, Int) {
  (routine.multiplications, routine.temporary_elements)
}

pub data Outcome { output: List<Int>, routine: Routine }

// Runs the routine, in a language that counts from 0 and in one that counts from 1.
pub fn outcome(formula: Str, given: [Filled]) -> Outcome {
  buffers = given.map(filled => filled.contents.map(n => some(n)))
  outcomes = [false, true].map(counts_from_one => {
    routine = generate(
      "f",
      formula,
      given.map(filled => filled.array),
      infix(counts_from_one: counts_from_one),
    )
    machine = run(routine.source, buffers)
    expect machine.multiplications == routine.multiplications
    expect machine.offset_multiplications == routine.offset_multiplications
    written =
      routine.parameters.first_where(each => each.is_written) else panic("there's an output")
    Outcome { output: machine.buffers[written.storage].filter_map(n => n), routine }
  })

  expect outcomes[0].output == outcomes[1].output
  outcomes[0]
}
