// More terms of one shape should take no more temporary elements, and no slower loops.

import indexloops { Array, Routine, generate }
import random { Rng }
import ./checks { check_within }
import ./drawing { blank_case, new_array }
import ./examples { array, cost, filled, outcome }
import ./machine { lisp }
import ./model { Case, Factor, Term, Use }
import ./walks { busiest_stride }

fn sum_of_products(count: Size, max_temporary: Int?) -> Routine {
  terms = List.filled_by(count, n => "A[{n},k,i] * B[{n},k,j]")
  arrays = [
    Array { name: "C", dimensions: [2048, 2048] },
    Array { name: "A", dimensions: [100, 16, 2048] },
    Array { name: "B", dimensions: [100, 16, 2048] },
  ]

  generate("f", "C[i,j] = {terms.join(" + ")}", arrays, lisp(), max_temporary)
}

test "100 products take no more temporary elements than 10" {
  (max_temporary, most): (Int?, Int) = each((none, 8_388_608), (4096, 4096))
  routine = sum_of_products(100, max_temporary)
  expect routine.multiplications == 6_710_886_400 and busiest_stride(routine) == 1
  expect routine.temporary_elements
    <= min(most, sum_of_products(10, max_temporary).temporary_elements)
}

fn cost_of_cheap_terms(count: Size) -> (Int, Int) {
  terms = List.filled_by(count, n => "x[{n},i] * (y[{n},j] - m)")
  arrays = [array("C", [100, 100]), array("x", [30, 100]), array("y", [30, 100]), array("m", [])]
  cost(generate("f", "C[i,j] = {terms.join(" + ")}", arrays, lisp()))
}

// They go 8 to a pass, so their memory grows up to the 8th.
test cost_of_cheap_terms {
  4  => (40_000, 400)
  8  => (80_000, 800)
  9  => (90_000, 800)
  30 => (300_000, 800)
}

test "a term between two products reads the output's old value" {
  found = outcome("C[i,j] = A[0,k,i] * B[0,k,j] + C[j,i] - A[1,k,i] * B[1,k,j]", [
    filled("C", [2, 2], [100, 200, 300, 400]),
    filled("A", [2, 2, 2], [1, 2, 3, 4, 5, 6, 7, 8]),
    filled("B", [2, 2, 2], [1, 0, 0, 1, 1, 1, 0, 2]),
  ])

  expect found.output == [96, 284, 196, 382] and found.routine.multiplications == 16
}

// Each has the output's indices, and those of a term's arrays.
const shapes: List<(List<Int>, List<List<Int>>)> = [
  ([0, 1], [[0, 2], [2, 1]]),
  ([0, 1], [[0, 2], [2, 3], [3, 1]]),
  ([0, 1], [[0, 1], [0, 2], [2, 1]]),
  ([0], [[0, 1], [1, 2], [2]]),
  ([0], [[0, 1], [1, 2], [2, 0]]),
  ([], [[0, 1], [1, 2], [2, 0]]),
  ([0, 1], [[0], [1], [1]]),
]

// A sum of terms that have one shape and the same layouts, and differ in a number and their signs.
// It may follow a term that reads the output. All but the last shape, whose terms are cheap, may
// also be put where the output can't hold their running total.
fn random_sum(seed: u64, count: Size, size: Int, pitch: Int?) -> Case {
  var rng = random.new(seed), case = blank_case(List.filled(4, size))
  shape = rng.below(shapes.size)
  (written, read_by_term) = shapes[shape]
  output = new_array(edit case, written, edit rng, pitch)
  factors = read_by_term.map(indices => new_array(edit case, indices, edit rng, pitch))
  case.update = ["=", "=", "+=", "-="][rng.below(4)]
  case.terms = List.filled_by(count, n => Term {
    sign: if n % 3 == 1 { -1 } else { 1 },
    factors: factors + [Factor.number(n + 2)],
  })

  match rng.below(if shape == shapes.size - 1 { 2 } else { 7 }) {
    1 => case.terms.insert(0, Term { sign: -1, factors: [output] })
    2 => case.terms.push(Term { sign: 1, factors: [output] })
    3 if output is :use(use) => {
      transposed = Use { ..use, subscripts: use.subscripts.reversed() }
      case.terms.insert(1, Term { sign: 1, factors: [Factor.use(transposed)] })
    }
    4 => while case.terms.size > 2 {
      pair = [case.terms.remove(0), case.terms.remove(0)]
      case.terms.insert(0, Term { sign: 1, factors: [Factor.group(pair)] })
    }
    5 => case.terms = [Term { sign: 1, factors: [output, :group(case.terms)] }]
    else => {}
  }

  case
}

test "more terms of any one shape take no more temporary elements, and no more work each" (
  seed: u64,
) {
  set_time_limit(120s)
  size = [5, 300][seed % 2]
  max_temporary: Int? = if seed % 3 == 0 { size } else { none }
  [one, ten, thirty] = [1, 10, 30].map(count => {
    case = random_sum(seed, count, size, none)
    generate("f", case.formula(), case.arrays(), lisp(), max_temporary)
  }) else panic("there are three")

  expect thirty.temporary_elements <= ten.temporary_elements
  expect thirty.multiplications <= 3 * ten.multiplications
  if size > 5 { expect busiest_stride(thirty) <= max(1, busiest_stride(one)) }
}

test "a sum of many terms has the right value" (seed: u64) {
  set_time_limit(120s)
  var rng = random.new(seed)
  max_temporary: Int? = if rng.chance(0.5) { rng.below(5) } else { none }
  check_within(max_temporary, random_sum(seed, rng.between(2, 10), 3, none), edit rng)
}

test "so does one whose rows are far apart" {
  set_time_limit(120s)
  seed = u64(each(0..24))
  var rng = random.new(seed)
  max_temporary: Int? = if rng.chance(0.5) { 8 } else { none }
  check_within(max_temporary, random_sum(seed, 3, 8, 512), edit rng)
}

// Some of these terms are the same for every row or column, though a running total isn't.
test "terms of mixed shapes in parentheses have the right value" (seed: u64) {
  set_time_limit(120s)
  var rng = random.new(seed), case = blank_case([2, 3, 2, 2])
  kinds: List<List<List<Int>>> = [
    [[0, 2], [2, 1]],
    [[0, 2], [2, 3], [3, 1]],
    [[2], [2, 3], [2, 3, 1]],
    [[2], [2, 3], [2, 3, 0]],
    [[1], [1]],
    [[0]],
    [[]],
  ]

  for _ in 0..5 {
    case.uses.clear()
    output = new_array(edit case, [0, 1], edit rng)
    terms = List.filled_by(rng.between(4, 10), _ => {
      kind = kinds[rng.below(kinds.size)]
      Term { sign: 1, factors: kind.map(indices => new_array(edit case, indices, edit rng)) }
    })

    case.terms = [Term { sign: 1, factors: [output, :group(terms)] }]
    check_within(rng.between(2, 6), case, edit rng)
  }
}

test "a few terms with tables far smaller than the output still take one pass over it" {
  arrays = [
    Array { name: "y", dimensions: [100_000] },
    Array { name: "A", dimensions: [100_000, 32] },
    Array { name: "B", dimensions: [100, 32, 32] },
    Array { name: "x", dimensions: [32] },
  ]

  (count, passes) = each((8, 1), (100, 13))
  terms = List.filled_by(count, n => "A[i,j] * B[{n},j,k] * x[k]")
  routine = generate("f", "y[i] = {terms.join(" + ")}", arrays, lisp())
  expect routine.source.count("(for i ") == passes and routine.temporary_elements == 8 * 32
}
