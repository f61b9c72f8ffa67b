// Chains of matrix products, none of which should be worked out twice.

import indexloops { Array, Routine, c, generate }
import random { Rng }
import ./checks { check_within }
import ./drawing { blank_case, new_array }
import ./examples { array, cost }
import ./model { Case, Factor, Term }

fn matrix(name: Str, rows: Int, columns: Int, is_column_major: Bool) -> Array {
  Array {
    name,
    dimensions: [rows, columns],
    layout: if is_column_major { :column_major } else { :row_major },
  }
}

fn three_layers(columns: Int, layouts: Int, max_temporary: Int?) -> Routine {
  shapes = [("Y", 64, columns), ("X", 64, columns), ("V", 64, 256), ("U", 256, 256), ("W", 256, 64)]
  arrays = List.filled_by(5, at => {
    matrix(shapes[at].0, shapes[at].1, shapes[at].2, (layouts >> at) & 1 == 1)
  })

  generate("f", "Y[i,n] = V[i,g] * (U[g,h] * (W[h,j] * X[j,n]))", arrays, c(), max_temporary)
}

test "three layers are applied a column at a time, whatever the layouts" {
  (layouts, max_temporary): (Int, Int?) = (each(0..32), each(none, 256))
  expect three_layers(2000, layouts, max_temporary).multiplications == 196_608_000
  expect three_layers(257, layouts, max_temporary).multiplications == 25_264_128
}

test "attention works out each score once" {
  arrays = ["O", "Q", "K", "V"].map(name => matrix(name, 2048, 64, true))
  expect generate("f", "O[i,d] = (Q[i,e] * K[j,e]) * V[j,d]", arrays, c()).multiplications
    == 536_870_912
}

test "a layer with a bias is worked out once for each row" {
  arrays = [
    matrix("Y", 10_000, 64, true),
    matrix("X", 10_000, 64, false),
    matrix("V", 64, 256, false),
    matrix("W", 256, 64, false),
    Array { name: "b", dimensions: [256] },
  ]

  expect generate("f", "Y[n,i] = V[i,h] * (W[h,j] * X[n,j] + b[h])", arrays, c()).multiplications
    == 327_680_000
}

fn five_matrices(value: Str, max_temporary: Int?) -> Int {
  arrays = ["Y", "A", "B", "C", "D", "E"].map(name => array(name, [300, 300]))
  generate("f", "Y[i,n] = {value}", arrays, c(), max_temporary).multiplications
}

// These parentheses leave no index that all of the products have.
test five_matrices {
  "((A[i,j] * (B[j,k] * C[k,l])) * D[l,m]) * E[m,n]", none => 108_000_000
  "((A[i,j] * (B[j,k] * C[k,l])) * D[l,m]) * E[m,n]", 300  => 8_181_000_000
  "A[i,j] * B[j,k] * C[k,l] * D[l,m] * E[m,n]", none       => 108_000_000
  "A[i,j] * B[j,k] * C[k,l] * D[l,m] * E[m,n]", 300        => 108_000_000
}

test "a chain's work grows exponentially if not even a row fits" {
  formula = "y[i0] = {List.filled_by(10, n => "A[i{n},i{n + 1}]").join(" * ")} * x[i10]"
  arrays = [array("y", [3]), array("A", [3, 3]), array("x", [3])]
  expect cost(generate("f", formula, arrays, c(), max_temporary: 3)) == (90, 6)
  expect cost(generate("f", formula, arrays, c(), max_temporary: 2)) == (88_578, 0)
}

// The part of a chain that leads from one index to another. A product has two halves, and a matrix
// has none.
data Link { first: Int, last: Int, halves: List<Link> }

fn random_link(first: Int, last: Int, edit rng: Rng) -> Link {
  if last == first + 1 { return Link { first, last, halves: [] } }
  middle = rng.between(first + 1, last - 1)
  Link {
    first,
    last,
    halves: [random_link(first, middle, edit rng), random_link(middle, last, edit rng)],
  }
}

fn Link.middle(self) -> Int { @halves[0].last }

fn Link.term(self, edit case: Case, edit rng: Rng) -> Term {
  factors = @halves.map(half => if half.halves.is_empty() {
    new_array(edit case, [half.first, half.last], edit rng)
  } else {
    Factor.group([half.term(edit case, edit rng)])
  })

  Term { sign: 1, factors }
}

// The multiplications that it takes to work out each product once.
fn Link.least_work(self, sizes: [Int]) -> Int {
  if @halves.is_empty() { return 0 }
  sizes[@first] * sizes[@middle()] * sizes[@last] + @halves.sum(half => half.least_work(sizes))
}

// Whether any outermost loop lets each product be worked out once. Rows and columns always fit.
fn Link.needs_no_repeats(self, sizes: [Int], limit: Int) -> Bool {
  [@first, @middle(), @last].any(outer => @goes_along(outer, sizes, limit))
}

// Each half has to be held whole, or else be worked out a row or a column at a time in that loop.
fn Link.goes_along(self, outer: Int, sizes: [Int], limit: Int) -> Bool {
  @halves.all(half => {
    half.halves.is_empty()
      or (sizes[half.first] * sizes[half.last] <= limit and half.needs_no_repeats(sizes, limit))
      or ((half.first == outer or half.last == outer) and half.goes_along(outer, sizes, limit))
  })
}

test "no product of a chain is worked out twice if some order of loops avoids it" (seed: u64) {
  set_time_limit(120s)
  var rng = random.new(seed)
  for _ in 0..10 {
    sizes = List.filled_by(rng.between(4, 8), _ => rng.between(2, 3))
    limit = rng.between(3, 7)
    chain = random_link(0, sizes.size - 1, edit rng)
    var case = blank_case(sizes)
    _ = new_array(edit case, [chain.first, chain.last], edit rng)
    case.terms = [chain.term(edit case, edit rng)]

    check_within(limit, case, edit rng)
    if chain.needs_no_repeats(sizes, limit) {
      expect generate("f", case.formula(), case.arrays(), c(), limit).multiplications
        == chain.least_work(sizes)
    }
  }
}

// A chain between two indices, with no parentheses.
fn plain_chain(path: [Int], edit case: Case, edit rng: Rng) -> Term {
  Term {
    sign: 1,
    factors: List.filled_by(path.size - 1, at => new_array(edit case, path[at..at + 2], edit rng)),
  }
}

test "a chain with no parentheses is grouped so that a row is room enough" (seed: u64) {
  var rng = random.new(seed)
  length = rng.between(3, 6)
  var case = blank_case(List.filled(length + 1, 3)), path = List.filled_by(length + 1, n => n)
  is_trace = rng.chance(0.3)
  if is_trace { path[length] = 0 }
  _ = new_array(edit case, if is_trace { [] } else { [0, length] }, edit rng)
  case.terms = [plain_chain(path, edit case, edit rng)]
  is_scaled = rng.chance(0.5)
  if is_scaled { case.terms[0].factors.push(:number(2)) }

  check_within(3, case, edit rng)
  products = if is_trace { (length - 2) * 27 + 9 } else { (length - 1) * 27 }
  expect generate("f", case.formula(), case.arrays(), c(), 3).multiplications
    <= products + 9 * Int(is_scaled)
}

test "chains that need different loops outermost can be scaled and added" (seed: u64) {
  set_time_limit(120s)
  var rng = random.new(seed)
  sizes = List.filled(5, 3)
  var case = blank_case(sizes), work = 0
  output = new_array(edit case, [0, 4], edit rng)
  case.update = ["=", "+=", "-="][rng.below(3)]
  if rng.chance(0.3) { case.terms.push(Term { sign: -1, factors: [output] }) }
  for _ in 0..rng.between(1, 3) {
    chain = random_link(0, 4, edit rng)
    var term = chain.term(edit case, edit rng)
    work += chain.least_work(sizes)
    if rng.chance(0.3) { term.sign = -1 }
    if rng.chance(0.3) {
      term.factors.push(:number(2))
      work += 9
    }

    case.terms.push(term)
    if rng.chance(0.3) { case.terms.push(plain_chain([0, 4], edit case, edit rng)) }
  }

  check_within(3, case, edit rng)
  expect generate("f", case.formula(), case.arrays(), c(), 3).multiplications <= work
}

test "a chain that reads the output isn't added up in it" (seed: u64) {
  var rng = random.new(seed), case = blank_case(List.filled(5, 3))
  output = new_array(edit case, [0, 4], edit rng)
  for _ in 0..2 {
    chain = random_link(0, 4, edit rng)
    case.terms.push(chain.term(edit case, edit rng))
  }

  case.terms[rng.below(2)].factors.push(output)
  check_within(3, case, edit rng)
}
