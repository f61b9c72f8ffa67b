// Shared storage goes wrong in near misses, which random layouts seldom produce.

import indexloops { Array }
import random
import ./checks { check }
import ./model { Case, Factor, Subscript, Term, Use }

fn alone(indices: [Text]) -> List<Subscript> { indices.map(index => Subscript.alone(index)) }

fn in_storage(name: Str, indices: List<Text>, strides: List<Int>, offset: Int) -> Use {
  dimensions = indices.map(_ => 2)
  Use {
    array: Array { name, dimensions, layout: :strides(strides), storage: "a0", offset },
    subscripts: alone(indices),
  }
}

fn term(factors: List<Factor>) -> Term { Term { sign: 1, factors } }

test "every small input beside the output gives the answer that separate storage would" {
  set_time_limit(120s)
  var rng = random.new(1)
  output = each(
    in_storage("a0", ["i"], [1], 6),
    in_storage("a0", ["i", "j"], [2, 1], 6),
    in_storage("a0", ["j", "i"], [1, -3], 6),
    in_storage("a0", ["i", "i"], [2, 1], 6),
  )

  // Summing this over k is best done in the outermost loop, which adds into the output.
  weights = Use { array: Array { name: "w", dimensions: [2, 2] }, subscripts: alone(["k", "i"]) }
  indices: List<Text> = each(["i", "j"], ["j", "i"], ["i", "i"], ["i", "k"])
  for a in -3..=2 {
    for b in -1..=2 {
      for offset in 4..=8 {
        input = in_storage("x", indices, [a, b], offset)
        formulas: List<List<Term>> = [
          [term([:use(input)])],
          [term([:group([term([:use(input)]), term([:use(weights)])]), :use(weights)])],
          [term([:use(output)]), term([:number(2), :use(input)])],
        ]

        for terms in formulas {
          values = Map<Text, List<Int>>.of_pairs([("i", [0, 1]), ("j", [0, 1]), ("k", [0, 1])])
          update = ["=", "=", "+=", "-="][rng.below(4)]
          check(Case { values, uses: [output, input, weights], update, terms }, edit rng)
        }
      }
    }
  }
}

test "every small shift in place gives the answer that separate storage would" {
  set_time_limit(120s)
  var rng = random.new(1)
  values = Map<Text, List<Int>>.of_pairs([("i", [-1, 0, 1]), ("k", [0, 1])])
  array = Array { name: "a0", dimensions: [17] }
  weights = Use { array: Array { name: "w", dimensions: [2] }, subscripts: alone(["k"]) }
  (a, b) = each((1, 0), (-2, 0), (0, 0), (0, 1), (1, 1), (2, -1), (2, 2), (1, 3), (2, 3))
  output = Use { array, subscripts: [:parts([(a, "i"), (b, "k"), (8, none)])] }
  for c in -2..=2 {
    for d in -1..=3 {
      for shift in 3..=11 {
        input = Use { array, subscripts: [:parts([(c, "i"), (d, "k"), (shift, none)])] }
        var terms: List<Term> = [term([:use(input), :use(weights)])]
        if rng.chance(0.5) { terms.push(term([:use(output)])) }
        update = ["=", "=", "+=", "-="][rng.below(4)]
        check(Case { values, uses: [output, input, weights], update, terms }, edit rng)
      }
    }
  }
}

test "every small input among a batch's rows gives the answer that separate storage would" {
  set_time_limit(120s)
  var rng = random.new(1)
  values =
    Map<Text, List<Int>>.of_pairs([("y", [0, 1, 2]), ("x", [0, 1]), ("i", [0, 1]), ("j", [0, 1])])
  layout: List<Int> = each([4, 2, 1], [-6, 3, 1], [5, -2, -1])
  array = Array { name: "a0", dimensions: [3, 2, 2], layout: :strides(layout), offset: 30 }
  output = Use { array, subscripts: alone(["y", "x", "i"]) }
  own = Use { array, subscripts: alone(["y", "x", "j"]) }
  y_stride = each(layout[0], layout[0] - 1, layout[0] + 1, 0, -layout[0])
  for x_stride in [layout[1], 0, -layout[1]] {
    for offset in 17..=43 {
      strides: List<Int> = [y_stride, x_stride, rng.between(-1, 1)]
      neighbor = Array { ..array, name: "b", layout: :strides(strides), storage: "a0", offset }
      input = Use { array: neighbor, subscripts: own.subscripts }
      terms: List<Term> = [term([:use(own), :use(input)])]
      update = ["=", "=", "+=", "-="][rng.below(4)]
      check(Case { values, uses: [output, own, input], update, terms }, edit rng)
    }
  }
}
