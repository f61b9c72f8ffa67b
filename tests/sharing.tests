// Shared storage goes wrong in near misses, which random layouts seldom produce.

import indexloops { Array }
import random
import ./checks { check }
import ./model { Case, Factor, Term, Use }

fn in_storage(name: Str, indices: List<Text>, strides: List<Int>, offset: Int) -> Use {
  dimensions = indices.map(_ => 2)
  Use {
    array: Array { name, dimensions, layout: :strides(strides), storage: "a0", offset },
    indices,
  }
}

fn term(factors: List<Factor>) -> Term { Term { sign: 1, factors } }

test "every small input beside the output gives the answer that separate storage would" {
  set_time_limit(120s)
  var rng = random.new(1)
  output = each(
    in_storage("a0", ["i"], [1], 6),
    in_storage("a0", ["i", "j"], [2, 1], 6),
    in_storage("a0", ["j", "i"], [1, -3], 6),
    in_storage("a0", ["i", "i"], [2, 1], 6),
  )

  // Summing this over k is best done in the outermost loop, which adds into the output.
  weights = Use { array: Array { name: "w", dimensions: [2, 2] }, indices: ["k", "i"] }
  indices: List<Text> = each(["i", "j"], ["j", "i"], ["i", "i"], ["i", "k"])
  for a in -3..=2 {
    for b in -1..=2 {
      for offset in 4..=8 {
        input = in_storage("x", indices, [a, b], offset)
        formulas: List<List<Term>> = [
          [term([:use(input)])],
          [term([:group([term([:use(input)]), term([:use(weights)])]), :use(weights)])],
          [term([:use(output)]), term([:number(2), :use(input)])],
        ]

        for terms in formulas {
          sizes = Map<Text, Int>.of_pairs([("i", 2), ("j", 2), ("k", 2)])
          update = ["=", "=", "+=", "-="][rng.below(4)]
          check(Case { sizes, uses: [output, input, weights], update, terms }, edit rng)
        }
      }
    }
  }
}
