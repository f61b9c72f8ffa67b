// Prints one routine in C, and another in a language that's described here.

import indexloops { Array, Language, generate }

fn lua() -> Language {
  Language {
    routine: "function $name($parameters)\n  $body\nend",
    for_loop: "for $index = 0, $last do\n  $body\nend",
    declare_offset: "local $name = $value",
    declare_constant: "local $name = $value",
    declare_accumulator: "local $name = $value",
    declare_temporary: "local $name = \{}",
    assign: "$target = $value",
    whole_number: "$digits.0",
    counts_from_one: true,
    reserved_words: """
      and break do else elseif end false for function goto if in local nil not or repeat return
      then true until while
      """.words()
      .map(word => copy word),
  }
}

fn main() {
  arrays = [
    Array { name: "C", dimensions: [64, 48] },
    Array { name: "A", dimensions: [64, 32] },
    Array { name: "B", dimensions: [32, 48] },
  ]

  product = generate("multiply", "C[i,j] = A[i,k] * B[k,j]", arrays, indexloops.c())
  Console.print("// {product.multiplications} multiplications\n{product.source}")

  // The point is both read and written, so the routine works through a temporary.
  scene = [
    Array { name: "point", dimensions: [3] },
    Array { name: "turn", dimensions: [3, 3], layout: :column_major },
  ]

  rotation = generate("rotate", "point[i] = turn[i,j] * point[j]", scene, lua())
  Console.print("-- {rotation.multiplications} multiplications\n{rotation.source}")
}
