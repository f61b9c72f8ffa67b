# indexloops
A Stet package that turns a formula over indexed arrays into plain nested loops, in C, Python,
JavaScript or a language that you describe. It works out which indices are summed, orders the loops
to favor neighboring memory, lifts repeated work out of them, and counts the multiplications.

Add it with `stet add DIR local/indexloops`, where DIR is this folder.

```stet
import local/indexloops { Array, c, generate }

fn main() {
  arrays = [
    Array { name: "y", dimensions: [2] },
    Array { name: "A", dimensions: [2, 3] },
    Array { name: "x", dimensions: [3] },
  ]

  routine = generate("apply", "y[i] = A[i,j] * x[j]", arrays, c())
  Console.print("// {routine.multiplications} multiplications\n{routine.source}")
}
```
```c
// 6 multiplications
#include <stddef.h>

void apply(double *y, const double *A, const double *x) {
  for (ptrdiff_t i = 0; i < 2; i++) {
    double sum = 0.0;
    const ptrdiff_t at = 3 * i;
    for (ptrdiff_t j = 0; j < 3; j++) {
      sum += A[at + j] * x[j];
    }
    y[i] = sum;
  }
}
```
demo/main.stet has two more routines, one of them in a language that it describes. The package can
also be built for other hosts, as in `stet build --lib python indexloops.stet -o dist/python`.

## Formulas
A formula is an output, then `=`, `+=` or `-=`, and then arrays and numbers joined by `*`, `+`, `-`
and parentheses. Each term is summed over those of its indices that the output doesn't have.

| Formula | Meaning |
|-|-|
| `y[i] = A[i,j] * x[j] + b[i]` | The first term is summed over `j`, and `b[i]` is added once. |
| `s = A[i,i]` | A trace. A scalar is an array with no dimensions, passed as one element. |
| `C[i,j] = x[i]` | `x[i]` is copied along row `i`. |
| `D[i,i] += 1` | Only the diagonal is written. |
| `v = (x[i] - m) * (x[i] - m)` | Two factors share `i`, so their product is summed. |
| `s = 2 * (x[i] - m)` | `i` stays in one pair of parentheses, so it's summed there: 2(Σx − m). |

Factors and sums are regrouped to save work, so `A[i,j] * B[j,k] * x[k]` takes two matrix-vector
products. That can change rounding, and it assumes that multiplication commutes. Parentheses are never
multiplied out, so use them to choose a grouping. The choices are heuristics, and not always the best.

## Arrays
| Field | Meaning |
|-|-|
| `name`, `dimensions` | A dimension may be 0. |
| `layout` | `:row_major` (the default), `:column_major`, or `:strides([…])` in elements, which may be negative, or 0 in an input. |
| `storage` | The flat buffer that the array lies in. By default it's one with the array's name. |
| `offset` | Where the element whose indices are all 0 lies in that buffer. |

**If two arrays may share memory, give them the same `storage`.** The routine takes one buffer for each
storage, in the order in which the arrays first name them, and assumes that those buffers are separate.

## What you get
`generate(name, formula, arrays, language)` returns a `Routine`, or fails with a `Problem` that says
what's wrong.

| Field | Meaning |
|-|-|
| `source` | The routine's text. |
| `parameters` | Each buffer's storage, the fewest elements that it may have, and whether it's written. |
| `multiplications` | How often one call multiplies two values. |
| `offset_multiplications` | How often it multiplies an index by a stride. |
| `temporary_elements` | The total size of its temporary arrays. |

A last argument, `max_temporary`, limits the elements in each temporary that only saves time. By default
it's 65,536, or the span of the formula's largest array if that's more. Work that doesn't fit is
repeated. In C, temporaries past the first 16 KB are allocated, and the routine aborts if that fails.

## Languages
`c()`, `python()` and `javascript()` compute with 64-bit floats. A `Language` is a record of templates,
such as `for_loop: "for $index = 0, $last do\n  $body\nend"`, and language.stet lists them all. Write
`${name}` before a letter, and `$$` for a dollar sign. To change one thing, start from another language,
as in `Language { ..c(), counts_from_one: true }`. A template's placeholders are checked, but what its
text means is up to you.

## What's proved, and what isn't
**Proved:**
- Given the list of sizes that each index is used for, a formula is refused for conflicting sizes
  exactly when two of them differ, and otherwise each index gets that size. Making the list is only
  tested.
- Given an array's strides, the stretch of storage that's worked out for it holds all of its elements,
  and starts at or after 0. Two arrays that share an element are always seen to overlap. Working out
  row-major and column-major strides is only tested.

**Checked on every call:** each access in the planned loops lies between the first and last element of
its array. It's proved that no plan which breaks this is returned. Writing the plan as text, and keeping
out of the gaps in a strided array, are only tested.

**Only tested:** that each term contributes exactly once, that shared storage gives the right answer,
that both counts are exact, that names never clash, and the choice of loop order. The text of random
formulas with random layouts is run by a strict interpreter and compared with a plain model. A set of
fixed formulas is also run by a C compiler with sanitizers, Node, Python and awk (test/hosts.sh).
