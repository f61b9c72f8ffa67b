# indexloops
A Stet package that turns a formula over indexed arrays into plain nested loops, in C, Python,
JavaScript or a language that you describe. It works out which indices are summed, orders the loops
to favor neighboring memory, lifts repeated work out of them, and counts the multiplications.

Add it with `stet add DIR local/indexloops`, where DIR is this folder.

```stet
import local/indexloops { Array, c, generate }

fn main() {
  arrays = [
    Array { name: "y", dimensions: [2] },
    Array { name: "A", dimensions: [2, 3] },
    Array { name: "x", dimensions: [3] },
  ]

  routine = generate("apply", "y[i] = A[i,j] * x[j]", arrays, c())
  Console.print("// {routine.multiplications} multiplications\n{routine.source}")
}
```
```c
// 6 multiplications
#include <stddef.h>

void apply(double *y, const double *A, const double *x) {
  for (ptrdiff_t i = 0; i < 2; i++) {
    double sum = 0.0;
    const ptrdiff_t at = 3 * i;
    for (ptrdiff_t j = 0; j < 3; j++) {
      sum += A[at + j] * x[j];
    }
    y[i] = sum;
  }
}
```
demo/main.stet has two more routines, one of them in a language that it describes. The package can
also be built for other hosts, as in `stet build --lib python indexloops.stet -o dist/python`.

## Formulas
A formula is an output, then `=`, `+=` or `-=`, and then arrays and numbers joined by `*`, `+`, `-`
and parentheses. Each term is summed over those of its indices that the output doesn't have.

| Formula | Meaning |
|-|-|
| `y[i] = A[i,j] * x[j] + b[i]` | The first term is summed over `j`, and `b[i]` is added once. |
| `s = A[i,i]` | A trace. A scalar is an array with no dimensions, passed as one element. |
| `C[i,j] = x[i]` | `x[i]` is copied along row `i`. |
| `D[i,i] += 1` | Only the diagonal is written. |
| `v = (x[i] - m) * (x[i] - m)` | Two factors share `i`, so their product is summed. |
| `s = 2 * (x[i] - m)` | `i` stays in one pair of parentheses, so it's summed there: 2(Σx − m). |

Factors and sums are regrouped to save work, so `A[i,j] * B[j,k] * x[k]` takes two matrix-vector
products. That can change rounding, and it assumes that multiplication commutes. Parentheses are never
multiplied out, so use them to choose a grouping. The choices are heuristics, and not always the best.
Choosing takes time that grows with the square of the number of indices that one term sums: about a
twentieth of a second for 1,000, and five seconds for 10,000. It's done up to five times if the first
choice repeats work or walks down columns. There's no limit on a product's factors.

## Subscripts and ranges
A subscript may add and subtract whole numbers, indices and whole multiples of indices, as in
`x[2*i+k-1]`. Subscripts count from 0 in every language. A formula may end with ranges, as in
`for i = 1..8, k = -1..1`, which include both ends. An index with no range takes its size from the
dimensions where it's written alone (`i`, but not `i+0`), and those have to agree.

This stencil is `v[i] = u[i-1] - 2*u[i] + u[i+1] for i = 1..98`, on arrays of 100. Every loop counts
from 0, so the start of a range moves into the offsets. `v[0]` and `v[99]` keep their values, as does
any element that nothing names.
```c
for (ptrdiff_t i = 0; i < 98; i++) {
  v[i + 1] = u[i] - 2.0 * u[i + 1] + u[i + 2];
}
```
This convolution is `y[i] = x[2*i+k] * w[k]`, where `y` and `w` have 3 elements, and `x` has 7.
```c
for (ptrdiff_t i = 0; i < 3; i++) {
  double sum = 0.0;
  const ptrdiff_t at = 2 * i;
  for (ptrdiff_t k = 0; k < 3; k++) {
    sum += x[at + k] * w[k];
  }
  y[i] = sum;
}
```
Nothing is clamped, wrapped or skipped at an edge. If `x` has only 6 elements, that formula is refused
with `Problem.leaves_dimension`: "subscript 1 of x reaches 6, outside its dimension of size 6".

The right side is worked out once for each combination of the output's indices. Where several name one
element, it gets their total, so `c[i+k] = a[i] * b[k]` multiplies polynomials. With `=`, that takes an
extra pass over the combinations, to clear the elements. In place, it takes two.

**Careful: `c[i+k] = a[i] * b[k] + d[i+k]` adds `d` once for each combination,** and not once for each
element. To add it once, follow the product with a second routine, `c[n] += d[n]`.

## Arrays
| Field | Meaning |
|-|-|
| `name`, `dimensions` | A dimension may be 0. |
| `layout` | `:row_major` (the default), `:column_major`, or `:strides([…])` in elements, which may be negative, or 0 in an input. |
| `storage` | The flat buffer that the array lies in. By default it's one with the array's name. |
| `offset` | Where the element whose indices are all 0 lies in that buffer. |

**If two arrays may share memory, give them the same `storage`.** The routine takes one buffer for each
storage, in the order in which the arrays first name them, and assumes that those buffers are separate.
Every read then sees the values from before the call. A temporary that ensures this is never larger than
the output array, and none is made if the stretches that are read and written are separate.

## Updating a batch in place
An update in place only needs a temporary of one row if it has *batch dimensions*. Go through the output
array's dimensions from the largest stride to the smallest, ignoring signs and any of size 1. Each is a
batch dimension if its subscript is one index written alone, and is that same index wherever the right
side uses the output array. Stop at the first that isn't. A row is the part of the output with one value
for each batch index, and the routine finishes one row before it starts the next.

This is `P[n,i] = M[i,j] * P[n,j]`, on 100,000 points of 4 coordinates.
```c
double result[4];
for (ptrdiff_t n = 0; n < 100000; n++) {
  const ptrdiff_t at_2 = 4 * n;
  for (ptrdiff_t i = 0; i < 4; i++) {
    double sum = 0.0;
    const ptrdiff_t at = 4 * i;
    for (ptrdiff_t j = 0; j < 4; j++) {
      sum += M[at + j] * P[at_2 + j];
    }
    result[i] = sum;
  }
  for (ptrdiff_t i = 0; i < 4; i++) {
    P[at_2 + i] = result[i];
  }
}
```
| Formula, on row-major arrays | Its temporary holds |
|-|-|
| `I[y,x,c] = K[c,d] * I[y,x,d] + t[c]` | One pixel. |
| `U[r,j] = U[r,j-1] + U[r,j+1] for j = 1..2` | What's written in one row. |
| `U[i,j] = U[i-1,j] + U[i+1,j] for i = 1..2` | All that's written, since it reads across rows. |
| `P[i,n] = M[i,j] * P[j,n]` | All of `P`. Store `P` column-major, and it's one column. |

Work that's the same for every row is still lifted out, if it fits in `max_temporary`. So
`P[n,i] = (A[i,k] * B[k,j]) * P[n,j]` also has a table for the product of `A` and `B`.

Read the output by its own name to get this. Other arrays may lie in its storage, but if one of them might
read what an earlier row wrote, the temporary covers that dimension and those after it too.

## What you get
`generate(name, formula, arrays, language)` returns a `Routine`, or fails with a `Problem` that says
what's wrong.

| Field | Meaning |
|-|-|
| `source` | The routine's text. |
| `parameters` | Each buffer's storage, the fewest elements that it may have, and whether it's written. |
| `multiplications` | How often one call multiplies two values. |
| `offset_multiplications` | How often it multiplies an index by a stride. |
| `temporary_elements` | The total size of its temporary arrays. One that's finished with is reused. |

A last argument, `max_temporary`, limits the elements in each temporary that only saves time. By default
it's 65,536, or the span of the formula's largest array if that's more. Work that doesn't fit is
repeated. In C, temporaries past the first 16 KB are allocated, and the routine aborts if that fails.

A product that's too large for a temporary is worked out a row or a column at a time, whatever the
layouts. So `Y[i,n] = V[i,g] * (U[g,h] * (W[h,j] * X[j,n]))` goes a column at a time if it has to, and
repeats nothing. That takes one index that all of the large products have. A chain with no parentheses
is grouped to have one. If your parentheses leave none, as in `((A * (B * C)) * D) * E`, work is repeated.
So it is if that index is summed, the output doesn't fit either, and the chain or a later term reads it.

If the busiest loop would walk down the columns of a large matrix, a temporary row or column lets it run
along neighboring memory instead. That's what happens to `s = A[i,j] * B[j,k] * C[k,i]`, and to a product
of column-major matrices whose output is row-major.

Terms that each need a table are added in several passes, in the order written, and take turns with one
table. So a sum of 100 matrix products takes no more temporary elements than a sum of 2.

**There is one limit to that: where less memory would mean slower terms, or a batch that doesn't go by
rows, temporaries may grow with the terms.**
- Cheap terms go 8 to a pass, so memory grows up to the 8th. A term is cheap if it has no sum for each
  element, or if its tables are at most an eighth of the output. On an output of 100 by 100, terms such as
  `x[0,i] * (y[0,j] - m)` take 400 temporary elements if there are 4, and 800 if there are 8 or more. If the
  output can't hold their running total, they stay in one pass until their tables are as large as that total.
- In a batch, each term keeps its own table of what's the same for every row. With 4 by 4 matrices, terms
  such as `(A[0,i,k] * B[0,k,j]) * P[n,j]` take 52 temporary elements if there are 3, and 164 if there are 10.

**Careful: a tight `max_temporary` can make a matrix chain's work grow exponentially.** Applying ten
3 by 3 matrices to a vector takes 90 multiplications, but 88,578 with a limit of 2.

## Languages
`c()`, `python()` and `javascript()` compute with 64-bit floats. A `Language` is a record of templates,
such as `for_loop: "for $index = 0, $last do\n  $body\nend"`, and language.stet lists them all. Write
`${name}` before a letter, and `$$` for a dollar sign. To change one thing, start from another language,
as in `Language { ..c(), counts_from_one: true }`. A template's placeholders are checked, but what its
text means is up to you.

If your language's compiler has limits, give them as `max_loop_depth`, `max_parameters`,
`max_variables`, `max_integer` and `max_value_depth`. A routine that passes any of the first four is
refused, and a deeper value is split over several statements. `javascript()` allows 120,000 variables,
which nearly fill Node's default stack. A separate sum takes two or more.

**In JavaScript, a routine is refused if an offset, any value on the way to one, or the size of a loop
would pass 9,007,199,254,740,991,** ignoring signs, since a larger integer may be rounded. That's its
`max_integer`, and the refusal is `Problem.integer_too_large`. Only the elements that are used count.

## What's proved, and what isn't
The package reads your formula, plans its loops, and writes them out as text. These gaps apply to every
rule below:
- **Reading and writing are only tested.** Reading includes deciding which indices each term sums, and
  shifting each range to start at 0.
- **That a routine computes the right answer is only tested.** Several of the planner's decisions are
  proved safe, but not that the loops follow them.
- **Nothing is proved about a routine's speed or its use of memory,** or that a valid formula gets one.

**Accesses stay within the declared dimensions.**
- *Proved:* each element is placed where its row-major, column-major or strided layout says, and a
  buffer of the reported size holds every element of every array in it.
- *Proved:* a formula gets no routine if a subscript leaves its dimension. A `leaves_dimension` refusal
  gives a value outside the dimension that the subscript really reaches.
- *Checked on every call of `generate`:* each subscript in the loops stays within its own dimension, of
  an array that you declared or of a temporary. Each offset is that of the element that the subscripts
  name, so none runs into a gap or the next row. Only temporaries and the output's named elements are
  written. The check is proved to miss nothing, and loops that failed it would cause a panic.
- *Only tested:* that `subscript_too_large` is only given for numbers that are too large, and that a
  routine is refused just when it passes `max_integer`.

**Conflicting sizes are refused.**
- *Proved:* a formula gets no routine if an index with no range is written alone in dimensions of two
  different sizes, anywhere.
- *Only tested:* that no other formula is refused for this. Comparing the sizes is proved, but not that
  only the right ones are compared.

**Each term contributes exactly once.**
- *Proved:* moving sums past their factors, and regrouping a product, keep the value in exact
  arithmetic. Floats may round differently, or overflow.
- *Proved:* the way that's chosen to add up a sum, in a variable or in the output itself, keeps each of
  its loops once and leaves the right total.
- *Proved:* no two elements of an accepted output have the same address, and the planner never misses
  that several passes of its loops name one element.
- *Only tested:* totalling those passes, lifting work out of loops or into tables, adding terms in several
  passes, reusing a temporary, and splitting a long value or a long chain of sums.

**Arrays with the same `storage` give the answer that separate storage would.**
- *Proved:* the planner only decides against a temporary if each element that's both read and written is
  read just to work out its own new value.
- *Proved:* it only decides to go a row at a time if the right side never reads, by any array's name, an
  element that an earlier row wrote.
- *Only tested:* that the loops read each old value before they overwrite it, and that no two rows write
  the same element. So are finding the batch dimensions, and keeping the temporary small or leaving it out.

**The counts are exact.**
- *Proved:* `multiplications` and `offset_multiplications` are those of one run of the planned loops.
- *Only tested:* `temporary_elements`, that the text has one operator for each multiplication, and that a
  template which repeats or drops an operand is refused.

**Names don't clash.**
- *Proved:* the names that are given to the routine, its buffers and its variables have only letters,
  digits and underscores, differ from each other, and aren't among the `reserved_words`.
- *Only tested:* that the routine's own name is refused if it's reserved, and that the built-in languages
  reserve enough.

### The tests
The text of random formulas with random layouts, subscripts and ranges, and of thousands of near misses
in shared storage, is run by a strict interpreter and compared with a plain model (tests/). For a batch,
that includes the order in which rows are visited. Random chains, products and sums of many terms are
tested for repeated work, for the strides of their busiest loops, and for memory that grows with the terms.
Every random routine's tables are compared with the limit. Other choices of loop order, and what's lifted
out of a batch, are tested on examples.

test/hosts.sh needs cc, Node, Python and awk. It runs fixed formulas in all four,
with sanitizers in C. In the three built-in languages, it also tries each name in their standard
headers or globals, and each function that GCC builds in. It compiles and runs formulas of up to 20,000
terms, and in Node those with nearly the most variables that it allows. Chains of up to 4,000 matrices
are planned on a 1 MiB stack, and run in Python. On that stack, test/products.sh plans products of up to
10,626 different factors, and random ones that are long in several ways at once.
