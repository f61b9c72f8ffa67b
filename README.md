# indexloops
indexloops is a Stet package that turns a formula over indexed arrays, such as `y[i] = A[i,j] * x[j]`, into
the source text of a routine with plain nested loops. It's for simulation, graphics and statistics tools
that generate small routines for products and sums of arrays. It writes C, Python, JavaScript or a language
that you describe.

You give it the formula, and each array's dimensions and layout. It works out which indices are summed,
orders the loops to favor neighboring memory, lifts repeated work out of them, and counts the
multiplications. [The last section](#whats-proved-and-whats-only-tested) says what's proved about the result.

## Generating a routine
Make a project and add the package to it, where DIR is this folder.
```sh
stet new app tool empty
cd app
stet add DIR local/indexloops
```
Put this program in src/main.stet, and run it with `stet run`.
```stet
import local/indexloops { Array, c, generate }

fn main() {
  arrays = [
    Array { name: "y", dimensions: [2] },
    Array { name: "A", dimensions: [2, 3] },
    Array { name: "x", dimensions: [3] },
  ]

  routine = generate("apply", "y[i] = A[i,j] * x[j]", arrays, c())
  Console.print("// {routine.multiplications} multiplications\n{routine.source}")
}
```
It prints the count, and then the routine.
```c
// 6 multiplications
#include <stddef.h>

void apply(double *y, const double *A, const double *x) {
  for (ptrdiff_t i = 0; i < 2; i++) {
    double sum = 0.0;
    const ptrdiff_t at = 3 * i;
    for (ptrdiff_t j = 0; j < 3; j++) {
      sum += A[at + j] * x[j];
    }
    y[i] = sum;
  }
}
```
`generate(name, formula, arrays, language)` returns a `Routine`, or fails with a `Problem` that says
what's wrong. A `Routine` has these fields.

| Field | Meaning |
|-|-|
| `source` | This is the routine's text. |
| `parameters` | These give each buffer's storage, the fewest elements that it may have, and whether it's written. |
| `multiplications` | One call multiplies two values this many times. |
| `offset_multiplications` | One call multiplies an index by a stride this many times. |
| `temporary_elements` | This is the total size of the routine's temporary arrays. |

`generate` also takes an optional last argument, `max_temporary`, which
[Speed and memory](#speed-and-memory) explains.

demo/main.stet generates two more routines, one of them in a language that it describes. You can also build
the package for other hosts, as in `stet build --lib python indexloops.stet -o dist/python`.

## Formulas
A formula is an output, then `=`, `+=` or `-=`, and then arrays and numbers joined by `*`, `+`, `-`
and parentheses. Each term is summed over those of its indices that the output doesn't have.

| Formula | Meaning |
|-|-|
| `y[i] = A[i,j] * x[j] + b[i]` | The first term is summed over `j`, and `b[i]` is added once. |
| `s = A[i,i]` | This is a trace. A scalar is an array with no dimensions, and is passed as one element. |
| `C[i,j] = x[i]` | `x[i]` is copied along row `i`. |
| `D[i,i] += 1` | Only the diagonal is written. |
| `v = (x[i] - m) * (x[i] - m)` | Two factors share `i`, so their product is summed. |
| `s = 2 * (x[i] - m)` | `i` stays in one pair of parentheses, so it's summed there: 2(Σx − m). |

A product may have any number of factors. Factors and sums are regrouped to save work, which can change
rounding, and which assumes that multiplication commutes. Parentheses are never multiplied out, so use them
to choose a grouping.

**Careful: regrouping can overflow, and parentheses prevent that.** With a = 1e200 and x = [1e-300, 0],
`y[i] = a * x[i] * a` works out `a * a` first, and gives infinity and NaN. `y[i] = (a * x[i]) * a` takes one
more multiplication, and gives [1e100, 0].

## Subscripts and ranges
A subscript may add and subtract whole numbers, indices and whole multiples of indices, as in
`x[2*i+k-1]`. Subscripts count from 0 in every language. A formula may end with ranges, as in
`for i = 1..8, k = -1..1`, which include both ends. An index with no range takes its size from the
dimensions where it's written alone (`i`, but not `i+0`), and those have to agree.

This stencil is `v[i] = u[i-1] - 2*u[i] + u[i+1] for i = 1..98`, on arrays of 100. Every loop counts
from 0, so the start of a range moves into the offsets. `v[0]` and `v[99]` keep their values, as does
any element that nothing names.
```c
for (ptrdiff_t i = 0; i < 98; i++) {
  v[i + 1] = u[i] - 2.0 * u[i + 1] + u[i + 2];
}
```
This convolution is `y[i] = x[2*i+k] * w[k]`, where `y` and `w` have 3 elements, and `x` has 7.
```c
for (ptrdiff_t i = 0; i < 3; i++) {
  double sum = 0.0;
  const ptrdiff_t at = 2 * i;
  for (ptrdiff_t k = 0; k < 3; k++) {
    sum += x[at + k] * w[k];
  }
  y[i] = sum;
}
```
Nothing is clamped, wrapped or skipped at an edge. If `x` has only 6 elements, that formula is refused
with `Problem.leaves_dimension`: "subscript 1 of x reaches 6, outside its dimension of size 6".

The right side is worked out once for each combination of the output's indices. Where several name one
element, it gets their total, so `c[i+k] = a[i] * b[k]` multiplies polynomials.

**Careful: `c[i+k] = a[i] * b[k] + d[i+k]` adds `d` once for each combination,** and not once for each
element. To add it once, follow the product with a second routine, `c[n] += d[n]`.

## Arrays
An `Array` has these fields, of which only `name` is required.

| Field | Meaning |
|-|-|
| `name` | The formula calls the array by this name. |
| `dimensions` | These are its sizes, and any of them may be 0. A scalar has none. |
| `layout` | This is `:row_major` (the default), `:column_major` or `:strides([…])`. Strides count elements, and may be negative, or 0 in an input. |
| `storage` | The array lies in the flat buffer with this name. By default that's the array's own name. |
| `offset` | The element whose indices are all 0 lies at this position in that buffer. |

**If two arrays may share memory, give them the same `storage`.** The routine takes one buffer for each
storage, in the order in which the arrays first name them, and assumes that those buffers are separate.
Every read then sees the values from before the call.

## Languages
`c()`, `python()` and `javascript()` compute with 64-bit floats. A `Language` is a record of templates,
such as `for_loop: "for $index = 0, $last do\n  $body\nend"`, and language.stet lists them all. Write
`${name}` before a letter, and `$$` for a dollar sign. To change one thing, start from another language,
as in `Language { ..c(), counts_from_one: true }`. A template's placeholders are checked, but what its
text means is up to you.

If your language's compiler has limits, give them as `max_loop_depth`, `max_parameters`,
`max_variables`, `max_integer` and `max_value_depth`. A routine that passes any of the first four is
refused, and a deeper value is split over several statements. `javascript()` allows 120,000 variables,
which nearly fill Node's default stack. A separate sum takes two or more.

**In JavaScript, a routine is refused if an offset, any value on the way to one, or the size of a loop
would pass 9,007,199,254,740,991,** ignoring signs, since a larger integer may be rounded. That's its
`max_integer`, and the refusal is `Problem.integer_too_large`. Only the elements that are used count.

## Speed and memory
The package chooses groupings and the order of loops by heuristics, so its choices aren't always the best.
You can compare two ways of writing a formula by their `multiplications` and `temporary_elements`.

### Temporaries and their limit
Work that a loop would repeat is done once, outside it, and is kept in a variable or in a temporary table.
So `A[i,j] * B[j,k] * x[k]` takes two matrix-vector products. A temporary is reused once it's no longer
needed. In C, temporaries past the first 16 KB are allocated, and the routine aborts if that fails.

`max_temporary` limits the elements in each temporary that only saves time. By default it's 65,536, or the
span of the formula's largest array if that's more.

A product that's too large for a temporary is worked out a row or a column at a time, whatever the
layouts. So `Y[i,n] = V[i,g] * (U[g,h] * (W[h,j] * X[j,n]))` goes a column at a time if it has to, and
repeats nothing. That takes one index that all of the large products have, and a chain with no parentheses
is grouped to have one.

Work that doesn't fit is only repeated as a last resort. That happens in these cases:
- Not even a row or a column fits, or in a batch, the work that's the same for every row doesn't fit.
- Your parentheses leave no index that the large products share. With 300 by 300 matrices and a limit of
  300, `((A * (B * C)) * D) * E` takes 8,181,000,000 multiplications, and 108,000,000 with no parentheses.
- The index that they share is summed, the output doesn't fit either, and the chain or a later term reads
  the output.

**Careful: a tight `max_temporary` can make a matrix chain's work grow exponentially.** Applying ten
3 by 3 matrices to a vector takes 90 multiplications, but 88,578 with a limit of 2.

**Careful: a tight `max_temporary` can slow a batch, too.** Take
`P[n,i] = A[i,j] * B[i,k] * C[j,k] * P[n,j]`, where `P` is 100,000 by 64 and the others are 64 by 64. It takes
409,866,240 multiplications with a limit of 4,096, but 27,033,600,000 with a limit of 4,095, because its
table no longer fits and is worked out again for every row.

### Strides
If the busiest loop would walk down the columns of a large matrix, a temporary that holds one row or column
lets it run along neighboring memory instead. That's what happens to `s = A[i,j] * B[j,k] * C[k,i]`, and to
a product of column-major matrices whose output is row-major.

### Shifted subscripts
**Careful: a separable blur should be two routines.** Work that repeats under a shifted subscript isn't
lifted, even in parentheses. So in place of `O[y,x] = (I[y+r,x+s] * b[s]) * a[r]`, generate
`T[y,x] = I[y,x+s] * b[s]` and then `O[y,x] = T[y+r,x] * a[r]`. On a large image with 101 weights each way,
that takes a fiftieth of the multiplications.

Where several combinations of indices name one element, as in `c[i+k] = a[i] * b[k]`, `=` takes an extra pass
over the combinations to clear the elements. In place, it takes two extra passes.

### Sums of many terms
Terms that each need a table are added in several passes, in the order written, and take turns with one
table. So a sum of 100 matrix products takes no more temporary elements than a sum of 2.

**There is one limit to that: where less memory would mean slower terms, or a batch that doesn't go by
rows, temporaries may grow with the terms.**
- Cheap terms go 8 to a pass, so memory grows up to the 8th. A term is cheap if it has no sum for each
  element, or if its tables are at most an eighth of the output. On an output of 100 by 100, terms such as
  `x[0,i] * (y[0,j] - m)` take 400 temporary elements if there are 4, and 800 if there are 8 or more. If the
  output can't hold their running total, they stay in one pass until their tables are as large as that total.
- In a batch, each term keeps its own table of what's the same for every row. With 4 by 4 matrices, terms
  such as `(A[0,i,k] * B[0,k,j]) * P[n,j]` take 52 temporary elements if there are 3, and 164 if there are 10.

### Updates in place
If the output shares storage with an input, a temporary keeps values from being overwritten before they're
read. `max_temporary` doesn't limit that one, but it's never larger than the output array. None is made if
the stretches that are read and written are separate.

An update in place only needs a temporary of one row if it has *batch dimensions*. Go through the output
array's dimensions from the largest stride to the smallest, ignoring signs and any of size 1. Each is a
batch dimension if its subscript is one index written alone, and is that same index wherever the right
side uses the output array. Stop at the first that isn't. A row is the part of the output with one value
for each batch index, and the routine finishes one row before it starts the next.

This is `P[n,i] = M[i,j] * P[n,j]`, on 100,000 points of 4 coordinates.
```c
double result[4];
for (ptrdiff_t n = 0; n < 100000; n++) {
  const ptrdiff_t at_2 = 4 * n;
  for (ptrdiff_t i = 0; i < 4; i++) {
    double sum = 0.0;
    const ptrdiff_t at = 4 * i;
    for (ptrdiff_t j = 0; j < 4; j++) {
      sum += M[at + j] * P[at_2 + j];
    }
    result[i] = sum;
  }
  for (ptrdiff_t i = 0; i < 4; i++) {
    P[at_2 + i] = result[i];
  }
}
```
| Formula, on row-major arrays | What its temporary holds |
|-|-|
| `I[y,x,c] = K[c,d] * I[y,x,d] + t[c]` | It holds one pixel. |
| `U[r,j] = U[r,j-1] + U[r,j+1] for j = 1..2` | It holds what's written in one row. |
| `U[i,j] = U[i-1,j] + U[i+1,j] for i = 1..2` | It holds all that's written, since it reads across rows. |
| `P[i,n] = M[i,j] * P[j,n]` | It holds all of `P`, or one column if you store `P` column-major. |

Work that's the same for every row is still lifted out, if it fits in `max_temporary`. So
`P[n,i] = (A[i,k] * B[k,j]) * P[n,j]` also has a table for the product of `A` and `B`.

To go a row at a time, a formula has to read the output by its own name. Other arrays may lie in its
storage, but if one of them might read what an earlier row wrote, the temporary covers that dimension and
those after it too.

### How long generating takes
Choosing a grouping takes time that grows with the square of the number of indices that one term sums. That's
about a twentieth of a second for 1,000, and five seconds for 10,000. It's done up to five times if the first
choice repeats work or walks down columns.

## What's proved, and what's only tested
The package reads your formula, plans its loops, and writes them out as text. These gaps apply to every
rule below:
- **Reading and writing are only tested.** Reading includes deciding which indices each term sums, and
  shifting each range to start at 0.
- **That a routine computes the right answer is only tested.** Several of the planner's decisions are
  proved safe, but not that the loops follow them.
- **Nothing is proved about a routine's speed or its use of memory,** or that a valid formula gets one.

**Accesses stay within the declared dimensions.**
- *Proved:* each element is placed where its row-major, column-major or strided layout says, and a
  buffer of the reported size holds every element of every array in it.
- *Proved:* a formula gets no routine if a subscript leaves its dimension. A `leaves_dimension` refusal
  gives a value outside the dimension that the subscript really reaches.
- *Checked on every call of `generate`:* each subscript in the loops stays within its own dimension, of
  an array that you declared or of a temporary. Each offset is that of the element that the subscripts
  name, so none runs into a gap or the next row. Only temporaries and the output's named elements are
  written. The check is proved to miss nothing, and loops that failed it would cause a panic.
- *Only tested:* that `subscript_too_large` is only given for numbers that are too large, and that a
  routine is refused just when it passes `max_integer`.

**Conflicting sizes are refused.**
- *Proved:* a formula gets no routine if an index with no range is written alone in dimensions of two
  different sizes, anywhere.
- *Only tested:* that no other formula is refused for this. Comparing the sizes is proved, but not that
  only the right ones are compared.

**Each term contributes exactly once.**
- *Proved:* moving sums past their factors, and regrouping a product, keep the value in exact
  arithmetic. Floats may round differently, or overflow.
- *Proved:* the way that's chosen to add up a sum, in a variable or in the output itself, keeps each of
  its loops once and leaves the right total.
- *Proved:* no two elements of an accepted output have the same address, and the planner never misses
  that several passes of its loops name one element.
- *Only tested:* totalling those passes, lifting work out of loops or into tables, adding terms in several
  passes, reusing a temporary, and splitting a long value or a long chain of sums.

**Arrays with the same `storage` give the answer that separate storage would.**
- *Proved:* the planner only decides against a temporary if each element that's both read and written is
  read just to work out its own new value.
- *Proved:* it only decides to go a row at a time if the right side never reads, by any array's name, an
  element that an earlier row wrote.
- *Only tested:* that the loops read each old value before they overwrite it, and that no two rows write
  the same element. So are finding the batch dimensions, and keeping the temporary small or leaving it out.

**The counts are exact.**
- *Proved:* `multiplications` and `offset_multiplications` are those of one run of the planned loops.
- *Only tested:* `temporary_elements`, that the text has one operator for each multiplication, and that a
  template which repeats or drops an operand is refused.

**Names don't clash.**
- *Proved:* the names that are given to the routine, its buffers and its variables have only letters,
  digits and underscores, differ from each other, and aren't among the `reserved_words`.
- *Only tested:* that the routine's own name is refused if it's reserved, and that the built-in languages
  reserve enough.

**A long product gets a routine or a refusal, and never a crash, on a stack of 1 MiB.**
- *Only tested:* the build for Python is called on a thread with a stack of that size. It plans products
  of up to 10,626 different factors, chains of up to 4,000 matrices, and 60 random products that are long
  in several ways at once. The builds for other hosts aren't tested for this.

**No temporary that only saves time passes `max_temporary`.**
- *Only tested:* the planner asks whether each table fits, but that isn't proved, and the finished loops
  aren't checked for it. Each random routine that's run with a limit has its tables compared with that limit.
  The default limit is tested on an example.

### The tests
`stet prove` checks the proofs, and `stet test --scripts` runs all of the tests.

The text of random formulas with random layouts, subscripts and ranges, and of thousands of near misses
in shared storage, is run by a strict interpreter and compared with a plain model (tests/). For a batch,
that includes the order in which rows are visited. Random chains, products and sums of many terms are
tested for repeated work, for the strides of their busiest loops, and for memory that grows with the terms.
Other choices of loop order, and what's lifted out of a batch, are tested on examples.

test/hosts.sh needs cc, Node, Python and awk. It runs fixed formulas in all four,
with sanitizers in C. In the three built-in languages, it also tries each name in their standard
headers or globals, and each function that GCC builds in. It compiles and runs formulas of up to 20,000
terms, and in Node those with nearly the most variables that it allows. It also runs the long chains in
Python, and test/products.sh plans the long products.
