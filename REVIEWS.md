# Reviews

## 2027-01-09, at ce18def
One bug, of speed. I found no wrong answer, wrong count or panic.

### Bug: with the default limit, a product of matrices takes minutes in place of 0.04 s
**Input.** This formula in `c()`, with no `max_temporary`. The arrays are row-major and separate: `Y` and
`X` are 64 by 2,000, `V` is 64 by 256, `U` is 256 by 256, and `W` is 256 by 64.

    Y[i,n] = V[i,g] * (U[g,h] * (W[h,j] * X[j,n]))

**Right answer.** Three matrix products, in about 196,608,000 multiplications. SPEC.md says that repeated
work is lifted out of inner loops, and README.md says to choose a grouping by parentheses. README.md does
let work that doesn't fit be repeated, and warns of a tight limit. But no limit was given, and this work
fits: a column at a time, it needs two temporaries of 256 elements, where the default allows 128,000 each.
The package itself writes that routine if the same arrays are column-major.

**What it did.** It returned a routine with no temporary and 2,774 times the multiplications, which works
out `W * X` again for every `i` and `g`. Its answer and its reported count are right.

| Change to the input | Multiplications | Temporary elements | One call, with `cc -O2` |
|-|-|-|-|
| None | 545,292,288,000 | 0 | 166 s |
| Every array column-major | 196,608,000 | 512 | 0.04 s |
| `max_temporary` of 512,000 | 196,608,000 | 1,024,000 | 0.04 s |
| 256 columns in `X` and `Y` | 25,165,824 | 131,072 | 0.004 s |
| 257 columns in `X` and `Y` | 70,070,059,008 | 0 | 22 s |

Two more with the default limit, each of which takes 32 times the multiplications that it does row-major:
- `O[i,d] = (Q[i,e] * K[j,e]) * V[j,d]`, with all four 2,048 by 64 and column-major, takes 17,448,304,640.
  Row-major, it takes 536,870,912, with no temporary. It did the same before the ticket on batches.
- `Y[n,i] = V[i,h] * (W[h,j] * X[n,j] + b[h])`, with `Y` and `X` 10,000 by 64, `V` 64 by 256 and `W` 256 by
  64, takes 10,649,600,000 if just `Y` is column-major, and otherwise 327,680,000.

### For the owner to decide
README.md or NOTES.md allows each of these, but they could hurt a user.
1. **A batch with a small `max_temporary` can be far slower than before it went by rows.**
   `P[n,i] = A[i,j] * B[i,k] * C[j,k] * P[n,j]`, with `P` 100,000 by 64, the others 64 by 64 and a limit
   of 1,000, takes 27,033,600,000 multiplications. It took 409,866,240, with a temporary as large as `P`.
   README.md's warning only speaks of chains.
2. **Fields that interleave in one buffer get a temporary of the whole output, though none is needed.**
   `P[n,i] = P[n,i] + dt * V[n,i]`, with both 100,000 by 3 in one storage, strides [6, 1] and offsets 0
   and 3, allocates 300,000 elements on every call. With `M[i,j] * P[n,j]` as its first term, it takes 3.
3. **Reading an earlier row by another name costs the whole batch** (the open question in NOTES.md).
   `P[n,i] = M[i,j] * P[n,j] - O[i]`, with `P` 100,000 by 4 and `O` its first row, allocates 400,000
   elements, where a copy of `O` and one row would be 8.
4. **Regrouping can overflow, and README.md only warns of rounding.** `y[i] = a * x[i] * a`, with
   a = 1e200 and x = [1e-300, 0], gives [inf, nan]. As written, it's [1e100, 0].

### What I tried
- 472,000 random formulas against a model of my own, in exact arithmetic. About half had a temporary for
  shared storage. They had batches, ranges, totals, empty sums, negative and zero strides, other arrays
  in the output's storage, and tight limits. Values, both counts and `temporary_elements` all agreed. With
  no room for tables and no other array in its storage, no batch's temporary passed one row.
- 1,500 of that kind in C, under sanitizers, and in Node.
- 100,000 against the build from before the ticket. Only those with a batch dimension, or that lost their
  temporary, changed their text.
- 20,000 batches, watching for a multiplication that's the same for every row and is repeated. None was.
- Multiplications at real sizes: against the old build, against the best order of products, and with just
  the layouts or the limit changed. The last found the bug.
- Odd numbers, spaces and ranges, 99 and 100 parentheses, and batches with 4,000 matrices or 20,000 terms,
  each of which was planned within a second. README.md's first example, from a new project.

## 2027-01-09, second review, at 7e1f148
Two bugs: one of speed, and a stack overflow on a very long product. I found no wrong answer or wrong
count. The code hasn't changed since the review above, so its findings are still open.

### Bug 1: the trace of three matrices walks down columns, and takes 18 times as long as it needs to
**Input.** This formula in `c()`, with no `max_temporary`. `A`, `B` and `C` are separate, row-major and
2,048 by 2,048.

    s = A[i,j] * B[j,k] * C[k,i]

**Right answer.** A routine that takes seconds. SPEC.md says that loops are ordered to favor neighboring
memory. With one temporary row of 2,048 elements, the loop that does nearly all of the work can run along
rows, and the package writes just that for the last formula in the table. README.md calls its choices
heuristics, but I count this one: the formula is a common one, and the advice to use parentheses doesn't help.

**What it did.** Its innermost loop is `sum_2 += B[at_2 + k] * C[i + 2048 * k]`, which reads a new row of
`C` on every pass. Unlike the first review's bug, the count doesn't show it: every line below has the same
multiplications. Times are for one call, with `cc -O2`, at each size.

| Formula | 2,000 | 2,048 | 4,096 |
|-|-|-|-|
| The input | 19 s | 64 s | 612 s |
| `s = (A[i,j] * B[j,k]) * C[k,i]` | 21 s | 62 s | |
| `T[i,k] = A[i,j] * B[j,k]`, and then `s = T[i,k] * C[k,i]` | 3.1 s | 3.5 s | |
| `d[i] = (A[i,j] * B[j,k]) * C[k,i]`, whose elements add up to `s` | | 4.9 s | 66 s |

At 1,024, all six orders of the factors are as slow as the input. Two more at 2,048:
- `d[i] = A[i,j] * B[j,k] * C[k,i]`, with no parentheses, takes 73 s.
- `C[i,j] = A[i,k] * B[k,j]`, with `C` row-major and the others column-major, takes 62 s. Written as
  `(1 * A[i,k]) * (1 * B[k,j])`, it takes 5 s, within the default limit.

### Bug 2: a product with over a thousand different sets of indices overflows the stack
**Input.** A joint table of 20 two-valued indices, with a factor for each of their 1,140 triples. `P` has 20
dimensions of 2, `J` is 2 by 2 by 2, and the language is `c()`. Call `generate` from the build for
WebAssembly in Node, or from the build for Python on a thread with a stack of 1 MiB.

    P[a0,a1,…,a19] = J[a0,a1,a2] * J[a0,a1,a3] * … * J[a17,a18,a19]

**Right answer.** A routine of 322,961,392 multiplications, which Python's main thread gets in 0.4 s, or
else a `Problem`. README.md says that `generate` returns one or the other, and plans far longer chains on
a stack of 1 MiB. The formula is within every limit in NOTES.md.

**What it did.** WebAssembly threw `Aborted`, with "stopped: Depth". Python raised `TooDeepStop`, with "Depth
at expression.stet:75", which isn't a `Problem`. Both manage 19 indices (969 factors). The build for
JavaScript manages 24 indices, and stops at 26. Python's main thread stops on all 10,626 sets of four out of
24 indices, after 26 s. A Stet program managed the triples of 40 indices, which was the most that I tried.

### For the owner to decide
README.md allows both of these, but they could hurt a user.
1. **Temporaries are never reused, so memory grows with the number of terms.** Take
   `C[i,j] = A[0,k,i] * B[0,k,j] + … + A[99,k,i] * B[99,k,j]`, with `C` 2,048 by 2,048, and `A` and `B` 100
   by 16 by 2,048. Its arrays take 86 MB, but each call allocates 100 tables as large as `C`, or 3.4 GB.
   No limit covers the total. A `max_temporary` of 4,096 removes them all, but then it takes 103 s, not 9 s.
2. **Work that repeats under a shifted subscript isn't lifted, even in parentheses.** The separable blur
   `O[y,x] = (I[y+r,x+s] * b[s]) * a[r]`, with `O` 4,000 by 4,000 and 101 weights each way, takes 165 billion
   multiplications and 91 s. As two routines, it takes 3.3 billion and 2 s. README.md doesn't say to split it.

### What I tried
- About 400,000 random formulas in languages that I described, against a model of my own in exact
  arithmetic. The languages counted from one, lacked `+=` or `-=`, had calls for operators, ignored case,
  allocated, or had a `max_value_depth` from -1 to 3. The formulas nested four pairs of parentheses, shared
  storage, and had names like the routine's own. Values, both counts and `temporary_elements` all agreed.
  No offset left its buffer or went negative, and no temporary was read before it was written.
- Running times in C for about 70 combinations of a common formula and its layouts. That found bug 1.
- 86 large formulas of real shapes: grids, Markov chains, tensor trains, Horner's rule, Taylor series and
  joint tables. Each went through the builds for Python, JavaScript and WebAssembly, which gave the same
  text wherever they finished. That found bug 2. The builds for C, Rust and Go succeed, but I didn't call them.
- 36 odd formulas, with comments, other operators, control characters and text that isn't ASCII. Each was
  refused or read rightly.
