# Reviews

## 2027-01-09, at ce18def
One bug, of speed. I found no wrong answer, wrong count or panic.

### Bug: with the default limit, a product of matrices takes minutes in place of 0.04 s
**Input.** This formula in `c()`, with no `max_temporary`. The arrays are row-major and separate: `Y` and
`X` are 64 by 2,000, `V` is 64 by 256, `U` is 256 by 256, and `W` is 256 by 64.

    Y[i,n] = V[i,g] * (U[g,h] * (W[h,j] * X[j,n]))

**Right answer.** Three matrix products, in about 196,608,000 multiplications. SPEC.md says that repeated
work is lifted out of inner loops, and README.md says to choose a grouping by parentheses. README.md does
let work that doesn't fit be repeated, and warns of a tight limit. But no limit was given, and this work
fits: a column at a time, it needs two temporaries of 256 elements, where the default allows 128,000 each.
The package itself writes that routine if the same arrays are column-major.

**What it did.** It returned a routine with no temporary and 2,774 times the multiplications, which works
out `W * X` again for every `i` and `g`. Its answer and its reported count are right.

| Change to the input | Multiplications | Temporary elements | One call, with `cc -O2` |
|-|-|-|-|
| None | 545,292,288,000 | 0 | 166 s |
| Every array column-major | 196,608,000 | 512 | 0.04 s |
| `max_temporary` of 512,000 | 196,608,000 | 1,024,000 | 0.04 s |
| 256 columns in `X` and `Y` | 25,165,824 | 131,072 | 0.004 s |
| 257 columns in `X` and `Y` | 70,070,059,008 | 0 | 22 s |

Two more with the default limit, each of which takes 32 times the multiplications that it does row-major:
- `O[i,d] = (Q[i,e] * K[j,e]) * V[j,d]`, with all four 2,048 by 64 and column-major, takes 17,448,304,640.
  Row-major, it takes 536,870,912, with no temporary. It did the same before the ticket on batches.
- `Y[n,i] = V[i,h] * (W[h,j] * X[n,j] + b[h])`, with `Y` and `X` 10,000 by 64, `V` 64 by 256 and `W` 256 by
  64, takes 10,649,600,000 if just `Y` is column-major, and otherwise 327,680,000.

### For the owner to decide
README.md or NOTES.md allows each of these, but they could hurt a user.
1. **A batch with a small `max_temporary` can be far slower than before it went by rows.**
   `P[n,i] = A[i,j] * B[i,k] * C[j,k] * P[n,j]`, with `P` 100,000 by 64, the others 64 by 64 and a limit
   of 1,000, takes 27,033,600,000 multiplications. It took 409,866,240, with a temporary as large as `P`.
   README.md's warning only speaks of chains.
2. **Fields that interleave in one buffer get a temporary of the whole output, though none is needed.**
   `P[n,i] = P[n,i] + dt * V[n,i]`, with both 100,000 by 3 in one storage, strides [6, 1] and offsets 0
   and 3, allocates 300,000 elements on every call. With `M[i,j] * P[n,j]` as its first term, it takes 3.
3. **Reading an earlier row by another name costs the whole batch** (the open question in NOTES.md).
   `P[n,i] = M[i,j] * P[n,j] - O[i]`, with `P` 100,000 by 4 and `O` its first row, allocates 400,000
   elements, where a copy of `O` and one row would be 8.
4. **Regrouping can overflow, and README.md only warns of rounding.** `y[i] = a * x[i] * a`, with
   a = 1e200 and x = [1e-300, 0], gives [inf, nan]. As written, it's [1e100, 0].

### What I tried
- 472,000 random formulas against a model of my own, in exact arithmetic. About half had a temporary for
  shared storage. They had batches, ranges, totals, empty sums, negative and zero strides, other arrays
  in the output's storage, and tight limits. Values, both counts and `temporary_elements` all agreed. With
  no room for tables and no other array in its storage, no batch's temporary passed one row.
- 1,500 of that kind in C, under sanitizers, and in Node.
- 100,000 against the build from before the ticket. Only those with a batch dimension, or that lost their
  temporary, changed their text.
- 20,000 batches, watching for a multiplication that's the same for every row and is repeated. None was.
- Multiplications at real sizes: against the old build, against the best order of products, and with just
  the layouts or the limit changed. The last found the bug.
- Odd numbers, spaces and ranges, 99 and 100 parentheses, and batches with 4,000 matrices or 20,000 terms,
  each of which was planned within a second. README.md's first example, from a new project.
