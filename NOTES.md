# Notes

## Rules that must always hold
1. A routine never reads or writes outside the dimensions that I declared. No subscript leaves its own
   dimension, and no formula is refused for that unless one does.
2. If I write an index that has no range alone in two dimensions of different sizes, I get a refusal
   and no code.
3. A routine changes only the output elements that my subscripts name, and each gets every one of its
   contributions exactly once, whatever the loop order.
4. If my output shares storage with an input, the answer is the one that separate storage would give,
   whatever the shifts.
5. The count of multiplications is exactly what one call of the routine performs, and the size of the
   temporaries is exactly what it declares.
6. No name of mine can clash with a name in the routine, or put other code into it.
7. A long product gets a routine or a refusal, and never a crash, on a stack of 1 MiB.
8. No temporary that only saves time passes `max_temporary`.

## Other rules
These are the ones that neither SPEC.md nor README.md gives.

### Indices and numbers
- An index has one range or size in the whole formula, even in separate terms, and a size of 1 isn't
  stretched. An index with no range and no size is refused, and so is a second range or an unused one.
  An index counts as used wherever it's written, even if it cancels out, as in `x[i-i]`.
- A sum over an index with no values is zero. If the output has such an index, the routine is empty.
- Each use of an array has to stay inside its dimensions over all values of its own indices, even in a
  term that's empty for another reason. It passes if one of its own indices has no values. The refusal
  numbers the subscripts from 1. It gives the lowest value that's reached if that's negative, and
  otherwise the highest.
- Numbers are decimal, even with leading zeros, and have to be finite as 64-bit floats.

### The order of the work
- Products, sums over an index and whole parentheses are lifted, but terms are added in the order
  written. So `C[i,j] = x[i] + z[i] + y[j]` adds `x[i]` and `z[i]` for every `j`. If terms take several
  passes, `+=` and `-=` add each in turn to the output's old value, and not their total at the end.
- Terms that take several passes need a table for their running total if they're in parentheses, if a
  later one reads the output, or if several combinations name one element. They stay in one pass if that
  table doesn't fit.
- A loop only gets a temporary for the sake of its strides if it makes at least 3 passes over a stretch
  of at least 4,096 elements, the temporary has at least 8, and the routine as a whole should gain. That
  may cost up to 1% more multiplications.
- In a batch, work that depends on every batch index is done in its own row, and is never tabulated for
  the whole batch. Factors are grouped to save multiplications across rows, so
  `P[n,i] = M[i,j] * w[j] * P[n,j]` has a table for `M[i,j] * w[j]`, if that fits in `max_temporary`.

### Storage
- An output is refused unless each of its strides steps past all that the smaller ones reach, whatever
  its subscripts are. That also refuses a few interleaved layouts whose elements are in fact distinct,
  such as dimensions `[3, 2]` with strides `[2, 3]`.
- Shared storage is judged by stretches, so elements that interleave count as overlapping. Even where
  stretches overlap, there's no temporary if each element of the output is written once and reads only
  its own old value, as in `y[i] = 2 * y[i]`.
- An update only goes a row at a time if reading the output array, by its own name, is a reason for the
  temporary. So `P[n,i] = M[i,j] * Q[n,j]` doesn't, even if `Q` is another name for `P`. Rows are never
  taken in reverse to avoid reading what an earlier one wrote.
- Batch dimensions go by what's written. `n+0` isn't `n`, and every use of the output array counts, even
  one that reads a separate stretch or is in an empty sum. An index with one value can be a batch index.

### Names
- A name is an ASCII letter followed by letters, digits and underscores. A buffer or an index whose
  name is reserved or taken gets a suffix, such as `lambda_2`. A reserved routine name is refused,
  and in C so is a function of the standard library, or a common extension such as `gamma`.
  POSIX names such as `write`, `select` and `random` are accepted. A routine in C includes only stddef.h,
  so names from other headers in the file that it's pasted into are up to the caller.
- An array that the formula doesn't use still gets its parameter.

### Limits
- A formula is refused unless these fit in a signed 64-bit integer: each whole number in a subscript or
  a range, with its sign, each value of a subscript, the number of values in a range, and the routine's
  offsets, counts and passes through a loop. So is a subscript that passes 128 bits on the way.
- Parentheses nest at most 99 deep. A routine is refused in Python if it nests more than 20 loops, and
  in JavaScript if it takes more than 65,534 buffers.
- A chain of sums that each need the one before, as in a product of matrices, is worked out in stages
  of 64, whose results have to fit in `max_temporary`. It's refused if more than 256 sums are still
  nested after that. Each term keeps the result of its last stage until all of the terms are added.
- Where a product's sums, products and parentheses nest about 400 deep, it isn't regrouped and only its
  sums get tables, so it may take more multiplications.
- A value is split over several statements if it nests more than 63 operators in C, or 100 in Python
  or JavaScript. That doesn't change its rounding.
