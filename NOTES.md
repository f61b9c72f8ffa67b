# Notes

## Open questions about the spec
- **What if more terms can only avoid more memory by being slower?** The ticket on large inputs asks for
  both, and for a row at a time in place. Where they clash, temporaries may still grow:
  - Cheap terms go 8 to a pass, so memory grows up to the 8th. Those are terms with no sum for each element,
    such as `x[0,i] * (y[0,j] - m)`, or whose tables are at most an eighth of the output. With one or two to
    a pass, they took 1.5 to 3 times as long. If the output can't hold their running total, they stay in one
    pass until their tables are as large as that total would be.
  - In a batch, each term keeps its own table of what's the same for every row, such as `A[0,i,k] * B[0,k,j]`.
    Sharing one would mean repeating that work for every row, or holding the whole batch.

## Rules that must always hold
1. A routine never reads or writes outside the dimensions that I declared. No subscript leaves its own
   dimension, and no formula is refused for that unless one does.
2. If I write an index that has no range alone in two dimensions of different sizes, I get a refusal
   and no code.
3. A routine changes only the output elements that my subscripts name, and each gets every one of its
   contributions exactly once, whatever the loop order.
4. If my output shares storage with an input, the answer is the one that separate storage would give,
   whatever the shifts.
5. The count of multiplications is exactly what one call of the routine performs, and the size of the
   temporaries is exactly what it declares.
6. No name of mine can clash with a name in the routine, or put other code into it.
7. A long product gets a routine or a refusal, and never a crash, on a stack of 1 MiB.
8. No temporary that only saves time passes `max_temporary`.

## Other rules
- Multiplications of values and those in offsets are counted apart, and both counts are returned.
- Each term is summed by itself, so `y[i] = A[i,j] * x[j] + b[i]` adds `b[i]` once.
- Rounding may change, since lifting work regroups sums and products. Parentheses are kept.
- Products, sums over an index and whole parentheses are lifted, but terms are added in the order
  written. So `C[i,j] = x[i] + z[i] + y[j]` adds `x[i]` and `z[i]` for every `j`.
- If terms take several passes, `+=` and `-=` add each in turn to the output's old value, and not their
  total at the end. Terms need a table for their running total if they're in parentheses, if a later one
  reads the output, or if several combinations name one element. They stay in one pass if it doesn't fit.
- A loop only gets a temporary row for the sake of its strides if it makes at least 3 passes over a
  stretch of at least 4,096 elements, the row has at least 8, and the routine as a whole should gain. That
  may cost up to 1% more multiplications.
- An index counts as used wherever it's written, even if it cancels out, as in `x[i-i]`.
- An index has one range or size in the whole formula, even in separate terms. A size of 1 isn't
  stretched. Only a bare `i` gives a size, and not `i+0` or `1*i`.
- An index with no range and no size is refused, and so is a second range or an unused one.
- Each use of an array is judged by itself, over all values of its own indices, even in a term that's
  empty for another reason. It passes if one of its own indices has no values.
- A refusal for leaving a dimension numbers the subscripts from 1. It gives the lowest value that's
  reached if that's negative, and otherwise the highest.
- A whole number in a subscript or a range is refused unless it fits in a signed 64-bit integer, with
  its sign. So is a subscript whose value doesn't, or that passes 128 bits on the way, and a range with
  more values than a signed 64-bit integer can count.
- Where several combinations of the output's indices name one element, their values are totalled.
- A sum over an index with no values is zero. If the output has such an index, the routine is empty.
- An output is refused unless each of its strides steps past all that the smaller ones reach, whatever
  its subscripts are. That also refuses a few interleaved layouts whose elements are in fact distinct,
  such as dimensions `[3, 2]` with strides `[2, 3]`.
- Shared storage gets no temporary where the stretches actually read and written are separate, or where
  each element of the output is written once and reads only its own old value, as in `y[i] = 2 * y[i]`.
  Elements that interleave count as overlapping. The temporary is never larger than the output array.
- An update in place goes a row at a time, with a temporary of at most one row, if it has batch
  dimensions (README.md) and reading the output array, by its own name, is a reason for the temporary.
  So `P[n,i] = M[i,j] * Q[n,j]` doesn't, even if `Q` is another name for `P`.
- Rule 4 wins over a temporary of one row. If a row may read, under another name, what an earlier row
  wrote, that batch dimension and those after it are part of the row. It's judged by stretches, and rows
  are never taken in reverse to avoid it.
- Batch dimensions go by what's written. `n+0` isn't `n`, and every use of the output array counts, even
  one that reads a separate stretch or is in an empty sum. An index with one value can be a batch index.
- In a batch, work that depends on every batch index is done in its own row, and is never tabulated for
  the whole batch. Factors are grouped to save multiplications across rows, so
  `P[n,i] = M[i,j] * w[j] * P[n,j]` has a table for `M[i,j] * w[j]`, if that fits in `max_temporary`.
- A name is an ASCII letter followed by letters, digits and underscores. A buffer or an index whose
  name is reserved or taken gets a suffix, such as `lambda_2`. A reserved routine name is refused,
  and in C so is a function of the standard library, or a common extension such as `gamma`.
  POSIX names such as `write`, `select` and `random` are accepted.
- A routine in C includes only stddef.h. Names from other headers in the file that it's pasted into
  are up to the caller.
- An array that the formula doesn't use still gets its parameter.
- Numbers are decimal, even with leading zeros, and have to be finite as 64-bit floats.
- Parentheses nest at most 99 deep. A routine is refused if an offset, a count or the passes through a
  loop wouldn't fit in a signed 64-bit integer, in Python if it nests more than 20 loops, and in
  JavaScript if it takes more than 65,534 buffers or has more than 120,000 variables.
- A chain of sums that each need the one before, as in a product of matrices, is worked out in stages
  of 64, whose results have to fit in `max_temporary`. It's refused if more than 256 sums are still
  nested after that. Each term keeps the result of its last stage until all of the terms are added.
- A product may have any number of factors. Where its sums, products and parentheses nest about 400
  deep, it isn't regrouped and only its sums get tables, so it may take more multiplications.
- A value is split over several statements if it nests more than 63 operators in C, or 100 in Python
  or JavaScript. That doesn't change its rounding.
