# Notes

## Open questions about the spec
- **Which multiplications are counted?** Offsets have some too. The two kinds are counted apart, and
  both counts are returned.
- **How far does a sum reach?** The spec doesn't say what `y[i] = A[i,j] * x[j] + b[i]` sums. Here
  each term is summed by itself, so `b[i]` is added once, and not once for each `j`.
- **Does shared storage always need a temporary?** It gets none where nothing can be overwritten too
  early: when the two arrays lie in separate stretches of the storage, or when each element of the
  output reads only its own old value, as in `y[i] = 2 * y[i]`.
- **May rounding change?** Lifting work out of a loop regroups sums and products, so it's taken to be
  allowed. Parentheses are kept.
- **Should repeated additions be lifted too?** Products, sums over an index and whole parentheses are
  lifted, but terms are added in the order written. So `C[i,j] = x[i] + z[i] + y[j]` adds `x[i]` and
  `z[i]` for every `j`, unless they're put in parentheses. Regrouping terms would save that, and would
  change the rounding of more formulas.
- **Should a C routine be refused a POSIX name?** `write`, `select` and `random` are accepted. They
  conflict with the system's header if it's included, and otherwise take that function's place in the
  program. Refusing them would also refuse callers on systems that don't have them.
- **Should every output with distinct elements be accepted?** Dimensions `[3, 2]` with strides `[2, 3]`
  are refused, by the rule on strides below. An exact test takes a search, which can be slow.

## Rules that must always hold
1. A routine never reads or writes outside the dimensions that I declared.
2. If I use one index for two different sizes, I get a refusal and no code.
3. Each term is added to its output exactly once, whatever the loop order.
4. If my output shares storage with an input, the answer is the one that separate storage would give.
5. The count of multiplications is exactly what one call of the routine performs.
6. No name of mine can clash with a name in the routine, or put other code into it.

## Other rules
- An index has one size in the whole formula, even in separate terms. A size of 1 isn't stretched.
- A sum over an index of size 0 is zero. An output with no elements gets an empty routine.
- An output is refused unless each of its strides steps past all that the smaller ones reach. That
  also refuses a few interleaved layouts whose elements are in fact distinct.
- Arrays whose elements interleave in one storage count as overlapping, and get a temporary.
- A name is an ASCII letter followed by letters, digits and underscores. A buffer or an index whose
  name is reserved or taken gets a suffix, such as `lambda_2`. A reserved routine name is refused,
  and in C so is a function of the standard library, or a common extension such as `gamma`.
- A routine in C includes only stddef.h. Names from other headers in the file that it's pasted into
  are up to the caller.
- An array that the formula doesn't use still gets its parameter.
- Numbers are decimal, even with leading zeros, and have to be finite as 64-bit floats.
- Parentheses nest at most 99 deep. A routine is refused if an offset, a count or the passes through a
  loop wouldn't fit in a signed 64-bit integer, in Python if it nests more than 20 loops, and in
  JavaScript if it takes more than 65,534 buffers or has more than 120,000 variables.
- A chain of sums that each need the one before, as in a product of matrices, is worked out in stages
  of 64, whose results have to fit in `max_temporary`. It's refused if more than 256 sums are still
  nested after that.
- A value is split over several statements if it nests more than 63 operators in C, or 100 in Python
  or JavaScript. That doesn't change its rounding.
