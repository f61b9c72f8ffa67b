import ./formula { parse }
import ./memory { Array, lay_out }

fn sizes(text: Str) -> Text {
  memory = lay_out([
    Array { name: "A", dimensions: [2, 3] },
    Array { name: "x", dimensions: [3] },
    Array { name: "y", dimensions: [2] },
    Array { name: "one", dimensions: [1] },
    Array { name: "s" },
  ])

  found = index_sizes(parse(text), memory.views) catch e { return "{e}" }
  found.map((index, size) => "{index}={size}").join(" ")
}

test sizes {
  "y[i] = A[i,j] * x[j]"      => "i=2 j=3"
  "y[i] = A[j,i] * x[j]"      => "index i has size 2 in y, but 3 in A"
  "s = A[i,i]"                => "index i has size 2 in A, but 3 in A"
  "s = x[i] + 2 * (s - y[i])" => "index i has size 3 in x, but 2 in y"
  "x[i] = one[i]"             => "index i has size 3 in x, but 1 in one"
  "s = B[i]"                  => "B isn't declared"
  "t = 1"                     => "t isn't declared"
  "s = A[i]"                  => "A needs one index for each dimension"
  "s[i] = x[i]"               => "s needs one index for each dimension"
}
