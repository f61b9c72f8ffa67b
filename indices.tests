import ./formula { parse }
import ./memory { Array, lay_out }

fn sizes(text: Str) -> Text {
  memory = lay_out([
    Array { name: "A", dimensions: [2, 3] },
    Array { name: "x", dimensions: [3] },
    Array { name: "y", dimensions: [2] },
    Array { name: "one", dimensions: [1] },
    Array { name: "s" },
  ])

  found = index_ranges(parse(text), memory.views) catch e { return "{e}" }
  found.map((index, range) => "{index}={range.last - range.first + 1}").join(" ")
}

test sizes {
  "y[i] = A[i,j] * x[j]"              => "i=2 j=3"
  "y[i] = A[j,i] * x[j]"              => "index i has size 2 in y, but 3 in A"
  "s = A[i,i]"                        => "index i has size 2 in A, but 3 in A"
  "s = x[i] + 2 * (s - y[i])"         => "index i has size 3 in x, but 2 in y"
  "x[i] = one[i]"                     => "index i has size 3 in x, but 1 in one"
  "y[i] = x[i+0] + x[1*i]"            => "i=2"
  "s = x[j+i] * y[i] * one[j]"        => "j=1 i=2"
  "y[i] = x[i+1] - x[i]"              => "index i has size 2 in y, but 3 in x"
  "s = x[i+1]"                        => "index i needs a range, since it's never written alone"
  "y[i] = x[i] * one[k] for i = 5..8" => "i=4 k=1"
  "y[i] = x[i] * one[k] for k = 0..0" => "index i has size 2 in y, but 3 in x"
  "s = x[i] for k = 0..1"             => "index k has a range, but isn't used"
  "s = x[i] for i = 0..1, i = 0..1"   => "index i has two ranges"
  "s = B[i]"                          => "B isn't declared"
  "t = 1"                             => "t isn't declared"
  "s = A[i]"                          => "A needs one index for each dimension"
  "s[i] = x[i]"                       => "s needs one index for each dimension"
}
